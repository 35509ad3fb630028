08:00:00  101 Ada checks in
09:00:00  dept-1 asks for 1 juror
09:00:00  Panel 1 goes to dept-1:
            101 Ada
09:10:00  dept-1 asks for 2 jurors
10:00:00  dept-1's request for 2 jurors is withdrawn
10:00:00  dept-1 is done for the day
10:30:00  102 Ben checks in
10:30:00  1 juror may go home:
            102 Ben
10:45:00  Check-in closes
10:45:00  The day closes

Time in the room
Badge  Name   Checked in  In room  Panels  Outcome
  101  Ada    08:00:00    1:00:00       1  seated in dept-1
  102  Ben    10:30:00    0:00:00       0  released at 10:30:00
  103  Carla  -                 -       -  absent

Summary
Summoned                        3
Absent                          1
Checked in                      2
Seated                          1
Released after a panel          0
Released without a panel        1
Panels sent                     1
Requests withdrawn              1
Requests turned down            0
Longest wait for a panel  0:00:00
Average time in the room  0:30:00
Longest time in the room  1:00:00
