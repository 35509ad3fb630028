08:00:00  103 Carla checks in
08:01:00  101 Ada checks in
08:02:00  102 Ben checks in
08:30:00  Check-in closes
09:00:00  dept-1 asks for 2 jurors
09:00:00  Panel 1 goes to dept-1:
            103 Carla
            101 Ada
09:30:00  dept-1 returns 1 juror:
            101 Ada
10:00:00  dept-1 is done for the day
10:00:00  2 jurors may go home:
            101 Ada
            102 Ben
10:00:00  The day closes

Time in the room
Badge  Name   Checked in  In room  Panels  Outcome
  101  Ada    08:01:00    1:29:00       1  released at 10:00:00
  102  Ben    08:02:00    1:58:00       0  released at 10:00:00
  103  Carla  08:00:00    1:00:00       1  seated in dept-1

Summary
Summoned                        3
Absent                          0
Checked in                      3
Seated                          1
Released after a panel          1
Released without a panel        1
Panels sent                     1
Requests withdrawn              0
Requests turned down            0
Longest wait for a panel  0:00:00
Average time in the room  1:29:00
Longest time in the room  1:58:00
