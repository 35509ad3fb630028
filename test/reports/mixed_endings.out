08:00:00  104 Dev checks in
08:01:00  102 Ben checks in
08:02:00  103 Carla checks in
08:04:00  101 Ada checks in
09:00:00  dept-1 asks for 3 jurors
09:00:00  Panel 1 goes to dept-1:
            104 Dev
            102 Ben
            103 Carla
10:00:00  dept-1 is done for the day
10:00:00  1 juror may go home:
            101 Ada
10:00:00  The day closes

Time in the room
Badge  Name   Checked in  In room  Panels  Outcome
  101  Ada    08:04:00    1:56:00       0  released at 10:00:00
  102  Ben    08:01:00    0:59:00       1  seated in dept-1
  103  Carla  08:02:00    0:58:00       1  seated in dept-1
  104  Dev    08:00:00    1:00:00       1  seated in dept-1

Summary
Summoned                        4
Absent                          0
Checked in                      4
Seated                          3
Released after a panel          0
Released without a panel        1
Panels sent                     1
Requests withdrawn              0
Requests turned down            0
Longest wait for a panel  0:00:00
Average time in the room  1:13:15
Longest time in the room  1:56:00
