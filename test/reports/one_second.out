08:00:00  103 Carla checks in
08:30:00  dept-1 asks for 2 jurors
09:00:00  101 Ada checks in
09:00:00  Panel 1 goes to dept-1:
            103 Carla
            101 Ada
09:00:00  102 Ben checks in
09:00:00  104 Dev checks in
09:00:00  dept-2 asks for 1 juror
09:00:00  Panel 2 goes to dept-2:
            102 Ben
09:00:00  dept-2 asks for 2 jurors
09:00:00  dept-1 asks for 1 juror
09:00:00  Panel 3 goes to dept-1:
            104 Dev
10:00:00  dept-2's request for 2 jurors is withdrawn
10:00:00  dept-2 is done for the day
10:00:00  The day closes

Time in the room
Badge  Name   Checked in  In room  Panels  Outcome
  101  Ada    09:00:00    0:00:00       1  seated in dept-1
  102  Ben    09:00:00    0:00:00       1  seated in dept-2
  103  Carla  08:00:00    1:00:00       1  seated in dept-1
  104  Dev    09:00:00    0:00:00       1  seated in dept-1

Summary
Summoned                        4
Absent                          0
Checked in                      4
Seated                          4
Released after a panel          0
Released without a panel        0
Panels sent                     3
Requests withdrawn              1
Requests turned down            0
Longest wait for a panel  0:30:00
Average time in the room  0:15:00
Longest time in the room  1:00:00
