08:00:00  101 Ada checks in
08:01:00  102 Ben checks in
09:00:00  dept-1 asks for 2 more jurors
09:00:00  Panel 1 goes to dept-1:
            101 Ada
            102 Ben
09:10:00  dept-1 asks for 1 more juror
09:20:00  dept-1's request for 1 more juror is withdrawn
10:00:00  dept-1 returns 2 jurors:
            101 Ada
            102 Ben
10:05:00  dept-1 seats nobody for trial 1
10:10:00  dept-1 asks for 1 more juror
10:10:00  Panel 2 goes to dept-1:
            101 Ada
10:20:00  dept-1 asks for 2 more jurors
10:20:00  The day closes
10:20:00  dept-1's request for 2 more jurors is turned down: too few jurors are left today
10:20:00  1 juror may go home:
            102 Ben

Time in the room
Badge  Name   Checked in  In room  Panels  Outcome
  101  Ada    08:00:00    1:10:00       2  seated in dept-1, trial 2
  102  Ben    08:01:00    1:19:00       1  released at 10:20:00
  103  Carla  -                 -       -  absent

Summary
Summoned                        3
Absent                          1
Checked in                      2
Seated                          1
Released after a panel          1
Released without a panel        0
Panels sent                     2
Requests withdrawn              1
Requests turned down            1
Longest wait for a panel  0:00:00
Average time in the room  1:14:30
Longest time in the room  1:19:00
