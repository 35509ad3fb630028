08:00:00  101 Ada checks in
08:01:00  102 Ben checks in
09:00:00  dept-1 asks for 3 more jurors
09:05:00  dept-1 asks for 2 jurors
09:05:00  Panel 1 goes to dept-1:
            101 Ada
            102 Ben
09:10:00  dept-1 returns 2 jurors:
            101 Ada
            102 Ben
09:20:00  103 Carla checks in
09:40:00  104 Dev checks in
09:50:00  105 Elif checks in
09:50:00  Panel 2 goes to dept-1:
            103 Carla
            104 Dev
            105 Elif
10:10:00  dept-1 asks for 1 more juror
10:15:00  dept-1 asks for 2 more jurors
10:15:00  dept-1's request for 2 more jurors is turned down: too few jurors are left today
10:30:00  Check-in closes
10:30:00  dept-1's request for 1 more juror is turned down: too few jurors are left today
11:00:00  dept-1 is done for the day
11:00:00  2 jurors may go home:
            101 Ada
            102 Ben
11:00:00  The day closes

Time in the room
Badge  Name   Checked in  In room  Panels  Outcome
  101  Ada    08:00:00    2:55:00       1  released at 11:00:00
  102  Ben    08:01:00    2:54:00       1  released at 11:00:00
  103  Carla  09:20:00    0:30:00       1  seated in dept-1
  104  Dev    09:40:00    0:10:00       1  seated in dept-1
  105  Elif   09:50:00    0:00:00       1  seated in dept-1
  106  Frank  -                 -       -  absent

Summary
Summoned                        6
Absent                          1
Checked in                      5
Seated                          3
Released after a panel          2
Released without a panel        0
Panels sent                     2
Requests withdrawn              0
Requests turned down            2
Longest wait for a panel  0:50:00
Average time in the room  1:17:48
Longest time in the room  2:55:00
