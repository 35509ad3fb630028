08:00:00  101 Ada checks in
08:01:00  102 Ben checks in
08:02:00  103 Carla checks in
08:03:00  104 Dev checks in
08:04:00  105 Elif checks in
08:05:00  106 Frank checks in
08:45:00  Check-in closes
09:00:00  dept-1 asks for 4 jurors
09:00:00  Panel 1 goes to dept-1:
            101 Ada
            102 Ben
            103 Carla
            104 Dev
09:30:00  dept-1 returns 2 jurors:
            102 Ben
            103 Carla
09:35:00  dept-1 asks for 2 more jurors
09:35:00  Panel 2 goes to dept-1:
            105 Elif
            106 Frank
09:50:00  dept-1 recalls 1 juror:
            102 Ben
10:00:00  dept-1 returns 2 jurors:
            102 Ben
            105 Elif
10:10:00  dept-1 recalls 1 juror:
            103 Carla
10:20:00  dept-1 asks for 1 more juror
10:20:00  dept-1's request for 1 more juror is turned down: too few jurors are left today
10:30:00  dept-1 asks for 1 juror
10:30:00  Panel 3 goes to dept-1:
            102 Ben
11:00:00  dept-1 is done for the day
11:00:00  1 juror may go home:
            105 Elif
11:00:00  The day closes

Time in the room
Badge  Name   Checked in  In room  Panels  Outcome
  101  Ada    08:00:00    1:00:00       1  seated in dept-1
  102  Ben    08:01:00    1:49:00       2  seated in dept-1
  103  Carla  08:02:00    1:38:00       1  seated in dept-1
  104  Dev    08:03:00    0:57:00       1  seated in dept-1
  105  Elif   08:04:00    2:31:00       1  released at 11:00:00
  106  Frank  08:05:00    1:30:00       1  seated in dept-1
  107  Grace  -                 -       -  absent
  108  Hugo   -                 -       -  absent

Summary
Summoned                        8
Absent                          2
Checked in                      6
Seated                          5
Released after a panel          1
Released without a panel        0
Panels sent                     3
Requests withdrawn              0
Requests turned down            1
Longest wait for a panel  0:00:00
Average time in the room  1:34:10
Longest time in the room  2:31:00
