08:00:00  101 Ada checks in
08:01:00  102 Ben checks in
08:02:00  103 Carla checks in
08:03:00  104 Dev checks in
08:04:00  105 Elif checks in
08:05:00  106 Frank checks in
08:45:00  Check-in closes
09:00:00  dept-1 asks for 4 jurors
09:00:00  Panel 1 goes to dept-1:
            101 Ada
            102 Ben
            103 Carla
            104 Dev
09:30:00  dept-2 asks for 5 jurors
09:40:00  dept-1 returns 2 jurors:
            102 Ben
            103 Carla
09:45:00  dept-1 recalls 2 jurors:
            103 Carla
            102 Ben
10:30:00  dept-1 returns 3 jurors:
            104 Dev
            103 Carla
            102 Ben
10:30:00  Panel 2 goes to dept-2:
            102 Ben
            103 Carla
            104 Dev
            105 Elif
            106 Frank
11:00:00  dept-1 is done for the day
11:30:00  dept-2 is done for the day
11:30:00  The day closes

Time in the room
Badge  Name   Checked in  In room  Panels  Outcome
  101  Ada    08:00:00    1:00:00       1  seated in dept-1
  102  Ben    08:01:00    1:04:00       2  seated in dept-2
  103  Carla  08:02:00    1:03:00       2  seated in dept-2
  104  Dev    08:03:00    0:57:00       2  seated in dept-2
  105  Elif   08:04:00    2:26:00       1  seated in dept-2
  106  Frank  08:05:00    2:25:00       1  seated in dept-2
  107  Grace  -                 -       -  absent
  108  Hugo   -                 -       -  absent

Summary
Summoned                        8
Absent                          2
Checked in                      6
Seated                          6
Released after a panel          0
Released without a panel        0
Panels sent                     2
Requests withdrawn              0
Requests turned down            0
Longest wait for a panel  1:00:00
Average time in the room  1:29:10
Longest time in the room  2:26:00
