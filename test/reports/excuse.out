08:00:00  101 Ada checks in
08:01:00  102 Ben checks in
08:02:00  103 Carla checks in
08:03:00  104 Dev checks in
08:04:00  105 Elif checks in
09:00:00  dept-1 asks for 4 jurors
09:00:00  Panel 1 goes to dept-1:
            101 Ada
            102 Ben
            103 Carla
            104 Dev
09:10:00  dept-2 asks for 5 jurors
09:20:00  dept-2 asks for 2 jurors
10:00:00  dept-1 excuses 2 jurors:
            104 Dev
            103 Carla
10:00:00  dept-2's request for 5 jurors is turned down: too few jurors are left today
10:10:00  dept-1 returns 1 juror:
            102 Ben
10:10:00  Panel 2 goes to dept-2:
            102 Ben
            105 Elif
10:45:00  Check-in closes
11:00:00  dept-1 is done for the day
11:30:00  dept-2 is done for the day
11:30:00  The day closes

Time in the room
Badge  Name   Checked in  In room  Panels  Outcome
  101  Ada    08:00:00    1:00:00       1  seated in dept-1
  102  Ben    08:01:00    0:59:00       2  seated in dept-2
  103  Carla  08:02:00    0:58:00       1  excused at 10:00:00
  104  Dev    08:03:00    0:57:00       1  excused at 10:00:00
  105  Elif   08:04:00    2:06:00       1  seated in dept-2
  106  Frank  -                 -       -  absent

Summary
Summoned                        6
Absent                          1
Checked in                      5
Seated                          3
Excused                         2
Released after a panel          0
Released without a panel        0
Panels sent                     2
Requests withdrawn              0
Requests turned down            1
Longest wait for a panel  0:50:00
Average time in the room  1:12:00
Longest time in the room  2:06:00
