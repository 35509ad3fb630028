08:00:00  101 Ada checks in
08:01:00  102 Ben checks in
08:02:00  103 Carla checks in
08:03:00  104 Dev checks in
08:04:00  108 Hugo checks in
08:05:00  106 Frank checks in
08:05:00  107 Grace checks in
08:06:00  105 Elif checks in
08:45:00  Check-in closes
09:00:00  dept-1 asks for 4 jurors
09:00:00  Panel 1 goes to dept-1:
            101 Ada
            102 Ben
            103 Carla
            104 Dev
10:00:00  dept-1 returns 3 jurors:
            102 Ben
            103 Carla
            104 Dev
10:05:00  dept-1 asks for 2 more jurors
10:05:00  Panel 2 goes to dept-1:
            108 Hugo
            106 Frank
10:10:00  dept-2 asks for 2 more jurors
10:10:00  Panel 3 goes to dept-2:
            102 Ben
            103 Carla
10:20:00  dept-1 asks for 1 juror
10:20:00  Panel 4 goes to dept-1:
            104 Dev
11:00:00  dept-1 is done for the day
11:30:00  dept-2 is done for the day
11:30:00  2 jurors may go home:
            107 Grace
            105 Elif
11:30:00  The day closes

Time in the room
Badge  Name   Checked in  In room  Panels  Outcome
  101  Ada    08:00:00    1:00:00       1  seated in dept-1
  102  Ben    08:01:00    1:09:00       2  seated in dept-2
  103  Carla  08:02:00    1:08:00       2  seated in dept-2
  104  Dev    08:03:00    1:17:00       2  seated in dept-1
  105  Elif   08:06:00    3:24:00       0  released at 11:30:00
  106  Frank  08:05:00    2:00:00       1  seated in dept-1
  107  Grace  08:05:00    3:25:00       0  released at 11:30:00
  108  Hugo   08:04:00    2:01:00       1  seated in dept-1

Summary
Summoned                        8
Absent                          0
Checked in                      8
Seated                          6
Released after a panel          0
Released without a panel        2
Panels sent                     4
Requests withdrawn              0
Requests turned down            0
Longest wait for a panel  0:00:00
Average time in the room  1:55:30
Longest time in the room  3:25:00
