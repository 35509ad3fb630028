08:00:00  101 Ada checks in
08:01:00  102 Ben checks in
08:02:00  103 Carla checks in
08:03:00  104 Dev checks in
08:04:00  105 Elif checks in
08:05:00  106 Frank checks in
08:45:00  Check-in closes
09:00:00  dept-1 asks for 5 jurors
09:00:00  Panel 1 goes to dept-1:
            101 Ada
            102 Ben
            103 Carla
            104 Dev
            105 Elif
10:00:00  dept-1 returns 4 jurors:
            102 Ben
            103 Carla
            104 Dev
            105 Elif
10:00:00  2 jurors may go home:
            102 Ben
            103 Carla
10:05:00  dept-1 asks for 2 more jurors
10:05:00  dept-1's request for 2 more jurors is turned down: too few jurors are left today
10:10:00  dept-1 asks for 1 more juror
10:10:00  Panel 2 goes to dept-1:
            106 Frank
10:30:00  dept-1 excuses 1 juror:
            106 Frank
11:00:00  dept-1 seats 1 juror for trial 1:
            101 Ada
11:05:00  dept-1 asks for 2 more jurors
11:05:00  Panel 3 goes to dept-1:
            104 Dev
            105 Elif
12:00:00  dept-1 is done for the day
12:00:00  The day closes

Time in the room
Badge  Name   Checked in  In room  Panels  Outcome
  101  Ada    08:00:00    1:00:00       1  seated in dept-1, trial 1
  102  Ben    08:01:00    0:59:00       1  released at 10:00:00
  103  Carla  08:02:00    0:58:00       1  released at 10:00:00
  104  Dev    08:03:00    2:02:00       2  seated in dept-1, trial 2
  105  Elif   08:04:00    2:01:00       2  seated in dept-1, trial 2
  106  Frank  08:05:00    2:05:00       1  excused at 10:30:00

Summary
Summoned                        6
Absent                          0
Checked in                      6
Seated                          3
Excused                         1
Released after a panel          2
Released without a panel        0
Panels sent                     3
Requests withdrawn              0
Requests turned down            1
Longest wait for a panel  0:00:00
Average time in the room  1:30:50
Longest time in the room  2:05:00
