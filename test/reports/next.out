08:00:00  103 Carla checks in
08:01:00  101 Ada checks in
08:02:00  102 Ben checks in
08:03:00  104 Dev checks in
08:04:00  105 Elif checks in
08:05:00  106 Frank checks in
08:45:00  Check-in closes
09:00:00  dept-1 asks for 4 jurors
09:00:00  Panel 1 goes to dept-1:
            103 Carla
            101 Ada
            102 Ben
            104 Dev
09:30:00  dept-2 asks for 1 juror
09:30:00  Panel 2 goes to dept-2:
            105 Elif
10:00:00  dept-1 returns 2 jurors:
            102 Ben
            104 Dev
10:05:00  dept-1 asks for 2 more jurors
10:07:00  dept-2 asks for 4 jurors
10:08:00  dept-2 asks for 5 jurors
10:10:00  dept-1's request for 2 more jurors is withdrawn
10:10:00  dept-1 seats 2 jurors for trial 1:
            103 Carla
            101 Ada
10:10:00  dept-2's request for 5 jurors is turned down: too few jurors are left today
10:20:00  dept-1 asks for 1 more juror
10:20:00  Panel 3 goes to dept-1:
            102 Ben
11:00:00  dept-2 returns 1 juror:
            105 Elif
11:30:00  dept-2 asks for 1 juror
11:30:00  Panel 4 goes to dept-2:
            104 Dev
11:45:00  dept-2's request for 4 jurors is withdrawn
11:45:00  dept-2 is done for the day
12:00:00  dept-1 is done for the day
12:00:00  2 jurors may go home:
            105 Elif
            106 Frank
12:00:00  The day closes

Time in the room
Badge  Name   Checked in  In room  Panels  Outcome
  101  Ada    08:01:00    0:59:00       1  seated in dept-1, trial 1
  102  Ben    08:02:00    1:18:00       2  seated in dept-1, trial 2
  103  Carla  08:00:00    1:00:00       1  seated in dept-1, trial 1
  104  Dev    08:03:00    2:27:00       2  seated in dept-2
  105  Elif   08:04:00    2:26:00       1  released at 12:00:00
  106  Frank  08:05:00    3:55:00       0  released at 12:00:00

Summary
Summoned                        6
Absent                          0
Checked in                      6
Seated                          4
Released after a panel          1
Released without a panel        1
Panels sent                     4
Requests withdrawn              2
Requests turned down            1
Longest wait for a panel  0:00:00
Average time in the room  2:00:50
Longest time in the room  3:55:00
