08:00:00  101 Ada checks in
08:01:00  102 Ben checks in
08:02:00  103 Carla checks in
08:03:00  104 Dev checks in
08:04:00  105 Elif checks in
08:05:00  106 Frank checks in
08:06:00  107 Grace checks in
08:45:00  Check-in closes
09:00:00  dept-1 asks for 4 jurors
09:00:00  Panel 1 goes to dept-1:
            101 Ada
            102 Ben
            103 Carla
            104 Dev
09:10:00  dept-2 asks for 2 jurors
09:10:00  Panel 2 goes to dept-2:
            105 Elif
            106 Frank
09:30:00  dept-1 asks for 3 more jurors
10:00:00  dept-1 returns 3 jurors:
            102 Ben
            103 Carla
            104 Dev
10:10:00  dept-3 asks for 1 juror
10:10:00  Panel 3 goes to dept-3:
            102 Ben
10:20:00  dept-3 asks for 4 jurors
11:00:00  dept-2 returns 2 jurors:
            105 Elif
            106 Frank
11:00:00  Panel 4 goes to dept-1:
            105 Elif
            106 Frank
            107 Grace
11:05:00  dept-2 is done for the day
11:30:00  dept-3's request for 4 jurors is withdrawn
11:30:00  2 jurors may go home:
            103 Carla
            104 Dev
11:45:00  dept-3 is done for the day
12:00:00  dept-1 is done for the day
12:00:00  The day closes

Time in the room
Badge  Name   Checked in  In room  Panels  Outcome
  101  Ada    08:00:00    1:00:00       1  seated in dept-1
  102  Ben    08:01:00    1:09:00       2  seated in dept-3
  103  Carla  08:02:00    2:28:00       1  released at 11:30:00
  104  Dev    08:03:00    2:27:00       1  released at 11:30:00
  105  Elif   08:04:00    1:06:00       2  seated in dept-1
  106  Frank  08:05:00    1:05:00       2  seated in dept-1
  107  Grace  08:06:00    2:54:00       1  seated in dept-1

Summary
Summoned                        7
Absent                          0
Checked in                      7
Seated                          5
Released after a panel          2
Released without a panel        0
Panels sent                     4
Requests withdrawn              1
Requests turned down            0
Longest wait for a panel  1:30:00
Average time in the room  1:44:08
Longest time in the room  2:54:00
