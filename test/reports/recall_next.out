08:00:00  101 Ada checks in
08:01:00  102 Ben checks in
08:02:00  103 Carla checks in
08:03:00  104 Dev checks in
08:04:00  105 Elif checks in
08:05:00  106 Frank checks in
08:45:00  Check-in closes
09:00:00  dept-1 asks for 4 jurors
09:00:00  Panel 1 goes to dept-1:
            101 Ada
            102 Ben
            103 Carla
            104 Dev
10:00:00  dept-1 returns 3 jurors:
            101 Ada
            103 Carla
            104 Dev
10:01:00  dept-1 recalls 1 juror:
            101 Ada
10:30:00  dept-1 seats 2 jurors for trial 1:
            101 Ada
            102 Ben
11:00:00  dept-1 asks for 1 juror
11:00:00  Panel 2 goes to dept-1:
            103 Carla
11:20:00  dept-1 returns 1 juror:
            103 Carla
11:25:00  dept-1 recalls 1 juror:
            103 Carla
12:00:00  dept-1 is done for the day
12:00:00  3 jurors may go home:
            104 Dev
            105 Elif
            106 Frank
12:00:00  The day closes

Time in the room
Badge  Name   Checked in  In room  Panels  Outcome
  101  Ada    08:00:00    1:01:00       1  seated in dept-1, trial 1
  102  Ben    08:01:00    0:59:00       1  seated in dept-1, trial 1
  103  Carla  08:02:00    2:03:00       2  seated in dept-1, trial 2
  104  Dev    08:03:00    2:57:00       1  released at 12:00:00
  105  Elif   08:04:00    3:56:00       0  released at 12:00:00
  106  Frank  08:05:00    3:55:00       0  released at 12:00:00
  107  Grace  -                 -       -  absent
  108  Hugo   -                 -       -  absent

Summary
Summoned                        8
Absent                          2
Checked in                      6
Seated                          3
Released after a panel          1
Released without a panel        2
Panels sent                     2
Requests withdrawn              0
Requests turned down            0
Longest wait for a panel  0:00:00
Average time in the room  2:28:30
Longest time in the room  3:56:00
