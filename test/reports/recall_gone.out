08:00:00  101 Ada checks in
08:01:00  102 Ben checks in
08:02:00  103 Carla checks in
08:03:00  104 Dev checks in
08:04:00  105 Elif checks in
08:05:00  106 Frank checks in
08:45:00  Check-in closes
09:00:00  dept-1 asks for 4 jurors
09:00:00  Panel 1 goes to dept-1:
            101 Ada
            102 Ben
            103 Carla
            104 Dev
09:30:00  dept-1 excuses 1 juror:
            101 Ada
10:00:00  dept-1 returns 3 jurors:
            102 Ben
            103 Carla
            104 Dev
10:00:00  1 juror may go home:
            102 Ben
10:10:00  dept-1 recalls 1 juror:
            104 Dev
10:20:00  dept-1 excuses 1 juror:
            104 Dev
11:00:00  dept-1 is done for the day
11:00:00  3 jurors may go home:
            103 Carla
            105 Elif
            106 Frank
11:00:00  The day closes

Time in the room
Badge  Name   Checked in  In room  Panels  Outcome
  101  Ada    08:00:00    1:00:00       1  excused at 09:30:00
  102  Ben    08:01:00    0:59:00       1  released at 10:00:00
  103  Carla  08:02:00    1:58:00       1  released at 11:00:00
  104  Dev    08:03:00    1:07:00       1  excused at 10:20:00
  105  Elif   08:04:00    2:56:00       0  released at 11:00:00
  106  Frank  08:05:00    2:55:00       0  released at 11:00:00
  107  Grace  -                 -       -  absent
  108  Hugo   -                 -       -  absent

Summary
Summoned                        8
Absent                          2
Checked in                      6
Seated                          0
Excused                         2
Released after a panel          2
Released without a panel        2
Panels sent                     1
Requests withdrawn              0
Requests turned down            0
Longest wait for a panel  0:00:00
Average time in the room  1:49:10
Longest time in the room  2:56:00
