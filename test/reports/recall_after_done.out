08:00:00  101 Ada checks in
08:01:00  102 Ben checks in
08:30:00  Check-in closes
09:00:00  dept-1 asks for 2 jurors
09:00:00  Panel 1 goes to dept-1:
            101 Ada
            102 Ben
09:30:00  dept-1 returns 1 juror:
            101 Ada
09:40:00  dept-2 asks for 1 juror
09:40:00  Panel 2 goes to dept-2:
            101 Ada
10:00:00  dept-2 is done for the day
11:00:00  dept-1 is done for the day
11:00:00  The day closes

Time in the room
Badge  Name  Checked in  In room  Panels  Outcome
  101  Ada   08:00:00    1:10:00       2  seated in dept-2
  102  Ben   08:01:00    0:59:00       1  seated in dept-1

Summary
Summoned                        2
Absent                          0
Checked in                      2
Seated                          2
Released after a panel          0
Released without a panel        0
Panels sent                     2
Requests withdrawn              0
Requests turned down            0
Longest wait for a panel  0:00:00
Average time in the room  1:04:30
Longest time in the room  1:10:00
