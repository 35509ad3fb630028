08:00:00  12 Ben Lind checks in
08:00:00  100 Carla checks in
08:00:30  7 Okafor, Ada checks in
08:30:00  Check-in closes
09:00:00  dept-1 asks for 2 jurors
09:00:00  Panel 1 goes to dept-1:
            12 Ben Lind
            100 Carla
09:30:00  dept-1 returns 1 juror:
            12 Ben Lind
10:00:00  dept-1 is done for the day
10:00:00  2 jurors may go home:
            12 Ben Lind
            7 Okafor, Ada
10:00:00  The day closes

Time in the room
Badge  Name         Checked in  In room  Panels  Outcome
    7  Okafor, Ada  08:00:30    1:59:30       0  released at 10:00:00
   12  Ben Lind     08:00:00    1:30:00       1  released at 10:00:00
  100  Carla        08:00:00    1:00:00       1  seated in dept-1

Summary
Summoned                        3
Absent                          0
Checked in                      3
Seated                          1
Released after a panel          1
Released without a panel        1
Panels sent                     1
Requests withdrawn              0
Requests turned down            0
Longest wait for a panel  0:00:00
Average time in the room  1:29:50
Longest time in the room  1:59:30
