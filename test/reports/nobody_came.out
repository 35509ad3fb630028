09:00:00  dept-1 asks for 1 juror
09:30:00  Check-in closes
09:30:00  dept-1's request for 1 juror is turned down: too few jurors are left today
10:00:00  dept-1 is done for the day
10:00:00  The day closes

Time in the room
Badge  Name  Checked in  In room  Panels  Outcome
  101  Ada   -                 -       -  absent
  102  Ben   -                 -       -  absent

Summary
Summoned                  2
Absent                    2
Checked in                0
Seated                    0
Released after a panel    0
Released without a panel  0
Panels sent               0
Requests withdrawn        0
Requests turned down      1
Longest wait for a panel  -
Average time in the room  -
Longest time in the room  -
