08:02:00  104 Dev Patel checks in
08:10:00  101 Ada Okafor checks in
08:10:00  106 Frank Moreau checks in
08:17:00  107 Grace Chen checks in
08:25:00  102 Ben Lindqvist checks in
08:41:00  103 Carla Reyes checks in
09:00:00  dept-4 asks for 4 jurors
09:00:00  Panel 1 goes to dept-4:
            104 Dev Patel
            101 Ada Okafor
            106 Frank Moreau
            107 Grace Chen
09:00:00  dept-7 asks for 4 jurors
09:12:00  108 Hugo Silva checks in
09:30:00  Check-in closes
10:15:00  dept-4 returns 2 jurors:
            101 Ada Okafor
            107 Grace Chen
10:15:00  Panel 2 goes to dept-7:
            101 Ada Okafor
            107 Grace Chen
            102 Ben Lindqvist
            103 Carla Reyes
10:20:00  dept-4 is done for the day
11:05:00  dept-7 returns 1 juror:
            107 Grace Chen
11:30:00  dept-7 is done for the day
11:30:00  2 jurors may go home:
            107 Grace Chen
            108 Hugo Silva
11:30:00  The day closes

Time in the room
Badge  Name           Checked in  In room  Panels  Outcome
  101  Ada Okafor     08:10:00    0:50:00       2  seated in dept-7
  102  Ben Lindqvist  08:25:00    1:50:00       1  seated in dept-7
  103  Carla Reyes    08:41:00    1:34:00       1  seated in dept-7
  104  Dev Patel      08:02:00    0:58:00       1  seated in dept-4
  105  Elif Kaya      -                 -       -  absent
  106  Frank Moreau   08:10:00    0:50:00       1  seated in dept-4
  107  Grace Chen     08:17:00    1:08:00       2  released at 11:30:00
  108  Hugo Silva     09:12:00    2:18:00       0  released at 11:30:00

Summary
Summoned                        8
Absent                          1
Checked in                      7
Seated                          5
Released after a panel          1
Released without a panel        1
Panels sent                     2
Requests withdrawn              0
Requests turned down            0
Longest wait for a panel  1:15:00
Average time in the room  1:21:08
Longest time in the room  2:18:00
