# Assembly room panel dispatch

`panels` is a command for the clerks of a courthouse's assembly room, where the day's jurors wait.
It checks jurors in as they swipe their badges, while many courtrooms ask for panels at once. It
sends the longest-waiting jurors first, takes back those who weren't seated, and says who may go
home. It prints each panel's list as it's sent, and at the end each juror's time in the room and a
summary.

## An example

The folder example/ holds a recorded day. It has a summons list of eight jurors, the badge reader's
swipes, and what two courtrooms said. Each line begins with its time, as in example/dept-4:

    09:00 request 4
    10:15 return 101 107
    10:20 done

Build the command and replay that day, from the top of the project:

    stet build && cp tmp/main tmp/panels
    tmp/panels --replay example/summons.csv example/dept-4 example/dept-7 --badges example/badges

It prints the report below. Notice that dept-7 has to wait until dept-4 returns two jurors, and that
those two keep their places at the head of the line.

```text
08:02:00  104 Dev Patel checks in
08:10:00  101 Ada Okafor checks in
08:10:00  106 Frank Moreau checks in
08:17:00  107 Grace Chen checks in
08:25:00  102 Ben Lindqvist checks in
08:41:00  103 Carla Reyes checks in
09:00:00  dept-4 asks for 4 jurors
09:00:00  Panel 1 goes to dept-4:
            104 Dev Patel
            101 Ada Okafor
            106 Frank Moreau
            107 Grace Chen
09:00:00  dept-7 asks for 4 jurors
09:12:00  108 Hugo Silva checks in
09:30:00  Check-in closes
10:15:00  dept-4 returns 2 jurors:
            101 Ada Okafor
            107 Grace Chen
10:15:00  Panel 2 goes to dept-7:
            101 Ada Okafor
            107 Grace Chen
            102 Ben Lindqvist
            103 Carla Reyes
10:20:00  dept-4 is done for the day
11:05:00  dept-7 returns 1 juror:
            107 Grace Chen
11:30:00  dept-7 is done for the day
11:30:00  2 jurors may go home:
            107 Grace Chen
            108 Hugo Silva
11:30:00  The day closes

Time in the room
Badge  Name           Checked in  In room  Panels  Outcome
  101  Ada Okafor     08:10:00    0:50:00       2  seated in dept-7
  102  Ben Lindqvist  08:25:00    1:50:00       1  seated in dept-7
  103  Carla Reyes    08:41:00    1:34:00       1  seated in dept-7
  104  Dev Patel      08:02:00    0:58:00       1  seated in dept-4
  105  Elif Kaya      -                 -       -  absent
  106  Frank Moreau   08:10:00    0:50:00       1  seated in dept-4
  107  Grace Chen     08:17:00    1:08:00       2  released at 11:30:00
  108  Hugo Silva     09:12:00    2:18:00       0  released at 11:30:00

Summary
Summoned                        8
Absent                          1
Checked in                      7
Seated                          5
Released after a panel          1
Released without a panel        1
Panels sent                     2
Requests withdrawn              0
Requests turned down            0
Longest wait for a panel  1:15:00
Average time in the room  1:21:08
Longest time in the room  2:18:00
```

## Running a day

    panels SUMMONS COURTROOM... [--badges FILE] [--reserve N] [--replay]

SUMMONS is a CSV file with the columns `badge` and `name`. Each COURTROOM is a *feed*, which is a
named pipe or a file of lines, and its name is the courtroom's. The badge reader's feed is
`--badges`, or else standard input. There's only one, and several doors can write to one pipe. A
second `--badges` or `--reserve` is refused.

Without `--replay`, the day is *live*. Its lines have no times, and it goes by the clock. This runs
a short one:

    mkfifo tmp/badges tmp/dept-1
    tmp/panels example/summons.csv tmp/dept-1 --badges tmp/badges &
    printf '104\n106\n107\ndone\n' > tmp/badges
    echo 'request 2' > tmp/dept-1; sleep 2
    echo 'return 106' > tmp/dept-1; sleep 1
    echo 'done' > tmp/dept-1; wait
    rm tmp/badges tmp/dept-1

The day closes when every feed is done or has ended, or at Ctrl-C. A line that can't be accepted is
reported on standard error and left out, and the exit code is then 1. It's 2 if the day couldn't
begin, and 3 if output was lost.

### What a feed may say

| Feed | Line | Meaning |
|-|-|-|
| Badge reader | `104` | This juror checks in. |
| | `done` | Check-in closes. |
| Courtroom | `request 12` | Send 12 jurors, as soon as there are that many in the room. |
| | `more 6` | Send 6 jurors whom our trial hasn't seen, as soon as the room has that many. |
| | `return 101 107` | These jurors weren't seated. |
| | `recall 107` | Returning these jurors was a mistake, and they're ours again at once. |
| | `excuse 102 105` | These jurors go home from our courtroom, at once and for good. |
| | `cancel` | Withdraw our pending requests. |
| | `next` | Withdraw our requests, seat the jurors that we still have, and begin another trial. |
| | `done` | We need nobody else today, and have seated the jurors that we still have. |

A request waits until the room can fill it, and of those that fit, the oldest goes first. It's
turned down once it's larger than all the jurors who are in the room, could be returned to it or
could still check in. So one that counts on absentees waits until check-in closes.

A courtroom begins the day in trial 1, and a trial has *seen* every juror who was sent on any of its
panels. Use `request` for a trial's first panel, or whenever any juror will do. Use `more` when a
trial runs short, since `request` may bring back the very jurors that it has just returned. Those
whom a `more` passes over keep their place for other requests, and only unseen jurors count toward
whether it's turned down.

A courtroom may `recall` jurors whom it has returned during its current trial, while they're in the
assembly room. So it can't recall one who has been released, excused or seated, or whom another
courtroom has now. If any badge is wrong or is listed twice, nobody is recalled. A recall isn't a
panel: it fills no request, doesn't wait for pending ones, and counts in neither `Panels` nor
`Panels sent`. The time since the return counts as time in the room. The jurors keep their check-in
times, and the trial has still seen them.

`next` is refused until the trial has had a panel. The jurors that it seats can't be returned or
excused, so do that first. In a courtroom that has moved on to another trial, each seated juror's
outcome names theirs.

Jurors go home once every courtroom is done. With `--reserve N`, those who came back unseated go
sooner, if no request is pending and N jurors stay. The reserve counts everybody in the room, seen
or not, so a `more` within the reserve may be turned down.

### How feeds are read

In a live day, use named pipes. A plain file is read once, at the start, and lines that are added
later aren't seen. If a feed is seen to end without `done`, a warning says so on standard error.

In every feed, a line or a comment ends at LF or CR. CR LF is one ending, even if its halves arrive
apart. In a replay, a file, or a pipe that ends, the last line needs no ending. On a live day's
named pipe it does, so use `echo` and not `printf 101`. Text that's left without one when its
writers have gone is reported as having `no line ending` and left out, unless it's blank or a
comment.

A swipe is timed within a second, however busy the courtrooms are. A courtroom that floods its feed
is kept waiting while the others' lines go ahead. At a signal, swipes over a second old count and
the command writes its summary, though the last lines of a flood may be reported and left out.

A live day goes on while its output is held up, as on a paused terminal. The log and each message
appear once when it resumes, and the command doesn't exit until they have.

A live day follows a named pipe by its name. If it's replaced, the new one is read within two
seconds as the same feed, and so is any writer that still has the old one open. If the name stays
missing, or isn't a pipe, a warning says so within two seconds, and the day waits for its `done` or
Ctrl-C. If you move one feed's pipe to another's name, close its writers first, and allow those two
seconds.

Each feed needs a file or a pipe of its own. If two paths or links lead to the same one, or one of
them is also standard input, the command names both feeds and reads nothing.

A named pipe belongs to one run at a time. A second run says that it's `in use`, and reads nothing.
To tell, the command locks each pipe, and an empty file `.NAME.panels-lock` beside each of its
names. Those files stay, and never block a later run. Where it can't tell, the day runs.

## Limits

Everything else on this page holds only within these limits.

Stopping, memory and speed:

- Nothing is saved, so a run that's killed can't be resumed. After a restart everybody swipes again,
  and the new day knows of no earlier panel. So a juror who is still in a courtroom can be sent to
  another.
- Ctrl-C under `| tee` loses the summary, since it stops `tee` too.
- The day's record stays in memory, which an endless flood of lines can fill. Messages stay there
  too, until somebody reads them.
- A courtroom with over a million unprinted messages waits until some are printed. No other feed
  waits for that, and the badge reader never does.
- One slow line, such as a `return` that fills thousands of requests, may hold up other courtrooms
  and the log for seconds. Swipes are still timed at once.

Reading a feed:

- A pipe can't show where a writer stopped, so text with no line ending may be joined to the next
  writer's line.
- A byte order mark from a later writer on a pipe may get its line refused.
- A run that's refused for its time zone can lose a line that was waiting on one of its pipes.
- A link to an inherited pipe, such as one to /dev/fd/3 or /dev/stdin, never ends and gets no
  warning.
- A replay reads its pipes in turn, each to the end of its first writer. So one program that writes
  them all can hang it.
- A recorded feed that's cut short looks whole, and a replay can't pass midnight.

Telling that a feed is already in use:

- `/dev/tty` and standard input aren't seen to be one feed, so each takes some of the other's lines.
- A second run can't tell that a pipe is in use if either run gets it as standard input or under
  /dev/fd. Nor does it know of readers that aren't `panels`.
- Without a lock file, as in a folder that it can't write, the command knows a pipe but not its
  name. So a pipe that has just been replaced can go to a second run.
- To find such a pipe in use, or one that has been moved or hard-linked, it has to open the pipes.
  That can lose a line that was waiting on another of the refused run's pipes.
- A replay goes only by names, so it misses a hard link.

## What's proved

The compiler proves these rules for every line that reaches the *clerk*, which is the code that
makes the day's decisions. `Clerk.handle` in src/clerk.stet lists the rules for a line, src/rules/
says what each one means, and src/room.stet has those for each step that the clerk takes.

Panels:

- Nobody is on two panels at once. Only a panel or a recall takes a juror to a courtroom, and only
  from the assembly room. They stay until that courtroom returns, excuses or seats them.
- A panel is sent whole or not at all, and has nobody on it twice.
- A panel takes the earliest check-ins, and a tie goes to the lower badge number. Only `more` passes
  anybody over, and it never brings a juror whom its trial has seen.
- A juror's check-in time never changes, even if they're returned, recalled and returned again.
- A trial has seen just those who were sent on its panels. Only its courtroom's `next` ends it.

Requests:

- A request never waits if the room can fill it. Of those that fit, the oldest goes first, and the
  rest keep their order.
- A request is turned down when, and only when, too few jurors are left for it. That counts those in
  the room, those in open courtrooms and those who can still check in, and that total never grows.
  For a `more`, it counts only those whom the trial hasn't seen.
- A request stays pending until it's filled, turned down or withdrawn by its own courtroom, and
  that's recorded once.

Recalling, seating and going home:

- `recall` takes back every juror that it names, or nobody. It takes only those whom its trial has
  returned and who are in the room, and it fills no request.
- `excuse` sends home just the jurors that it names. `next`, `done` and the day's close seat just
  those whom the courtroom still has. A juror who is excused or seated stays so, and is on no other
  panel.
- Nobody is released from the room while a request is pending. An `excuse` doesn't wait for that.
- While any courtroom is open, jurors are released only under a reserve, only if they've been on a
  panel, and only if the reserve is still in the room afterward. The reserve never changes.
- A courtroom, or check-in, closes only at its own `done` or the day's close. Once no courtroom is
  open, nothing is pending and the room is empty.

Mistakes and the log (also src/desk.stet, src/main.stet and src/report.stet):

- The clerk refuses a line only for a mistake, such as a wrong badge or a request after `done`. A
  line that's refused changes nothing.
- What the clerk does is recorded once, and never changed. The record's times never run backward.
- The log prints each entry of that record once and in order, until the day closes, a write fails or
  the run is stopped.
- Each panel's entry names its courtroom and just its jurors. The lists of those who are released,
  recalled, excused or seated by `next` name just those jurors too.
- The code that reads and carries out a live day's lines never writes to standard output or standard
  error (src/live.stet). That the tasks which do write hold up no feed is only tested.

The proofs leave these things out:

- They don't cover getting a line to the clerk, which means reading it, giving it its time, and
  handing it over once, as the right courtroom's. So "earliest" means by the time that a swipe was
  given.
- They don't cover reading the summons list and the options, or anything that happened in an earlier
  run.
- They don't rule out a crash or a hang.
- They rely on Stet's `atomic` and shared ports to handle lines that arrive together one at a time,
  and to pass values unchanged from the clerk to the record and the log.

## What's only tested

- Generated days, with up to 250 jurors and panels of 90, are compared with a slow, plain version of
  the clerk. That checks the order of a line's log entries and of the names in each list, so also
  that a panel is printed in waiting order. It checks the entries for check-ins, requests, returns
  and closings, and the courtroom in those for `recall`, `excuse` and `next`. It also checks which
  jurors go home under a reserve, and when.
- Generated recorded days run through the command, and all that they print is compared with a plain
  version's output. That checks the times, the panel and trial numbers, each juror's row and the
  summary's totals, and that the printer wakes for each entry and writes nothing else.
- A simulation has several feeds act at the same time. It checks at each step that nobody is on two
  panels, and that some sequential order explains the panels. A script also runs twelve courtrooms
  at once over named pipes.
- The waiting order rests on the time that each swipe is given, which is only tested. Generated live
  days check that jurors go in the order they swiped, however the machine's clock is changed.
  Scripts check that a swipe is timed within a second while output is held up, while courtrooms
  flood their feeds, and during a line that takes seconds.
- Generated feeds check that each line that's read is carried out once or reported. They mix the
  endings, arrive in pieces and stop anywhere, and a script cuts a pipe's writer off at every byte.
- Tests of chosen cases cover the options, the summons list, the wording of messages, the order of a
  recorded day's lines, signals, the warning that a feed has ended, and when the day closes.
- Scripts try many paths to one file or pipe, to check that it isn't read as two feeds or by two
  runs. Another replaces pipes while they're being written, and checks that each line counts once,
  for its own feed.
- Scripts replay days of 10,000 jurors, which take under a second each. With 50,000 they take from
  about 3 to 12 seconds. Each pending `more` can add a count of the jurors that its trial has seen
  to every line, so a day is slower still if trials have seen thousands.

To check all this, run `stet prove --thorough` and then `stet test --thorough --scripts`.
