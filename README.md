# Assembly room panel dispatch

`panels` checks in the day's jurors while many courtrooms ask for panels at once. It sends the
longest-waiting jurors first, takes back those who weren't seated, and says who may go home. It
prints each panel's list as it's sent, and at the end each juror's time in the room and a summary.

    panels SUMMONS COURTROOM... [--badges FILE] [--reserve N] [--replay]

SUMMONS is a CSV file with the columns `badge` and `name`. Each COURTROOM is a *feed*: a named pipe
or a file, whose name is the courtroom's. The badge reader's feed is `--badges`, or standard input.

| Feed | Line | Meaning |
|-|-|-|
| Badge reader | `104` | This juror checks in. |
| | `done` | Check-in closes. |
| Courtroom | `request 12` | Send 12 jurors, as soon as there are that many in the room. |
| | `return 101 107` | These jurors weren't seated. |
| | `cancel` | Withdraw our pending requests. |
| | `done` | We need nobody else today, and have seated the jurors that we still have. |

Jurors go home once every courtroom is done. With `--reserve N`, those who came back unseated go
sooner, if no request is pending and N jurors stay. The day closes when every feed is done, or at
Ctrl-C.

## Try it

    stet build && cp tmp/main tmp/panels

In a recorded day, each line begins with its time:

    tmp/panels --replay example/summons.csv example/dept-4 example/dept-7 --badges example/badges

A live day goes by the clock:

    mkfifo tmp/badges tmp/dept-1
    tmp/panels example/summons.csv tmp/dept-1 --badges tmp/badges &
    printf '104\n106\n107\ndone\n' > tmp/badges
    echo 'request 2' > tmp/dept-1; sleep 2
    echo 'return 106' > tmp/dept-1; sleep 1
    echo 'done' > tmp/dept-1; wait
    rm tmp/badges tmp/dept-1

A line that can't be accepted is reported on standard error and left out, and the exit code is then
1. It's 2 if the day couldn't begin, and 3 if output was lost. Nothing is saved, so a run that's
killed can't be resumed.

## What's proved

These hold for each step that the room can take (src/room.stet, src/waiting_order.stet):

- The waiting order picks just the number asked for, with the earliest times, and breaks ties by
  badge number. Nobody left in the room is ahead of a juror who was sent.
- A panel is sent whole or not at all, and the step that sends one does so if any request fits.
- A panel's jurors are all different and all come from the room. The only way out of a courtroom is
  back to the room, so nobody is on two panels at once.
- A juror's check-in time never changes.
- Nobody is released while a request is pending. A juror who has never been sent isn't released
  while any courtroom is still open. Once none is, and nothing is pending, the step that releases
  jurors empties the room.

## What's only tested

- That the steps run in the right order after each line, which request is filled first, which are
  turned down, and the reserve. Generated days are compared with a plain version.
- Feeds that act at the same time. A simulation checks at each step that nobody is on two panels,
  and that some sequential order explains the panels. A script does a live day over named pipes.
- Reading the feeds and the summons list, the clock, signals, and everything that's printed.
- Size. A day of 10,000 jurors takes under a second, and 50,000 about ten.
