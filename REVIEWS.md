# Reviews

## 2027-01-07, after `recall` was added

Two bugs, both in a live day. I found none in the rules for panels, releases or recalls.

### What I tried

- 3,000 random recorded days with every kind of line, against a model written for this review.
  Panels, refusals, times in the room, outcomes and the counts of requests all agreed.
- Some 30 odd summons lists, odd times, the largest badge and panel size, and a folder as a feed.
- Real pipes: 3,000 writers in a row, a pipe replaced between a `return` and its `recall`, a second
  run, a restart, signals, a full disk and a paused terminal.
- 10,000 jurors in panels of 1 and of 40, and the latter under a reserve: half a second at most.

Both bugs begin from this, in a terminal, with 101, 102, 103, 104, 105 and 108 on the summons list:

    mkfifo badges dept-1
    panels summons.csv dept-1 --badges badges

### Bug 1: one refused line on a paused terminal lets later jurors jump the line

**Input.** Swipe 104, and pause the terminal with Ctrl-S, as one might to read a panel's list. Then,
from another terminal:

    echo 104 > badges    # a second swipe, which is refused
    for badge in 108 105 101; do sleep 2; echo $badge > badges; done

Resume with Ctrl-Q, and send `request 2` to dept-1.

**Right answer.** The panel is 104 and 108, and the three swipes are two seconds apart. SPEC.md sends
the longest-waiting first, and so does rule 3 in NOTES.md. That's what happens with the same pause
and no second swipe. NOTES.md allows a tie only before the command starts or while it's suspended.

**What it did.** It gave 108, 105 and 101 the time of the Ctrl-Q, and sent 104 and **101**, who came
last. 108 was released without a panel, and their time in the room left out the wait. The only
message was about the second swipe. A courtroom's typo (`reqest 2`) in place of that swipe ties the
three swipes too.

### Bug 2: a line without a newline is joined to the next writer's, and both are lost

**Input.** Writers that each leave their line unfinished, one straight after another:

    for badge in 101 102 103 104; do printf $badge > badges; done

**Right answer.** Four jurors check in. NOTES.md says that a line "that a writer leaves unfinished
counts too", and rule 7 says that each line counts once.

**What it did.** Nobody checked in, in ten runs of ten, and it said "badge 101102103104 isn't on the
summons list". With 10 ms between writers, all four check in. It also joins lines that are a second
apart if the command is suspended meanwhile. On a courtroom's pipe, `printf 'return 102'` and then
`echo 'recall 102'` lost both lines. A pipe doesn't mark where a writer stopped, so the owner may
have to settle for a narrower rule.

### For the owner to decide

I saw each of these happen. They follow from README.md or NOTES.md, but could hurt somebody.

1. **A mistaken `return` often can't be recalled.** If dept-2 has `request 1` pending and the room is
   empty, dept-1's `return 104` sends 104 there at once, and `recall 104` is refused. The record has
   104 in dept-2 while they sit in dept-1's jury box, which is the harm that the ticket describes.
   Under `--reserve`, the return can release them at once, with the same result. Should a returned
   juror be held for a short while first?
2. **A courtroom can recall another's juror.** dept-1 returns 104, who goes to dept-2. If dept-2
   returns 104 by mistake, dept-1 can still recall them, and dept-2's own recall is then refused.
3. **A restart forgets the panels.** After a kill, 101 and 102 swiped again and went to dept-2,
   though dept-1 had them. The first run printed no summary.
4. **A second reader can take swipes unnoticed.** A second run with `< badges` took 2 of 8, and a
   replay through a hard link took 50 of 100. The day's own run gave no warning, and exited with 0.
   A run that was refused over a hard link also lost a request that was waiting on its other pipe.
5. **A recorded day that's cut short looks whole.** A courtroom's file that ended `10:00 return 2 1`,
   cut from `return 2 12`, released juror 1 and seated 12, with no warning and exit code 0.
6. **A day that passes midnight can't be replayed.** `24:05` is refused, though a live day prints
   such times. `00:10 done` runs first, so the courtroom's evening lines are all refused.
7. **A request can be turned down because of what went before it.** A later `request 1` passed a
   waiting `request 4`, which then failed. Under `--reserve 1`, a `request 2` failed five minutes
   after one of the two jurors in the room was sent home.
8. **A live feed that ends early leaves exit code 0.** With a plain file, a request that was added
   later was never read. With a dead badge reader, a request waited for absentees until the day was
   stopped. Each got one warning.
