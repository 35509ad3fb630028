# Reviews

Bugs 1 to 3 and gaps 10 and 11 have been dealt with since. The owner has left the rest as they are.

## 2027-01-07, after `recall` was added

Two bugs, both in a live day. I found none in the rules for panels, releases or recalls.

### What I tried

- 3,000 random recorded days with every kind of line, against a model written for this review.
  Panels, refusals, times in the room, outcomes and the counts of requests all agreed.
- Some 30 odd summons lists, odd times, the largest badge and panel size, and a folder as a feed.
- Real pipes: 3,000 writers in a row, a pipe replaced between a `return` and its `recall`, a second
  run, a restart, signals, a full disk and a paused terminal.
- 10,000 jurors in panels of 1 and of 40, and the latter under a reserve: half a second at most.

Both bugs begin from this, in a terminal, with 101, 102, 103, 104, 105 and 108 on the summons list:

    mkfifo badges dept-1
    panels summons.csv dept-1 --badges badges

### Bug 1: one refused line on a paused terminal lets later jurors jump the line

**Input.** Swipe 104, and pause the terminal with Ctrl-S, as one might to read a panel's list. Then,
from another terminal:

    echo 104 > badges    # a second swipe, which is refused
    for badge in 108 105 101; do sleep 2; echo $badge > badges; done

Resume with Ctrl-Q, and send `request 2` to dept-1.

**Right answer.** The panel is 104 and 108, and the three swipes are two seconds apart. SPEC.md sends
the longest-waiting first, and so does rule 3 in NOTES.md. That's what happens with the same pause
and no second swipe. NOTES.md allows a tie only before the command starts or while it's suspended.

**What it did.** It gave 108, 105 and 101 the time of the Ctrl-Q, and sent 104 and **101**, who came
last. 108 was released without a panel, and their time in the room left out the wait. The only
message was about the second swipe. A courtroom's typo (`reqest 2`) in place of that swipe ties the
three swipes too.

### Bug 2: a line without a newline is joined to the next writer's, and both are lost

**Input.** Writers that each leave their line unfinished, one straight after another:

    for badge in 101 102 103 104; do printf $badge > badges; done

**Right answer.** Four jurors check in. NOTES.md says that a line "that a writer leaves unfinished
counts too", and rule 7 says that each line counts once.

**What it did.** Nobody checked in, in ten runs of ten, and it said "badge 101102103104 isn't on the
summons list". With 10 ms between writers, all four check in. It also joins lines that are a second
apart if the command is suspended meanwhile. On a courtroom's pipe, `printf 'return 102'` and then
`echo 'recall 102'` lost both lines. A pipe doesn't mark where a writer stopped, so the owner may
have to settle for a narrower rule.

### For the owner to decide

I saw each of these happen. They follow from README.md or NOTES.md, but could hurt somebody.

1. **A mistaken `return` often can't be recalled.** If dept-2 has `request 1` pending and the room is
   empty, dept-1's `return 104` sends 104 there at once, and `recall 104` is refused. The record has
   104 in dept-2 while they sit in dept-1's jury box, which is the harm that the ticket describes.
   Under `--reserve`, the return can release them at once, with the same result. Should a returned
   juror be held for a short while first?
2. **A courtroom can recall another's juror.** dept-1 returns 104, who goes to dept-2. If dept-2
   returns 104 by mistake, dept-1 can still recall them, and dept-2's own recall is then refused.
3. **A restart forgets the panels.** After a kill, 101 and 102 swiped again and went to dept-2,
   though dept-1 had them. The first run printed no summary.
4. **A second reader can take swipes unnoticed.** A second run with `< badges` took 2 of 8, and a
   replay through a hard link took 50 of 100. The day's own run gave no warning, and exited with 0.
   A run that was refused over a hard link also lost a request that was waiting on its other pipe.
5. **A recorded day that's cut short looks whole.** A courtroom's file that ended `10:00 return 2 1`,
   cut from `return 2 12`, released juror 1 and seated 12, with no warning and exit code 0.
6. **A day that passes midnight can't be replayed.** `24:05` is refused, though a live day prints
   such times. `00:10 done` runs first, so the courtroom's evening lines are all refused.
7. **A request can be turned down because of what went before it.** A later `request 1` passed a
   waiting `request 4`, which then failed. Under `--reserve 1`, a `request 2` failed five minutes
   after one of the two jurors in the room was sent home.
8. **A live feed that ends early leaves exit code 0.** With a plain file, a request that was added
   later was never read. With a dead badge reader, a request waited for absentees until the day was
   stopped. Each got one warning.

## 2027-01-07, a second look at the same program

Five more bugs, all in how feeds are read, and numbered on from those above. Bug 3 sends the wrong
juror. The others need an unusual setup. I didn't try the earlier bugs and gaps again.

### What I tried

These showed nothing wrong:

- 28 writers at once, with lines written in halves: all 8,000 swipes and 1,200 requests counted once.
- 1,000 courtrooms, too few open files, 400 pipes left idle for 100 seconds, and a line of 200 MB.
- A log left unread on a pipe, a terminal or a socket, and closed standard streams.
- Floods of repeated swipes, comments and malformed lines, and the log sent into one of the feeds.
- Two signals close together, `nohup`, a terminal as the badge reader, 12 time zones, and names in
  several scripts.

The inputs below use example/summons.csv, and begin with `mkfifo badges dept-1 dept-2`, except that
bug 5 makes its own dept-1.

### Bug 3: a courtroom that keeps repeating its request scrambles everybody's check-ins

**Input.** Run `panels summons.csv dept-1 dept-2 --badges badges > log`. dept-2's script is stuck in
a retry loop, which gets some 95,000 requests in:

    timeout 20 sh -c 'while :; do echo request 8 > dept-2; done' &
    sleep 10; for badge in 108 105 101; do echo $badge > badges; sleep 2; done
    wait $!; echo done > dept-2

Once the log has caught up, send `request 1` to dept-1.

**Right answer.** 108 goes, and the swipes are two seconds apart. SPEC.md and rule 3 send the
longest-waiting first, and NOTES.md allows a tie only before the command starts or while it's
suspended. Unlike in bug 1, nothing is paused and no line is refused.

**What it did.** In four runs of five it gave all three swipes one time, up to 15 seconds late, and
sent **101**, who came last. It gave no warning, and exited with 0. One burst of 50,000 requests also
sent the wrong juror, in two runs of three. One of 20,000 did no harm.

I also sent SIGTERM two seconds after the last swipe, in five runs. Two died with code 143 and no
summary. Two others exited with 0 and no warning, having checked in none of the three, or only one.

### Bug 4: `/dev/tty` and standard input are read as two feeds, and each takes the other's lines

**Input.** In a terminal, run `panels summons.csv /dev/tty`. Type 101, 102, 103, 104 and `request 2`,
each on its own line.

**Right answer.** It names both feeds and reads nothing, as it does for `/dev/stdin`. README.md
promises that "if two are the same one, by any path or link, or as standard input".

**What it did.** The feeds took turns, in three runs of three. 101 and 103 were refused as bad
courtroom lines, and the panel was 102 and 104.

### Bug 5: a feed that's a link to an inherited pipe never ends, and gets no warning

**Input.** A link gives such a courtroom a proper name, since it would otherwise be called "3":

    ln -s /dev/fd/3 dept-1; printf '101\ndone\n' > swipes
    panels summons.csv dept-1 --badges swipes 3< <(echo 'request 1')

**Right answer.** A warning that dept-1 has ended without `done`, and then the day closes. README.md
promises both, and both happen with `/dev/fd/3` in place of dept-1.

**What it did.** It sent the panel, and then waited in silence until I stopped it. So nobody is told
that the courtroom's program has died. A link to `/dev/stdin` does the same.

### Bug 6: a replay hangs if one program writes to its named pipes

**Input.** A recorded day is kept in one file, and split as it's replayed:

    printf 'badges 08:00 101\ndept-1 09:00 request 1\nbadges 09:30 done\ndept-1 10:00 done\n' > day
    awk '{ f = $1; $1 = ""; print > f }' day &
    panels --replay summons.csv dept-1 --badges badges

**Right answer.** 101 goes to dept-1 at 09:00. README.md lets any feed be a named pipe, NOTES.md
allows them in a replay, and a live day reads from the same `awk` if the times are left out.

**What it did.** It printed nothing, and it and `awk` both waited until I stopped them.

### Bug 7: a run that's refused for its time zone loses the lines that were waiting

**Input.** Start `echo 101 > badges &`. Run `panels summons.csv dept-1 --badges badges` with
`TZ=America/Los_Angles`, and then again without the typo.

**Right answer.** The second run checks in 101. Rule 7 says that a line counts once, and the only
refusal that README.md says can lose one is for a pipe that's in use.

**What it did.** The first run exited with 2, and spoke only of the zone. The `echo` succeeded, and
the second run never saw 101.

### For the owner to decide

I saw each of these too.

9. **A replay reads only a named pipe's first writer.** With an `echo` for each swipe, as in a live
   day, everybody after the first was listed as absent, with no warning and exit code 0. A replay
   has to end somehow, but NOTES.md says that a named pipe never ends.
10. **A second `--badges` silently replaces the first.** With a file for each of two doors, the first
    door's juror never checked in.
11. **Lines that end in CR alone can vanish without a word.** A badge reader that sent `101\r102\r`
    and kept its pipe open checked in nobody all day. A recorded feed of that kind that began with a
    comment was taken for one long comment. Both runs exited with 0.
12. **Ctrl-C loses the summary under `| tee day.log`,** since it stops `tee` too. The command says
    that output was lost, but the day's times and totals can't be had again.
13. **A byte order mark is skipped only if its writer comes after a pause.** Of four swipes in a row
    that each began with one, three were refused. Whoever mends bug 2 may want to try this too.
