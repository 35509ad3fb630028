# Notes

## Rules that must always hold

They hold within the limits that README.md lists.

1. I'm never on two panels at once.
2. Once I'm excused or seated, I'm on no other panel that day.
3. Nobody who checked in after me is sent while I wait, except on a `more` for a trial that has seen
   me. If we checked in at the same time, the lower badge number goes first.
4. I keep my original check-in time, however often I'm returned or recalled.
5. I'm not sent home while I'm still owed a chance to serve.
6. Only a trial that returned me can recall me.
7. My courtroom gets the whole panel that it asked for, or nobody.
8. My courtroom's request isn't turned down while it could still be filled.
9. `more` never brings me a juror whom my trial has seen.
10. A recall takes back every juror that it names, or nobody.
11. A line that I write to my pipe, with its ending, counts once, and as mine. Whatever the feed and
    the ending, every line that's read is either carried out or reported, unless it's blank or a
    comment.
12. While the command runs and isn't suspended, my swipe is timed within a second, whatever the
    courtrooms send and whether or not anybody reads the output.
13. A run that's refused doesn't disturb the day that's running.

## Other rules

Check-in and panels:

- A second swipe is refused, and the first time stands. Leading zeros in a badge are ignored.
- A panel leaves as soon as it's full, without waiting for others who check in later in that second.
- A courtroom may have several requests and panels at once.
- A small request may pass an older one that the room can't fill yet, whatever that costs the older
  one. It can be passed again and again, and even end up turned down.
- A `more` is in the same list and totals as any other request. Whom its trial has seen is judged as
  the panel is sent, so a courtroom's own `request` can take the jurors that its `more` needed.

Returning, recalling and seating:

- A `return` or an `excuse` with any wrong badge in it moves nobody. A seated juror's badge is
  wrong, and is reported as not being in the courtroom.
- A recall may leave fewer than the reserve in the room. It may also take jurors that a pending
  request needed, which then waits until they're returned, and may be turned down if they aren't.
- A juror whom another courtroom has had can be recalled once it returns them. If two trials have
  both returned a juror, the first to recall them gets them.
- The refusal to recall a juror whom `next` seated says that they have been seated. If `done` seated
  them, it says that they're in that courtroom.
- `next` withdraws the courtroom's requests first. It then lists the jury in waiting order, and may
  seat nobody.
- `done` is final, and withdraws the courtroom's pending requests.

Going home:

- Under a reserve, the returned jurors who checked in first are the first to go home. A later
  request for more than the reserve may then be turned down.
- Somebody who checks in after every courtroom is done is released at once.
- At the day's close, pending requests are turned down, everybody in the room is released, and
  jurors who weren't returned count as seated. SIGTERM and SIGHUP close it as Ctrl-C does.
- Excused jurors count as neither seated nor released. The summary has a row for them if there are
  any.
- Time in the room leaves out time spent in courtrooms.

Feeds:

- Blank lines in a feed, and those that begin with `#`, are ignored.
- A feed that ends without `done` isn't taken to have said it, and its warning doesn't change the
  exit code. The day's close doesn't wait for it, so if it was the last feed, everybody goes home.
- In a live day, a named pipe never ends: when one writer leaves, the next may open it. One that's
  given as standard input, or under /dev/fd or /proc, ends with its first writer and isn't followed.
- A feed is followed by its name after its `done` too. It gets one warning each time that the name
  has gone a second without a pipe that can be read, whatever is there instead.
- A new pipe that another feed or run is using isn't read until that one lets go of it. A pipe
  that's moved to another feed's name changes feeds once the writers who have used it have left.
- A replay keeps other runs off its named pipes as a live day does, and is refused one that's in
  use, since it would take that day's lines. Only the first feed that's found in use is named.

A live day:

- A line's time is when it's read. So swipes that pile up before the command starts, or while it's
  suspended, tie and go by badge number.
- Times are local and in whole seconds. They never run backward or stand still, go on past 24:00,
  and ignore a change to or from summer time. They follow the machine's clock when it's set forward,
  and stay that far ahead if it's then set back.
- Lines are carried out in the order they're read, but a courtroom that sends more at once than
  takes 10 ms has to let the other feeds go first. The rest of its lines keep their order, and get
  their times as their turns come.
- At a signal, every swipe that has been read counts. The courtrooms' lines that have been read get
  three more seconds, and any that are left then are reported and left out.
- Once the day has closed, nothing more is read. So a line after the last `done` is refused if it
  was read along with it, and otherwise gets no answer. Text that has been read but has no ending by
  the close is reported as having none, whatever kind of feed it's on.

A recorded day:

- It runs in order of time, however its lines are listed, and closes at the last one that's
  accepted. Within a second, check-ins go first, by badge number, and then the courtrooms in the
  order named.
- A replay waits for whoever reads its messages, since its lines bring their own times.
