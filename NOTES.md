# Notes

## Open questions about the spec

- May a courtroom that floods us with mistakes be kept waiting while nobody reads standard error?
  Held output is to delay no feed, but its messages would fill the memory and end the day, against
  rule 16. So a courtroom isn't read while over a million messages about it are unprinted. No other
  feed waits for that, and the badge reader never does.
- Is it enough that a flood keeps other courtrooms waiting for one line at a time? A line is carried
  out as one step, so one that fills thousands of requests holds up their lines, and the log, for
  seconds. Swipes are still timed at once.

## Rules that must always hold

1. I'm never on two panels at once.
2. My courtroom gets the whole panel that it asked for, or nobody.
3. Nobody who checked in after me is sent while I wait, except on a `more` for a trial that has seen
   me. If we checked in at the same time, the lower badge number goes first.
4. If I come back unseated, I keep my original check-in time.
5. I'm not sent home while I'm still owed a chance to serve.
6. My courtroom's request isn't turned down while it could still be filled.
7. A line that I write to my pipe, with its ending, counts once, and as mine.
8. A run that's refused doesn't disturb the day that's running.
9. A replay of separate feeds that has no `more`, `excuse`, `next` or `recall` prints the log and
   the summary that it did before, unless it has a CR with no LF after it or repeats an option.
10. `more` never brings me a juror whom my trial has seen.
11. Once I'm excused or seated, I'm on no other panel that day.
12. A recall takes back every juror that it names, or nobody.
13. Only a trial that returned me can recall me.
14. If I'm recalled and then returned again, I keep my original check-in time.
15. Every line that's read, unless blank or a comment, is either carried out once or reported,
    however it ends.
16. While the command runs and isn't suspended, my swipe is timed within a second, whatever the
    courtrooms send and whether or not anybody reads the output.

## Other rules

- A juror who has never been sent stays until every courtroom is done. Only a reserve frees returned
  jurors sooner, and nobody at all is released while a request is pending. Those who are excused
  go home at once, whatever is pending, and no longer count toward any request.
- A `more` is a request like any other, in the same list and totals, but for jurors whom its trial
  hasn't seen by the time that the panel is sent. Whoever it passes over keeps their place.
- Of the pending requests that the room can fill, the oldest goes first. A courtroom may have
  several requests and panels at once.
- A small request may pass an older one that the room can't fill yet, whatever that costs the older
  one. It can be passed again and again, and even end up turned down.
- Nothing is saved for a restart. Everybody swipes again, and the new day knows of no earlier panel.
- A live line's time is when it's read. So swipes that pile up before the command starts, or while
  it's suspended, tie and go by badge number.
- Live lines are carried out in the order they're read, but a courtroom that sends more at once than
  takes 10 ms has to let the other feeds go first. The rest of its lines keep their order, and get
  their times as their turns come.
- At a signal, every swipe that has been read counts. The courtrooms' lines that have been read get
  three more seconds, and any that are left then are reported and left out.
- A request is turned down once it's larger than the jurors in the room, in open courtrooms and yet
  to check in, taken together. So one that counts on absentees waits until check-in closes. Seated
  jurors don't count, and for a `more`, nor do those whom its trial has seen. So a courtroom's own
  `request` can take the jurors that its pending `more` needed.
- A recall isn't a panel, so nobody is *sent* by it, and it waits for no juror or request. It may
  leave fewer than the reserve in the room. It may also take jurors that a pending request needed,
  which then waits until they're returned, and may be turned down if they aren't.
- A recall is refused while another courtroom has the juror, and for good once that one seats them.
  If it returns them, they can be recalled.
- If two trials have both returned a juror, the first to recall them gets them.
- `done` is final, and withdraws the courtroom's pending requests.
- `next` is refused if the trial has had no panel. Otherwise it withdraws the courtroom's pending
  requests, and then seats the jurors that it still has, if any, listed in waiting order.
- Once a courtroom has had a `next` accepted, all its seated jurors' outcomes name their trials.
- Excused jurors count as neither seated nor released. The summary has a row for them if there are
  any.
- A feed that ends without `done` isn't taken to have said it, and its warning doesn't change the
  exit code. The day's close doesn't wait for it, so if it was the last feed, everybody goes home.
- A named pipe never ends: when one writer leaves, the next may open it. One that's given as
  standard input, or under /dev/fd or /proc, ends with its first writer and isn't followed.
- A feed is followed by its name after its `done` too. It gets one warning each time that the name
  has gone a second without a pipe that can be read, whatever is there instead.
- A new pipe that another feed or run is using isn't read until that one lets go of it. A pipe that's
  moved to another feed's name changes feeds once the writers who have used it have left.
- A replay keeps other runs off its named pipes as a live day does, and is refused one that's in
  use, since it would take that day's lines. Only the first feed that's found in use is named.
- At the day's close, pending requests are turned down, everybody in the room is released, and
  jurors who weren't returned count as seated. SIGTERM and SIGHUP close it as Ctrl-C does.
- Under a reserve, the returned jurors who checked in first are the first to go home. A later
  request for more than the reserve may then be turned down.
- Somebody who checks in after every courtroom is done is released at once.
- A second swipe is refused, and the first time stands. Leading zeros in a badge are ignored.
- A `return` or an `excuse` with any wrong badge in it moves nobody. A seated juror's badge is
  wrong, and is reported as not being in the courtroom.
- Time in the room leaves out time spent in courtrooms. The time from a return to a recall counts as
  time in the room.
- Times are local and in whole seconds. In a live day they never run backward or stand still, go on
  past 24:00, and ignore a change to or from summer time. They follow the machine's clock when it's
  set forward, and stay that far ahead if it's then set back.
- A panel leaves as soon as it's full, without waiting for others who check in later in that second.
- A recorded day runs in order of time, however its lines are listed, and closes at the last one
  that's accepted. Within a second, check-ins go first, by badge number, and then the courtrooms in
  the order named.
- Once a live day has closed, nothing more is read. So a line after the last `done` is refused if it
  was read along with it, and otherwise gets no answer. Text that has been read but has no ending by
  the close is reported as having none, whatever kind of feed it's on.
- A replay waits for whoever reads its messages, since its lines bring their own times.
- Blank lines in a feed, and those that begin with `#`, are ignored.
