# Notes

## Open questions about the spec

- **When may a juror go home?** The spec says only when they may not. Taken alone, that would let
  everybody go before the first request of the morning. So a juror who has never been sent stays
  until every courtroom is done, and nobody at all leaves while a request is pending. Jurors who
  came back unseated leave earlier only if the clerk sets a reserve.
- **May a small request pass a larger, older one?** Here it may, when the room can't fill the older
  one yet, so that one courtroom can't hold up the rest. The cost is that a large request can be
  passed again and again on a busy day.

## Rules that must always hold

1. I'm never on two panels at once.
2. My courtroom gets the whole panel that it asked for, or nobody.
3. Nobody who checked in after me is sent while I wait. If we checked in at the same time, the lower
   badge number goes first.
4. If I come back unseated, I keep my original check-in time.
5. I'm not sent home while I'm still owed a chance to serve.
6. My courtroom's request isn't turned down while it could still be filled.
