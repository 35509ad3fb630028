#!/usr/bin/env python3
"""Replays a huge day of `more`, `excuse` and `next` through the built program, $PROGRAM."""
from recorded_day import JURORS, listed, replay

COURTROOMS = 100
PANEL = JURORS // (COURTROOMS + 1)

# One panel's worth of jurors arrive early, and every courtroom sees them and sends them back. So
# each `more` is pending, beside a room that's full enough, while the others check in one by one.
early = range(PANEL)
swipes = [f"{'07:00' if badge in early else '09:00'} {badge}" for badge in range(JURORS)]

# An `excuse` is refused unless its courtroom got just the panel expected. The second trial has seen
# nobody, so it takes an early juror.
courtrooms = {}
for number in range(COURTROOMS):
    unseen = range((number + 1) * PANEL, (number + 2) * PANEL)
    first_trial = [f"08:00 request {PANEL}", f"08:00 return {listed(early)}", f"08:30 more {PANEL}"]
    first_trial += [f"10:00 excuse {listed(unseen[1:])}", "11:00 next"]
    second_trial = ["12:00 more 1", "12:00 return 0", "12:00 next", "13:00 done"]
    courtrooms[f"dept-{number}"] = first_trial + second_trial

printed, summary = replay(swipes, courtrooms)
assert f"Seated {COURTROOMS} Excused {COURTROOMS * (PANEL - 1)} " in summary, summary
assert f"Released after a panel {PANEL} " in summary, summary
assert f"Panels sent {3 * COURTROOMS} " in summary, summary
assert printed.count(", trial 1\n") == COURTROOMS
assert printed.count("seats nobody for trial 2\n") == COURTROOMS
