#!/usr/bin/env python3
"""Replays a huge day of `recall` through the built program, $PROGRAM."""
from recorded_day import JURORS, listed, replay

swipes = [f"08:00 {badge}" for badge in range(JURORS)]

# One courtroom gets everybody, and returns all but one. It recalls them in one line, returns them
# again, and recalls them one by one. All the while, another is waiting for the whole room.
returned = range(1, JURORS)
badges = listed(returned)
lines = [f"09:00 request {JURORS}", f"10:00 return {badges}", f"10:10 recall {badges}"]
lines += [f"11:00 return {badges}"] + [f"11:05 recall {badge}" for badge in returned]
courtrooms = {"dept-1": lines + ["12:00 done"], "dept-2": [f"09:30 request {JURORS}", "13:00 done"]}

printed, summary = replay(swipes, courtrooms)
assert f"Seated {JURORS} " in summary, summary
assert "Panels sent 1 Requests withdrawn 0 Requests turned down 1 " in summary, summary
assert " ".join(printed.split()).count(" 1:15:00 1 seated in dept-1 ") == len(returned)
