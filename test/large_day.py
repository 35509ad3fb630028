#!/usr/bin/env python3
"""Replays a day far larger than any courthouse's through the built program, $PROGRAM."""
from recorded_day import JURORS, listed, replay

COURTROOMS = 100
PANEL = JURORS // COURTROOMS // 2


def clock(seconds):
    return f"{seconds // 3600:02}:{seconds // 60 % 60:02}:{seconds % 60:02}"


def arrival(badge):
    return 8 * 3600 + badge * 7919 % 3600


swipes = [f"{clock(arrival(badge))} {badge}" for badge in range(JURORS)]
line = sorted(range(JURORS), key=lambda badge: (arrival(badge), badge))

# Every request is pending before anybody arrives, and one needs more jurors than ever come back.
# Each courtroom seats one juror, so a return is refused unless it got just the panel expected.
courtrooms = {}
for number in range(COURTROOMS):
    unseated = listed(line[number * PANEL + 1 : (number + 1) * PANEL])
    lines = [f"07:00 request {PANEL}", f"11:00 return {unseated}", "12:00 done"]
    courtrooms[f"dept-{number}"] = lines
courtrooms["hopeful"] = [f"07:30 request {JURORS}"]

_, summary = replay(swipes, courtrooms)
assert f"Checked in {JURORS} Seated {COURTROOMS} " in summary, summary
assert f"Released without a panel {JURORS - COURTROOMS * PANEL} " in summary, summary
assert "Requests turned down 1 " in summary, summary
