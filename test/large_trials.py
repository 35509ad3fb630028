#!/usr/bin/env python3
"""Replays a huge day of `more`, `excuse` and `next` through the built program, $PROGRAM."""
import os
import subprocess
import sys

JURORS = int(sys.argv[1]) if len(sys.argv) > 1 else 10_000
COURTROOMS = 100
PANEL = JURORS // (COURTROOMS + 1)


def write(name, lines):
    with open(name, "w") as file:
        file.writelines(line + "\n" for line in lines)


def listed(badges):
    return " ".join(map(str, badges))


# One panel's worth of jurors arrive early, and every courtroom sees them and sends them back. So
# each `more` is pending, beside a room that's full enough, while the others check in one by one.
early = range(PANEL)
write("summons.csv", ["badge,name"] + [f"{badge},Juror {badge}" for badge in range(JURORS)])
write("badges", [f"{'07:00' if badge in early else '09:00'} {badge}" for badge in range(JURORS)])

# An `excuse` is refused unless its courtroom got just the panel expected. The second trial has seen
# nobody, so it takes an early juror.
names = [f"dept-{number}" for number in range(COURTROOMS)]
for number, name in enumerate(names):
    unseen = range((number + 1) * PANEL, (number + 2) * PANEL)
    first_trial = [f"08:00 request {PANEL}", f"08:00 return {listed(early)}", f"08:30 more {PANEL}"]
    first_trial += [f"10:00 excuse {listed(unseen[1:])}", "11:00 next"]
    second_trial = ["12:00 more 1", "12:00 return 0", "12:00 next", "13:00 done"]
    write(name, first_trial + second_trial)

arguments = ["--replay", "summons.csv", *names, "--badges", "badges"]
command = [os.environ["PROGRAM"], *arguments]
day = subprocess.run(command, stdout=subprocess.PIPE, text=True, check=True)
summary = " ".join(day.stdout.split("\nSummary\n")[1].split())
assert f"Seated {COURTROOMS} Excused {COURTROOMS * (PANEL - 1)} " in summary, summary
assert f"Released after a panel {PANEL} " in summary, summary
assert f"Panels sent {3 * COURTROOMS} " in summary, summary
assert day.stdout.count(", trial 1\n") == COURTROOMS
assert day.stdout.count("seats nobody for trial 2\n") == COURTROOMS
