#!/usr/bin/env python3
"""Replays a day far larger than any courthouse's through the built program, $PROGRAM."""
import os
import subprocess
import sys

JURORS = int(sys.argv[1]) if len(sys.argv) > 1 else 10_000
COURTROOMS = 100
PANEL = JURORS // COURTROOMS // 2


def clock(seconds):
    return f"{seconds // 3600:02}:{seconds // 60 % 60:02}:{seconds % 60:02}"


def write(name, lines):
    with open(name, "w") as file:
        file.writelines(line + "\n" for line in lines)


def arrival(badge):
    return 8 * 3600 + badge * 7919 % 3600


write("summons.csv", ["badge,name"] + [f"{badge},Juror {badge}" for badge in range(JURORS)])
write("badges", [f"{clock(arrival(badge))} {badge}" for badge in range(JURORS)])
line = sorted(range(JURORS), key=lambda badge: (arrival(badge), badge))

# Every request is pending before anybody arrives, and one needs more jurors than ever come back.
# Each courtroom seats one juror, so a return is refused unless it got just the panel expected.
names = [f"dept-{number}" for number in range(COURTROOMS)]
for number, name in enumerate(names):
    unseated = " ".join(map(str, line[number * PANEL + 1 : (number + 1) * PANEL]))
    write(name, [f"07:00 request {PANEL}", f"11:00 return {unseated}", "12:00 done"])
write("hopeful", [f"07:30 request {JURORS}"])

arguments = ["--replay", "summons.csv", *names, "hopeful", "--badges", "badges"]
day = subprocess.run([os.environ["PROGRAM"], *arguments], stdout=subprocess.PIPE, text=True, check=True)
summary = " ".join(day.stdout.split("\nSummary\n")[1].split())
assert f"Checked in {JURORS} Seated {COURTROOMS} " in summary, summary
assert f"Released without a panel {JURORS - COURTROOMS * PANEL} " in summary, summary
assert "Requests turned down 1 " in summary, summary
