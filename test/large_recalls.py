#!/usr/bin/env python3
"""Replays a huge day of `recall` through the built program, $PROGRAM."""
import os
import subprocess
import sys

JURORS = int(sys.argv[1]) if len(sys.argv) > 1 else 10_000


def write(name, lines):
    with open(name, "w") as file:
        file.writelines(line + "\n" for line in lines)


write("summons.csv", ["badge,name"] + [f"{badge},Juror {badge}" for badge in range(JURORS)])
write("badges", [f"08:00 {badge}" for badge in range(JURORS)])

# One courtroom gets everybody, and returns all but one. It recalls them in one line, returns them
# again, and recalls them one by one. All the while, another is waiting for the whole room.
returned = range(1, JURORS)
listed = " ".join(map(str, returned))
lines = [f"09:00 request {JURORS}", f"10:00 return {listed}", f"10:10 recall {listed}"]
lines += [f"11:00 return {listed}"] + [f"11:05 recall {badge}" for badge in returned]
write("dept-1", lines + ["12:00 done"])
write("dept-2", [f"09:30 request {JURORS}", "13:00 done"])

arguments = ["--replay", "summons.csv", "dept-1", "dept-2", "--badges", "badges"]
command = [os.environ["PROGRAM"], *arguments]
day = subprocess.run(command, stdout=subprocess.PIPE, text=True, check=True)
summary = " ".join(day.stdout.split("\nSummary\n")[1].split())
assert f"Seated {JURORS} " in summary, summary
assert "Panels sent 1 Requests withdrawn 0 Requests turned down 1 " in summary, summary
assert " ".join(day.stdout.split()).count(" 1:15:00 1 seated in dept-1 ") == len(returned)
