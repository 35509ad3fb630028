"""Helpers for the scripts that replay large days through the built program, $PROGRAM."""
import os
import subprocess
import sys

JURORS = int(sys.argv[1]) if len(sys.argv) > 1 else 10_000


def listed(badges):
    return " ".join(map(str, badges))


def replay(swipes, courtrooms):
    """Runs a day for JURORS jurors, with badges from 0 up, in which every line has to be accepted.

    `courtrooms` maps each one's name to its lines. Returns all that was printed, and the summary
    with a single space between its words.
    """
    summons = ["badge,name"] + [f"{badge},Juror {badge}" for badge in range(JURORS)]
    for name, lines in {"summons.csv": summons, "badges": swipes, **courtrooms}.items():
        with open(name, "w") as file:
            file.writelines(line + "\n" for line in lines)

    command = [os.environ["PROGRAM"], "--replay", "summons.csv", *courtrooms, "--badges", "badges"]
    printed = subprocess.run(command, stdout=subprocess.PIPE, text=True, check=True).stdout
    return printed, " ".join(printed.split("\nSummary\n")[1].split())
