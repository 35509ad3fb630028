#!/usr/bin/env python3
"""Checks that output which nobody reads delays no feed, and all appears once it's read."""
import os
import pty
import subprocess
import threading
import time

from live_day import COMMAND, PATIENCE, check_times, courthouse, say, swipe, wait_until

FEEDS = ["d1", "d2", "--badges", "badges"]


class Terminal:
    """Where a run's output goes, with the lines that have been shown."""

    def __init__(self):
        self.ours, self.theirs = pty.openpty()
        self.lines = []
        self.reader = threading.Thread(target=self.collect, daemon=True)
        self.reader.start()

    def collect(self):
        try:
            for line in open(self.ours, closefd=False):
                self.lines.append(line.rstrip("\n"))
        except OSError:  # This is how a terminal ends.
            pass

    def hold(self):
        os.write(self.ours, b"\x13")  # Ctrl-S
        time.sleep(0.2)

    def resume(self):
        os.write(self.ours, b"\x11")  # Ctrl-Q

    def all_lines(self):
        """Waits for the last of them, once the run has ended."""
        os.close(self.theirs)
        self.reader.join()
        return self.lines


def start(arguments, log, errors, **options):
    return subprocess.Popen(
        [*COMMAND, *arguments], stdout=log.theirs, stderr=errors.theirs, **options
    )


def a_paused_terminal_lets_no_later_juror_go_first():
    with courthouse("badges", "d1", "d2"):
        terminal = Terminal()
        day = start(FEEDS, terminal, terminal)
        try:
            say("badges", "104")
            assert wait_until(lambda: terminal.lines)
            terminal.hold()
            say("badges", "104")
            swipes = swipe([108, 105, 101], seconds_apart=2)
            terminal.resume()
            say("d1", "request 2\ndone")
            say("d2", "done")
            say("badges", "done")
            assert day.wait(PATIENCE) == 1
        finally:
            day.kill()

        lines = terminal.all_lines()
        assert "Panel 1 goes to d1: 104 Juror 108 Juror" in " ".join(" ".join(lines).split()), lines
        assert lines.count("panels: badge reader, line 2: badge 104 has already checked in") == 1
        check_times(swipes, lines)


a_paused_terminal_lets_no_later_juror_go_first()
