#!/usr/bin/env python3
"""Checks where a line ends on a named pipe, which the simulated machine doesn't have."""
import time

from live_day import Day, courthouse, wait_until

FEEDS = ["d1", "--badges", "badges"]
PAUSE = 0.2  # long enough for the program to see that a writer has gone


def write(pipe, text):
    """Opens the pipe for just this text, as `printf` would."""
    with open(pipe, "wb") as writer:
        writer.write(text.encode())


def cr_ends_a_line_at_once():
    with courthouse("badges", "d1"), Day(*FEEDS) as day:
        with open("badges", "wb", buffering=0) as badges, open("d1", "wb", buffering=0) as d1:
            badges.write(b"101\r102\r")
            day.expect("102 Juror checks in")
            d1.write(b"# morning\rrequest 2\r")
            day.expect("Panel 1 goes to d1")
            assert day.stop() == 0 and day.errors == []


def cr_lf_is_one_ending_even_from_two_writers():
    with courthouse("badges", "d1"), Day(*FEEDS) as day:
        for text in ["101\r", "\n102\r", "\n", "\n", "102\r"]:
            write("badges", text)
            time.sleep(PAUSE)
        assert wait_until(lambda: day.errors) and day.stop() == 1
        assert day.errors == ["panels: badge reader, line 4: badge 102 has already checked in"]


cr_ends_a_line_at_once()
cr_lf_is_one_ending_even_from_two_writers()
