#!/usr/bin/env python3
"""Checks that a live day follows each named pipe by its name."""
import os

from live_day import Day, courthouse, say

FEEDS = ["d1", "d2", "--badges", "badges"]
LIMIT = 2  # seconds, to read a new pipe or to warn that there's none


def a_new_pipe_is_the_same_courtroom():
    with courthouse("badges", "d1", "d2"), Day(*FEEDS) as day:
        say("badges", "101")
        say("d1", "request 1\nrequest 2")
        day.expect("Panel 1 goes to d1")
        day.expect("d1 asks for 2")
        os.remove("d1")
        os.mkfifo("d1")
        say("d1", "oops\nreturn 101", LIMIT)
        day.expect("d1 returns 1 juror")
        say("badges", "102")
        day.expect("Panel 2 goes to d1")
        for pipe in ["badges", "d1", "d2"]:
            say(pipe, "done")
        assert day.exit_code() == 1
        [error] = day.errors
        assert error.startswith("panels: d1, line 3: "), error


a_new_pipe_is_the_same_courtroom()
