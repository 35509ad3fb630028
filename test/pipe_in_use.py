#!/usr/bin/env python3
"""Checks that two runs never read the same named pipe."""
from live_day import Day, courthouse, refusal, say

FEEDS = ["d1", "--badges", "badges"]


def a_second_run_takes_no_swipes():
    with courthouse("badges", "d1"), Day(*FEEDS) as day:
        say("badges", "100")
        day.expect("100 Juror checks in")
        assert refusal(*FEEDS) == 'panels: badge reader ("badges") is in use by another run'
        for badge in range(101, 109):
            say("badges", str(badge))
        say("badges", "done")
        say("d1", "done")
        assert day.exit_code() == 0 and day.errors == [] and day.count("checks in") == 9


a_second_run_takes_no_swipes()
