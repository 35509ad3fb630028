#!/usr/bin/env python3
"""Checks a day in which one courtroom's script is stuck repeating its request."""
import time

from live_day import Day, check_times, courthouse, in_background, say, swipe

FEEDS = ["d1", "d2", "--badges", "badges"]


def a_flood_lets_no_later_juror_go_first():
    with courthouse("badges", "d1", "d2"), Day(*FEEDS) as day:
        with in_background("while :; do echo request 8 > d2; done"):
            time.sleep(10)
            swipes = swipe([108, 105, 101], seconds_apart=2)
            time.sleep(4)
        say("d2", "done")
        day.expect("d2 is done")
        say("d1", "request 1\ndone")
        say("badges", "done")
        assert day.exit_code() == 0 and day.errors == []
        [panel] = [at for at, line in enumerate(day.log) if "goes to" in line]
        assert day.log[panel + 1].split() == ["108", "Juror"], day.log[panel : panel + 2]
        check_times(swipes, day.log)


def a_signal_in_a_flood_loses_no_swipe_and_prints_the_summary():
    with courthouse("badges", "d1", "d2"), Day(*FEEDS) as day:
        with in_background("while :; do echo request 8 > d2; done"):
            time.sleep(10)
            swipes = swipe([108, 105, 101], seconds_apart=2)
            assert day.stop() == min(len(day.errors), 1) and "Summary" in day.log
        assert all(error.startswith("panels: d2, line ") for error in day.errors), day.errors
        check_times(swipes, day.log)


a_flood_lets_no_later_juror_go_first()
a_signal_in_a_flood_loses_no_swipe_and_prints_the_summary()
