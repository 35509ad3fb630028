#!/usr/bin/env python3
"""Checks that swipes are timed and counted, however the courtrooms keep the program busy."""
import contextlib
import random
import time

from live_day import (
    Day, check_times, courthouse, in_background, request, say, swipe, wait_until,
)

CROWD = [f"busy-{number}" for number in range(10)]
FEEDS = ["d1", *CROWD, "--badges", "badges"]
JURORS = 14_000
SWIPES = [8, 5, 1, 7, 3]


def check_swipes_and_stop(day, swipes):
    time.sleep(1)
    assert day.stop() == min(len(day.errors), 1) and "Summary" in day.log
    assert all(error.startswith("panels: busy-") for error in day.errors), day.errors[:5]
    check_times(swipes, day.log)


def only_those_who_flood_wait(line, flooders):
    with courthouse("badges", "d1", *CROWD), Day(*FEEDS) as day, contextlib.ExitStack() as floods:
        for name in flooders:
            floods.enter_context(in_background(f"yes '{line}' > {name}"))
        time.sleep(1)
        swipes = swipe(SWIPES, seconds_apart=0.2)
        requests = request("d1", 1)
        check_swipes_and_stop(day, swipes)
        check_times(requests, day.log)


def one_line_that_takes_seconds_delays_no_swipe():
    """A courtroom has nearly all the jurors, and its `return` fills a request for each of them."""
    held = [str(badge) for badge in random.Random(0).sample(range(10, JURORS), JURORS - 10)]
    with courthouse("badges", "d1", *CROWD, jurors=JURORS), Day(*FEEDS) as day:
        say("badges", "\n".join(held))
        day.expect(f" {held[-1]} Juror checks in")
        say("busy-0", f"request {len(held)}" + "\nrequest 1" * len(held))
        assert wait_until(lambda: day.count("asks for") == 1 + len(held))
        say("busy-0", "return " + " ".join(held))
        check_swipes_and_stop(day, swipe(SWIPES, seconds_apart=0.3))


def every_line_in_hand_at_a_signal_is_carried_out_or_reported(flooders):
    """Each flood comes from a file, so it's known how its lines are numbered."""
    sizes = [str(2 + number % 900) for number in range(300_000)]
    with courthouse("badges"):
        for name in flooders:
            with open(name, "w") as flood:
                flood.writelines(f"request {size}\n" for size in sizes)
        with Day(*flooders, "--badges", "badges") as day:
            swipes = swipe([1], seconds_apart=2)
            assert day.stop() == min(len(day.errors), 1)
            check_times(swipes, day.log)
            for name in flooders:
                asked = [line.split()[4] for line in day.log if f" {name} asks for" in line]
                assert asked == sizes[: len(asked)]
                reported = [error for error in day.errors if f" {name}, " in error]
                for number, error in enumerate(reported, start=len(asked) + 1):
                    assert error.startswith(f"panels: {name}, line {number}: "), error


for line in ["request 8", "more 8", "cancel", "# busy"]:
    only_those_who_flood_wait(line, CROWD[:1])
only_those_who_flood_wait("request 8", CROWD)
one_line_that_takes_seconds_delays_no_swipe()
every_line_in_hand_at_a_signal_is_carried_out_or_reported(CROWD[:1])
every_line_in_hand_at_a_signal_is_carried_out_or_reported(CROWD)
