#!/usr/bin/env python3
"""Checks that swipes are timed and counted, however the courtrooms keep the program busy."""
import contextlib
import multiprocessing
import random
import time

from live_day import (
    Day, check_times, courthouse, in_background, request, say, swipe, wait_until,
)

CROWD = [f"busy-{number}" for number in range(10)]
FEEDS = ["d1", *CROWD, "--badges", "badges"]
JURORS = 14_000
SWIPES = [8, 5, 1, 7, 3]


def stop_and_check(day, swipes, flooders):
    """Only the flooders' lines may be left out."""
    assert day.stop() == min(len(day.errors), 1) and "Summary" in day.log
    about_flooders = tuple(f"panels: {name}, line " for name in flooders)
    assert all(error.startswith(about_flooders) for error in day.errors), day.errors[:5]
    check_times(swipes, day.log)


@contextlib.contextmanager
def swipes_during_a_stuck_script():
    """d2's script has been repeating its request for ten seconds, when three jurors swipe."""
    with in_background("while :; do echo request 8 > d2; done"):
        time.sleep(10)
        yield swipe([108, 105, 101], seconds_apart=2)


def a_stuck_script_lets_no_later_juror_go_first():
    with courthouse("badges", "d1", "d2"), Day("d1", "d2", "--badges", "badges") as day:
        with swipes_during_a_stuck_script() as swipes:
            time.sleep(4)
        say("d2", "done")
        day.expect("d2 is done")
        say("d1", "request 1\ndone")
        say("badges", "done")
        assert day.exit_code() == 0 and day.errors == []
        [panel] = [at for at, line in enumerate(day.log) if "goes to" in line]
        assert day.log[panel + 1].split() == ["108", "Juror"], day.log[panel : panel + 2]
        check_times(swipes, day.log)


def a_signal_during_a_stuck_script_loses_no_swipe_and_prints_the_summary():
    with courthouse("badges", "d1", "d2"), Day("d1", "d2", "--badges", "badges") as day:
        with swipes_during_a_stuck_script() as swipes:
            stop_and_check(day, swipes, ["d2"])


def only_those_who_flood_wait(line, flooders):
    with courthouse("badges", "d1", *CROWD), Day(*FEEDS) as day, contextlib.ExitStack() as floods:
        for name in flooders:
            floods.enter_context(in_background(f"yes '{line}' > {name}"))
        time.sleep(1)
        swipes = swipe(SWIPES, seconds_apart=0.2)
        requests = request("d1", 1)
        time.sleep(1)
        stop_and_check(day, swipes, flooders)
        check_times(requests, day.log)


def one_line_that_takes_seconds_delays_no_swipe():
    """A courtroom has nearly all the jurors, and its `return` fills a request for each of them."""
    held = [str(badge) for badge in random.Random(0).sample(range(10, JURORS), JURORS - 10)]
    with courthouse("badges", "d1", *CROWD, jurors=JURORS), Day(*FEEDS) as day:
        say("badges", "\n".join(held))
        day.expect(f" {held[-1]} Juror checks in")
        say("busy-0", f"request {len(held)}" + "\nrequest 1" * len(held))
        assert wait_until(lambda: day.count("asks for") == 1 + len(held))
        say("busy-0", "return " + " ".join(held))
        swipes = swipe(SWIPES, seconds_apart=0.3)
        time.sleep(1)
        stop_and_check(day, swipes, ["busy-0"])


def every_line_in_hand_at_a_signal_is_carried_out_or_reported(flooders):
    """Each flood comes from a file, so it's known how its lines are numbered."""
    sizes = [str(2 + number % 900) for number in range(300_000)]
    with courthouse("badges"):
        for name in flooders:
            with open(name, "w") as flood:
                flood.writelines(f"request {size}\n" for size in sizes)
        with Day(*flooders, "--badges", "badges") as day:
            swipes = swipe([1], seconds_apart=2)
            assert day.stop() == min(len(day.errors), 1)
            check_times(swipes, day.log)
            for name in flooders:
                asked = [line.split()[4] for line in day.log if f" {name} asks for" in line]
                assert asked == sizes[: len(asked)]
                reported = [error for error in day.errors if f" {name}, " in error]
                for number, error in enumerate(reported, start=len(asked) + 1):
                    assert error.startswith(f"panels: {name}, line {number}: "), error


def stuck_scripts():
    a_stuck_script_lets_no_later_juror_go_first()
    a_signal_during_a_stuck_script_loses_no_swipe_and_prints_the_summary()


# Those two mostly wait, so they run beside the rest, which keeps this script under a minute.
beside = multiprocessing.get_context("fork").Process(target=stuck_scripts)
beside.start()
for line in ["request 8", "more 8", "cancel", "# busy"]:
    only_those_who_flood_wait(line, CROWD[:1])
only_those_who_flood_wait("request 8", CROWD)
one_line_that_takes_seconds_delays_no_swipe()
every_line_in_hand_at_a_signal_is_carried_out_or_reported(CROWD[:1])
every_line_in_hand_at_a_signal_is_carried_out_or_reported(CROWD)
beside.join()
assert beside.exitcode == 0
