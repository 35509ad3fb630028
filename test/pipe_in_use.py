#!/usr/bin/env python3
"""Checks that two runs never read the same named pipe."""
import contextlib
import itertools
import os

from live_day import (
    OTHER_NAMES, Day, courthouse, refusal, remake, say, start_saying, wait_until, write,
)

FEEDS = ["d1", "--badges", "badges"]


def begin(day):
    say("badges", "100")
    day.expect("100 Juror checks in")


def a_second_run_takes_no_swipes():
    with courthouse("badges", "d1"), Day(*FEEDS) as day:
        begin(day)
        assert refusal(*FEEDS) == 'panels: badge reader ("badges") is in use by another run'
        for badge in range(101, 109):
            say("badges", str(badge))
        say("badges", "done")
        say("d1", "done")
        assert day.exit_code() == 0 and day.errors == [] and day.count("checks in") == 9


def expect_in_use(feed, *arguments):
    line = refusal(*arguments)
    assert "in use" in line and f'"{feed}"' in line, line


def a_pipe_is_refused_by_any_path_and_no_line_is_taken():
    for way, is_first_by_alias, pipe in itertools.product(
        OTHER_NAMES, [True, False], ["badges", "d1"]
    ):
        with courthouse("badges", "d1", "a-free", "z-free"):
            ours, theirs = pipe, OTHER_NAMES[way](pipe)
            if is_first_by_alias:
                ours, theirs = theirs, ours
            with Day(*[ours if word == pipe else word for word in FEEDS]) as day:
                begin(day)
                writers = [start_saying("a-free", "done"), start_saying("z-free", "done")]
                expect_in_use(theirs, "--badges", "a-free", theirs, "z-free")
                assert all(writer.is_alive() for writer in writers), way

                # The lines go to a day on the other pipes, while the first day goes on.
                with Day("--badges", "a-free", "z-free") as other:
                    assert other.exit_code() == 0 and other.errors == []
                say("d1", "request 1")
                day.expect("Panel 1 goes to")
                assert day.stop() == 0 and day.errors == []


def a_pipe_is_refused_after_any_name_on_the_way_is_replaced():
    names = ["d1", "far/step", "real"]
    for replaced in names:
        with courthouse("badges", "real"):
            os.mkdir("far")
            os.symlink("../real", "far/step")
            os.symlink("far/step", "d1")
            os.symlink(replaced, "alias")
            with Day(*FEEDS) as day:
                begin(day)
                remake(replaced)
                for name in ["d1", replaced, "alias"]:
                    expect_in_use(name, name)


def a_replay_is_refused_a_pipe_but_not_a_file():
    with courthouse("badges", "d1"):
        write("file", "# Nothing today.\n")
        with Day("file", *FEEDS) as day:
            begin(day)
            expect_in_use("d1", "--replay", "d1")
            for options in [[], ["--replay"]]:
                with Day(*options, "file") as other:
                    assert other.exit_code() == 0


def a_killed_run_does_not_block_the_next():
    with courthouse("badges", "d1"):
        for _ in range(3):
            with Day(*FEEDS) as day:
                begin(day)


def just_one_of_several_runs_that_start_together_goes_on():
    orders = list(itertools.permutations(["d1", "d2", "d3"]))
    for _ in range(5):
        with courthouse("d1", "d2", "d3"), contextlib.ExitStack() as runs:
            days = [runs.enter_context(Day("--badges", *order)) for order in orders]

            def running():
                return [day for day in days if day.process.poll() is None]

            assert wait_until(lambda: len(running()) <= 1)
            [winner] = running()
            for pipe in ["d1", "d2", "d3"]:
                say(pipe, "done")
            assert winner.exit_code() == 0
            assert sorted(day.exit_code() for day in days) == [0, 2, 2, 2, 2, 2]


def a_day_runs_where_it_can_leave_no_file():
    """No name that's longer than this pipe's can be made, even by root."""
    pipe = "d" * os.pathconf(".", "PC_NAME_MAX")
    with courthouse("badges", pipe), Day(pipe, "--badges", "badges") as day:
        begin(day)
        expect_in_use(pipe, pipe)
        say(pipe, "done")
        say("badges", "done")
        assert day.exit_code() == 0 and day.errors == []


a_second_run_takes_no_swipes()
a_pipe_is_refused_by_any_path_and_no_line_is_taken()
a_pipe_is_refused_after_any_name_on_the_way_is_replaced()
a_replay_is_refused_a_pipe_but_not_a_file()
a_killed_run_does_not_block_the_next()
just_one_of_several_runs_that_start_together_goes_on()
a_day_runs_where_it_can_leave_no_file()
