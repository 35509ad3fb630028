#!/usr/bin/env python3
"""Checks that a live day follows each named pipe by its name."""
import itertools
import os
import random
import shutil
import subprocess
import threading
import time

from live_day import Day, courthouse, refusal, remake, say, wait_until, write

FEEDS = ["d1", "d2", "--badges", "badges"]
LIMIT = 2  # seconds, to read a new pipe or to warn that there's none


def a_new_pipe_is_the_same_courtroom():
    with courthouse("badges", "d1", "d2"), Day(*FEEDS) as day:
        say("badges", "101")
        say("d1", "request 1\nrequest 2")
        day.expect("Panel 1 goes to d1")
        day.expect("d1 asks for 2")
        os.remove("d1")
        os.mkfifo("d1")
        say("d1", "oops\nreturn 101", LIMIT)
        day.expect("d1 returns 1 juror")
        say("badges", "102")
        day.expect("Panel 2 goes to d1")
        for pipe in ["badges", "d1", "d2"]:
            say(pipe, "done")
        assert day.exit_code() == 1
        [error] = day.errors
        assert error.startswith("panels: d1, line 3: "), error


fresh_names = (f"spare-{number}" for number in itertools.count())


def remake_target(name):
    remake(os.path.realpath(name))


def move_aside(name):
    os.rename(name, next(fresh_names))
    os.mkfifo(name)


def move_over(name):
    os.mkfifo(spare := next(fresh_names))
    os.rename(spare, name)


def link_to_new(name):
    os.mkfifo(spare := next(fresh_names))
    os.remove(name)
    os.symlink(os.path.abspath(spare), name)


def remake_folder(name):
    shutil.rmtree(os.path.dirname(name))
    os.mkdir(os.path.dirname(name))
    os.mkfifo(name)


REPLACEMENTS = [remake, remake_target, move_aside, move_over, link_to_new, remake_folder]


def open_writer(pipe):
    """Opens the pipe as soon as it's being read, which has to be within the limit."""
    opened = []

    def try_open():
        try:
            opened.append(os.open(pipe, os.O_WRONLY | os.O_NONBLOCK))
        except OSError:
            pass
        return opened

    assert wait_until(try_open, LIMIT), f"nobody is reading {pipe}"
    return opened[0]


def use_and_replace(pipe, lines, cut_off, rng):
    """Writes these lines, some by way of old pipes and in halves, and replaces the pipe as it goes.

    Now and then, a writer also leaves some text with no ending, which is added to `cut_off`.
    """
    held = []  # each is a writer, and what it has yet to write
    for replace in rng.sample(REPLACEMENTS * 2, 12):
        for _ in range(rng.randrange(3)):
            say(pipe, lines.pop(), LIMIT)
        writer = open_writer(pipe)
        if rng.randrange(2):
            if ending := rng.choice(["\n", "\r\n", "\r", ""]):
                line = (lines.pop() + ending).encode()
            else:
                line = lines[-1].encode()
                cut_off.append(line)
            half = rng.choice([0, 1])
            os.write(writer, line[:half])
            held.append((writer, line[half:]))
        else:
            os.close(writer)

        replace(pipe)
        time.sleep(rng.choice([0, 0, 0.3]))
        while held and rng.randrange(2):
            writer, rest = held.pop(rng.randrange(len(held)))
            os.write(writer, rest)
            os.close(writer)

    for writer, rest in held:
        os.write(writer, rest)
        os.close(writer)
    for line in lines:
        say(pipe, line, LIMIT)


def every_line_counts_once_for_its_own_feed_whatever_is_replaced(seed):
    numbers = range(100, 150)
    courtrooms = [f"d{number}" for number in range(6)]
    feeds = {"reader/badges": [str(number) for number in numbers]}
    for name in courtrooms:
        feeds[f"{name}/{name}"] = [f"request {number}" for number in numbers]
    expected = [f"{number} Juror checks in" for number in numbers]
    expected += [f"{name} asks for {number} jurors" for name in courtrooms for number in numbers]

    with courthouse():
        for pipe in feeds:
            os.mkdir(os.path.dirname(pipe))
            os.mkfifo(pipe)
        with Day("--badges", *feeds) as day:
            cut_off = {pipe: [] for pipe in feeds}
            threads = [
                threading.Thread(
                    target=use_and_replace,
                    args=(pipe, lines, cut_off[pipe], random.Random(f"{seed} {pipe}")),
                )
                for pipe, lines in feeds.items()
            ]
            for thread in threads:
                thread.start()
            for thread in threads:
                thread.join()

            def heard():
                entries = [line.split("  ")[1] for line in day.log if line[:1].isdigit()]
                return sorted(entry for entry in entries if "asks" in entry or "checks" in entry)

            assert wait_until(lambda: heard() == sorted(expected)), (day.errors, heard())
            unfinished = sum(map(len, cut_off.values()))
            assert wait_until(lambda: len(day.errors) == unfinished), day.errors
            assert all(error.endswith(": no line ending") for error in day.errors), day.errors
            for count, (pipe, name) in enumerate(zip(feeds, ["badge reader", *courtrooms]), 1):
                assert "in use" in refusal(pipe)
                say(pipe, "oops")
                assert wait_until(lambda: len(day.errors) == unfinished + count), day.errors
                number = len(numbers) + len(cut_off[pipe]) + 1
                assert day.errors[-1].startswith(f"panels: {name}, line {number}: "), day.errors
            assert day.stop() == 1 and heard() == sorted(expected)


def a_name_with_no_pipe_to_read_gets_one_warning_and_the_day_waits():
    stand_ins = {
        "missing": lambda name: None,
        "file": lambda name: write(name, "request 9\n"),
        "folder": os.mkdir,
        "dangling": lambda name: os.symlink("nowhere", name),
        "loop": lambda name: os.symlink(name, name),
        "link": lambda name: os.symlink("badges", name),
        "hard-link": lambda name: os.link("badges", name),
        "theirs": lambda name: os.symlink("other", name),
    }
    with courthouse("badges", "other", "other-badges", *stand_ins):
        with Day("other", "--badges", "other-badges") as other:
            with Day(*stand_ins, "--badges", "badges") as day:
                say("other", "request 1")
                say("badges", "done")
                for name in stand_ins:
                    say(name, "# ready")

                # Each time that a name loses its pipe, there's one more warning.
                for times in [1, 2]:
                    for name, stand_in in stand_ins.items():
                        os.remove(name)
                        stand_in(name)
                    assert wait_until(lambda: len(day.errors) == times * len(stand_ins), LIMIT)
                    for _ in range(10):
                        say("other", "request 1")
                        time.sleep(0.15)
                    warned = sorted(error.split()[1] for error in day.errors)
                    assert warned == sorted(list(stand_ins) * times), day.errors

                    for name in stand_ins:
                        if os.path.lexists(name):
                            os.rename(name, next(fresh_names))
                        os.mkfifo(name)
                    for name in stand_ins:
                        say(name, "# ready", LIMIT)

                for name in stand_ins:
                    say(name, "done")
                assert day.exit_code() == 0 and day.count("asks for") == 0, day.log
                assert day.count("is done for the day") == len(stand_ins)
            assert wait_until(lambda: other.count("other asks for") == 21), other.log
            assert other.stop() == 0 and other.errors == []


def pipes_that_change_places_go_by_their_new_names():
    for is_by_link, is_used in itertools.product([False, True], repeat=2):
        with courthouse("badges", "d1", "d2"):
            if is_by_link:
                link_to_new("d1")
                link_to_new("d2")
            with Day(*FEEDS) as day:
                for pipe in ["badges", "d1", "d2"] if is_used else ["badges"]:
                    say(pipe, "# ready")
                time.sleep(0.3)
                for old, new in [("d1", "aside"), ("d2", "d1"), ("aside", "d2")]:
                    os.rename(old, new)
                time.sleep(LIMIT)
                say("d1", "request 1")
                say("d2", "request 2")
                day.expect("d1 asks for 1")
                day.expect("d2 asks for 2")
                assert day.stop() == 0 and day.count("asks for") == 2 and day.errors == []


def a_busy_writer_on_the_old_pipe_does_not_hide_the_new_one():
    with courthouse("badges", "d1", "d2"), Day(*FEEDS) as day:
        say("d1", "# ready")
        with open("d1", "w") as old:
            flood = subprocess.Popen(["yes", "# busy"], stdout=old)
        try:
            remake("d1")
            say("d1", "request 2", LIMIT)
            day.expect("d1 asks for 2", LIMIT)
        finally:
            flood.kill()


def an_old_pipe_is_in_use_until_its_last_writer_leaves():
    with courthouse("badges", "d1", "d2"), Day(*FEEDS) as day:
        say("d1", "# ready")
        old = open_writer("d1")
        os.rename("d1", "aside")
        os.mkfifo("d1")
        say("d1", "# ready", LIMIT)
        assert "in use" in refusal("aside")
        os.close(old)
        time.sleep(0.5)
        with Day("aside") as other:
            say("aside", "done")
            assert other.exit_code() == 0 and day.count("is done") == 0


def a_removed_pipe_holds_the_day_open_until_its_done():
    for pipe, text in itertools.product(["badges", "d1"], ["# a comment\n", "done\n"]):
        with courthouse("badges", "d1"), Day("d1", "--badges", "badges") as day:
            say("d1" if pipe == "badges" else "badges", "done")
            writer = open_writer(pipe)
            os.remove(pipe)
            os.write(writer, text.encode())
            os.close(writer)
            if text == "done\n":
                assert day.exit_code() == 0 and day.errors == []
            else:
                assert wait_until(lambda: day.errors, LIMIT) and day.process.poll() is None
                assert day.stop() == 0 and day.count("The day closes") == 1
                [warning] = day.errors
                assert warning.endswith(f"(\"{pipe}\") is missing, so it can't be read for now")


def a_link_to_the_pipe_on_standard_input_is_not_followed():
    with courthouse("badges", "d1"), open("badges", "r+b", buffering=0) as badges:
        with Day("d1", stdin=badges) as day:
            say("d1", "# ready")
            os.remove("d1")
            os.symlink("badges", "d1")
            assert wait_until(lambda: day.errors, LIMIT) and "in use" in day.errors[0]
            for badge in range(20):
                say("badges", str(badge))
                day.expect(f" {badge} Juror checks in")


def a_writer_may_begin_with_a_byte_order_mark():
    with courthouse("badges", "d1", "d2"), Day(*FEEDS) as day:
        say("badges", "\ufeff101")
        day.expect("101 Juror checks in")


a_new_pipe_is_the_same_courtroom()
every_line_counts_once_for_its_own_feed_whatever_is_replaced(int(os.environ.get("SEED", 0)))
a_name_with_no_pipe_to_read_gets_one_warning_and_the_day_waits()
pipes_that_change_places_go_by_their_new_names()
a_busy_writer_on_the_old_pipe_does_not_hide_the_new_one()
an_old_pipe_is_in_use_until_its_last_writer_leaves()
a_removed_pipe_holds_the_day_open_until_its_done()
a_link_to_the_pipe_on_standard_input_is_not_followed()
a_writer_may_begin_with_a_byte_order_mark()
