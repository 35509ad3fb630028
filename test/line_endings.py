#!/usr/bin/env python3
"""Checks where a line ends on a named pipe, which the simulated machine doesn't have."""
import fcntl
import re
import subprocess
import termios
import time

from live_day import Day, courthouse, wait_until, write

FEEDS = ["d1", "--badges", "badges"]
PAUSE = 0.2  # long enough for the program to see that a writer has gone


def cr_ends_a_line_at_once():
    with courthouse("badges", "d1"), Day(*FEEDS) as day:
        with open("badges", "wb", buffering=0) as badges, open("d1", "wb", buffering=0) as d1:
            badges.write(b"101\r102\r")
            day.expect("102 Juror checks in")
            d1.write(b"# morning\rrequest 2\r")
            day.expect("Panel 1 goes to d1")
            assert day.stop() == 0 and day.errors == []


def cr_lf_is_one_ending_even_from_two_writers():
    with courthouse("badges", "d1"), Day(*FEEDS) as day:
        for text in ["101\r", "\n102\r", "\n", "\n", "102\r"]:
            write("badges", text)
            time.sleep(PAUSE)
        assert wait_until(lambda: day.errors) and day.stop() == 1
        assert day.errors == ["panels: badge reader, line 4: badge 102 has already checked in"]


def no_ending(feed, number):
    return f"panels: {feed}, line {number}: no line ending"


def text_that_a_writer_leaves_unfinished_is_refused():
    with courthouse("badges", "d1"), Day(*FEEDS) as day:
        write("badges", "101")
        day.expect_errors(no_ending("badge reader", 1))
        write("d1", "request 12\nrequest 1")
        day.expect_errors(no_ending("badge reader", 1), no_ending("d1", 2))
        assert day.stop() == 1
        assert day.count("checks in") == 0 and day.count("asks for") == 1


def unfinished_swipes_in_a_row_are_refused_for_that():
    with courthouse("badges", "d1"), Day(*FEEDS) as day:
        subprocess.run("for b in 101 102 103 104; do printf $b > badges; done", shell=True)
        assert wait_until(lambda: day.errors) and day.stop() == 1 and day.count("checks in") == 0
        assert all(error.endswith("no line ending") for error in day.errors), day.errors


TEXT = "request 12\n # note\r\n\t\nrequest 345\rrequest 6\r\n"
CUTS = {f"d{size}": TEXT[:size] for size in range(len(TEXT) + 1)}


def check_cuts(day, does_unfinished_count):
    """Each courtroom has said its part of TEXT. Checks all that came of it, and stops the day."""
    requests, errors = [], []
    for name, text in CUTS.items():
        lines = re.split("\r\n|\r|\n", text)
        for number, line in enumerate(lines, start=1):
            if line.strip()[:1] in ["", "#"]:
                continue
            if number == len(lines) and not does_unfinished_count:
                errors.append(no_ending(name, number))
            elif size := re.fullmatch(r"request (\d+)", line):
                requests.append((name, size[1]))
            else:
                errors.append(f"panels: {name}, line {number}: expected")

    def answers():
        asked = [line.split() for line in day.log if "asks for" in line]
        refused = [error.split(" `")[0] for error in day.errors if ", line " in error]
        return sorted((words[1], words[4]) for words in asked), sorted(refused)

    expected = sorted(requests), sorted(errors)
    assert wait_until(lambda: answers() == expected), (answers(), expected)
    assert day.stop() == 1 and answers() == expected


def wherever_a_writer_is_cut_off_only_whole_lines_count():
    with courthouse("badges", *CUTS), Day(*CUTS, "--badges", "badges") as day:
        for name, text in CUTS.items():
            write(name, text)
        check_cuts(day, does_unfinished_count=False)


def wherever_the_day_stops_a_writer_only_whole_lines_count():
    with courthouse("badges", *CUTS), Day(*CUTS, "--badges", "badges") as day:
        writers = [open(name, "wb", buffering=0) for name in CUTS]
        for writer, text in zip(writers, CUTS.values()):
            writer.write(text.encode())
        assert wait_until(lambda: not any(map(has_unread_bytes, writers)))
        day.stop()
        check_cuts(day, does_unfinished_count=False)


def has_unread_bytes(pipe):
    return any(fcntl.ioctl(pipe, termios.FIONREAD, bytes(4)))


def the_last_line_of_a_file_needs_no_ending():
    with courthouse("badges"):
        for name, text in CUTS.items():
            write(name, text)
        with Day(*CUTS, "--badges", "badges") as day:
            check_cuts(day, does_unfinished_count=True)


def nor_does_the_last_line_of_a_pipe_that_ends():
    for options, prefix in [([], ""), (["--replay"], "08:00 ")]:
        with courthouse("badges", "d1"):
            writer = subprocess.Popen(f"printf '{prefix}101' > badges", shell=True)
            with open("badges") as badges, Day(*options, "d1", stdin=badges) as day:
                write("d1", f"{prefix}done" + ("" if options else "\n"))
                assert writer.wait() == 0 and day.exit_code() == 0
                assert day.count("101 Juror checks in") == 1 and day.count("d1 is done") == 1


cr_ends_a_line_at_once()
cr_lf_is_one_ending_even_from_two_writers()
text_that_a_writer_leaves_unfinished_is_refused()
unfinished_swipes_in_a_row_are_refused_for_that()
wherever_a_writer_is_cut_off_only_whole_lines_count()
wherever_the_day_stops_a_writer_only_whole_lines_count()
the_last_line_of_a_file_needs_no_ending()
nor_does_the_last_line_of_a_pipe_that_ends()
