#!/usr/bin/env python3
"""Runs live days through the built program, $PROGRAM, with named pipes for its feeds."""
import itertools
import os
import queue
import signal
import threading
import time

from live_day import PATIENCE, Day, courthouse, say, write

JURORS = 600
COURTROOMS = [f"dept-{number}" for number in range(1, 13)]
ROUNDS = 15


def badge_reader():
    for badge in range(JURORS):
        say("badges", str(badge))
    say("badges", "done")


def courtroom(name, size, jurors_sent):
    """Seats the first juror of each panel, and returns the rest."""
    for _ in range(ROUNDS):
        say(name, f"request {size}")
        panel = [jurors_sent.get(timeout=PATIENCE) for _ in range(size)]
        say(name, "return " + " ".join(panel[1:]))
    say(name, "done")


def follow_log(day, inboxes):
    """Hands each panel to its courtroom, and checks that its jurors were in the room."""
    in_room, released, heading = set(), set(), []
    for line in map(day.line, itertools.count()):
        words = line.split()
        if not words:
            break
        if not line.startswith(" "):
            heading = words
            if words[-2:] == ["checks", "in"]:
                in_room.add(words[1])
        elif heading[1] == "Panel":
            in_room.remove(words[0])
            inboxes[heading[-1].rstrip(":")].put(words[0])
        elif heading[2] == "returns":
            in_room.add(words[0])
        else:
            in_room.remove(words[0])
            released.add(words[0])
    assert not in_room, in_room
    return released


def many_courtrooms_at_once():
    inboxes = {name: queue.Queue() for name in COURTROOMS}
    threads = [threading.Thread(target=badge_reader, daemon=True)]
    for size, name in enumerate(COURTROOMS, start=20):
        arguments = (name, size, inboxes[name])
        threads.append(threading.Thread(target=courtroom, args=arguments, daemon=True))

    with courthouse("badges", *COURTROOMS, jurors=JURORS):
        with Day(*COURTROOMS, "--badges", "badges") as day:
            for thread in threads:
                thread.start()
            released = follow_log(day, inboxes)
            assert day.exit_code() == 0

    summary = " ".join(" ".join(day.log[day.log.index("Summary") :]).split())
    panels = len(COURTROOMS) * ROUNDS
    assert len(released) == JURORS - panels, len(released)
    assert f"Seated {panels} " in summary and f"Panels sent {panels} " in summary, summary


def ctrl_c_closes_the_day():
    with courthouse("badges", "dept-1"), Day("dept-1", "--badges", "badges") as day:
        say("badges", "7")
        assert day.line(0).endswith(" 7 Juror checks in")
        assert day.stop(signal.SIGINT) == 0 and day.count("1 juror may go home") == 1


def ended_pipe(text):
    """Returns the reading end of a pipe whose only writer has said this and left."""
    read_end, write_end = os.pipe()
    os.write(write_end, text.encode())
    os.close(write_end)
    return open(read_end)


def an_inherited_pipe_ends():
    with courthouse(), ended_pipe("7\n") as badges, ended_pipe("request 1\n") as pipe:
        with Day(f"/dev/fd/{pipe.fileno()}", stdin=badges, pass_fds=[pipe.fileno()]) as day:
            assert day.exit_code() == 0 and day.count("Panel 1 goes to") == 1


def a_silent_writer_does_not_end_a_pipe():
    with courthouse("badges", "dept-1"), Day("dept-1", "--badges", "badges") as day:
        write("badges", "")
        time.sleep(0.3)  # so that the program finds the pipe empty before the next writer comes
        say("badges", "7")
        assert day.line(0).endswith(" 7 Juror checks in")
        say("badges", "done")
        say("dept-1", "done")
        assert day.exit_code() == 0 and day.count("1 juror may go home") == 1


def has_ended(name):
    return f"panels: {name} has ended without `done`, so nothing more is read from it"


def a_feed_that_fails_sends_nobody_home():
    with courthouse(), ended_pipe("7\n") as badges:
        os.mkdir("unreadable")
        with Day("unreadable", stdin=badges) as day:
            assert day.exit_code() == 1

    log = "\n".join(day.log)
    assert log.index("The day closes") < log.index("1 juror may go home"), log
    errors = ['panels: "unreadable": it\'s a folder', has_ended("badge reader")]
    assert sorted(day.errors) == errors, day.errors


def end_a_feed(kind, is_courtroom, text):
    """Starts a day in which one feed says `text` and ends, while dept-1 keeps the day open."""
    with ended_pipe(text) as pipe:
        path = {"inherited": f"/dev/fd/{pipe.fileno()}", "stdin": "/dev/stdin"}.get(kind, kind)
        if kind == "file":
            write(path, text)

        if is_courtroom:
            name, arguments = os.path.basename(path), [path, "--badges", "badges"]
        else:
            name, arguments = "badge reader", [] if kind == "stdin" else ["--badges", path]
        return name, Day("dept-1", *arguments, stdin=pipe, pass_fds=[pipe.fileno()])


def the_clerk_is_told_of_any_feed_that_ends_without_done():
    kinds = ["file", "inherited", "stdin"]
    texts = ["", "# a comment\n", "done\n"]
    for kind, is_courtroom, text in itertools.product(kinds, [True, False], texts):
        with courthouse("badges", "dept-1"):
            name, day = end_a_feed(kind, is_courtroom, text)
            with day:
                warnings = [] if text == "done\n" else [has_ended(name)]
                if warnings:
                    day.expect_errors(*warnings)
                else:
                    assert day.line(0).endswith(("closes", "is done for the day"))

                # The feeds that are still open when the day is stopped haven't ended.
                assert day.stop() == 0 and day.errors == warnings, (kind, text, day.errors)


many_courtrooms_at_once()
ctrl_c_closes_the_day()
an_inherited_pipe_ends()
a_silent_writer_does_not_end_a_pipe()
a_feed_that_fails_sends_nobody_home()
the_clerk_is_told_of_any_feed_that_ends_without_done()
