#!/usr/bin/env python3
"""Runs live days through the built program, $PROGRAM, with named pipes for its feeds."""
import itertools
import os
import queue
import select
import signal
import subprocess
import threading
import time

PROGRAM = os.environ["PROGRAM"]
PATIENCE = 60
JURORS = 600
COURTROOMS = [f"dept-{number}" for number in range(1, 13)]
ROUNDS = 15


def say(pipe, line):
    """Opens the pipe for just one line, as `echo` would."""
    with open(pipe, "w") as writer:
        writer.write(line + "\n")


def start(arguments, **options):
    return subprocess.Popen(
        [PROGRAM, "summons.csv", *arguments], stdout=subprocess.PIPE, text=True, **options
    )


def badge_reader():
    for badge in range(JURORS):
        say("badges", str(badge))
    say("badges", "done")


def courtroom(name, size, jurors_sent):
    """Seats the first juror of each panel, and returns the rest."""
    for _ in range(ROUNDS):
        say(name, f"request {size}")
        panel = [jurors_sent.get(timeout=PATIENCE) for _ in range(size)]
        say(name, "return " + " ".join(panel[1:]))
    say(name, "done")


def follow_log(log, inboxes):
    """Hands each panel to its courtroom, and checks that its jurors were in the room."""
    in_room, released, heading = set(), set(), []
    for line in log:
        words = line.split()
        if not words:
            break
        if not line.startswith(" "):
            heading = words
            if words[-2:] == ["checks", "in"]:
                in_room.add(words[1])
        elif heading[1] == "Panel":
            in_room.remove(words[0])
            inboxes[heading[-1].rstrip(":")].put(words[0])
        elif heading[2] == "returns":
            in_room.add(words[0])
        else:
            in_room.remove(words[0])
            released.add(words[0])
    assert not in_room, in_room
    return released


def many_courtrooms_at_once():
    inboxes = {name: queue.Queue() for name in COURTROOMS}
    threads = [threading.Thread(target=badge_reader, daemon=True)]
    for size, name in enumerate(COURTROOMS, start=20):
        arguments = (name, size, inboxes[name])
        threads.append(threading.Thread(target=courtroom, args=arguments, daemon=True))

    day = start([*COURTROOMS, "--badges", "badges"])
    try:
        for thread in threads:
            thread.start()
        released = follow_log(day.stdout, inboxes)
        summary = " ".join(day.stdout.read().split())
        assert day.wait(PATIENCE) == 0
    finally:
        day.kill()

    panels = len(COURTROOMS) * ROUNDS
    assert len(released) == JURORS - panels, len(released)
    assert f"Seated {panels} " in summary and f"Panels sent {panels} " in summary, summary


def ctrl_c_closes_the_day():
    day = start(["dept-1", "--badges", "badges"])
    try:
        say("badges", "7")
        assert "7 Juror 7 checks in" in day.stdout.readline()
        day.send_signal(signal.SIGINT)
        assert "1 juror may go home" in day.stdout.read()
        assert day.wait(PATIENCE) == 0
    finally:
        day.kill()


def an_inherited_pipe_ends():
    read_end, write_end = os.pipe()
    os.write(write_end, b"request 1\n")
    os.close(write_end)
    day = start([f"/dev/fd/{read_end}"], stdin=subprocess.PIPE, pass_fds=[read_end])
    try:
        assert "Panel 1 goes to" in day.communicate("7\n", timeout=PATIENCE)[0]
        assert day.returncode == 0
    finally:
        day.kill()


def a_silent_writer_does_not_end_a_pipe():
    day = start(["dept-1", "--badges", "badges"])
    try:
        open("badges", "w").close()
        time.sleep(0.3)  # so that the program finds the pipe empty before the next writer comes
        say("badges", "7")
        assert "7 Juror 7 checks in" in day.stdout.readline()
        say("badges", "done")
        say("dept-1", "done")
        assert "1 juror may go home" in day.stdout.read()
        assert day.wait(PATIENCE) == 0
    finally:
        day.kill()


def a_feed_that_fails_sends_nobody_home():
    os.mkdir("unreadable")
    day = start(["unreadable"], stdin=subprocess.PIPE, stderr=subprocess.PIPE)
    try:
        log, errors = day.communicate("7\n", timeout=PATIENCE)
        assert log.index("The day closes") < log.index("1 juror may go home"), log
        assert sorted(errors.splitlines()) == [
            "panels: \"unreadable\": it's a folder",
            "panels: badge reader has ended without `done`, so nothing more is read from it",
        ], errors
        assert day.returncode == 1
    finally:
        day.kill()


def end_a_feed(kind, is_courtroom, text):
    """Starts a day in which one feed says `text` and ends, while dept-1 keeps the day open."""
    read_end, write_end = os.pipe()
    os.write(write_end, text.encode())
    os.close(write_end)
    path = {"inherited": f"/dev/fd/{read_end}", "stdin": "/dev/stdin"}.get(kind, kind)
    if kind == "file":
        with open(path, "w") as file:
            file.write(text)

    if is_courtroom:
        name, arguments = os.path.basename(path), [path, "--badges", "badges"]
    else:
        name, arguments = "badge reader", [] if kind == "stdin" else ["--badges", path]
    day = start(["dept-1", *arguments], stdin=read_end, stderr=subprocess.PIPE, pass_fds=[read_end])
    os.close(read_end)
    return name, day


def the_clerk_is_told_of_any_feed_that_ends_without_done():
    kinds = ["file", "inherited", "stdin"]
    texts = ["", "# a comment\n", "done\n"]
    for kind, is_courtroom, text in itertools.product(kinds, [True, False], texts):
        name, day = end_a_feed(kind, is_courtroom, text)
        try:
            if text == "done\n":
                assert day.stdout.readline().endswith(("closes\n", "is done for the day\n"))
            else:
                is_told = select.select([day.stderr], [], [], PATIENCE)[0]
                assert is_told, f"nothing was said when {name} ended ({kind}, {text!r})"
                assert day.stderr.readline() == (
                    f"panels: {name} has ended without `done`, so nothing more is read from it\n"
                )

            # The feeds that are still open when the day is stopped haven't ended.
            day.send_signal(signal.SIGTERM)
            assert day.wait(PATIENCE) == 0 and day.stderr.read() == ""
        finally:
            day.kill()


def give_up(*_):
    raise TimeoutError("the day never ended")


signal.signal(signal.SIGALRM, give_up)
signal.alarm(2 * PATIENCE)
with open("summons.csv", "w") as summons:
    summons.write("badge,name\n" + "".join(f"{n},Juror {n}\n" for n in range(JURORS)))
for name in ["badges", *COURTROOMS]:
    os.mkfifo(name)

many_courtrooms_at_once()
ctrl_c_closes_the_day()
an_inherited_pipe_ends()
a_silent_writer_does_not_end_a_pipe()
a_feed_that_fails_sends_nobody_home()
the_clerk_is_told_of_any_feed_that_ends_without_done()
