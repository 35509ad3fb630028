#!/usr/bin/env python3
"""Checks that output which nobody reads delays no feed, and all appears once it's read."""
import contextlib
import os
import pty
import socket
import threading
import time

from live_day import (
    PATIENCE, Run, check_times, courthouse, request, say, start_saying, swipe, wait_until, write,
)

FEEDS = ["d1", "d2", "--badges", "badges"]


class Output:
    """Where a run's output goes, with the lines that have been read from there."""

    def __init__(self, ours, theirs):
        self.ours, self.theirs, self.lines = ours, theirs, []
        self.is_slow = False
        self.reader = threading.Thread(target=self.collect, daemon=True)

    def collect(self):
        try:
            for line in open(self.ours):
                self.lines.append(line.rstrip("\n"))
                if self.is_slow and len(self.lines) % 50 == 0:
                    time.sleep(0.001)
        except OSError:  # This is how a terminal ends.
            pass

    def hold(self):
        """Leaves no room, by filling it with blank lines."""
        os.set_blocking(self.theirs, False)
        with contextlib.suppress(BlockingIOError):
            while True:
                os.write(self.theirs, b"\n" * 4096)
        os.set_blocking(self.theirs, True)

    def resume(self):
        self.reader.start()

    def all_lines(self):
        """Waits for the last of them, once the run has ended."""
        os.close(self.theirs)
        self.reader.join()
        return [line for line in self.lines if line]


class Terminal(Output):
    def __init__(self):
        super().__init__(*pty.openpty())
        self.reader.start()

    def hold(self):
        os.write(self.ours, b"\x13")  # Ctrl-S
        time.sleep(0.2)

    def resume(self):
        os.write(self.ours, b"\x11")  # Ctrl-Q


def pipe():
    return Output(*os.pipe())


def socket_pair():
    return Output(*[end.detach() for end in socket.socketpair()])


def start(arguments, log, errors):
    return Run(*arguments, stdout=log.theirs, stderr=errors.theirs)


def a_paused_terminal_lets_no_later_juror_go_first():
    with courthouse("badges", "d1", "d2"):
        terminal = Terminal()
        with start(FEEDS, terminal, terminal) as day:
            say("badges", "104")
            assert wait_until(lambda: terminal.lines)
            terminal.hold()
            say("badges", "104")
            swipes = swipe([108, 105, 101], seconds_apart=2)
            terminal.resume()
            say("d1", "request 2\ndone")
            say("d2", "done")
            say("badges", "done")
            assert day.exit_code() == 1

        lines = terminal.all_lines()
        assert "Panel 1 goes to d1: 104 Juror 108 Juror" in " ".join(" ".join(lines).split()), lines
        assert lines.count("panels: badge reader, line 2: badge 104 has already checked in") == 1
        check_times(swipes, lines)


def no_message_delays_a_feed(make_output, is_stopped):
    """Holds up both streams, and brings about every kind of message."""
    repeats = 5000
    with courthouse("badges", "d1", "d2", "gone"):
        os.mkdir("folder")
        write("ended", "")
        log, errors = make_output(), make_output()
        log.hold()
        errors.hold()
        with start([*FEEDS, "gone", "folder", "ended"], log, errors) as day:
            say("gone", "done")
            os.remove("gone")
            say("badges", "\n".join(["104"] * (1 + repeats)))
            say("d1", "reqest 2")
            write("d2", "request 1")
            swipes = swipe([108, 105, 101], seconds_apart=1)
            requests = request("d1", 5)
            time.sleep(1.5)
            if is_stopped:
                day.process.terminate()
            else:
                for feed in ["badges", "d1", "d2"]:
                    say(feed, "done")

            # The summary doesn't wait for the messages, and they're kept for as long as it takes.
            log.resume()
            assert wait_until(lambda: "Summary" in log.lines), log.lines[-5:]
            time.sleep(6 if is_stopped else 0)
            errors.resume()
            assert day.exit_code() == 1

        lines = log.all_lines()
        check_times(swipes, lines)
        check_times(requests, lines)
        expected = [
            'panels: "folder": it\'s a folder',
            "panels: ended has ended without `done`, so nothing more is read from it",
            'panels: gone ("gone") is missing, so it can\'t be read for now',
            "panels: d1, line 1: expected",
            "panels: d2, line 1: no line ending",
        ] + [
            f"panels: badge reader, line {2 + count}: badge 104 has already checked in"
            for count in range(repeats)
        ]
        assert sorted(line.split(" `request")[0] for line in errors.all_lines()) == sorted(expected)


def lines_stay_whole_when_both_streams_go_to_one_place(make_output):
    repeats = 5000
    with courthouse("badges", "d1", "d2"):
        output = make_output()
        output.is_slow = True
        output.hold()
        with start(FEEDS, output, output) as day:
            say("d1", "request 2\ncancel\ncancel\n" * repeats + "done")
            say("d2", "done")
            time.sleep(1)
            output.resume()
            assert wait_until(lambda: any("d1 is done" in line for line in output.lines))
            say("badges", "done")
            assert day.exit_code() == 1

        lines = output.all_lines()
        assert [line for line in lines if "panels:" in line] == [
            f"panels: d1, line {3 + 3 * count}: this courtroom has no pending request"
            for count in range(repeats)
        ], "a message isn't on a line of its own"
        assert sum(line[8:] == "  d1 asks for 2 jurors" for line in lines) == repeats


def only_a_courtroom_with_a_million_unread_messages_waits():
    count = 1_200_000
    with courthouse("badges", "d1", "d2"):
        log, errors = Terminal(), pipe()
        with start(FEEDS, log, errors) as day:
            say("d2", "cancel\n" * 999_999 + "request 2")
            assert wait_until(lambda: log.lines)
            flood = start_saying("d2", "\n".join(["return 1"] * (count - 1_000_000)))
            flood.join(2)
            say("d1", "reqest 1\nrequest 1")
            swipes = swipe([101])
            assert wait_until(lambda: any("goes to d1" in line for line in log.lines))
            assert flood.is_alive()
            errors.resume()
            flood.join(PATIENCE)
            for feed in ["badges", "d1", "d2"]:
                say(feed, "done")
            assert day.exit_code() == 1

        check_times(swipes, log.all_lines())
        lines = errors.all_lines()
        assert len(lines) == len(set(lines)) == count


def the_day_goes_on_if_standard_error_is_closed():
    with courthouse("badges", "d1", "d2"):
        log, errors = Terminal(), pipe()
        os.close(errors.ours)
        with start(FEEDS, log, errors) as day:
            swipes = {}
            for badge in [101, 102]:
                say("badges", "oops")
                time.sleep(0.1)
                swipes.update(swipe([badge], seconds_apart=0.1))
            for feed in ["badges", "d1", "d2"]:
                say(feed, "done")
            assert day.exit_code() == 1

        check_times(swipes, log.all_lines())


a_paused_terminal_lets_no_later_juror_go_first()
no_message_delays_a_feed(Terminal, is_stopped=True)
no_message_delays_a_feed(pipe, is_stopped=False)
no_message_delays_a_feed(socket_pair, is_stopped=False)
for make_output in [Terminal, pipe, socket_pair]:
    lines_stay_whole_when_both_streams_go_to_one_place(make_output)
only_a_courtroom_with_a_million_unread_messages_waits()
the_day_goes_on_if_standard_error_is_closed()
