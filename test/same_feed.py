#!/usr/bin/env python3
"""Checks that one run refuses to read a file or a pipe as two of its feeds."""
import itertools
import os

from live_day import OTHER_NAMES, Day, courthouse, refusal, start_saying, write


def a_link_to_another_courtrooms_pipe_is_refused():
    with courthouse("badges", "d1"):
        os.symlink("d1", "d2")
        assert refusal("d1", "d2", "--badges", "badges") == (
            'panels: d1 ("d1") and d2 ("d2") are the same file or pipe'
        )


def any_two_feeds_are_refused_just_when_they_are_one():
    modes = [("pipe", []), ("file", []), ("pipe", ["--replay"]), ("file", ["--replay"])]
    places = itertools.permutations(range(3), 2)
    for (kind, options), way, (first, second) in itertools.product(modes, OTHER_NAMES, places):
        with courthouse():
            feeds = ["a", "b", "c"]
            for feed in feeds:
                if kind == "pipe":
                    os.mkfifo(feed)
                else:
                    write(feed, "09:00 done\n" if options else "done\n")

            shared = list(feeds)
            shared[second] = OTHER_NAMES[way](feeds[first])
            writers = [
                start_saying(feed, "09:00 done" if options else "done")
                for feed in feeds
                if kind == "pipe"
            ]
            line = refusal(*options, "--badges", *shared)
            assert "same" in line and f'"{shared[first]}"' in line, (way, line)
            assert f'"{shared[second]}"' in line, (way, line)

            # Each line is still there for a run that names the three feeds once each.
            assert all(writer.is_alive() for writer in writers)
            feeds[first] = shared[second]
            with Day(*options, "--badges", *feeds) as day:
                assert day.exit_code() == 0 and day.errors == [], (way, day.errors)
                assert day.count("is done for the day") == 2, day.log


def standard_input_counts_as_a_feed():
    for options in [[], ["--replay"]]:
        with courthouse("pipe"), open("file", "w+") as file:
            with open(os.open("pipe", os.O_RDONLY | os.O_NONBLOCK)) as pipe:
                for feed, stdin in [("file", file), ("pipe", pipe), ("/dev/stdin", pipe)]:
                    line = refusal(*options, feed, stdin=stdin)
                    assert "same" in line and "standard input" in line and feed in line, line


a_link_to_another_courtrooms_pipe_is_refused()
any_two_feeds_are_refused_just_when_they_are_one()
standard_input_counts_as_a_feed()
