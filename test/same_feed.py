#!/usr/bin/env python3
"""Checks that one run refuses to read a file or a pipe as two of its feeds."""
import os

from live_day import courthouse, refusal


def a_link_to_another_courtrooms_pipe_is_refused():
    with courthouse("badges", "d1"):
        os.symlink("d1", "d2")
        assert refusal("d1", "d2", "--badges", "badges") == (
            'panels: d1 ("d1") and d2 ("d2") are the same file or pipe'
        )


a_link_to_another_courtrooms_pipe_is_refused()
