#!/usr/bin/env python3
"""Runs the built program, $PROGRAM, with few files allowed to be open.

Any arguments go in front of the program. For a disk that's slow to sync, give it:
strace -f --seccomp-bpf -o /dev/null -e trace=fsync -e inject=fsync:delay_exit=10000
"""
import functools
import os
import resource
import sys

from harness import FIRST, GUIDES, PAIR, SECOND, contents, morph, write


def within(limit, cores):
    """The options for a run as after `ulimit -n`, which the program can't raise."""
    set_limit = functools.partial(resource.setrlimit, resource.RLIMIT_NOFILE, (limit, limit))
    return {"launcher": sys.argv[1:], "cores": cores, "preexec_fn": set_limit}


def test_long_run():
    for limit, cores in [(64, 4), (256, 64)]:
        report = morph(*PAIR, "-n", 1000, "--out", "long", **within(limit, cores))
        assert report.endswith("Wrote 1000 frames, 998 with folds.\n")
        assert len(os.listdir("long")) == 1998


def test_any_limit():
    """Held frames and moves are shared among the cores in different ways, so the dance has both."""
    steps = [f"pose 100: {FIRST}", f"move 70: {GUIDES}", f"pose 9: {SECOND}", f"move 5 back: {GUIDES}"]
    args = ["--dance", write("d.txt", *steps), "--out", "screen", "--folds", "checks"]

    def outcome(limit, cores):
        return morph(*args, **within(limit, cores)), contents("screen"), contents("checks")

    expected = outcome(1024, 4)
    for limit in [24, 40, 64, 100, 256]:
        for cores in [1, 4, 9, 64, 256]:
            assert outcome(limit, cores) == expected, (limit, cores)


test_long_run()
test_any_limit()
