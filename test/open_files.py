#!/usr/bin/env python3
"""Runs the built program, $PROGRAM, with few files allowed to be open.

Any arguments go in front of the program. For a disk that's slow to sync, give it:
strace -f --seccomp-bpf -o /dev/null -e trace=fsync -e inject=fsync:delay_exit=10000
"""
import os
import pathlib
import resource
import subprocess
import sys

from run import EXAMPLE

PAIR = [EXAMPLE / "first.png", EXAMPLE / "second.png", EXAMPLE / "guides.txt"]


def morph_within(limit, cores, *args):
    """As after `ulimit -n`, which the program can't raise."""
    run = subprocess.run(
        [*sys.argv[1:], os.environ["PROGRAM"], *map(str, args)],
        capture_output=True,
        text=True,
        env={**os.environ, "STET_CORES": str(cores)},
        preexec_fn=lambda: resource.setrlimit(resource.RLIMIT_NOFILE, (limit, limit)),
    )
    assert (run.returncode, run.stderr) == (0, ""), (limit, cores, args, run.stderr)
    return run.stdout


def test_long_run():
    for limit, cores in [(64, 4), (256, 64)]:
        report = morph_within(limit, cores, *PAIR, "-n", 1000, "--out", "long")
        assert report.endswith("Wrote 1000 frames, 998 with folds.\n")
        assert len(os.listdir("long")) == 1998


def test_any_limit():
    """Held frames and moves are shared among the cores in different ways, so the dance has both."""
    first, second, guides = PAIR
    steps = [f"pose 100: {first}", f"move 70: {guides}", f"pose 9: {second}", f"move 5 back: {guides}"]
    pathlib.Path("d.txt").write_text("\n".join(steps))

    def outcome(limit, cores):
        report = morph_within(limit, cores, "--dance", "d.txt", "--out", "screen", "--folds", "checks")
        paths = [*pathlib.Path("screen").iterdir(), *pathlib.Path("checks").iterdir()]
        return report, {path: path.read_bytes() for path in paths}

    expected = outcome(1024, 4)
    for limit in [24, 40, 64, 100, 256]:
        for cores in [1, 4, 9, 64, 256]:
            assert outcome(limit, cores) == expected, (limit, cores)


test_long_run()
test_any_limit()
