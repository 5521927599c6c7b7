#!/usr/bin/env python3
"""Plays dances with the built program, $PROGRAM: the example, the longest, and forty 4K poses."""
import os
import pathlib
import shutil
import signal
import sys

from harness import (
    DANCE, FIRST, GUIDES, PAIR, SECOND, check_stops, contents, load, morph, run, save, write,
)


def frame(folder, number):
    return pathlib.Path(f"{folder}/frame-{number:04}.png").read_bytes()


def test_example():
    report = morph("--dance", DANCE, "--out", "loop")
    assert report.endswith(" in guides.txt\nWrote 64 frames, 46 with folds.\n"), report
    for start, count, picture in [(0, 12, FIRST), (35, 6, SECOND)]:
        assert load(f"loop/frame-{start:04}.png") == load(picture)
        assert all(frame("loop", start + i) == frame("loop", start) for i in range(count))
    assert all(frame("loop", 12 + i) == frame("loop", 63 - i) for i in range(23))


def test_folds_apart():
    """It's compared with test_example's run, and then --folds is a link to --out."""
    dance = ["--dance", DANCE, "--out", "screen"]
    morph(*dance, "--folds", "checks")
    assert sorted(os.listdir("screen")) == [f"frame-{number:04}.png" for number in range(64)]
    numbers = [*range(12, 35), *range(41, 64)]
    assert sorted(os.listdir("checks")) == [f"folds-{number:04}.png" for number in numbers]
    assert contents("screen") | contents("checks") == contents("loop")

    os.symlink("screen", "link")
    morph(*dance, "--folds", "link")
    assert contents("screen") == contents("loop")


def test_plain_move():
    """Its files are named by absolute paths, from a dance file in another folder."""
    os.mkdir("show")
    dance = write("show/d.txt", f"pose 1: {FIRST}", f"move 7: {GUIDES}", f"pose 1: {SECOND}")
    morph("--dance", dance, "--out", "plain")
    morph(*PAIR, "--out", "pair", "--frames", 9)
    assert all(frame("plain", number) == frame("pair", number) for number in range(9))


def test_pipe():
    """A pose is read more than once, so a pipe would hang the run after the folder was cleared."""
    os.mkfifo("pipe")
    code, _, message = run("--dance", write("piped.txt", "pose 2: pipe"), "--out", "piped", timeout=60)
    assert message == "inbetween: piped.txt: line 1: pipe: it isn't a plain file\n", message
    assert code == 2 and not os.path.exists("piped")


def test_stopped():
    dance = write("held.txt", f"pose 10000: {FIRST}")
    check_stops(["--dance", dance], "stopped", "frame-0020.png", 0, signal.SIGINT)


def test_longest():
    for name, level in [("dark.png", 0), ("light.png", 200)]:
        save(name, 1, [bytes([level] * 3)])
    write("still", "0,0 1,0 -> 0,0 1,0")
    bar = ["pose 49: dark.png", "move 1: still", "pose 49: light.png", "move 1 back: still"]
    report = morph("--dance", write("long.txt", *bar * 100), "--out", "long")
    assert report == "Wrote 10000 frames, 0 with folds.\n" and len(os.listdir("long")) == 10000
    for number, level in enumerate(([0] * 49 + [100] + [200] * 49 + [100]) * 100):
        assert load(f"long/frame-{number:04}.png") == [bytes([level] * 3)]


def peak_memory(dance):
    """A child's peak starts at its parent's, so a fresh, small Python starts the program."""
    measure = (
        "import resource, subprocess, sys; subprocess.run(sys.argv[1:], check=True);"
        "print(resource.getrusage(resource.RUSAGE_CHILDREN).ru_maxrss)"
    )
    output = morph("--dance", dance, "--out", "posters", launcher=[sys.executable, "-c", measure])
    return int(output.split()[-1])


def test_memory():
    """Keeping forty 4K pictures would take a gigabyte. They're blank, so that they're quick to draw."""
    save("poster.png", 3840, [bytes([244, 230, 200]) * 3840] * 2160)
    write("slide", "100,100 100,900 -> 300,200 300,1000")
    steps = []
    for number in range(40):
        shutil.copy("poster.png", f"poster-{number}.png")
        steps += [f"pose 1: poster-{number}.png", "move 1: slide"]
    three, forty = peak_memory(write("3.txt", *steps[:6])), peak_memory(write("40.txt", *steps))
    assert forty < 1.5 * three, (three, forty)


test_example()
test_folds_apart()
test_plain_move()
test_pipe()
test_stopped()
test_longest()
test_memory()
