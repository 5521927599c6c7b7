#!/usr/bin/env python3
"""Runs the built program, $PROGRAM, on the example and on the largest pictures that it takes."""
import cmath
import os
import pathlib
import random
import signal
import time

from harness import FIRST, PAIR, SECOND, check_stops, load, morph, run, save, start_program


def test_example():
    report = morph(*PAIR, "--out", "dance")
    assert report.endswith("Wrote 49 frames, 47 with folds.\n"), report
    assert load("dance/frame-0000.png") == load(FIRST)
    assert load("dance/frame-0048.png") == load(SECOND)

    # Halfway, the right forearm is solid skin at a place where neither picture has any.
    def color(path):
        return tuple(load(path)[180][3 * 372 : 3 * 373])

    assert color("dance/frame-0024.png") == (206, 140, 98)
    assert color(FIRST) == color(SECOND) == (248, 232, 200)

    # Being a quarter of a pixel off can change a color by about a quarter of its range.
    morph(*PAIR, "--out", "exact", "--frames", 3, "--error", 0)
    grid, exact = (b"".join(load(path)) for path in ["dance/frame-0024.png", "exact/frame-0001.png"])
    assert 0 < max(abs(a - b) for a, b in zip(grid, exact)) <= 64


def test_report_lost():
    """A report that can't be written is a failed write. A reader that has gone away isn't."""

    def ending(output):
        code, _, message = run(*PAIR, "--out", "unreported", "--frames", 3, stdout=output)
        return code, message

    reader, writer = os.pipe()
    os.close(reader)
    assert ending(writer) == (-signal.SIGPIPE, "")
    with open("/dev/full", "wb") as full:
        code, message = ending(full)
    assert code == 3 and message.startswith("inbetween: the report was lost: "), (code, message)


def test_stopped():
    for kind in [signal.SIGTERM, signal.SIGINT, signal.SIGHUP]:
        check_stops([*PAIR, "--frames", "10000"], kind.name, "frame-0020.png", 0, kind)


def test_stopped_in_a_slow_frame():
    """Each frame would take far longer than the 5 seconds that a stopped run is given."""
    save("black.png", 8192, [bytes(3 * 8192)] * 8192)
    lines = [f"{8 * i},0 {8 * i},8000 -> {8 * i},{i % 90} {8 * i + 50},8100\n" for i in range(1000)]
    pathlib.Path("many").write_text("".join(lines))
    args = ["black.png", "black.png", "many", "--error", "0"]
    check_stops(args, "slow", "frame-0048.png", 1, signal.SIGTERM)


def test_killed():
    """A run that's killed outright can't clean up, so the next one does."""
    os.mkdir("killed")
    with start_program(*PAIR, "--out", "killed", "--frames", 10000) as process:
        # It's paused while the folder is looked at, so that it dies with a file unfinished.
        while not any(name.startswith(".") for name in os.listdir("killed")):
            process.send_signal(signal.SIGCONT)
            time.sleep(0.1)
            process.send_signal(signal.SIGSTOP)
            assert os.WIFSTOPPED(os.waitpid(process.pid, os.WUNTRACED)[1])
        process.kill()
    morph(*PAIR, "--out", "killed", "--frames", 2)
    assert sorted(os.listdir("killed")) == ["frame-0000.png", "frame-0001.png"]


def draw_troupe(rng):
    """Returns 63 guides: nine limbs of seven jointed ones. Each is a pair of points, as complex
    numbers, in the first picture, in the second, and halfway. They're made by swinging each from
    its parent's end, so where they are halfway is known without reading them back."""
    guides = []
    for _ in range(9):
        place = complex(rng.uniform(300, 3500), rng.uniform(300, 1900))
        slide = complex(rng.uniform(-150, 150), rng.uniform(-150, 150))
        starts, angle, turn = [place, place + slide, place + slide / 2], rng.uniform(0, 6), 0
        for _ in range(7):
            angle, turn = angle + rng.uniform(-1, 1), turn + rng.uniform(-0.5, 0.5)
            length, growth = rng.uniform(60, 200), rng.uniform(-30, 30)
            ends = [start + cmath.rect(length + growth * t, angle + turn * t)
                    for start, t in zip(starts, [0, 1, 0.5])]
            guides.append(list(zip(starts, ends)))
            starts = ends
    return guides


def sources(guides, point):
    """Where a point of the middle frame is in each picture, by Beier and Neely's formulas."""
    sums, total = [0, 0], 0
    for *drawn, (p, q) in guides:
        place = (point - p) / (q - p)
        distance = abs(point - p - (q - p) * min(max(place.real, 0), 1))
        weight = abs(q - p) / (1 + distance) ** 4
        for i, (a, b) in enumerate(drawn):
            sums[i] += weight * (a + (b - a) * complex(place.real, place.imag * abs(q - p) / abs(b - a)))
        total += weight
    return [each / total for each in sums]


def test_poster():
    """A frame of the lobby screen's size shows each source where the paper says that it is."""
    width, height, slope = 3840, 2160, 4

    # Red changes with x and green with y, in ramps and plateaus, so some parts are flat.
    def level(at, last, period):
        return min(max(slope * abs(min(max(at, 0), last) % period - period // 2) - 240, 0), 240)

    periods = [360, 320]
    for name, period in zip(["ramps-1.png", "ramps-2.png"], periods):
        reds, rows = [level(x, width - 1, period) for x in range(width)], {}
        greens = [level(y, height - 1, period) for y in range(height)]
        for green in set(greens):
            rows[green] = bytes(channel for red in reds for channel in (red, green, 90))
        save(name, width, [rows[green] for green in greens])

    guides = draw_troupe(random.Random(1))
    lines = [" -> ".join(" ".join(f"{end.real!r},{end.imag!r}" for end in ends) for ends in guide[:2])
             for guide in guides]
    pathlib.Path("troupe").write_text("\n".join(lines))
    inputs = ["ramps-1.png", "ramps-2.png", "troupe"]
    morph(*inputs, "-o", "fresh", "-n", 3)

    # These are the corners and test points of the largest cells. Each of three mixes may round by
    # half a level, and a source may be a quarter of a pixel off.
    rows = load("fresh/frame-0001.png")
    for y in range(0, height, 16):
        for x in range(y % 48, width, 48):
            pairs = list(zip(sources(guides, complex(x, y)), periods))
            red = sum(level(source.real, width - 1, period) for source, period in pairs) / 2
            green = sum(level(source.imag, height - 1, period) for source, period in pairs) / 2
            for got, wanted in zip(rows[y][3 * x : 3 * x + 3], [red, green, 90]):
                assert abs(got - wanted) <= 1.5 + slope * 0.26, (x, y, got, wanted)

    # On one core, the same moment is drawn in a grid that three other frames have used.
    morph(*inputs, "-o", "reused", "-n", 9, cores=1)
    for kind in ["frame", "folds"]:
        fresh, reused = pathlib.Path(f"fresh/{kind}-0001.png"), pathlib.Path(f"reused/{kind}-0004.png")
        assert fresh.read_bytes() == reused.read_bytes(), kind


def test_largest():
    """A white square near the far corner slides diagonally."""
    side = 8192

    def square_at(start):
        lit = bytes(3 * start) + b"\xff" * (3 * 50) + bytes(3 * (side - start - 50))
        return [bytes(3 * side)] * start + [lit] * 50 + [bytes(3 * side)] * (side - start - 50)

    save("a.png", side, square_at(7000))
    save("b.png", side, square_at(8100))
    pathlib.Path("slide").write_text("7000,7000 7049,7000 -> 8100,8100 8149,8100\n")
    assert morph("a.png", "b.png", "slide", "-o", "big", "-n", 3) == "Wrote 3 frames, 0 with folds.\n"
    for number, start in enumerate([7000, 7550, 8100]):
        assert load(f"big/frame-{number:04}.png") == square_at(start)


test_example()
test_report_lost()
test_stopped()
test_stopped_in_a_slow_frame()
test_killed()
test_poster()
test_largest()
