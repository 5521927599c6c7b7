"""Draws the lobby screen's load: two 3840x2160 posters of three dancers, and their 63 guides.

    python3 slow/posters.py FOLDER

It writes guides.txt, and each poster three times: flat-N.png has flat colors on an opaque ground,
clear-N.png has a transparent ground, and scan-N.png has paper grain in every pixel.
"""
import math
import pathlib
import random
import struct
import sys
import zlib

WIDTH, HEIGHT, SCALE = 3840, 2160, 3.1
EXAMPLE = pathlib.Path(__file__).resolve().parent.parent / "example"
PAPER, SKIN, DARK, GOLD = (244, 230, 200), (206, 140, 98), (36, 24, 30), (240, 178, 48)
DRESSES = [(196, 30, 44), (24, 110, 120), (120, 40, 140)]


def dancer(number, poster):
    """Returns the example's guides by name. The middle dancer is mirrored, and the last one takes
    her poses in the other order."""
    guides = {}
    for line in (EXAMPLE / "guides.txt").read_text().splitlines()[1:]:
        name, segments = line.split(":")
        ends = [end.split(",") for end in segments.split("->")[poster ^ (number == 2)].split()]
        across = -SCALE if number == 1 else SCALE
        guides[name] = [
            (round(660 + 1260 * number + across * (int(x) - 240)), round(120 + SCALE * int(y)))
            for x, y in ends
        ]
    return guides


def between(a, b, share):
    return (a[0] + (b[0] - a[0]) * share, a[1] + (b[1] - a[1]) * share)


def arc(center, radius, start, end):
    angles = [start + (end - start) * i / 24 for i in range(25)]
    return [(center[0] + radius * math.cos(a), center[1] + radius * math.sin(a)) for a in angles]


def limb(start, end, radius):
    angle = math.atan2(end[1] - start[1], end[0] - start[0]) + math.pi / 2
    return arc(start, radius, angle, angle + math.pi) + arc(end, radius, angle - math.pi, angle)


def shapes(guides, dress):
    """Yields convex polygons and their colors, from the back to the front."""
    for name in ["left foot", "right foot"]:
        yield limb(*guides[name], 18), DARK
    ribs = [guides[name] for name in ["skirt, left", "skirt, middle", "skirt, right"]]
    shade = tuple(channel * 2 // 3 for channel in dress)
    for left, right in zip(ribs, ribs[1:]):
        yield [left[0], right[0], right[1], left[1]], dress
    for left, right in zip(ribs, ribs[1:]):
        for down, color, radius in [(1, DARK, 38), (0.97, dress, 38), (0.85, DARK, 34),
                                    (0.82, shade, 34), (0.7, DARK, 30), (0.67, dress, 30),
                                    (0.5, PAPER, 15), (0.35, PAPER, 11), (0.2, PAPER, 8)]:
            for i in range(1, 12, 2):
                center = between(between(*left, down), between(*right, down), i / 12)
                yield limb(center, center, radius), color
    for name in guides:
        if "arm" in name or "hand" in name or name == "head":
            yield limb(*guides[name], 22), SKIN
    yield guides["left side"] + guides["right side"][::-1], dress
    head = between(*guides["head"], 0.6)
    yield limb(head, (head[0] + 30, head[1] - 30), 66), DARK
    yield limb(head, head, 58), SKIN
    wrist, low = guides["fan, lower rib"]
    tips = [low, guides["fan"][1], guides["fan, upper rib"][1]]
    for a, b in zip(tips, tips[1:]):
        yield [wrist, a, b], DARK
        for i in range(6):
            edge = [between(wrist, between(a, b, j / 6), 0.9) for j in (i, i + 1)]
            yield [wrist, *edge], GOLD if i % 2 else dress


def fill(rows, polygon, color):
    """Paints over premultiplied RGBA rows. Four lines through each row smooth the edges."""
    solid, edges = bytes([*color, 255]), list(zip(polygon, polygon[1:] + polygon[:1]))
    for y in range(int(min(p[1] for p in polygon)), int(max(p[1] for p in polygon)) + 1):
        spans = []
        for line in (y + 0.125, y + 0.375, y + 0.625, y + 0.875):
            xs = [between(a, b, (line - a[1]) / (b[1] - a[1]))[0]
                  for a, b in edges if (a[1] < line) != (b[1] < line)]
            spans += [(min(xs), max(xs))] if xs else []
        if not spans:
            continue
        x, end = int(min(s[0] for s in spans)), int(max(s[1] for s in spans)) + 1
        inner_end = int(min(s[1] for s in spans))
        while x < end:
            cover = sum(max(0, min(b, x + 1) - max(a, x)) for a, b in spans) / 4
            if cover == 1 and x < inner_end:
                rows[y][4 * x : 4 * inner_end] = solid * (inner_end - x)
                x = inner_end
                continue
            for c in range(4):
                rows[y][4 * x + c] = round(rows[y][4 * x + c] * (1 - cover) + solid[c] * cover)
            x += 1


def draw(poster, ground):
    rows = [bytearray(ground * WIDTH) for _ in range(HEIGHT)]
    for number, dress in enumerate(DRESSES):
        for polygon, color in shapes(dancer(number, poster), dress):
            fill(rows, polygon, color)
    return rows


def unpremultiply(row):
    for x, alpha in enumerate(row[3::4]):
        if 0 < alpha < 255:
            row[4 * x : 4 * x + 3] = [min(255, c * 255 // alpha) for c in row[4 * x : 4 * x + 3]]
    return row


def add_grain(row, rng):
    """Each pixel is up to 6 levels lighter or darker, and each channel 2 more."""
    light, tint = rng.randbytes(WIDTH), rng.randbytes(3 * WIDTH)
    return bytes(c + light[i // 3] % 13 + tint[i] % 5 - 8 for i, c in enumerate(row))


def paeth(row, above, step):
    stored = bytearray([4])
    for x, a, b, c in zip(row, bytes(step) + row, above, bytes(step) + above):
        if a != c:
            to_a, to_b, to_c = abs(b - c), abs(a - c), abs(a + b - 2 * c)
            b = a if to_a <= to_b and to_a <= to_c else b if to_b <= to_c else c
        stored.append((x - b) & 255)
    return stored


def save(path, rows):
    """Uses the Paeth filter, as a drawing program mostly would."""
    def chunk(name, body):
        return struct.pack(">I", len(body)) + name + body + struct.pack(">I", zlib.crc32(name + body))

    step = len(rows[0]) // WIDTH
    pairs = zip(rows, [bytes(step * WIDTH)] + rows)
    data = zlib.compress(b"".join(paeth(row, above, step) for row, above in pairs))
    header = struct.pack(">IIBBBBB", WIDTH, HEIGHT, 8, 2 if step == 3 else 6, 0, 0, 0)
    pieces = [chunk(b"IDAT", data[at : at + 65536]) for at in range(0, len(data), 65536)]
    path.write_bytes(b"".join([b"\x89PNG\r\n\x1a\n", chunk(b"IHDR", header), *pieces, chunk(b"IEND", b"")]))


def main(folder):
    folder.mkdir(parents=True, exist_ok=True)
    with open(folder / "guides.txt", "w") as file:
        for number in range(3):
            first, second = dancer(number, 0), dancer(number, 1)
            for name in first:
                poses = [" ".join(f"{x},{y}" for x, y in pose[name]) for pose in (first, second)]
                print(f"dancer {number + 1}, {name}: {' -> '.join(poses)}", file=file)
    for poster in range(2):
        flat, rng = draw(poster, bytes([*PAPER, 255])), random.Random(poster)
        for row in flat:
            del row[3::4]
        save(folder / f"flat-{poster + 1}.png", flat)
        save(folder / f"clear-{poster + 1}.png", [unpremultiply(row) for row in draw(poster, bytes(4))])
        save(folder / f"scan-{poster + 1}.png", [add_grain(row, rng) for row in flat])


main(pathlib.Path(sys.argv[1]))
