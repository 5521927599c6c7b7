"""What the scripts here share: the example's files, starting the built program, and PNG files.

It reads those with a decoder of its own, so a slip that the program's reader and writer share can't
hide. It has no #! line, so it isn't run as a test.
"""
import os
import pathlib
import signal
import struct
import subprocess
import time
import zlib

EXAMPLE = pathlib.Path(__file__).resolve().parent.parent / "example"
FIRST, SECOND, GUIDES = PAIR = [EXAMPLE / name for name in ["first.png", "second.png", "guides.txt"]]
DANCE = EXAMPLE / "dance.txt"


def start_program(*args, launcher=(), cores=None, **options):
    """Starts $PROGRAM, by way of any launcher's command. The other options are Popen's."""
    env = os.environ | ({"STET_CORES": str(cores)} if cores else {})
    defaults = {"stdout": subprocess.PIPE, "stderr": subprocess.PIPE, "text": True, "env": env}
    return subprocess.Popen([*launcher, os.environ["PROGRAM"], *map(str, args)], **defaults | options)


def run(*args, timeout=None, **options):
    """Runs it to its end, and returns its exit code, its output and its messages."""
    with start_program(*args, **options) as process:
        try:
            output, messages = process.communicate(timeout=timeout)
        finally:
            process.kill()
    return process.returncode, output, messages


def morph(*args, **options):
    """Returns the report of a run that has to succeed."""
    code, report, messages = run(*args, **options)
    assert (code, messages) == (0, ""), (args, options, code, messages)
    return report


def check_stops(args, folder, awaited, delay, kind):
    """Sends a signal `delay` seconds after a file appears. Only whole pictures may be left."""

    def heed():
        signal.signal(kind, signal.SIG_DFL)

    with start_program(*args, "--out", folder, preexec_fn=heed) as process:
        while not os.path.exists(f"{folder}/{awaited}") and process.poll() is None:
            time.sleep(0.01)
        time.sleep(delay)
        process.send_signal(kind)
        ending = (*process.communicate(), process.returncode)
        assert ending == ("", "", -kind), ending
    for path in pathlib.Path(folder).iterdir():
        assert path.match("f????-????.png") and path.read_bytes()[-8:-4] == b"IEND", path


def write(path, *lines):
    pathlib.Path(path).write_text("\n".join(lines))
    return path


def contents(folder):
    return {path.name: path.read_bytes() for path in pathlib.Path(folder).iterdir()}


def save(path, width, rows):
    def chunk(name, body):
        return struct.pack(">I", len(body)) + name + body + struct.pack(">I", zlib.crc32(name + body))

    header = struct.pack(">IIBBBBB", width, len(rows), 8, 2, 0, 0, 0)
    data = zlib.compress(b"".join(b"\0" + row for row in rows), 1)
    chunks = chunk(b"IHDR", header) + chunk(b"IDAT", data) + chunk(b"IEND", b"")
    pathlib.Path(path).write_bytes(b"\x89PNG\r\n\x1a\n" + chunks)


def load(path):
    """Returns the rows of an RGB file whose filters are None, Up or Average."""
    file, at, data = pathlib.Path(path).read_bytes(), 8, b""
    while at < len(file):
        end = at + 8 + int.from_bytes(file[at : at + 4], "big")
        assert zlib.crc32(file[at + 4 : end]) == int.from_bytes(file[end : end + 4], "big")
        if file[at + 4 : at + 8] == b"IDAT":
            data += file[at + 8 : end]
        at = end + 4

    width, height, depth, color = struct.unpack(">IIBB", file[16:26])
    stored, size = zlib.decompress(data), 3 * width
    assert (depth, color, len(stored)) == (8, 2, height * (size + 1))
    rows = [bytes(size)]
    for at in range(0, len(stored), size + 1):
        row = stored[at + 1 : at + 1 + size]
        assert stored[at] in (0, 2, 3)
        if stored[at] == 2 and row == bytes(size):
            row = rows[-1]
        elif stored[at] == 2:
            row = bytes((a + b) & 255 for a, b in zip(row, rows[-1]))
        elif stored[at] == 3:
            row = bytearray(row)
            for i, above in enumerate(rows[-1]):
                row[i] = (row[i] + ((row[i - 3] if i >= 3 else 0) + above) // 2) & 255
        rows.append(bytes(row))
    return rows[1:]
