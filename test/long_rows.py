#!/usr/bin/env python3
# Checks that the built program, $PROGRAM, refuses a row that never ends without reading, and so
# keeping, the rest of a large catalog. It runs in an empty folder.
import subprocess

from sample_study import command_for

MIB = 1 << 20
HEADER = b"year,note,loss\n"
ROW = b"7,river,12.50\n"


# Pipes in `start`, and then `row` again and again, until the program stops reading.
def expect_early_refusal(start, row, line):
    pipes = dict(stdin=subprocess.PIPE, stdout=subprocess.PIPE, stderr=subprocess.PIPE)
    process = subprocess.Popen(command_for("/dev/stdin"), bufsize=0, **pipes)
    rows = row * (MIB // len(row))
    has_stopped = False
    try:
        for chunk in [start] + [rows] * 64:
            process.stdin.write(chunk)
    except BrokenPipeError:
        has_stopped = True

    output, error = process.communicate()
    if not has_stopped:
        raise SystemExit(f"it read 64 MiB after {start[-40:]}")
    if process.returncode != 2 or output or f": line {line}: ".encode() not in error:
        raise SystemExit(f"after {start[-40:]}, expected a refusal of line {line}, but got {error}")


expect_early_refusal(HEADER + ROW + b'7,5" of rain,12.50\n', ROW, 3)

# A row ends at a line feed outside quotes. So it can only go on for ever after an odd quote, or if
# no more line feeds come. Each is tried in the header, in the first row and in a later piece.
for before, row in [(b"", HEADER), (HEADER, ROW), (HEADER + ROW * 50_000, ROW)]:
    line = before.count(b"\n") + 1
    for at in range(len(row)):
        expect_early_refusal(before + row[:at] + b'"' + row[at:], ROW, line)
    for ending in [b"\r", b",", b""]:
        expect_early_refusal(before + row[:-1] + ending, ROW[:-1] + ending, line)

# A row of just the largest size is still read, wherever it is, and one byte more is refused.
for before, start, end in [
    (b"", b'year,"', b'",loss\n'),
    (HEADER, b'7,"', b'",12.50\n'),
    (HEADER + ROW * 50_000, b'7,"', b'",12.50\n'),
]:
    note = (b"a line, of text\n" * MIB)[: 16 * MIB - len(start + end)]
    expect_early_refusal(before + start + note + b"x" + end, ROW, before.count(b"\n") + 1)
    with open("long.csv", "wb") as file:
        file.write(before + start + note + end + ROW * 2)

    report = subprocess.run(command_for("long.csv"), check=True, stdout=subprocess.PIPE).stdout
    flood_count = before.count(b"\n") + 2
    if not report.startswith(f"Catalog: {flood_count:,} floods ".encode()):
        raise SystemExit(f"expected {flood_count} floods, but got {report[:40]}")
