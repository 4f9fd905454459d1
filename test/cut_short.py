#!/usr/bin/env python3
# Cuts catalogs at every byte, and gives each copy to the built program, $PROGRAM, with the true
# count in --floods. It tries a file and a real pipe. It runs in an empty folder.
import subprocess

from sample_study import command_for

# Each has its number of floods, its text up to the end of its last row, and some empty lines.
CATALOGS = [
    (0, b"year,loss\r\n", b"\n"),
    (3, b"year,loss\n1,500\n2,0\n40,9000.50\n", b""),
    (3, b"loss,year\r\n9000.50,40\r\n\r\n0,2\r\n500,11\r\n", b"\r\n"),
    (2, b'year,loss,"a\nnote"\n3,5,\n4,9e3,"\n1,1,\n"\n', b"\n\n"),
]


def run(catalog, options, piped=b""):
    result = subprocess.run(command_for(catalog, *options), input=piped, capture_output=True)
    return result.returncode, result.stdout, result.stderr.replace(catalog.encode(), b"CATALOG")


def run_both_ways(text, options):
    with open("copy.csv", "wb") as file:
        file.write(text)

    from_file, from_pipe = run("copy.csv", options), run("/dev/stdin", options, text)
    if from_file != from_pipe:
        raise SystemExit(f"{text} gave {from_file} from a file, but {from_pipe} from a pipe")
    return from_file[:2]


for count, rows, empty_lines in CATALOGS:
    whole = rows + empty_lines
    for options in [[], ["--ledger", "Upper two"]]:
        _, output = run_both_ways(whole, options)
        for size in range(len(whole) + 1):
            text = whole[:size]
            expected = (0, output) if size >= len(rows) and text.endswith(b"\n") else (2, b"")
            actual = run_both_ways(text, [*options, "--floods", str(count)])
            if actual != expected:
                raise SystemExit(f"for {text}, expected {expected}, but got {actual}")
