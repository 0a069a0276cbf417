#!/usr/bin/env python3
# Runs the built program, with its real vector code, on README.md's example of decisions: a leaf
# whose punch holes are on the left of its front, and on the right of its smudged back.
import os
import subprocess
from pathlib import Path

WIDTH, HEIGHT, PAPER = 2550, 3300, 235


def pgm(rows):
    return b"P5\n%d %d\n255\n" % (len(rows[0]), len(rows)) + b"".join(rows)


def punched(holes_left, block):
    rows = [bytearray([PAPER]) * WIDTH for _ in range(HEIGHT)]
    for width, height, left, top in [block] + [(60, 60, holes_left, top) for top in (350, 1620, 2890)]:
        for row in rows[top:top + height]:
            row[left:left + width] = bytes(width)
    return rows


def trim(out, decisions=None):
    options = []
    if decisions:
        Path("decisions.tsv").write_text(decisions)
        options = ["--decisions", "decisions.tsv"]
    subprocess.run([os.environ["PROGRAM"], *options, "scans", out], check=True, capture_output=True)
    return Path(out, "report.tsv").read_text().splitlines()[1:]


front, back = punched(100, (1900, 2000, 400, 600)), punched(2390, (30, 20, 1200, 1500))
os.mkdir("scans")
Path("scans/scan1.pgm").write_bytes(pgm(front))
Path("scans/scan2.pgm").write_bytes(pgm(back))

doubtful = "scan2.pgm\twhole\tdoubtful\t0002.pgm\tkept whole: a page has only small marks"
assert trim("first") == ["scan1.pgm\twhole\tcropped\t0001.pgm\t2320x2720+40+290 at 0,0 on 2320x2720", doubtful]

ignore = "*\twhole\tignore 200,0,200,0\n"
cropped = "scan1.pgm\twhole\tcropped\t0001.pgm\t2010x2120+340+540 at 0,0 on 2020x2120"
assert trim("second", ignore) == [cropped, doubtful]
assert Path("second/0002.pgm").read_bytes() == pgm(back)

blank = "scan2.pgm\twhole\tblank\tonly a smudge\n"
assert trim("third", ignore + blank) == [cropped, "scan2.pgm\twhole\tblank\t-\tdropped: as decided"]
assert sorted(os.listdir("third")) == ["0001.pgm", "report.tsv"]
assert Path("third/0001.pgm").read_bytes() == pgm([row[340:2360] for row in front[540:2660]])
