#!/usr/bin/env python3
# Runs the built program, with its real vector code, with decisions about a full-size leaf
# whose punch holes are on the left of its front, and on the right of its smudged back.
import os
from pathlib import Path

from helpers import Rect, cut_out, painted, pgm, trim, write_scans


def punched(holes_left, block):
    holes = [Rect(holes_left, top, 60, 60) for top in (350, 1620, 2890)]
    return painted([(area, 0) for area in [block] + holes])


front, back = punched(100, Rect(400, 600, 1900, 2000)), punched(2390, Rect(1200, 1500, 30, 20))
write_scans("scans", [front, back])

doubtful = "scan2.pgm\twhole\tdoubtful\t0002.pgm\tkept whole: a page has only small marks"
first = trim("scans", "first")
assert first.report == ["scan1.pgm\twhole\tcropped\t0001.pgm\t2320x2720+40+290 at 0,0 on 2320x2720", doubtful]

ignore = "*\twhole\tignore 200,0,200,0\n"
cropped = "scan1.pgm\twhole\tcropped\t0001.pgm\t2010x2120+340+540 at 0,0 on 2020x2120"
Path("decisions.tsv").write_text(ignore)
second = trim("scans", "second", "--decisions", "decisions.tsv")
assert second.report == [cropped, doubtful]
assert second.page("0002.pgm") == pgm(back)

Path("decisions.tsv").write_text(ignore + "scan2.pgm\twhole\tblank\tonly a smudge\n")
third = trim("scans", "third", "--decisions", "decisions.tsv")
assert third.report == [cropped, "scan2.pgm\twhole\tblank\t-\tdropped: as decided"]
assert sorted(os.listdir(third.folder)) == ["0001.pgm", "report.tsv"]
assert third.page("0001.pgm") == pgm(cut_out(front, Rect(340, 540, 2020, 2120)))
