#!/usr/bin/env python3
# Runs the built program with --page-size on full-size sheets, and checks what it writes.
import os
import subprocess
from pathlib import Path

import sample_scans

sheets = sample_scans.write_manual("scans", 1)


def trim(out, size):
    command = [os.environ["PROGRAM"], "--page-size", size, "scans", out]
    subprocess.run(command, check=True, capture_output=True)
    return Path(out, "report.tsv").read_text().splitlines()[1:]


def cut_out(sheet, left, top, width, height):
    rows = sheets[sheet][top:top + height]
    return b"P5\n%d %d\n255\n" % (width, height) + b"".join(row[left:left + width] for row in rows)


# A full page is 2020x2800 without the option, so it gains an odd width and loses an odd height.
trim("odd", "2101x2751")
for name, sheet, left, top in [
    ("0004", 3, 209, 264),
    ("0005", 4, 240, 264),
    ("0006a", 5, 199, 254),
    ("0006b", 5, 2800, 274),
]:
    assert Path(f"odd/{name}.pgm").read_bytes() == cut_out(sheet, left, top, 2101, 2751), name

# README.md's example, where the title's page reaches into the shadow at the top.
assert trim("even", "2100x3050")[0].endswith("2100x2453+200+87 at 0,597 on 2100x3050")

# The print of the last three sheets is 1900 wide, so only the title fits.
lines = trim("narrow", "1899x3050")
assert lines[0].endswith(" on 1899x3050")
for number in [4, 5, 6]:
    assert lines[number - 1].endswith("kept whole: a page's print is larger than the page size")
    assert Path(f"narrow/000{number}.pgm").read_bytes() == Path(f"scans/scan{number}.pgm").read_bytes()
