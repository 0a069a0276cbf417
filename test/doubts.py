#!/usr/bin/env python3
# Runs the built program, with its real vector code, on full-size sheets whose print a crop would
# lose or move to another page. Each has to be kept byte for byte, and listed.
import os
import random
import subprocess
from pathlib import Path

HEIGHT, BLACK = 3300, 15


def sheet(blocks, width=2550, paper=235):
    """Each block is a shade, and then its width, height, left and top."""
    rows = [bytearray([paper]) * width for _ in range(HEIGHT)]
    for shade, across, down, left, top in blocks:
        for row in rows[top:top + down]:
            row[left:left + across] = bytes([shade]) * across
    return rows


title = [(160, 2550, 600, 0, 0)] + [(BLACK, 60, 120, x, 240) for x in range(300, 1701, 100)]
rng, photo_shades = random.Random(1), bytes(20 + n % 150 for n in range(256))
photo = [rng.randbytes(2550).translate(photo_shades) for _ in range(780)] + sheet([])[780:]
contents = [(BLACK, across, 30, x, y) for y in range(300, 2901, 100) for across, x in [(1200, 300), (45, 2355)]]
boxes = [(255, 1900, 150, 300, y) for y in (600, 850, 1100)]
dots = [(BLACK, 5, 5, x, y) for y in range(600, 2901, 100) for x in range(300, 2226, 25)]
dog_ear = [(BLACK, 250 - y, 1, 0, y) for y in range(250)]

shadow = "the shadow at an edge can't be told from print"
cases = [
    (sheet(title), shadow),
    (sheet(title + [(BLACK, 1900, 2000, 300, 900)]), shadow),
    (photo, shadow),
    (sheet(contents + [(BLACK, 2100, 2700, 2700, 300)], width=5100),
     "it's taken for a double page, but has no clear fold"),
    (sheet(boxes + [(BLACK, 1900, 100, 300, 300)], paper=200), "the paper's shade is unclear"),
    (sheet(dots + [(BLACK, 400, 60, 300, 300)]), "a page has too many specks outside its print"),
    (sheet(dog_ear + [(BLACK, 1900, 2600, 300, 400), (190, 900, 40, 800, 150)]),
     "there's print in or beside the border or the fold"),
]

os.mkdir("scans")
for number, (rows, _) in enumerate(cases, 1):
    Path(f"scans/scan{number}.pgm").write_bytes(b"P5\n%d %d\n255\n" % (len(rows[0]), HEIGHT) + b"".join(rows))

run = subprocess.run([os.environ["PROGRAM"], "scans", "pages"], check=True, capture_output=True, text=True)
*lines, totals = run.stdout.splitlines()
assert totals == f"0 cropped, 0 blank, {len(cases)} doubtful, 0 unreadable, 0 skipped", run.stdout
for number, (_, note) in enumerate(cases, 1):
    scan, page = f"scan{number}.pgm", f"{number:04}.pgm"
    assert lines[number - 1] == f"{scan}\twhole\tdoubtful\t{page}\tkept whole: {note}", run.stdout
    assert Path("pages", page).read_bytes() == Path("scans", scan).read_bytes(), page
