#!/usr/bin/env python3
# Runs the built program, with its real vector code, on full-size sheets whose print a crop would
# lose or move to another page. Each has to be kept byte for byte, and listed.
import random

from helpers import BLACK, PAGE_WIDTH, Rect, painted, pgm, trim, write_scans


def black(*areas):
    return [(area, BLACK) for area in areas]


title = [(Rect(0, 0, 2550, 600), 160)] + [(Rect(x, 240, 60, 120), BLACK) for x in range(300, 1701, 100)]
rng, photo_shades = random.Random(1), bytes(20 + n % 150 for n in range(256))
photo = [rng.randbytes(PAGE_WIDTH).translate(photo_shades) for _ in range(780)] + painted([])[780:]
contents = [block for y in range(300, 2901, 100) for block in black(Rect(300, y, 1200, 30), Rect(2355, y, 45, 30))]
boxes = [(Rect(300, y, 1900, 150), 255) for y in (600, 850, 1100)]
dots = [(Rect(x, y, 5, 5), BLACK) for y in range(600, 2901, 100) for x in range(300, 2226, 25)]
dog_ear = [(Rect(0, y, 250 - y, 1), BLACK) for y in range(250)]

shadow = "the shadow at an edge can't be told from print"
cases = [
    (painted(title), shadow),
    (painted(title + black(Rect(300, 900, 1900, 2000))), shadow),
    (photo, shadow),
    (painted(contents + black(Rect(2700, 300, 2100, 2700)), width=2 * PAGE_WIDTH),
     "it's taken for a double page, but has no clear fold"),
    (painted(boxes + black(Rect(300, 300, 1900, 100)), paper=200), "the paper's shade is unclear"),
    (painted(dots + black(Rect(300, 300, 400, 60))), "a page has too many specks outside its print"),
    (painted(dog_ear + black(Rect(300, 400, 1900, 2600)) + [(Rect(800, 150, 900, 40), 190)]),
     "there's print in or beside the border or the fold"),
]

write_scans("scans", [sheet for sheet, _ in cases])
run = trim("scans", "pages")
*lines, totals = run.printed
assert totals == f"0 cropped, 0 blank, {len(cases)} doubtful, 0 unreadable, 0 skipped", run.printed
for number, (sheet, note) in enumerate(cases, 1):
    page = f"{number:04}.pgm"
    assert lines[number - 1] == f"scan{number}.pgm\twhole\tdoubtful\t{page}\tkept whole: {note}", run.printed
    assert run.page(page) == pgm(sheet), page
