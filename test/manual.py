#!/usr/bin/env python3
# Runs the built program, with its real vector code, on 120 full-size sheets, and checks every byte
# of the pages that it writes.
import os

import sample_scans
from helpers import Rect, cut_out, pgm, trim

COPIES, MARGIN = 20, 60

sheets = sample_scans.write_manual("scans", COPIES)
run = trim("scans", "pages")


def cropped(sheet, area):
    return pgm(cut_out(sheets[sheet], area.grown(MARGIN)))


# In the first copy the title is a right-hand page. In the others it follows a double page, so it's
# a left-hand page, and the last single page has no partner.
first = {
    (1, ""): cropped(0, Rect(700, 900, 1100, 230)),
    (3, ""): pgm(sheets[2]),
    (4, ""): cropped(3, Rect(310, 300, 1900, 2680)),
    (5, ""): cropped(4, Rect(340, 300, 1900, 2680)),
    (6, "a"): cropped(5, Rect(300, 290, 1900, 2680)),
    (6, "b"): cropped(5, Rect(2900, 310, 1900, 2680)),
}
later = {**first, (5, ""): cropped(4, Rect(340, 300, 1900, 480))}

expected_names, expected_lines = ["report.tsv"], []
for copy in range(COPIES):
    for (number, suffix), page in (later if copy else first).items():
        name = f"{6 * copy + number:04}{suffix}.pgm"
        expected_names.append(name)
        assert run.page(name) == page, name
    expected_lines += [
        f"scan{6 * copy + 2}.pgm\twhole\tblank\t-\tdropped",
        f"scan{6 * copy + 3}.pgm\twhole\tdoubtful\t{6 * copy + 3:04}.pgm"
        "\tkept whole: a page has only small marks",
    ]

totals = f"{5 * COPIES} cropped, {COPIES} blank, {COPIES} doubtful, 0 unreadable, 0 skipped"
assert sorted(os.listdir(run.folder)) == sorted(expected_names)
assert run.printed == expected_lines + [totals], run.printed
