#!/usr/bin/env python3
# Runs the built program with --page-size on full-size sheets, and checks what it writes.
import sample_scans
from helpers import Rect, cut_out, pgm, trim

sheets = sample_scans.write_manual("scans", 1)

# A full page is 2020x2800 without the option, so it gains an odd width and loses an odd height.
odd = trim("scans", "odd", "--page-size", "2101x2751")
for name, sheet, left, top in [
    ("0004", 3, 209, 264),
    ("0005", 4, 240, 264),
    ("0006a", 5, 199, 254),
    ("0006b", 5, 2800, 274),
]:
    assert odd.page(f"{name}.pgm") == pgm(cut_out(sheets[sheet], Rect(left, top, 2101, 2751))), name

# At this size, the title's page reaches into the shadow at the top.
even = trim("scans", "even", "--page-size", "2100x3050")
assert even.report[0].endswith("2100x2453+200+87 at 0,597 on 2100x3050")

# The print of the last three sheets is 1900 wide, so only the title fits.
narrow = trim("scans", "narrow", "--page-size", "1899x3050")
assert narrow.report[0].endswith(" on 1899x3050")
for number in [4, 5, 6]:
    assert narrow.report[number - 1].endswith("kept whole: a page's print is larger than the page size")
    assert narrow.page(f"000{number}.pgm") == pgm(sheets[number - 1])
