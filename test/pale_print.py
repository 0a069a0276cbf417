#!/usr/bin/env python3
# Runs the built program, with its real vector code, on full-size sheets with faint and light print.
from helpers import Rect, cut_out, painted, pgm, trim, write_scans


def check(name, sheet, crop):
    write_scans(name, [sheet])
    run = trim(name, f"{name}-pages")
    size = f"{crop.width}x{crop.height}"
    assert run.report[-1].endswith(f"\t{size}+{crop.left}+{crop.top} at 0,0 on {size}"), run.report
    assert run.page("0001.pgm") == pgm(cut_out(sheet, crop))


diagram = painted([(Rect(300, 300, 557, 71), 0), (Rect(300, 500, 1900, 2400), 197)])
check("diagram", diagram, Rect(240, 240, 2020, 2720))

cover = painted([(Rect(400, 400, 1500, 200), 255), (Rect(400, 2500, 1000, 80), 0)], paper=170)
check("cover", cover, Rect(340, 340, 1620, 2300))
