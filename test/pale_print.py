#!/usr/bin/env python3
# Runs the built program, with its real vector code, on full-size sheets with faint and light print.
import os
import subprocess
from pathlib import Path


def pgm(rows):
    return b"P5\n%d %d\n255\n" % (len(rows[0]), len(rows)) + b"".join(rows)


def check(name, paper, blocks, crop):
    rows = [bytearray([paper]) * 2550 for _ in range(3300)]
    for shade, (width, height, left, top) in blocks:
        for row in rows[top:top + height]:
            row[left:left + width] = bytes([shade]) * width
    os.mkdir(name)
    Path(name, "scan1.pgm").write_bytes(pgm(rows))

    pages = Path(f"{name}-pages")
    subprocess.run([os.environ["PROGRAM"], name, pages], check=True, capture_output=True)

    width, height, left, top = crop
    report = (pages / "report.tsv").read_text()
    assert report.endswith(f"\t{width}x{height}+{left}+{top} at 0,0 on {width}x{height}\n"), report
    assert (pages / "0001.pgm").read_bytes() == pgm([row[left:left + width] for row in rows[top:top + height]])


check("diagram", 235, [(0, (557, 71, 300, 300)), (197, (1900, 2400, 300, 500))], (2020, 2720, 240, 240))
check("cover", 170, [(255, (1500, 200, 400, 400)), (0, (1000, 80, 400, 2500))], (1620, 2300, 340, 340))
