"""Makes up a scanned manual at 300 dpi: python3 sample_scans.py FOLDER [COPIES]

Each copy is six sheets with crooked black borders and specks.
"""
import os
import random
import sys

from helpers import BLACK, HEIGHT, PAGE_WIDTH, PAPER, Rect, paint, painted, scan_path, write_scans


def make_sheet(width, blocks, fold=False):
    """Returns a sheet that has text in each Rect of blocks."""
    rng = random.Random(len(blocks) + width)
    rows = painted([], width)
    for y, row in enumerate(rows):
        left, right = 30 + y // 100, 70 - y // 100
        row[:left] = bytes([BLACK]) * left
        row[-right:] = bytes([BLACK]) * right
        wedge = min(max((70 - y) * 100, 0), width) if y < HEIGHT - 40 else width
        row[:wedge] = bytes([BLACK]) * wedge
    if fold:
        paint(rows, Rect(width // 2 - 20, 0, 40, HEIGHT), BLACK)

    for y in range(150, HEIGHT - 150, 75):
        paint(rows, Rect(rng.randrange(120, 220), y, 3, 3), BLACK)

    letters = bytes(value if value < 90 else PAPER for value in range(256))
    for left, top, block_width, block_height in blocks:
        for y in range(block_height):
            if y % 50 < 30:
                rows[top + y][left:left + block_width] = rng.randbytes(block_width).translate(letters)
    return rows


def sheets():
    return [
        make_sheet(PAGE_WIDTH, [Rect(700, 900, 1100, 230)]),  # a title
        make_sheet(PAGE_WIDTH, []),  # its empty back
        make_sheet(PAGE_WIDTH, [Rect(1260, 3000, 20, 30)]),  # only a page number
        make_sheet(PAGE_WIDTH, [Rect(310, 300, 1900, 2680)]),  # a full page
        make_sheet(PAGE_WIDTH, [Rect(340, 300, 1900, 480)]),  # the end of the chapter, facing it
        make_sheet(2 * PAGE_WIDTH, [Rect(300, 290, 1900, 2680), Rect(2900, 310, 1900, 2680)], fold=True),
    ]


def write_manual(folder, copies):
    originals = sheets()
    write_scans(folder, originals)
    for number in range(len(originals) + 1, copies * len(originals) + 1):
        os.link(scan_path(folder, number - len(originals)), scan_path(folder, number))
    return originals


if __name__ == "__main__":
    write_manual(sys.argv[1], int(sys.argv[2]) if len(sys.argv) > 2 else 1)
