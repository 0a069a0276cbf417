"""Makes up a scanned manual at 300 dpi: python3 sample_scans.py FOLDER [COPIES]

Each copy is six sheets with crooked black borders and specks.
"""
import os
import random
import sys

PAGE_WIDTH, HEIGHT = 2550, 3300
PAPER, BLACK = 235, 15


def make_sheet(width, blocks, fold=False):
    """Returns the rows of a sheet that has text in each (left, top, width, height) of blocks."""
    rng = random.Random(len(blocks) + width)
    rows = [bytearray([PAPER]) * width for _ in range(HEIGHT)]
    for y, row in enumerate(rows):
        left, right = 30 + y // 100, 70 - y // 100
        row[:left] = bytes([BLACK]) * left
        row[-right:] = bytes([BLACK]) * right
        wedge = min(max((70 - y) * 100, 0), width) if y < HEIGHT - 40 else width
        row[:wedge] = bytes([BLACK]) * wedge
        if fold:
            row[width // 2 - 20:width // 2 + 20] = bytes([BLACK]) * 40

    for y in range(150, HEIGHT - 150, 75):
        x = rng.randrange(120, 220)
        for row in rows[y:y + 3]:
            row[x:x + 3] = bytes([BLACK]) * 3

    letters = bytes(value if value < 90 else PAPER for value in range(256))
    for left, top, block_width, block_height in blocks:
        for y in range(block_height):
            if y % 50 < 30:
                rows[top + y][left:left + block_width] = rng.randbytes(block_width).translate(letters)
    return rows


def sheets():
    return [
        make_sheet(PAGE_WIDTH, [(700, 900, 1100, 230)]),  # a title
        make_sheet(PAGE_WIDTH, []),  # its empty back
        make_sheet(PAGE_WIDTH, [(1260, 3000, 20, 30)]),  # only a page number
        make_sheet(PAGE_WIDTH, [(310, 300, 1900, 2680)]),  # a full page
        make_sheet(PAGE_WIDTH, [(340, 300, 1900, 480)]),  # the end of the chapter, facing it
        make_sheet(2 * PAGE_WIDTH, [(300, 290, 1900, 2680), (2900, 310, 1900, 2680)], fold=True),
    ]


def write_manual(folder, copies):
    os.makedirs(folder)
    originals = sheets()
    for number, rows in enumerate(originals, 1):
        path = f"{folder}/scan{number}.pgm"
        with open(path, "wb") as file:
            file.write(b"P5\n%d %d\n255\n" % (len(rows[0]), len(rows)) + b"".join(rows))
        for copy in range(1, copies):
            os.link(path, f"{folder}/scan{number + copy * len(originals)}.pgm")
    return originals


if __name__ == "__main__":
    write_manual(sys.argv[1], int(sys.argv[2]) if len(sys.argv) > 2 else 1)
