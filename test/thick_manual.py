"""Makes up a thick manual at 300 dpi, for timing: python3 thick_manual.py FOLDER [SHEETS]

No two sheets are alike, and 1,000 of them take 10 GB. The paper is off-white and grainy, and lies
askew inside black borders. A tenth of the sheets are double pages, and a quarter are empty backs.
"""
import math
import multiprocessing
import os
import random
import sys

from helpers import pgm, scan_path

PAPER_WIDTH, PAPER_HEIGHT = 2480, 3280
LETTER_HEIGHT, LINE_PITCH = 34, 58


def texture(seed, shade_of):
    return random.Random(seed).randbytes(1 << 20).translate(bytes(map(shade_of, range(256))))


GRAIN = texture(1, lambda n: 222 + n % 9 + n // 32)
BLACK = texture(2, lambda n: 8 + n % 24)
LETTERS = texture(3, lambda n: 30 + n if n < 70 else 222 + n % 16)
PICTURE = texture(4, lambda n: 40 + n * 3 // 4)
PENCIL = texture(5, lambda n: 185 + n % 10)


class Sheet:
    def __init__(self, rng, pages):
        self.rng, self.paper_width = rng, pages * PAPER_WIDTH
        self.width, self.height = pages * rng.randint(2590, 2610), rng.randint(3390, 3410)
        self.slope = math.tan(math.radians(rng.uniform(-1.5, 1.5)))
        self.rows = [bytearray(self.some(BLACK, self.width)) for _ in range(self.height)]
        for y, row in enumerate(self.rows):
            start, end = self.paper_in_row(y - self.height / 2)
            row[start:end] = self.some(GRAIN, end - start)

    def some(self, source, size):
        at = self.rng.getrandbits(19)
        return source[at:at + size]

    def paper_in_row(self, y):
        start, end = -self.paper_width / 2 - y * self.slope, self.paper_width / 2 - y * self.slope
        low, high = sorted((y + side * PAPER_HEIGHT / 2) / self.slope for side in (-1, 1))
        start, end = max(start, low, -self.width / 2), min(end, high, self.width / 2)
        return (int(start + self.width / 2), int(end + self.width / 2)) if start < end else (0, 0)

    def on_scan(self, x, y):
        x, y = x - self.paper_width / 2, y - PAPER_HEIGHT / 2
        return int(self.width / 2 + x - y * self.slope), int(self.height / 2 + y + x * self.slope)

    def paint(self, source, x, y, width, height):
        left, top = self.on_scan(x, y)
        for row in self.rows[top:top + height]:
            row[left:left + width] = self.some(source, width)

    def write_line(self, x, y, length):
        end = x + length
        while x < end - 30:
            width = min(self.rng.randint(40, 240), end - x)
            self.paint(LETTERS, x, y, width, LETTER_HEIGHT)
            x += width + self.rng.randint(14, 24)

    def shade_fold(self):
        shades = bytes(int(50 + 178 * (abs(x) / 45) ** 1.5) for x in range(-45, 46))
        for y in range(PAPER_HEIGHT):
            middle, top = self.on_scan(PAPER_WIDTH, y)
            self.rows[top][middle - 45:middle + 46] = shades

    def print_page(self, left, kind):
        rng = self.rng
        for _ in range(rng.randint(24, 48)):
            x, y = rng.randint(100, PAPER_WIDTH - 100), rng.randint(100, PAPER_HEIGHT - 100)
            self.paint(BLACK, left + x, y, rng.randint(1, 4), rng.randint(1, 4))
        if kind == "pencil":
            self.paint(PENCIL, left + 900, 1200, 300, 6)
        if kind in ("empty", "pencil"):
            return

        self.paint(LETTERS, left + 1220, 3060, 44, LETTER_HEIGHT)
        if kind == "number":
            return

        self.write_line(left + 280, 200, 900)
        lines = rng.randint(3, 8) if kind == "short" else rng.randint(44, 46)
        picture = range(10, 30) if kind == "picture" else range(0)
        for line in range(lines):
            if line not in picture:
                length = rng.randint(300, 1900) if rng.random() < 0.15 else 1920
                self.write_line(left + 280, 330 + line * LINE_PITCH, length)
        if picture:
            self.paint(PICTURE, left + 440, 350 + 10 * LINE_PITCH, 1600, 18 * LINE_PITCH)


def write_sheet(folder, number):
    rng = random.Random(number)
    pages = 2 if number % 10 == 0 else 1
    sheet = Sheet(rng, pages)
    kinds = {"text": 56, "picture": 9, "short": 7, "empty": 27 * (2 - pages), "number": 0.5, "pencil": 0.5}
    for page in range(pages):
        sheet.print_page(page * PAPER_WIDTH, rng.choices(list(kinds), list(kinds.values()))[0])
    if pages == 2:
        sheet.shade_fold()
    scan_path(folder, number).write_bytes(pgm(sheet.rows))


if __name__ == "__main__":
    os.makedirs(sys.argv[1])
    count = int(sys.argv[2]) if len(sys.argv) > 2 else 1000
    with multiprocessing.Pool() as pool:
        pool.starmap(write_sheet, [(sys.argv[1], number) for number in range(1, count + 1)])
