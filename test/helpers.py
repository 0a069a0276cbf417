"""What the scripts share. A sheet is a list of rows, and a row has a byte for each pixel."""
import os
import subprocess
from pathlib import Path
from typing import NamedTuple

# A letter page at 300 dpi.
PAGE_WIDTH, HEIGHT = 2550, 3300
PAPER, BLACK = 235, 15


class Rect(NamedTuple):
    left: int
    top: int
    width: int
    height: int

    def grown(self, by):
        return Rect(self.left - by, self.top - by, self.width + 2 * by, self.height + 2 * by)


def paint(sheet, area, shade):
    for row in sheet[area.top:area.top + area.height]:
        row[area.left:area.left + area.width] = bytes([shade]) * area.width


def painted(blocks, width=PAGE_WIDTH, paper=PAPER):
    """Returns a sheet that has each of blocks, which is a Rect and its shade."""
    sheet = [bytearray([paper]) * width for _ in range(HEIGHT)]
    for area, shade in blocks:
        paint(sheet, area, shade)
    return sheet


def cut_out(sheet, area):
    return [row[area.left:area.left + area.width] for row in sheet[area.top:area.top + area.height]]


def pgm(sheet):
    return b"P5\n%d %d\n255\n" % (len(sheet[0]), len(sheet)) + b"".join(sheet)


def scan_path(folder, number):
    return Path(folder, f"scan{number}.pgm")


def write_scans(folder, sheets):
    os.makedirs(folder)
    for number, sheet in enumerate(sheets, 1):
        scan_path(folder, number).write_bytes(pgm(sheet))


class Run(NamedTuple):
    printed: list  # the lines of standard output
    report: list  # the lines of report.tsv, below its heading
    folder: Path

    def page(self, name):
        return (self.folder / name).read_bytes()


def trim(scans, out, *options):
    """Runs the built program, which has to exit with 0."""
    command = [os.environ["PROGRAM"], *options, scans, out]
    printed = subprocess.run(command, check=True, capture_output=True, text=True).stdout
    report = Path(out, "report.tsv").read_text()
    assert report.endswith("\n"), report
    return Run(printed.splitlines(), report.splitlines()[1:], Path(out))
