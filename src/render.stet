// Writes a placed page as a PGM file, a row at a time, so that no page is ever built in memory.
part proofs/render

import ./geometry { Span }
import ./layout { Placement }
import ./pgm { Header }
import ./saving { Output }
import ./scan { Scan }

// A page that's placed on the scan whose file has these bytes, and this header.
pub spec data PlacedPage { file: List<u8>, header: Header, placement: Placement, shade: u8 }

// Every pixel in the crop is the scan's, and every other is paper. The place is on the sheet.
spec fn PlacedPage.pixel(self, x: Int, y: Int) -> u8 {
  (columns, rows) = (@placement.crop.columns, @placement.crop.rows)
  is_kept = columns.start <= x < columns.end and rows.start <= y < rows.end
  if is_kept { @file.get(@header.size + y * @header.width + x) else 0 } else { @shade }
}

spec fn PlacedPage.row(self, y: Int) -> [u8] {
  opaque

  columns = @placement.window.columns
  range_list(columns.start, columns.end).map(x => @pixel(x, y))
}

// The page's file, as far as the sheet's row `end`.
spec fn PlacedPage.bytes_before(self, end: Int) -> [u8] {
  opaque

  (columns, rows) = (@placement.window.columns, @placement.window.rows)
  "P5\n{columns.end - columns.start} {rows.end - rows.start}\n{@header.white}\n".bytes
    + range_list(rows.start, end).flat_map(y => @row(y))
}

pub spec fn PlacedPage.bytes(self) -> [u8] { @bytes_before(@placement.window.rows.end) }

pub spec fn placed_page(file: [u8], scan: Scan, placement: Placement, shade: u8) -> PlacedPage {
  PlacedPage { file, header: scan.header, placement, shade }
}

// `paper` is a row of the window with nothing on it.
spec fn drawn(row: [u8], placement: Placement, paper: [u8]) -> [u8] {
  require 0 <= placement.crop.columns.start <= placement.crop.columns.end <= row.size
  require paper.size == placement.window.columns.end - placement.window.columns.start

  (crop, left) = (placement.crop.columns, placement.window.columns.start)
  paper[..crop.start - left] + row[crop.start..crop.end] + paper[crop.end - left..]
}

// Adds the window's row that lies on `row` of the scan.
fn draw_row(row: [u8], placement: Placement, paper: [u8], edit out: Output) {
  require 0 <= placement.crop.columns.start <= placement.crop.columns.end <= row.size
  require paper.size == placement.window.width()
  claim if succeeds { out.added == old out.added + drawn(row, placement, paper) }

  (crop, left) = (placement.crop.columns, placement.window.columns.start)
  out.add(paper[..crop.start - left])
  out.add(row[crop.start..crop.end])
  out.add(paper[crop.end - left..])
}

pub fn write_page(scan: Scan, placement: Placement, shade: u8, edit out: Output) {
  require scan.header.bounds().contains(placement.crop)
  claim every file: List<u8> {
    if succeeds and scan.holds(file) {
      out.added == old out.added + placed_page(file, scan, placement, shade).bytes()
    }
  }

  claim if succeeds { Scan.fail_if_changed returned _ }

  (window, crop, width) = (placement.window, placement.crop, scan.header.width)
  out.add("P5\n{window.width()} {window.height()}\n{scan.header.white}\n")

  paper = List.filled(window.width(), shade)
  for y in window.rows.start..crop.rows.start {
    prove every file: List<u8> {
      grows_by(placed_page(file, scan, placement, shade), y, paper)
    } by {
      paper_row(placed_page(file, scan, placement, shade), y, paper)
    }

    out.add(paper)
  }

  var pieces = scan.pieces(crop.rows)
  while pieces.advance() {
    invariant every file: List<u8> {
      if scan.holds(file) {
        out.added
          == old out.added + placed_page(file, scan, placement, shade).bytes_before(pieces.rows.end)
      }
    }

    (pixels, top) = (pieces.image().pixels, pieces.rows.start)
    for y in top..pieces.rows.end {
      invariant every file: List<u8> {
        if scan.holds(file) {
          out.added == old out.added + placed_page(file, scan, placement, shade).bytes_before(y)
        }
      }

      row = pixels[(y - top) * width..][..width]
      prove every file: List<u8> {
        if scan.holds(file) {
          grows_by(placed_page(file, scan, placement, shade), y, drawn(row, placement, paper))
        }
      } by {
        scanned_row(placed_page(file, scan, placement, shade), pieces.rows, pixels, y, paper)
      }

      draw_row(row, placement, paper, edit out)
    }
  }

  for y in crop.rows.end..window.rows.end {
    invariant every file: List<u8> {
      if scan.holds(file) {
        out.added == old out.added + placed_page(file, scan, placement, shade).bytes_before(y)
      }
    }

    prove every file: List<u8> {
      grows_by(placed_page(file, scan, placement, shade), y, paper)
    }

    out.add(paper)
  }
}
