// Writes a placed page as a PGM file, a row at a time, so that no page is ever built in memory.
import ./layout { Placement }
import ./saving { Output }
import ./scan { Scan }

// Returns the three parts of the window's row that lies on `row` of the scan. `paper` is a row of
// the window with nothing on it.
fn draw_row(row: [u8], placement: Placement, paper: [u8]) -> ([u8], [u8], [u8]) {
  require 0 <= placement.crop.columns.start <= placement.crop.columns.end <= row.size
  require paper.size == placement.window.width()

  // Every pixel in the crop is the scan's, and every other is paper.
  claim result.0.size + result.1.size + result.2.size == paper.size
  claim every at in 0..paper.size {
    (crop, x) = (placement.crop.columns, placement.window.columns.start + at)
    pixel_at(result, at) == if crop.start <= x < crop.end { row[x] } else { paper[at] }
  }

  (crop, left) = (placement.crop.columns, placement.window.columns.start)
  (paper[..crop.start - left], row[crop.start..crop.end], paper[crop.end - left..])
}

spec fn pixel_at(parts: ([u8], [u8], [u8]), at: Int) -> u8 {
  (left, middle, right) = parts
  if at < left.size { return left[at] }
  if at < left.size + middle.size {
    middle[at - left.size]
  } else {
    right[at - left.size - middle.size]
  }
}

pub fn write_page(scan: Scan, placement: Placement, shade: u8, edit out: Output) {
  (window, crop) = (placement.window, placement.crop)
  out.add("P5\n{window.width()} {window.height()}\n{scan.header.white}\n")

  paper = List.filled(window.width(), shade)
  for _ in window.rows.start..crop.rows.start { out.add(paper) }
  var pieces = scan.pieces(crop.rows)
  while pieces.advance() {
    for row in pieces.image().pixels.chunks(scan.header.width) {
      (left, middle, right) = draw_row(row, placement, paper)
      out.add(left)
      out.add(middle)
      out.add(right)
    }
  }

  for _ in crop.rows.end..window.rows.end { out.add(paper) }
}
