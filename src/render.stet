// Writes a placed page as a PGM file, a row at a time, so that no page is ever built in memory.
import ./layout { Placement }
import ./pgm { Image }

// Fills in the window's row that lies on row `y` of the sheet.
fn draw_row(image: Image, placement: Placement, paper: u8, y: Int, edit row: [u8]) {
  require image.bounds().contains(placement.crop), placement.crop.width() >= 0
  require row.size == placement.window.width()

  // Every pixel in the crop is the scan's, and every other is paper.
  claim every at in 0..row.size {
    (crop, x) = (placement.crop, placement.window.columns.start + at)
    is_kept = crop.rows.start <= y < crop.rows.end and crop.columns.start <= x < crop.columns.end
    row[at] == if is_kept { image.pixels[y * image.width + x] } else { paper }
  }

  (columns, rows) = (placement.crop.columns, placement.crop.rows)
  row.fill(paper)
  if not (rows.start <= y < rows.end) { return }

  from = y * image.width + columns.start
  to = columns.start - placement.window.columns.start
  row[to..to + columns.size()].copy_from(image.pixels[from..from + columns.size()])
}

pub fn write_page<E>(image: Image, placement: Placement, paper: u8, add: fn([u8]) fails E) {
  window = placement.window
  add("P5\n{window.width()} {window.height()}\n{image.white}\n")

  var row = List.filled(window.width(), paper)
  for y in window.rows.start..window.rows.end {
    draw_row(image, placement, paper, y, edit row)
    add(row)
  }
}
