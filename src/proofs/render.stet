// Why each row that's written is the page's next.
part of render

spec fn grows_by(page: PlacedPage, y: Int, row: [u8]) -> Bool {
  page.bytes_before(y + 1) == page.bytes_before(y) + row
}

spec fn is_paper(page: PlacedPage, paper: [u8]) -> Bool {
  columns = page.placement.window.columns
  paper.size == columns.end - columns.start and every pixel in paper { pixel == page.shade }
}

proof fn next_row(page: PlacedPage, y: Int) {
  require y >= page.placement.window.rows.start
  claim grows_by(page, y, page.row(y))
}

proof fn paper_row(page: PlacedPage, y: Int, paper: [u8]) {
  require is_paper(page, paper), y >= page.placement.window.rows.start
  require not (page.placement.crop.rows.start <= y < page.placement.crop.rows.end)
  claim grows_by(page, y, paper)

  next_row(page, y)
}

proof fn scanned_row(page: PlacedPage, rows: Span, pixels: [u8], y: Int, paper: [u8]) {
  spec width = page.header.width
  spec crop = page.placement.crop
  spec start = page.header.size + rows.start * width
  spec end = page.header.size + rows.end * width

  require is_paper(page, paper), 0 <= rows.start <= y < rows.end <= page.header.height
  require 0 <= crop.columns.start <= crop.columns.end <= width, crop.rows.start <= y < crop.rows.end
  require page.file.size == page.header.size + width * page.header.height,
    pixels == page.file[start..end]

  claim grows_by(page, y, drawn(pixels[(y - rows.start) * width..][..width], page.placement, paper))

  next_row(page, y)
}
