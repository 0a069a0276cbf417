// Why the columns that are cut from each piece add up to the area.
part of reading

proof fn next_row(pixels: [u8], width: Int, columns: Span, top: Int, y: Int) {
  require top <= y
  claim cut_out(pixels, width, columns, top, y + 1)
    == cut_out(pixels, width, columns, top, y) + cut_row(pixels, width, columns, y)
}

proof fn row_is_slice(pixels: [u8], width: Int, columns: Span, y: Int) {
  require 0 <= columns.start <= columns.end <= width, y >= 0, (y + 1) * width <= pixels.size
  claim cut_row(pixels, width, columns, y)
    == pixels[y * width + columns.start..y * width + columns.end]
}

proof fn whole_rows(pixels: [u8], width: Size, height: Int) {
  require height >= 0, height * width <= pixels.size
  decreases height
  claim cut_out(pixels, width, Span { start: 0, end: width }, 0, height) == pixels[..height * width]

  if height > 0 { whole_rows(pixels, width, height - 1) }
}

// The piece has the image's rows from `first` on, and adds `count` of them to the area.
spec fn cut_grows_by(
  pixels: [u8],
  width: Int,
  area: Rect,
  first: Int,
  count: Int,
  piece: [u8],
) -> Bool {
  cut_out(pixels, width, area.columns, area.rows.start, first + count)
    == cut_out(pixels, width, area.columns, area.rows.start, first)
      + cut_out(piece, width, area.columns, 0, count)
}

proof fn next_piece(pixels: [u8], width: Int, area: Rect, first: Int, count: Int, piece: [u8]) {
  require 0 <= area.columns.start <= area.columns.end <= width, 0 <= area.rows.start <= first
  require count >= 0, count * width <= piece.size, appears_at(pixels, piece, first * width)
  decreases count
  claim cut_grows_by(pixels, width, area, first, count, piece)

  if count > 0 {
    next_piece(pixels, width, area, first, count - 1, piece)
    next_row(piece, width, area.columns, 0, count - 1)
    row_is_slice(pixels, width, area.columns, first + count - 1)
  }
}
