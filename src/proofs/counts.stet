// Why counting bits counts the dark pixels.
part of ink

spec fn clamped(span: Span, at: Int) -> Int { min(max(at, span.start), span.end) }

spec fn mask_shows(mask: u64, span: Span, first: Int) -> Bool {
  opaque

  every k in 0..64 { has_bit(mask, k) == (span.start <= first + k < span.end) }
}

spec fn Ink.number_at(self, x: Int, y: Int) -> u32 {
  @grid.get(y * tiles_across(@width) + x) else clean
}

// A place that's past the rows that were added has no ink.
proof fn tile_at(ink: Ink, x: Int, y: Int) {
  require 0 <= x < tiles_across(ink.width), y >= 0
  claim ink.number_at(x, y) < ink.tiles.all.size
  claim if y * tiles_across(ink.width) + x < ink.grid.size {
    tile_shows(
      ink.tiles.all[ink.number_at(x, y)],
      ink.dots(),
      ink.height,
      x * tile_width,
      y * tile_height,
    )
  }
}

proof fn ones_from(bits: u64, dots: Dots, columns: Span, left: Int, y: Int, k: Int) {
  require 0 <= k < 64, columns.start <= columns.end
  require every j in 0..64 {
    has_bit(bits, j) == (columns.start <= left + j < columns.end and dots.has(left + j, y))
  }

  decreases 64 - k
  claim (bits >> k).count_ones()
    == dots.in_row(y, clamped(columns, left + k), clamped(columns, left + 64))

  row_splits(
    dots,
    y,
    clamped(columns, left + k),
    clamped(columns, left + k + 1),
    clamped(columns, left + 64),
  )
  prove dots.in_row(y, clamped(columns, left + k), clamped(columns, left + k + 1))
    == Int(has_bit(bits, k))
  if k < 63 { ones_from(bits, dots, columns, left, y, k + 1) }
}

proof fn ones_in_word(word: u64, wanted: u64, dots: Dots, columns: Span, left: Int, y: Int) {
  require word_shows(word, dots, left, y),
    mask_shows(wanted, columns, left),
    columns.start <= columns.end
  claim (word & wanted).count_ones()
    == dots.in_row(y, clamped(columns, left), clamped(columns, left + 64))

  ones_from(word & wanted, dots, columns, left, y, 0)
}

// Some rows of a tile have the ink of the box that they cover.
proof fn ones_in_tile(
  tile: Tile,
  wanted: u64,
  dots: Dots,
  height: Int,
  columns: Span,
  left: Int,
  top: Int,
  start: Int,
  end: Int,
) {
  require tile_shows(tile, dots, height, left, top), mask_shows(wanted, columns, left)
  require columns.start <= columns.end, 0 <= start <= end <= min(tile_height, height - top)
  decreases end
  claim tile[start..end].sum(word => (word & wanted).count_ones())
    == dots.in_box(clamped(columns, left), clamped(columns, left + 64), top + start, top + end)

  if start < end {
    ones_in_tile(tile, wanted, dots, height, columns, left, top, start, end - 1)
    ones_in_word(tile[end - 1], wanted, dots, columns, left, top + end - 1)
  }
}

proof fn clean_tile(tile: Tile, dots: Dots, height: Int, left: Int, top: Int) {
  require tile_shows(tile, dots, height, left, top), every row in 0..tile_height { tile[row] == 0 }
  claim dots.is_clean(left, left + tile_width, top, min(top + tile_height, height))
}

// The ink of `area` that's above the tiles at `y`, or level with them and left of the one at `x`.
spec fn ink_before(dots: Dots, area: Rect, x: Int, y: Int) -> Int {
  opaque

  (top, bottom) = (clamped(area.rows, y * tile_height), clamped(area.rows, (y + 1) * tile_height))
  dots.in_box(area.columns.start, area.columns.end, area.rows.start, top)
    + dots.in_box(area.columns.start, clamped(area.columns, x * tile_width), top, bottom)
}

spec fn ink_in_tile(dots: Dots, area: Rect, x: Int, y: Int) -> Int {
  (left, right) =
    (clamped(area.columns, x * tile_width), clamped(area.columns, (x + 1) * tile_width))
  dots.in_box(
    left,
    right,
    clamped(area.rows, y * tile_height),
    clamped(area.rows, (y + 1) * tile_height),
  )
}

spec fn Ink.meets(self, area: Rect, x: Int, y: Int) -> Bool {
  0 <= area.columns.start < area.columns.end <= @width
    and 0 <= area.rows.start < area.rows.end <= @height
    and area.columns.start < (x + 1) * tile_width
    and x * tile_width < area.columns.end
    and area.rows.start < (y + 1) * tile_height
    and y * tile_height < area.rows.end
    and y * tiles_across(@width) + x < @grid.size
}

proof fn count_step(ink: Ink, area: Rect, x: Int, y: Int) {
  require ink.meets(area, x, y)

  spec dots = ink.dots()
  claim ink_before(dots, area, x + 1, y)
    == ink_before(dots, area, x, y) + ink_in_tile(dots, area, x, y)
  claim ink_before(dots, area, x + 1, y) <= dots.total(area)
  claim if ink.number_at(x, y) == clean { ink_in_tile(dots, area, x, y) == 0 }

  (start, end) = (area.columns.start, area.columns.end)
  (left, right) =
    (clamped(area.columns, x * tile_width), clamped(area.columns, (x + 1) * tile_width))
  (top, bottom) = (clamped(area.rows, y * tile_height), clamped(area.rows, (y + 1) * tile_height))
  box_splits_across(dots, start, left, right, top, bottom)
  box_splits_across(dots, start, right, end, top, bottom)
  box_splits_down(dots, start, end, area.rows.start, top, bottom)
  if ink.number_at(x, y) == clean {
    clean_tile(ink.tiles.all[0], dots, ink.height, x * tile_width, y * tile_height)
    clean_box(dots, left, right, top, bottom)
  }
}
