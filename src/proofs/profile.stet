// How far a profile has got. It goes down an area in bands, and across each band by tiles.
part of ink

spec data Band { start: Int, end: Int }

spec fn band_at(area: Rect, first: Int) -> Band {
  Band {
    start: clamped(area.rows, first * tile_height),
    end: clamped(area.rows, (first + tiles_per_tally) * tile_height),
  }
}

// The rows above the band are done. In it, those above `next` are counted across the tiles at
// `left`, and the others up to them.
spec fn rows_reach(rows: [Int], dots: Dots, area: Rect, band: Band, left: Int, next: Int) -> Bool {
  opaque

  (from, to) = (clamped(area.columns, left), clamped(area.columns, left + tile_width))
  rows.size == area.rows.end - area.rows.start and every at, count in rows {
    y = area.rows.start + at
    count == dots.in_row(
      y,
      area.columns.start,
      if y < band.start {
        area.columns.end
      } else if y < next {
        to
      } else if y < band.end {
        from
      } else {
        area.columns.start
      },
    )
  }
}

// The columns before `next` are counted down to the band's end, and the others to its start.
spec fn columns_reach(columns: [Int], dots: Dots, area: Rect, band: Band, next: Int) -> Bool {
  opaque

  columns.size == area.columns.end - area.columns.start and every at, count in columns {
    x = area.columns.start + at
    count == dots.in_column(x, area.rows.start, if x < next { band.end } else { band.start })
  }
}

spec fn byte_of(word: u64, at: Int) -> Int {
  opaque

  require 0 <= at < 8

  Int((word >> (at * 8)) & 255)
}

spec fn tallied(tallies: Tallies, k: Int) -> Int {
  opaque

  require 0 <= k < 64

  byte_of(tallies[k % 8], k / 8)
}

spec fn tallies_reach(
  tallies: Tallies,
  dots: Dots,
  area: Rect,
  left: Int,
  top: Int,
  bottom: Int,
) -> Bool {
  opaque

  every k in 0..64 {
    tallied(tallies, k)
      == if area.columns.start <= left + k < area.columns.end {
        dots.in_column(left + k, top, bottom)
      } else {
        0
      }
  }
}

// No byte carries into the next.
proof fn bytes_add(word: u64, bits: u64, at: Int) {
  require 0 <= at < 8
  require every j in 0..8 { byte_of(word, j) < 255 }
  claim byte_of(word +% (bits & 0x0101_0101_0101_0101), at)
    == byte_of(word, at) + Int(has_bit(bits, 8 * at)) by bits
}

proof fn one_tally(before: Tallies, after: Tallies, bits: u64, k: Int) {
  require 0 <= k < 64, every j in 0..64 { tallied(before, j) < 255 }
  require after[k % 8] == before[k % 8] +% ((bits >> (k % 8)) & 0x0101_0101_0101_0101)
  claim tallied(after, k) == tallied(before, k) + Int(has_bit(bits, k))

  prove every j in 0..8 { byte_of(before[k % 8], j) < 255 } by {
    prove tallied(before, 8 * j + k % 8) < 255
  }

  bytes_add(before[k % 8], bits >> (k % 8), k / 8)
}

proof fn row_counted(rows: [Int], dots: Dots, area: Rect, band: Band, left: Int, y: Int) {
  require rows_reach(rows, dots, area, band, left, y), area.columns.start <= area.columns.end
  require area.rows.start <= band.start <= y < band.end <= area.rows.end

  spec at = y - area.rows.start
  spec from = clamped(area.columns, left)
  spec to = clamped(area.columns, left + tile_width)
  claim rows_reach(
    rows.with_item_at(at, rows[at] + dots.in_row(y, from, to)),
    dots,
    area,
    band,
    left,
    y + 1,
  )
}

proof fn column_counted(columns: [Int], dots: Dots, area: Rect, band: Band, x: Int) {
  require columns_reach(columns, dots, area, band, x)
  require area.columns.start <= x < area.columns.end, area.rows.start <= band.start <= band.end

  spec at = x - area.columns.start
  claim columns_reach(
    columns.with_item_at(at, columns[at] + dots.in_column(x, band.start, band.end)),
    dots,
    area,
    band,
    x + 1,
  )
}

proof fn row_tallied(
  before: Tallies,
  after: Tallies,
  word: u64,
  wanted: u64,
  dots: Dots,
  area: Rect,
  left: Int,
  top: Int,
  y: Int,
) {
  require tallies_reach(before, dots, area, left, top, y), top <= y
  require word_shows(word, dots, left, y), mask_shows(wanted, area.columns, left)
  require every k in 0..64 {
    tallied(after, k) == tallied(before, k) + Int(has_bit(word & wanted, k))
  }

  claim tallies_reach(after, dots, area, left, top, y + 1)
}

proof fn past_clean_tile(
  rows: [Int],
  tallies: Tallies,
  ink: Ink,
  area: Rect,
  band: Band,
  x: Int,
  y: Int,
) {
  spec dots = ink.dots()
  spec left = x * tile_width
  spec top = clamped(area.rows, y * tile_height)
  spec bottom = clamped(area.rows, (y + 1) * tile_height)

  require ink.meets(area, x, y), ink.number_at(x, y) == clean, band.start <= top, bottom <= band.end
  require rows_reach(rows, dots, area, band, left, top),
    tallies_reach(tallies, dots, area, left, band.start, top)

  claim rows_reach(rows, dots, area, band, left, bottom),
    tallies_reach(tallies, dots, area, left, band.start, bottom)

  (from, to) = (clamped(area.columns, left), clamped(area.columns, left + tile_width))
  clean_tile(ink.tiles.all[0], dots, ink.height, left, y * tile_height)
  prove every row in top..bottom {
    dots.in_row(row, area.columns.start, to) == dots.in_row(row, area.columns.start, from)
  } by {
    clean_row(dots, row, from, to)
  }

  prove every k in 0..64 {
    dots.in_column(left + k, band.start, bottom) == dots.in_column(left + k, band.start, top)
  } by {
    clean_column(dots, left + k, top, bottom)
  }
}
