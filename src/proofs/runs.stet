// Why the lines whose bits are set make up the runs of ink.
part of ink

// The bits that start and end each stretch of set bits, from bit `done` on, which is in none.
spec fn edges_from(starts: u64, lasts: u64, bits: u64, done: Int) -> Bool {
  (done == 0 or not has_bit(bits, done))
    and (every k in 0..64 {
      has_bit(starts, k) == (k >= done and has_bit(bits, k) and not has_bit(bits, k - 1))
    })
    and (every k in 0..64 {
      has_bit(lasts, k) == (k >= done and has_bit(bits, k) and not has_bit(bits, k + 1))
    })
}

proof fn clear_until_start(starts: u64, lasts: u64, bits: u64, done: Int) {
  require done >= 0, edges_from(starts, lasts, bits, done)
  claim every k in done..masks.first_set_bit(starts) { not has_bit(bits, k) }

  prove every k in done..masks.first_set_bit(starts) { not has_bit(bits, k) } by {
    prove not has_bit(starts, k)
  }
}

proof fn next_stretch(starts: u64, lasts: u64, bits: u64, done: Int) {
  require done >= 0, edges_from(starts, lasts, bits, done), starts != 0

  spec start = masks.first_set_bit(starts)
  spec last = masks.first_set_bit(lasts)
  claim done <= start <= last < 64
  claim every k in done..start { not has_bit(bits, k) }
  claim every k in start..last + 1 { has_bit(bits, k) }
  claim edges_from(
    masks.clear_first_set_bit(starts),
    masks.clear_first_set_bit(lasts),
    bits,
    last + 1,
  )

  clear_until_start(starts, lasts, bits, done)
  prove every k in start..last + 1 { has_bit(bits, k) } by { prove not has_bit(lasts, k - 1) }
}

proof fn no_more_stretches(lasts: u64, bits: u64, done: Int) {
  require done >= 0, edges_from(0, lasts, bits, done)
  claim every k in done..64 { not has_bit(bits, k) }

  clear_until_start(0, lasts, bits, done)
}

// After line `done`, the next ink is on all the lines of `stretch`.
spec fn comes_next(lines: Lines, done: Int, stretch: Span) -> Bool {
  done <= stretch.start < stretch.end
    and (every line in done..stretch.start { not lines.has_ink(line) })
    and every line in stretch.start..stretch.end { lines.has_ink(line) }
}

proof fn one_more_run(lines: Lines, done: Int, runs: [Span], gap: Gap, stretch: Span) {
  require lines.have_runs_before(done, runs, gap), comes_next(lines, done, stretch)
  require if runs.last() is some(last) { stretch.start - last.end >= gap }
  claim lines.have_runs_before(stretch.end, runs + [stretch], gap)
}

proof fn longer_run(lines: Lines, done: Int, runs: [Span], gap: Gap, stretch: Span) {
  require lines.have_runs_before(done, runs, gap), comes_next(lines, done, stretch)
  require runs.size > 0, stretch.start - runs[runs.size - 1].end < gap

  spec last = runs[runs.size - 1]
  spec longer = Span { start: last.start, end: stretch.end }
  claim lines.have_runs_before(stretch.end, runs.with_item_at(runs.size - 1, longer), gap)

  prove every at in longer.start..longer.end - gap { not lines.are_clean(at, at + gap) }
}

proof fn past_the_end(lines: Lines, done: Int, runs: [Span], gap: Int) {
  require lines.have_runs_before(done, runs, gap), done >= lines.span().end
  claim lines.have_runs(runs, gap)
}

// The word has a bit for each column of the area from `left` on that has ink between two rows.
spec fn columns_seen(word: u64, dots: Dots, area: Rect, left: Int, top: Int, bottom: Int) -> Bool {
  opaque

  every k in 0..64 {
    has_bit(word, k)
      == (area.columns.start <= left + k < area.columns.end
        and dots.in_column(left + k, top, bottom) > 0)
  }
}

// The word is zero unless the area's row `y` has ink before column `right`.
spec fn row_seen(word: u64, dots: Dots, area: Rect, y: Int, right: Int) -> Bool {
  (word != 0)
    == (area.rows.start <= y < area.rows.end
      and dots.in_row(y, area.columns.start, clamped(area.columns, right)) > 0)
}

proof fn columns_join(
  above: u64,
  below: u64,
  dots: Dots,
  area: Rect,
  left: Int,
  top: Int,
  middle: Int,
  bottom: Int,
) {
  require top <= middle <= bottom
  require columns_seen(above, dots, area, left, top, middle),
    columns_seen(below, dots, area, left, middle, bottom)
  claim columns_seen(above | below, dots, area, left, top, bottom)

  prove every k in 0..64 {
    dots.in_column(left + k, top, bottom)
      == dots.in_column(left + k, top, middle) + dots.in_column(left + k, middle, bottom)
  }
}

proof fn word_seen(
  in_row: u64,
  in_any: u64,
  word: u64,
  wanted: u64,
  bits: u64,
  dots: Dots,
  area: Rect,
  left: Int,
  top: Int,
  y: Int,
) {
  require area.columns.start <= area.columns.end,
    area.rows.start <= area.rows.end,
    top <= clamped(area.rows, y)
  require mask_shows(wanted, area.columns, left)
  require if area.rows.start <= y < area.rows.end {
    word_shows(word, dots, left, y) and bits == word & wanted
  } else {
    bits == 0
  }

  require row_seen(in_row, dots, area, y, left),
    columns_seen(in_any, dots, area, left, top, clamped(area.rows, y))
  claim row_seen(in_row | bits, dots, area, y, left + tile_width)
  claim columns_seen(in_any | bits, dots, area, left, top, clamped(area.rows, y + 1))

  if area.rows.start <= y < area.rows.end {
    ones_in_word(word, wanted, dots, area.columns, left, y)
    row_splits(
      dots,
      y,
      area.columns.start,
      clamped(area.columns, left),
      clamped(area.columns, left + tile_width),
    )
    prove every k in 0..64 {
      dots.in_column(left + k, y, y + 1) == Int(dots.has(left + k, y))
    }

    prove columns_seen(bits, dots, area, left, y, y + 1)
    columns_join(in_any, bits, dots, area, left, top, y, y + 1)
  }
}

proof fn nothing_seen(in_rows: Tile, in_columns: u64, ink: Ink, area: Rect, x: Int, y: Int) {
  spec dots = ink.dots()
  spec left = x * tile_width
  spec top = y * tile_height

  require ink.meets(area, x, y), ink.number_at(x, y) == clean
  require every k in 0..tile_height { row_seen(in_rows[k], dots, area, top + k, left) }
  require columns_seen(in_columns, dots, area, left, area.rows.start, clamped(area.rows, top))

  claim every k in 0..tile_height { row_seen(in_rows[k], dots, area, top + k, left + tile_width) }
  claim columns_seen(
    in_columns,
    dots,
    area,
    left,
    area.rows.start,
    clamped(area.rows, top + tile_height),
  )

  (from, to) = (clamped(area.columns, left), clamped(area.columns, left + tile_width))
  (start, end) = (clamped(area.rows, top), clamped(area.rows, top + tile_height))
  tile_at(ink, x, y)
  clean_tile(ink.tiles.all[0], dots, ink.height, left, top)
  prove every row in start..end {
    dots.in_row(row, area.columns.start, to) == dots.in_row(row, area.columns.start, from)
  } by {
    row_splits(dots, row, area.columns.start, from, to)
  }

  prove every k in 0..64 { dots.in_column(left + k, start, end) == 0 }
}
