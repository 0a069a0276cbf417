// The plain counts, which look at one pixel at a time. Claims about ink are stated in these terms,
// and none of this is built into the program.
part proofs/dots

import ./geometry { Rect, Span }
import ./shades { Shades }

// Those of `pixels` that have one of `shades`. The pixels are an image's rows from the top.
pub spec data Dots { pixels: List<u8>, width: Int, shades: Shades }

pub spec fn Dots.has(self, x: Int, y: Int) -> Bool {
  opaque

  0 <= x < @width and y >= 0 and @pixels.get(y * @width + x) is some(pixel) and @shades.has(pixel)
}

pub spec fn Dots.with_rows(self, more: [u8]) -> Dots { Dots { ..self, pixels: @pixels + more } }

pub spec fn Dots.in_row(self, y: Int, left: Int, right: Int) -> Int {
  opaque

  claim result >= 0

  range_list(left, right).count(x => @has(x, y))
}

pub spec fn Dots.in_column(self, x: Int, top: Int, bottom: Int) -> Int {
  opaque

  claim 0 <= result <= max(bottom - top, 0)

  range_list(top, bottom).count(y => @has(x, y))
}

pub spec fn Dots.in_box(self, left: Int, right: Int, top: Int, bottom: Int) -> Int {
  opaque

  claim result >= 0

  range_list(top, bottom).sum(y => @in_row(y, left, right))
}

pub spec fn Dots.total(self, area: Rect) -> Int {
  @in_box(area.columns.start, area.columns.end, area.rows.start, area.rows.end)
}

pub spec fn Dots.is_clean(self, left: Int, right: Int, top: Int, bottom: Int) -> Bool {
  every y in top..bottom {
    every x in left..right { not @has(x, y) }
  }
}

pub type Axis = rows | columns

// The rows of an area, or its columns.
pub spec data Lines { dots: Dots, area: Rect, axis: Axis }

pub spec fn Lines.span(self) -> Span {
  if @axis == :rows { @area.rows } else { @area.columns }
}

pub spec fn Lines.has_ink(self, line: Int) -> Bool {
  opaque

  (columns, rows) = (@area.columns, @area.rows)
  @span().start <= line < @span().end and match @axis {
    :rows => @dots.in_row(line, columns.start, columns.end) > 0
    :columns => @dots.in_column(line, rows.start, rows.end) > 0
  }
}

pub spec fn Lines.are_clean(self, start: Int, end: Int) -> Bool {
  opaque

  every line in start..end { not @has_ink(line) }
}

// The run starts and ends with ink, and has no `gap` clean lines in a row.
pub spec fn Lines.is_unbroken(self, run: Span, gap: Int) -> Bool {
  opaque

  run.start < run.end
    and @has_ink(run.start)
    and @has_ink(run.end - 1)
    and every at in run.start..run.end - gap { not @are_clean(at, at + gap) }
}

// The runs are unbroken and in order, at least a gap apart, and have all the ink before line `end`.
pub spec fn Lines.have_runs_before(self, end: Int, runs: [Span], gap: Int) -> Bool {
  opaque

  (every run in runs { @is_unbroken(run, gap) and run.end <= end })
    and (every j in 0..runs.size {
      every i in 0..j { runs[i].end + gap <= runs[j].start }
    })
    and every line in @span().start..end {
      if @has_ink(line) {
        any run in runs { run.start <= line < run.end }
      }
    }
}

pub spec fn Lines.have_runs(self, runs: [Span], gap: Int) -> Bool {
  @have_runs_before(@span().end, runs, gap)
}
