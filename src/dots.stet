// The plain counts, which look at one pixel at a time. Claims about ink are stated in these terms,
// and none of this is built into the program.
part proofs/dots

import ./geometry { Rect }

// The dark pixels among `pixels`, which are an image's rows from the top.
pub spec data Dots { pixels: List<u8>, width: Int, level: u8 }

pub spec fn Dots.has(self, x: Int, y: Int) -> Bool {
  opaque

  0 <= x < @width and y >= 0 and @pixels.get(y * @width + x) is some(pixel) and pixel < @level
}

pub spec fn Dots.with_rows(self, more: [u8]) -> Dots { Dots { ..self, pixels: @pixels + more } }

pub spec fn Dots.in_row(self, y: Int, left: Int, right: Int) -> Int {
  opaque

  claim result >= 0

  range_list(left, right).count(x => @has(x, y))
}

pub spec fn Dots.in_column(self, x: Int, top: Int, bottom: Int) -> Int {
  opaque

  claim 0 <= result <= max(bottom - top, 0)

  range_list(top, bottom).count(y => @has(x, y))
}

pub spec fn Dots.in_box(self, left: Int, right: Int, top: Int, bottom: Int) -> Int {
  opaque

  claim result >= 0

  range_list(top, bottom).sum(y => @in_row(y, left, right))
}

pub spec fn Dots.total(self, area: Rect) -> Int {
  @in_box(area.columns.start, area.columns.end, area.rows.start, area.rows.end)
}

pub spec fn Dots.is_clean(self, left: Int, right: Int, top: Int, bottom: Int) -> Bool {
  every y in top..bottom {
    every x in left..right { not @has(x, y) }
  }
}
