// Stretches and rectangles of pixels. The origin is the top left corner of a sheet.

// The rows or the columns from `start` up to, but not including, `end`.
pub data Span { start: Int, end: Int }

pub fn Span.size(self) -> Int { @end - @start }

pub fn Span.contains(self, other: Span) -> Bool { @start <= other.start and other.end <= @end }

// Returns the smallest span that contains both.
pub fn Span.hull(self, other: Span) -> Span {
  Span { start: min(@start, other.start), end: max(@end, other.end) }
}

// Moves both ends outward, or inward if `by` is negative.
pub fn Span.grown(self, by: Int) -> Span { Span { start: @start - by, end: @end + by } }

pub fn Span.moved(self, by: Int) -> Span { Span { start: @start + by, end: @end + by } }

// Returns what both have in common. If that's nothing, its size is 0 or less.
pub fn Span.overlap(self, other: Span) -> Span {
  Span { start: max(@start, other.start), end: min(@end, other.end) }
}

pub data Rect { columns: Span, rows: Span }

pub fn Rect.new(left: Int, top: Int, width: Int, height: Int) -> Rect {
  Rect {
    columns: Span { start: left, end: left + width },
    rows: Span { start: top, end: top + height },
  }
}

pub fn Rect.width(self) -> Int { @columns.size() }

pub fn Rect.height(self) -> Int { @rows.size() }

pub fn Rect.contains(self, other: Rect) -> Bool {
  @columns.contains(other.columns) and @rows.contains(other.rows)
}

pub fn Rect.hull(self, other: Rect) -> Rect {
  Rect { columns: @columns.hull(other.columns), rows: @rows.hull(other.rows) }
}

pub fn Rect.grown(self, by: Int) -> Rect {
  Rect { columns: @columns.grown(by), rows: @rows.grown(by) }
}

pub fn Rect.moved(self, right: Int, down: Int) -> Rect {
  Rect { columns: @columns.moved(right), rows: @rows.moved(down) }
}

pub fn Rect.overlap(self, other: Rect) -> Rect {
  Rect { columns: @columns.overlap(other.columns), rows: @rows.overlap(other.rows) }
}

// Cuts what's outside `inner` into the strips above it, below it, and to its left and right.
pub fn Rect.strips_around(self, inner: Rect) -> [Rect; 4] {
  [
    Rect { ..self, rows: Span { start: @rows.start, end: inner.rows.start } },
    Rect { ..self, rows: Span { start: inner.rows.end, end: @rows.end } },
    Rect { ..inner, columns: Span { start: @columns.start, end: inner.columns.start } },
    Rect { ..inner, columns: Span { start: inner.columns.end, end: @columns.end } },
  ]
}

expect Rect(1, 2, 3, 4).overlap(Rect(0, 5, 2, 2)) == Rect(1, 5, 1, 1)
expect Rect(1, 2, 3, 4).grown(2) == Rect(-1, 0, 7, 8)
expect Rect(1, 2, 3, 4).moved(5, -1) == Rect(6, 1, 3, 4)
expect Rect(1, 2, 3, 4).hull(Rect(0, 5, 2, 2)) == Rect(0, 2, 4, 5)
expect Rect(1, 2, 3, 4).contains(Rect(1, 2, 3, 4))
expect not Rect(1, 2, 3, 4).contains(Rect(1, 2, 3, 5))
