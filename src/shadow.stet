// Tells scanner shadow from print. Shadow comes in from an edge, so its lines are nearly all dark,
// or hold less ink the further in they are, as along a skewed sheet or a dog-ear. The counts of
// print rise and fall.
import ./geometry { Rect, Span }
import ./ink { Gap, Ink }

fn is_solid(count: Int, length: Int) -> Bool { 4 * count >= 3 * length }

// A scanner may leave a sliver of white outside its black border, so the shadow can start late.
fn first_shadow_line(counts: [Int], length: Int, gap: Gap) -> Int {
  var darkest = 0
  for at, count in counts.first_items(gap) {
    if count > counts[darkest] { darkest = at }
  }

  if is_solid(counts[darkest], length) { darkest } else { 0 }
}

table Side | has_columns: Bool | is_at_start: Bool {
  left     | true              | true
  right    | true              | false
  top      | false             | true
  bottom   | false             | false
}

// One side of an area. Its lines are the area's columns or rows that run along it, and a line's
// depth is how many others lie outside it.
data Edge { area: Rect, side: Side }

fn Edge.lines(self) -> Span {
  if @side.has_columns { @area.columns } else { @area.rows }
}

fn Edge.line_length(self) -> Int {
  if @side.has_columns { @area.height() } else { @area.width() }
}

// Returns the ink in the lines at `depths`, from the outside in.
fn Edge.count_lines(self, ink: Ink, depths: Span) -> List<Int> {
  Span { start, end } = @lines()
  lines = if @side.is_at_start {
    depths.moved(start)
  } else {
    Span { start: end - depths.end, end: end - depths.start }
  }

  var counts = if @side.has_columns {
    ink.profile(Rect { ..@area, columns: lines }).columns
  } else {
    ink.profile(Rect { ..@area, rows: lines }).rows
  }

  if not @side.is_at_start { counts.reverse() }
  counts
}

// `depth` is how many lines the shadow covers, which is 0 if the edge has none.
data Shadow { edge: Edge, depth: Size }

// Most shadows are thin, so lines are counted only as they're needed, about this many at a time.
const lines_at_once = 64

// Returns none if the ink at the edge could be print.
//
// The borders at the two ends of the lines add to every count. So a shadow ends where the counts
// stop falling, and not where they reach zero.
fn find_shadow(ink: Ink, edge: Edge, gap: Gap) -> Shadow? {
  require edge.area.width() > 0, edge.area.height() > 0

  (lines, length) = (edge.lines().size(), edge.line_length())
  var counts = edge.count_lines(ink, Span { start: 0, end: min(gap + lines_at_once, lines) })
  var lowest = length
  for depth in first_shadow_line(counts, length, gap)..=lines / 4 {
    if counts.size < min(depth + gap + 1, lines) {
      more = Span { start: counts.size, end: min(depth + gap + lines_at_once, lines) }
      counts.append(edge.count_lines(ink, more))
    }

    count = counts[depth]
    if count > lowest + 2 * gap { return none }
    lowest = min(lowest, count)
    if is_solid(count, length) { continue }
    if counts[depth..].first_items(gap + 1).any(inner => count - inner > gap / 2) { continue }

    return Shadow { edge, depth }
  }

  none  // More than a quarter of the page is too much to write off as shadow.
}

// One more gap takes in a shadow's ragged fringe.
fn Shadow.depth_with_fringe(self, gap: Gap) -> Int {
  if @depth == 0 { 0 } else { @depth + gap }
}

// A gray banner is ink from end to end, as a shadow is, so only its black pixels show what's
// printed on it. This looks for them to grow inward in a shadow that's deeper than a twentieth of
// the page.
fn Shadow.hides_print(self, black: Ink, gap: Gap) -> Bool {
  if 20 * @depth <= @edge.lines().size() or @depth <= gap { return false }

  // The outermost gap may have a sliver of white.
  counts = @edge.count_lines(black, Span { start: gap, end: @depth })
  var lowest = counts[0]
  for count in counts {
    if count > lowest + 2 * gap { return true }
    lowest = min(lowest, count)
  }

  false
}

// The shadows on the four sides of an area, and the frame, which is the part that's inside them.
pub type Border { pub readonly frame: Rect, shadows: [Shadow; 4] }

// Returns none if a side's shadow can't be told from print.
pub fn find_border(ink: Ink, area: Rect, gap: Gap) -> Border? {
  left = try find_shadow(ink, Edge { area, side: :left }, gap)
  right = try find_shadow(ink, Edge { area, side: :right }, gap)
  top = try find_shadow(ink, Edge { area, side: :top }, gap)
  bottom = try find_shadow(ink, Edge { area, side: :bottom }, gap)
  frame = Rect {
    columns: between(area.columns, left, right, gap),
    rows: between(area.rows, top, bottom, gap),
  }

  if frame.width() <= 0 or frame.height() <= 0 { return none }
  Border { frame, shadows: [left, right, top, bottom] }
}

fn between(lines: Span, first: Shadow, last: Shadow, gap: Gap) -> Span {
  Span {
    start: lines.start + first.depth_with_fringe(gap),
    end: lines.end - last.depth_with_fringe(gap),
  }
}

pub fn find_frame(ink: Ink, area: Rect, gap: Gap) -> Rect? { find_border(ink, area, gap)?.frame }

pub fn Border.hides_print(self, black: Ink, gap: Gap) -> Bool {
  @shadows.any(shadow => shadow.hides_print(black, gap))
}
