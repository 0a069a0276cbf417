// Tells scanner shadow from print. Shadow comes in from an edge, so its lines are nearly all dark,
// or hold less ink the further in they are, as along a skewed sheet or a dog-ear. The counts of
// print rise and fall.
import ./geometry { Rect, Span }
import ./ink { Gap, Ink }

fn is_solid(count: Int, length: Int) -> Bool { 4 * count >= 3 * length }

// A scanner may leave a sliver of white outside its black border, so the shadow can start late.
fn first_shadow_line(counts: [Int], length: Int, gap: Gap) -> Int {
  var darkest = 0
  for at, count in counts.first_items(gap) {
    if count > counts[darkest] { darkest = at }
  }

  if is_solid(counts[darkest], length) { darkest } else { 0 }
}

type Edge = left | right | top | bottom

// Returns the ink in the lines that are `depths` away from an edge of `area`, from the outside in.
fn count_lines(ink: Ink, area: Rect, edge: Edge, depths: Span) -> List<Int> {
  match edge {
    :left => ink.profile(Rect { ..area, columns: after_start(area.columns, depths) }).columns
    :right =>
      ink.profile(Rect { ..area, columns: before_end(area.columns, depths) }).columns.reversed()
    :top => ink.profile(Rect { ..area, rows: after_start(area.rows, depths) }).rows
    :bottom => ink.profile(Rect { ..area, rows: before_end(area.rows, depths) }).rows.reversed()
  }
}

fn after_start(span: Span, depths: Span) -> Span {
  Span { start: span.start + depths.start, end: span.start + depths.end }
}

fn before_end(span: Span, depths: Span) -> Span {
  Span { start: span.end - depths.end, end: span.end - depths.start }
}

// Most shadows are thin, so lines are counted only as they're needed, about this many at a time.
const lines_at_once = 64

// Returns how many lines to leave out at one edge, or none if the ink there could be print.
//
// The borders at the two ends of the lines add to every count. So a shadow ends where the counts
// stop falling, and not where they reach zero.
fn shadow_depth(ink: Ink, area: Rect, edge: Edge, gap: Gap) -> Int? {
  require area.width() > 0, area.height() > 0

  (lines, length) = if edge is :left | :right {
    (area.width(), area.height())
  } else {
    (area.height(), area.width())
  }

  var counts = count_lines(ink, area, edge, Span { start: 0, end: min(gap + lines_at_once, lines) })
  var lowest = length
  for depth in first_shadow_line(counts, length, gap)..=lines / 4 {
    if counts.size < min(depth + gap + 1, lines) {
      more = Span { start: counts.size, end: min(depth + gap + lines_at_once, lines) }
      counts.append(count_lines(ink, area, edge, more))
    }

    count = counts[depth]
    if count > lowest + 2 * gap { return none }
    lowest = min(lowest, count)
    if is_solid(count, length) { continue }
    if counts[depth..].first_items(gap + 1).any(inner => count - inner > gap / 2) { continue }

    // One more gap takes in the shadow's ragged fringe.
    return if depth == 0 { 0 } else { depth + gap }
  }

  none  // More than a quarter of the page is too much to write off as shadow.
}

// Returns the frame, which is the part of `area` that's inside the shadows on all four sides.
// Returns none if a side's shadow can't be told from print.
pub fn find_frame(ink: Ink, area: Rect, gap: Gap) -> Rect? {
  frame = Rect {
    columns: Span {
      start: area.columns.start + try shadow_depth(ink, area, :left, gap),
      end: area.columns.end - try shadow_depth(ink, area, :right, gap),
    },
    rows: Span {
      start: area.rows.start + try shadow_depth(ink, area, :top, gap),
      end: area.rows.end - try shadow_depth(ink, area, :bottom, gap),
    },
  }

  if frame.width() > 0 and frame.height() > 0 { frame } else { none }
}

// A gray banner is ink from end to end, as a shadow is, so only its black pixels show what's
// printed on it. This looks for them to grow inward in a shadow that's deeper than a twentieth of
// the page. `frame` is what `find_frame` made of `area`.
pub fn has_print_in_shadow(black: Ink, area: Rect, frame: Rect, gap: Gap) -> Bool {
  for edge in Edge.all {
    (lines, left_out) = match edge {
      :left => (area.width(), frame.columns.start - area.columns.start)
      :right => (area.width(), area.columns.end - frame.columns.end)
      :top => (area.height(), frame.rows.start - area.rows.start)
      :bottom => (area.height(), area.rows.end - frame.rows.end)
    }

    depth = left_out - gap  // The rest is the fringe.
    if 20 * depth <= lines or depth <= gap { continue }

    // The outermost gap may have a sliver of white.
    counts = count_lines(black, area, edge, Span { start: gap, end: depth })
    var lowest = counts[0]
    for count in counts {
      if count > lowest + 2 * gap { return true }
      lowest = min(lowest, count)
    }
  }

  false
}
