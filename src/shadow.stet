// Tells scanner shadow from print. Shadow comes in from an edge, so its lines are nearly all dark,
// or hold less ink the further in they are, as along a skewed sheet or a dog-ear. The counts of
// print rise and fall.
import ./geometry { Rect, Span }
import ./ink { Ink }
import ./marks { Gap }

fn is_solid(count: Int, length: Int) -> Bool { 4 * count >= 3 * length }

// A scanner may leave a sliver of white outside its black border, so the shadow can start late.
fn first_shadow_line(counts: [Int], length: Int, gap: Gap) -> Int {
  var darkest = 0
  for at, count in counts.first_items(gap) {
    if count > counts[darkest] { darkest = at }
  }

  if is_solid(counts[darkest], length) { darkest } else { 0 }
}

// Returns how many lines to leave out at one edge, given the counts of lines that are `length`
// pixels long, from that edge inward. Returns none if the ink there could be print.
//
// The borders at the two ends of the lines add to every count. So a shadow ends where the counts
// stop falling, and not where they reach zero.
fn shadow_depth(counts: [Int], length: Int, gap: Gap) -> Int? {
  require counts.size > 0

  var lowest = length
  for depth in first_shadow_line(counts, length, gap)..=counts.size / 4 {
    count = counts[depth]
    if count > lowest + 2 * gap { return none }
    lowest = min(lowest, count)
    if is_solid(count, length) { continue }
    if counts[depth..].first_items(gap + 1).any(inner => count - inner > gap / 2) { continue }

    // One more gap takes in the shadow's ragged fringe.
    return if depth == 0 { 0 } else { depth + gap }
  }

  none  // More than a quarter of the page is too much to write off as shadow.
}

fn between_shadows(span: Span, counts: [Int], length: Int, gap: Gap) -> Span? {
  start = span.start + try shadow_depth(counts, length, gap)
  end = span.end - try shadow_depth(counts.reversed(), length, gap)
  if start < end { Span { start, end } } else { none }
}

// Returns the frame, which is the part of `area` that's inside the shadows on all four sides.
// Returns none if a side's shadow can't be told from print.
pub fn find_frame(ink: Ink, area: Rect, gap: Gap) -> Rect? {
  profile = ink.profile(area)
  Rect {
    columns: try between_shadows(area.columns, profile.columns, area.height(), gap),
    rows: try between_shadows(area.rows, profile.rows, area.width(), gap),
  }
}
