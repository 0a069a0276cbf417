// Tells print from specks. An area is cut along clean rows and clean columns, over and over, until
// it falls into marks that can't be cut. A mark with little ink is a speck, and any other is print.
import ./geometry { Rect }
import ./ink { Gap, Ink, Runs }

// The sizes that marks and shadows are judged by.
pub data Scale {
  gap: Gap,     // Ink is separate from other ink if this many clean lines lie between them.
  speck: Size,  // A speck has at most this many dark pixels.
}

// A scan doesn't say its resolution, so the sizes follow the page's. On a letter page at 300 dpi,
// the gap is 17 pixels, or 1.4 mm, and a speck has up to 36.
pub fn Scale.for_page(width: Int, height: Int, speck: u32?) -> Scale {
  gap = max(min(width, height) / 150, 4)
  Scale { gap, speck: if speck is some(chosen) { chosen } else { gap * gap / 8 } }
}

// A mark that's this many gaps long is a word or a picture, and can't be taken for a smudge.
const large_mark_gaps = 4

// `box` is the smallest rectangle around all of the print.
pub data Print { box: Rect, has_large_mark: Bool }

// Returns none if the area has nothing but specks.
pub fn find_print(ink: Ink, area: Rect, scale: Scale) -> Print? {
  var found: Print? = none, pending = Deque<Rect>()
  pending.push_back(area)
  while pending.pop_front() is some(part) {
    // Nothing in this part could change the answer.
    if found is some(print) and print.has_large_mark and print.box.contains(part) { continue }

    if ink.count(part, limit: scale.speck) <= scale.speck { continue }

    Runs { rows, columns } = ink.runs(part, scale.gap)
    if rows.size > 1 {
      all_columns = columns[0].hull(columns[columns.size - 1])
      push_ends_first(edit pending, rows.map(run => Rect { columns: all_columns, rows: run }))
    } else if columns.size > 1 {
      push_ends_first(edit pending, columns.map(run => Rect { columns: run, rows: rows[0] }))
    } else {
      found = with_mark(found, Rect { columns: columns[0], rows: rows[0] }, scale)
    }
  }

  found
}

// The outer parts widen the box the most, so that the inner ones can often be skipped.
fn push_ends_first(edit pending: Deque<Rect>, parts: [Rect]) {
  require parts.size >= 2

  for part in parts[1..parts.size - 1] { pending.push_back(part) }
  pending.push_front(parts[0])
  pending.push_front(parts[parts.size - 1])
}

fn with_mark(found: Print?, mark: Rect, scale: Scale) -> Print {
  // The box takes in the mark, and gives up nothing that it had.
  claim result.box.contains(mark)
  claim if found is some(print) { result.box.contains(print.box) }

  is_large = max(mark.width(), mark.height()) >= large_mark_gaps * scale.gap
  before = found else return Print { box: mark, has_large_mark: is_large }
  Print { box: before.box.hull(mark), has_large_mark: before.has_large_mark or is_large }
}
