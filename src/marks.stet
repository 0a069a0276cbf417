// Tells print from specks. An area is cut along clean rows and clean columns, over and over, until
// it falls into marks that can't be cut. A mark with little ink is a speck, and any other is print.
part proofs/marks

import ./dots {
  Axis, Dots, Lines, box_splits_across, box_splits_down, clean_box, clean_column, clean_row,
}
import ./geometry { Rect, Span }
import ./ink { Gap, Ink, Runs }

// The sizes that marks and shadows are judged by.
pub data Scale {
  gap: Gap,     // Ink is separate from other ink if this many clean lines lie between them.
  speck: Size,  // A speck has at most this many pixels.
}

// A scan doesn't say its resolution, so the sizes follow the page's. On a letter page at 300 dpi,
// the gap is 17 pixels, or 1.4 mm, and a speck has up to 36.
pub fn Scale.for_page(width: Int, height: Int, speck: u32?) -> Scale {
  gap = max(min(width, height) / 150, 4)
  Scale { gap, speck: if speck is some(chosen) { chosen } else { gap * gap / 8 } }
}

// A mark that's this many gaps long is a word or a picture, and can't be taken for a smudge.
const large_mark_gaps = 4

// `box` is the smallest rectangle around all of the print.
pub data Print { box: Rect, has_large_mark: Bool }

// No gap of clean rows or columns cuts this mark, and it has more ink than a speck.
pub spec fn is_print(dots: Dots, mark: Rect, scale: Scale) -> Bool {
  opaque

  Lines { dots, area: mark, axis: :rows }.is_unbroken(mark.rows, scale.gap)
    and Lines { dots, area: mark, axis: :columns }.is_unbroken(mark.columns, scale.gap)
    and dots.total(mark) > scale.speck
}

pub spec fn has_no_print(dots: Dots, area: Rect, scale: Scale) -> Bool {
  every mark: Rect {
    if area.contains(mark) { not is_print(dots, mark, scale) }
  }
}

pub spec fn holds_all_print(box: Rect, dots: Dots, area: Rect, scale: Scale) -> Bool {
  every mark: Rect {
    if area.contains(mark) and is_print(dots, mark, scale) { box.contains(mark) }
  }
}

// The mark lies in `inner`, and so does any larger one in the area that it's a part of.
pub spec fn stays_in(inner: Rect, mark: Rect, dots: Dots, area: Rect, scale: Scale) -> Bool {
  opaque

  every whole: Rect {
    if area.contains(whole) and whole.contains(mark) and is_print(dots, whole, scale) {
      inner.contains(whole)
    }
  }
}

pub spec fn holds_inner_print(
  box: Rect,
  dots: Dots,
  area: Rect,
  inner: Rect,
  scale: Scale,
) -> Bool {
  every mark: Rect {
    if area.contains(mark)
        and is_print(dots, mark, scale)
        and stays_in(inner, mark, dots, area, scale) {
      box.contains(mark)
    }
  }
}

// Returns none if the area has nothing but specks.
pub fn find_print(ink: Ink, area: Rect, scale: Scale) -> Print? {
  // The box holds every mark in the area that's print, and no smaller one does.
  claim match result {
    some(print) => every box: Rect {
      box.contains(print.box) == holds_all_print(box, ink.dots(), area, scale)
    }
    none => has_no_print(ink.dots(), area, scale)
  }

  add_marks(none, ink, area, area, scale)
}

// Widens `print` to the pale marks that are at least a gap inside the frame. The others are
// shading.
pub fn add_pale_print(print: Print, pale: Ink, frame: Rect, scale: Scale) -> Print {
  claim every box: Rect {
    box.contains(result.box)
      == (box.contains(print.box)
        and holds_inner_print(box, pale.dots(), frame, frame.grown(-scale.gap), scale))
  }

  add_marks(print, pale, frame, frame.grown(-scale.gap), scale) else panic("it began with print")
}

spec fn holds_found(box: Rect, found: Print?) -> Bool {
  if found is some(print) { box.contains(print.box) }
}

// Cuts `area` into marks, and adds those that are more than a speck and lie in `inner` to `known`.
fn add_marks(known: Print?, ink: Ink, area: Rect, inner: Rect, scale: Scale) -> Print? {
  claim every box: Rect {
    holds_found(box, result)
      == (holds_found(box, known) and holds_inner_print(box, ink.dots(), area, inner, scale))
  }

  spec dots = ink.dots()
  var found = known, pending = Deque<Rect>()
  pending.push_back(area)
  while pending.pop_front() is some(part) {
    invariant every part in pending.items() {
      area.contains(part) and is_cut_out(part, dots, area, scale)
    }

    // No cut goes through print, so each mark is in the box, or whole in a part that's still to do.
    invariant every mark: Rect {
      if area.contains(mark)
          and is_print(dots, mark, scale)
          and stays_in(inner, mark, dots, area, scale) {
        (found is some(print) and print.box.contains(mark))
          or pending.items().any(part => part.contains(mark))
      }
    }

    // The box keeps what was known, and is no larger than that and the marks need.
    invariant if known is some(before) { found is some(print) and print.box.contains(before.box) }
    invariant every box: Rect {
      if holds_found(box, known) and holds_inner_print(box, dots, area, inner, scale) {
        holds_found(box, found)
      }
    }

    // Nothing in this part could change the answer.
    if found is some(print) and print.has_large_mark and print.box.contains(part) { continue }

    if ink.count(part, limit: scale.speck) <= scale.speck {
      proof too_little_ink(dots, part, scale)
      continue
    }

    Runs { rows, columns } = ink.runs(part, scale.gap)
    proof cuts_miss_print(dots, part, scale, rows, columns)
    proof pieces_are_cut_out(dots, area, part, scale, rows, columns)
    if rows.size > 1 {
      all_columns = columns[0].hull(columns[columns.size - 1])
      push_ends_first(edit pending, rows.map(run => Rect { columns: all_columns, rows: run }))
    } else if columns.size > 1 {
      push_ends_first(edit pending, columns.map(run => Rect { columns: run, rows: rows[0] }))
    } else {
      proof uncut_ink_is_print(dots, part, scale, rows, columns)
      mark = Rect { columns: columns[0], rows: rows[0] }
      proof whole_mark(dots, area, inner, mark, scale)
      if inner.contains(mark) { found = with_mark(found, mark, scale) }
    }
  }

  found
}

// The outer parts widen the box the most, so that the inner ones can often be skipped.
fn push_ends_first(edit pending: Deque<Rect>, parts: [Rect]) {
  require parts.size >= 2
  claim every part in parts { pending.items().has(part) }
  claim every part in (old pending).items() { pending.items().has(part) }
  claim every part in pending.items() { parts.has(part) or (old pending).items().has(part) }

  for part in parts[1..parts.size - 1] { pending.push_back(part) }
  pending.push_front(parts[0])
  pending.push_front(parts[parts.size - 1])
}

fn with_mark(found: Print?, mark: Rect, scale: Scale) -> Print {
  // The box takes in the mark, and gives up nothing that it had.
  claim result.box.contains(mark)
  claim if found is some(print) { result.box.contains(print.box) }

  is_large = max(mark.width(), mark.height()) >= large_mark_gaps * scale.gap
  before = found else return Print { box: mark, has_large_mark: is_large }
  Print { box: before.box.hull(mark), has_large_mark: before.has_large_mark or is_large }
}
