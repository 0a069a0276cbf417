// Finds print that's stranded outside the frame. A frame is a rectangle, so to leave out a wedge or
// a dog-ear it leaves out some paper too, and a page number there would be lost. Shadow is joined
// to the page's edge, and such print isn't.
import ./geometry { Rect, Span }
import ./ink { Gap, Ink }
import ./marks { Scale }

// Square cells of `size` pixels that cover the page, row by row, and which of them have ink outside
// the frame.
type Cells { page: Rect, size: Gap, across: Int, down: Int, is_inked: List<Bool> }

fn Cells.new(page: Rect, size: Gap) -> Cells {
  across = page.width().ceil_div(size)
  down = page.height().ceil_div(size)
  Cells { page, size, across, down, is_inked: List.filled(across * down, false) }
}

fn Cells.area(self, x: Int, y: Int) -> Rect {
  Rect(@page.columns.start + x * @size, @page.rows.start + y * @size, @size, @size)
}

fn Cells.add(edit self, ink: Ink, strip: Rect) {
  left = @page.columns.start
  for y in 0..@down {
    band = Rect { ..strip, rows: strip.rows.overlap(@area(0, y).rows) }
    if band.height() <= 0 { continue }

    // No clean stretch inside a run is as wide as a cell, so each cell that it meets has ink.
    for run in ink.runs(band, @size).columns {
      (first, end) = ((run.start - left) / @size, (run.end - left).ceil_div(@size))
      @is_inked[y * @across + first..y * @across + end].fill(true)
    }
  }
}

// Empties the group of inked cells that touch each other and include `first`, and returns their
// places.
fn Cells.remove_group(edit self, first: Int) -> List<(Int, Int)> {
  var group: List<(Int, Int)> = [(first % @across, first / @across)], visited = 0
  @is_inked[first] = false
  while visited < group.size {
    (x, y) = group[visited]
    visited += 1
    for near_y in max(y - 1, 0)..min(y + 2, @down) {
      for near_x in max(x - 1, 0)..min(x + 2, @across) {
        if replace(edit @is_inked[near_y * @across + near_x], false) {
          group.push((near_x, near_y))
        }
      }
    }
  }

  group
}

// The frame's edge may cut a mark into two parts that would each pass for a speck. So this follows
// a group's ink from cell to cell, inside the frame too.
fn Cells.is_more_than_speck(self, ink: Ink, take group: List<(Int, Int)>, speck: Size) -> Bool {
  var seen = Set.of(group), count = 0
  while group.pop() is some((x, y)) {
    in_cell = ink.count(@area(x, y).overlap(@page))
    if in_cell == 0 { continue }

    count += in_cell
    if count > speck { return true }
    for near_y in max(y - 1, 0)..min(y + 2, @down) {
      for near_x in max(x - 1, 0)..min(x + 2, @across) {
        if seen.add((near_x, near_y)) { group.push((near_x, near_y)) }
      }
    }
  }

  false
}

fn strips_around(frame: Rect, page: Rect) -> [Rect; 4] {
  [
    Rect { ..page, rows: Span { start: page.rows.start, end: frame.rows.start } },
    Rect { ..page, rows: Span { start: frame.rows.end, end: page.rows.end } },
    Rect { ..frame, columns: Span { start: page.columns.start, end: frame.columns.start } },
    Rect { ..frame, columns: Span { start: frame.columns.end, end: page.columns.end } },
  ]
}

pub fn has_stray_print(ink: Ink, page: Rect, frame: Rect, scale: Scale) -> Bool {
  require page.contains(frame)

  var cells = Cells(page, scale.gap)
  for strip in strips_around(frame, page) { cells.add(ink, strip) }

  interior = page.grown(-scale.gap)
  for cell in 0..cells.is_inked.size {
    if not cells.is_inked[cell] { continue }
    group = cells.remove_group(cell)
    if group.any(((x, y)) => not interior.contains(cells.area(x, y))) { continue }
    if cells.is_more_than_speck(ink, group, scale.speck) { return true }
  }

  false
}
