// Finds print that's stranded outside the frame. A frame is a rectangle, so to leave out a wedge or
// a dog-ear it leaves out some paper too, and a page number there would be lost. Shadow is joined
// to the page's edge, and such print isn't.
import ./geometry { Rect, Span }
import ./ink { Ink }
import ./marks { Gap, Scale }

// The ink outside the frame, in square cells of `size` pixels that cover the page, row by row.
type Cells { page: Rect, size: Gap, across: Int, down: Int, counts: List<Int> }

fn Cells.new(page: Rect, size: Gap) -> Cells {
  across = page.width().ceil_div(size)
  down = page.height().ceil_div(size)
  Cells { page, size, across, down, counts: List.filled(across * down, 0) }
}

fn Cells.area(self, x: Int, y: Int) -> Rect {
  Rect(@page.columns.start + x * @size, @page.rows.start + y * @size, @size, @size)
}

fn Cells.add(edit self, ink: Ink, strip: Rect) {
  for y in 0..@down {
    band = Rect { ..strip, rows: strip.rows.overlap(@area(0, y).rows) }
    if band.height() <= 0 { continue }

    offset = band.columns.start - @page.columns.start
    for at, count in ink.profile(band).columns {
      if count > 0 { @counts[y * @across + (offset + at) / @size] += count }
    }
  }
}

// A group of inked cells that touch each other.
data Group { count: Int, reaches_edge: Bool }

// Empties the cells of the group that has the cell `first`.
fn Cells.remove_group(edit self, first: Int) -> Group {
  interior = @page.grown(-@size)
  var group = Group { count: replace(edit @counts[first], 0), reaches_edge: false }
  var pending: List<Int> = [first]
  while pending.pop() is some(cell) {
    (x, y) = (cell % @across, cell / @across)
    if not interior.contains(@area(x, y)) { group.reaches_edge = true }

    for near_y in max(y - 1, 0)..min(y + 2, @down) {
      for near_x in max(x - 1, 0)..min(x + 2, @across) {
        near = near_y * @across + near_x
        if @counts[near] == 0 { continue }
        group.count += replace(edit @counts[near], 0)
        pending.push(near)
      }
    }
  }

  group
}

fn strips_around(frame: Rect, page: Rect) -> [Rect; 4] {
  [
    Rect { ..page, rows: Span { start: page.rows.start, end: frame.rows.start } },
    Rect { ..page, rows: Span { start: frame.rows.end, end: page.rows.end } },
    Rect { ..frame, columns: Span { start: page.columns.start, end: frame.columns.start } },
    Rect { ..frame, columns: Span { start: frame.columns.end, end: page.columns.end } },
  ]
}

pub fn has_stray_print(ink: Ink, page: Rect, frame: Rect, scale: Scale) -> Bool {
  require page.contains(frame)

  var cells = Cells(page, scale.gap)
  for strip in strips_around(frame, page) { cells.add(ink, strip) }

  for cell in 0..cells.counts.size {
    if cells.counts[cell] == 0 { continue }
    group = cells.remove_group(cell)
    if not group.reaches_edge and group.count > scale.speck { return true }
  }

  false
}
