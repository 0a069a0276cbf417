// Finds print that's stranded outside the frame. A frame is a rectangle, so to leave out a wedge or
// a dog-ear it leaves out some paper too, and a page number there would be lost. So would one in
// the columns of a skewed binding. Shadow is joined to the sheet's edge or runs along its fold, and
// such print does neither.
import ./geometry { Rect, Span }
import ./ink { Gap, Ink }
import ./marks { Scale }

// Square cells of `size` pixels that cover the sheet, row by row, and which of them have ink
// outside the frame.
type Cells { sheet: Rect, size: Gap, across: Int, down: Int, is_inked: List<Bool> }

fn Cells.new(width: Int, height: Int, size: Gap) -> Cells {
  (sheet, across, down) = (Rect(0, 0, width, height), width.ceil_div(size), height.ceil_div(size))
  Cells { sheet, size, across, down, is_inked: List.filled(across * down, false) }
}

fn Cells.area(self, x: Int, y: Int) -> Rect { Rect(x * @size, y * @size, @size, @size) }

fn Cells.count(self, ink: Ink, x: Int, y: Int) -> Int { ink.count(@area(x, y).overlap(@sheet)) }

fn Cells.add(edit self, ink: Ink, strip: Rect) {
  for y in 0..@down {
    band = Rect { ..strip, rows: strip.rows.overlap(@area(0, y).rows) }
    if band.height() <= 0 { continue }

    // No clean stretch inside a run is as wide as a cell, so each cell that it meets has ink.
    for run in ink.runs(band, @size).columns {
      (first, end) = (run.start / @size, run.end.ceil_div(@size))
      @is_inked[y * @across + first..y * @across + end].fill(true)
    }
  }
}

// Empties the group of inked cells that touch each other and include `first`, and returns their
// places.
fn Cells.remove_group(edit self, first: Int) -> List<(Int, Int)> {
  var group: List<(Int, Int)> = [(first % @across, first / @across)], visited = 0
  @is_inked[first] = false
  while visited < group.size {
    (x, y) = group[visited]
    visited += 1
    for near_y in max(y - 1, 0)..min(y + 2, @down) {
      for near_x in max(x - 1, 0)..min(x + 2, @across) {
        if replace(edit @is_inked[near_y * @across + near_x], false) {
          group.push((near_x, near_y))
        }
      }
    }
  }

  group
}

// A binding's shadow may be broken, or stop short of the edges, so a long piece of it counts too.
fn Cells.is_shadow(self, group: [(Int, Int)], gutter: Span?) -> Bool {
  interior = @sheet.grown(-@size)
  if group.any(((x, y)) => not interior.contains(@area(x, y))) { return true }

  columns = gutter else return false
  in_gutter = group.filter(((x, y)) => @area(x, y).columns.overlap(columns).size() > 0)
  4 * Set.of(in_gutter.map(((_, y)) => y)).size >= @down
}

// The frame's edge or the fold may cut a mark into two parts that would each pass for a speck. So
// this follows a group's ink from cell to cell, all over the sheet.
fn Cells.is_more_than_speck(self, ink: Ink, take group: List<(Int, Int)>, speck: Size) -> Bool {
  var seen = Set.of(group), count = 0
  while group.pop() is some((x, y)) {
    in_cell = @count(ink, x, y)
    if in_cell == 0 { continue }

    count += in_cell
    if count > speck { return true }
    for near_y in max(y - 1, 0)..min(y + 2, @down) {
      for near_x in max(x - 1, 0)..min(x + 2, @across) {
        if seen.add((near_x, near_y)) { group.push((near_x, near_y)) }
      }
    }
  }

  false
}

fn cells_outside(ink: Ink, page: Rect, frame: Rect, gutter: Span?, gap: Gap) -> Cells {
  require page.contains(frame)

  var cells = Cells(ink.width, ink.height, gap)
  for strip in page.strips_around(frame) { cells.add(ink, strip) }
  if gutter is some(columns) {
    cells.add(ink, Rect { ..cells.sheet, columns }.overlap(cells.sheet))
  }

  cells
}

// Empties the cells, and returns the groups that aren't shadow.
fn Cells.remove_strays(edit self, gutter: Span?) -> List<List<(Int, Int)>> {
  var strays = List<List<(Int, Int)>>()
  for cell in 0..@is_inked.size {
    if not @is_inked[cell] { continue }
    group = @remove_group(cell)
    if not @is_shadow(group, gutter) { strays.push(group) }
  }

  strays
}

// `gutter` is the columns within a gap of the fold, if the page is half of a double one.
pub fn has_stray_print(ink: Ink, page: Rect, frame: Rect, gutter: Span?, scale: Scale) -> Bool {
  var cells = cells_outside(ink, page, frame, gutter, scale.gap)
  strays = cells.remove_strays(gutter)
  strays.any(group => cells.is_more_than_speck(ink, group, scale.speck))
}

// Print fills over a quarter of a cell, beyond the `grain` pixels that the paper there would have.
fn Cells.is_filled(self, faint: Ink, x: Int, y: Int, grain: Int = 0) -> Bool {
  4 * (@count(faint, x, y) - grain) > @size * @size
}

// Grain thickens where a shadow fades, so it's measured in the emptiest cell that's near.
fn Cells.grain_near(self, faint: Ink, x: Int, y: Int) -> Int {
  var fewest = @count(faint, x, y)
  for near_y in y - 2..=y + 2 {
    for near_x in x - 2..=x + 2 {
      if @sheet.contains(@area(near_x, near_y)) {
        fewest = min(fewest, @count(faint, near_x, near_y))
      }
    }
  }

  fewest
}

// Grain would join any faint mark to a shadow, so faint pixels join only the cells that they fill.
// Ink joins any, or a thin binding would fall into pieces.
pub fn has_faint_stray_print(
  ink: Ink,
  faint: Ink,
  page: Rect,
  frame: Rect,
  gutter: Span?,
  scale: Scale,
) -> Bool {
  var cells = cells_outside(ink, page, frame, gutter, scale.gap)
  for cell, is_faint in cells_outside(faint, page, frame, gutter, scale.gap).is_inked {
    if is_faint and not cells.is_inked[cell] {
      cells.is_inked[cell] = cells.is_filled(faint, cell % cells.across, cell / cells.across)
    }
  }

  // The fold's own columns are outside both frames. The rest of the gutter may be inside one.
  to_fold = Rect { ..page, columns: page.columns.hull(gutter?.grown(-scale.gap) else page.columns) }
  strays = cells.remove_strays(gutter)
  strays.any(group => {
    has_print_outside = group.any(((x, y)) => {
      area = cells.area(x, y)
      faint.count(area.overlap(to_fold)) > faint.count(area.overlap(frame))
        and cells.is_filled(faint, x, y, cells.grain_near(faint, x, y))
    })

    has_print_outside and cells.is_more_than_speck(faint, group, scale.speck)
  })
}
