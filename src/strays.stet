// Finds print that's stranded outside the frame. A frame is a rectangle, so to leave out a wedge or
// a dog-ear it leaves out some paper too, and a page number there would be lost. So would one in
// the columns of a skewed binding. Shadow is joined to the sheet's edge or runs along its fold, and
// such print does neither.
import ./cells { Cell, CellSet, Grid }
import ./geometry { Rect, Span }
import ./ink { Ink }
import ./marks { Scale }

// Returns the cells with ink that's in the page and outside its frame, or is in the gutter.
fn cells_to_search(grid: Grid, ink: Ink, page: Rect, frame: Rect, gutter: Span?) -> CellSet {
  require page.contains(frame)

  var cells = CellSet(grid)
  for strip in page.strips_around(frame) { cells.add_inked(ink, strip) }
  if gutter is some(columns) {
    cells.add_inked(ink, Rect { ..grid.sheet, columns }.overlap(grid.sheet))
  }

  cells
}

// A binding's shadow may be broken, or stop short of the edges, so a long piece of it counts too.
fn is_shadow(grid: Grid, group: [Cell], gutter: Span?) -> Bool {
  interior = grid.sheet.grown(-grid.size)
  if group.any(cell => not interior.contains(grid.area(cell))) { return true }

  columns = gutter else return false
  in_gutter = group.filter(cell => grid.area(cell).columns.overlap(columns).size() > 0)
  4 * Set.of(in_gutter.map(cell => cell.y)).size >= grid.down
}

// The frame's edge or the fold may cut a mark into two parts that would each pass for a speck. So
// this follows a group's ink from cell to cell, all over the sheet.
fn is_more_than_speck(grid: Grid, ink: Ink, group: [Cell], speck: Size) -> Bool {
  var to_visit = copy group, seen = Set.of(group), count = 0
  while to_visit.pop() is some(cell) {
    in_cell = grid.count(ink, cell)
    if in_cell == 0 { continue }

    count += in_cell
    if count > speck { return true }
    grid.each_near(cell, 1, near => {
      if seen.add(near) { to_visit.push(near) }
    })
  }

  false
}

// `gutter` is the columns within a gap of the fold, if the page is half of a double one.
pub fn has_stray_print(ink: Ink, page: Rect, frame: Rect, gutter: Span?, scale: Scale) -> Bool {
  grid = Grid(ink.width, ink.height, scale.gap)
  cells = cells_to_search(grid, ink, page, frame, gutter)
  strays = cells.groups_where(group => not is_shadow(grid, group, gutter))
  strays.any(group => is_more_than_speck(grid, ink, group, scale.speck))
}

// Print fills over a quarter of a cell, beyond the `grain` pixels that the paper there would have.
fn is_filled(grid: Grid, faint: Ink, cell: Cell, grain: Int = 0) -> Bool {
  4 * (grid.count(faint, cell) - grain) > grid.size * grid.size
}

// Grain thickens where a shadow fades, so it's measured in the emptiest whole cell that's near.
fn grain_near(grid: Grid, faint: Ink, cell: Cell) -> Int {
  var fewest = grid.count(faint, cell)
  grid.each_near(cell, 2, near => {
    if grid.sheet.contains(grid.area(near)) { fewest = min(fewest, grid.count(faint, near)) }
  })

  fewest
}

// Grain would join any faint mark to a shadow, so faint pixels join only the cells that they fill.
// Ink joins any, or a thin binding would fall into pieces.
pub fn has_faint_stray_print(
  ink: Ink,
  faint: Ink,
  page: Rect,
  frame: Rect,
  gutter: Span?,
  scale: Scale,
) -> Bool {
  grid = Grid(ink.width, ink.height, scale.gap)
  var cells = cells_to_search(grid, ink, page, frame, gutter)
  cells_to_search(grid, faint, page, frame, gutter).for_each(cell => {
    if not cells.has(cell) and is_filled(grid, faint, cell) { cells.add(cell) }
  })

  // The fold's own columns are outside both frames. The rest of the gutter may be inside one.
  to_fold = Rect { ..page, columns: page.columns.hull(gutter?.grown(-scale.gap) else page.columns) }
  strays = cells.groups_where(group => not is_shadow(grid, group, gutter))
  strays.any(group => {
    has_print_outside = group.any(cell => {
      area = grid.area(cell)
      faint.count(area.overlap(to_fold)) > faint.count(area.overlap(frame))
        and is_filled(grid, faint, cell, grain_near(grid, faint, cell))
    })

    has_print_outside and is_more_than_speck(grid, faint, group, scale.speck)
  })
}
