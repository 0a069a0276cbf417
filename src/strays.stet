// Finds print that's stranded outside the frame. A frame is a rectangle, so to leave out a wedge or
// a dog-ear it leaves out some paper too, and a page number there would be lost. So would one in
// the columns of a skewed binding. Shadow is joined to the sheet's edge or runs along its fold, and
// such print does neither.
import ./cells { Cell, CellSet, Grid }
import ./fold { Region }
import ./geometry { Rect, Span }
import ./ink { Ink }
import ./marks { Scale }

pub fn has_stray_print(ink: Ink, region: Region, frame: Rect, scale: Scale) -> Bool {
  search = Search(ink, region, frame, scale)
  search.strays_among(search.cells_with(ink)).any(group => search.is_more_than_speck(ink, group))
}

pub fn has_faint_stray_print(
  ink: Ink,
  faint: Ink,
  region: Region,
  frame: Rect,
  scale: Scale,
) -> Bool {
  search = Search(ink, region, frame, scale)
  search.strays_among(search.cells_with_faint(ink, faint)).any(group => {
    group.any(cell => search.has_faint_print_outside(faint, cell))
      and search.is_more_than_speck(faint, group)
  })
}

// A search covers what a page has outside its frame, and the gutter, in cells that are a gap wide.
type Search { grid: Grid, region: Region, frame: Rect, speck: Size }

fn Search.new(ink: Ink, region: Region, frame: Rect, scale: Scale) -> Search {
  require region.area.contains(frame)

  Search { grid: Grid(ink.width, ink.height, scale.gap), region, frame, speck: scale.speck }
}

fn Search.gutter(self) -> Span? { @region.gutter(@grid.size) }

fn Search.cells_with(self, ink: Ink) -> CellSet {
  var cells = CellSet(@grid)
  for strip in @region.area.strips_around(@frame) { cells.add_inked(ink, strip) }
  if @gutter() is some(columns) {
    cells.add_inked(ink, Rect { ..@grid.sheet, columns }.overlap(@grid.sheet))
  }

  cells
}

// Grain would join any faint mark to a shadow, so faint pixels join only the cells that they fill.
// Ink joins any, or a thin binding would fall into pieces.
fn Search.cells_with_faint(self, ink: Ink, faint: Ink) -> CellSet {
  var cells = @cells_with(ink)
  @cells_with(faint).for_each(cell => {
    if not cells.has(cell) and @is_filled(faint, cell) { cells.add(cell) }
  })

  cells
}

fn Search.strays_among(self, take cells: CellSet) -> List<List<Cell>> {
  cells.groups_where(group => not @is_shadow(group))
}

// A binding's shadow may be broken, or stop short of the edges, so a long piece of it counts too.
fn Search.is_shadow(self, group: [Cell]) -> Bool {
  interior = @grid.sheet.grown(-@grid.size)
  if group.any(cell => not interior.contains(@grid.area(cell))) { return true }

  gutter = @gutter() else return false
  in_gutter = group.filter(cell => @grid.area(cell).columns.overlap(gutter).size() > 0)
  4 * Set.of(in_gutter.map(cell => cell.y)).size >= @grid.down
}

// The frame's edge or the fold may cut a mark into two parts that would each pass for a speck. So
// this follows a group's ink from cell to cell, all over the sheet.
fn Search.is_more_than_speck(self, ink: Ink, group: [Cell]) -> Bool {
  var to_visit = copy group, seen = Set.of(group), count = 0
  while to_visit.pop() is some(cell) {
    in_cell = @grid.count(ink, cell)
    if in_cell == 0 { continue }

    count += in_cell
    if count > @speck { return true }
    @grid.each_near(cell, 1, near => {
      if seen.add(near) { to_visit.push(near) }
    })
  }

  false
}

// The fold's own columns are outside both frames. The rest of the gutter may be inside one.
fn Search.has_faint_print_outside(self, faint: Ink, cell: Cell) -> Bool {
  area = @grid.area(cell)
  faint.count(area.overlap(@region.with_fold())) > faint.count(area.overlap(@frame))
    and @is_filled(faint, cell, @grain_near(faint, cell))
}

// Print fills over a quarter of a cell, beyond the `grain` pixels that the paper there would have.
fn Search.is_filled(self, faint: Ink, cell: Cell, grain: Int = 0) -> Bool {
  4 * (@grid.count(faint, cell) - grain) > @grid.size * @grid.size
}

// Grain thickens where a shadow fades, so it's measured in the emptiest whole cell that's near.
fn Search.grain_near(self, faint: Ink, cell: Cell) -> Int {
  var fewest = @grid.count(faint, cell)
  @grid.each_near(cell, 2, near => {
    if @grid.sheet.contains(@grid.area(near)) { fewest = min(fewest, @grid.count(faint, near)) }
  })

  fewest
}
