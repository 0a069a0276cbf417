// Cuts a sheet into square cells, so that ink can be followed from one to the next.
import ./geometry { Rect }
import ./ink { Gap, Ink }

// A cell's column and row in its grid.
pub data Cell { x: Int, y: Int }

// The cells are `size` pixels wide. The last column and row may reach past the sheet.
pub type Grid {
  pub readonly sheet: Rect,
  pub readonly size: Gap,
  pub readonly across: Int,
  pub readonly down: Int,
}

pub fn Grid.new(width: Int, height: Int, size: Gap) -> Grid {
  (across, down) = (width.ceil_div(size), height.ceil_div(size))
  Grid { sheet: Rect(0, 0, width, height), size, across, down }
}

pub fn Grid.area(self, cell: Cell) -> Rect { Rect(cell.x * @size, cell.y * @size, @size, @size) }

pub fn Grid.count(self, ink: Ink, cell: Cell) -> Int { ink.count(@area(cell).overlap(@sheet)) }

// Calls `f` with `cell` and with every other that's within `reach` of it, diagonally too.
pub inline fn Grid.each_near(self, cell: Cell, reach: Int, f: fn(Cell)) {
  for y in max(cell.y - reach, 0)..min(cell.y + reach + 1, @down) {
    for x in max(cell.x - reach, 0)..min(cell.x + reach + 1, @across) { f(Cell { x, y }) }
  }
}

fn Grid.index_of(self, cell: Cell) -> Int { cell.y * @across + cell.x }

fn Grid.cell_at(self, index: Int) -> Cell { Cell { x: index % @across, y: index / @across } }

// Some of a grid's cells.
pub type CellSet { grid: Grid, is_member: List<Bool> }

pub fn CellSet.new(grid: Grid) -> CellSet {
  CellSet { grid, is_member: List.filled(grid.across * grid.down, false) }
}

pub fn CellSet.has(self, cell: Cell) -> Bool { @is_member[@grid.index_of(cell)] }

pub fn CellSet.add(edit self, cell: Cell) { @is_member[@grid.index_of(cell)] = true }

// Adds the cells that have ink inside `area`.
pub fn CellSet.add_inked(edit self, ink: Ink, area: Rect) {
  size = @grid.size
  for y in 0..@grid.down {
    band = Rect { ..area, rows: area.rows.overlap(@grid.area(Cell { x: 0, y }).rows) }
    if band.height() <= 0 { continue }

    // No clean stretch inside a run is as wide as a cell, so each cell that it meets has ink.
    for run in ink.runs(band, size).columns {
      (first, end) = (Cell { x: run.start / size, y }, Cell { x: run.end.ceil_div(size), y })
      @is_member[@grid.index_of(first)..@grid.index_of(end)].fill(true)
    }
  }
}

pub inline fn CellSet.for_each(self, f: fn(Cell)) {
  for index, is_member in @is_member {
    if is_member { f(@grid.cell_at(index)) }
  }
}

// Returns the groups of cells that touch each other, and that `is_wanted` picks.
pub fn CellSet.groups_where(take self, is_wanted: fn([Cell]) -> Bool) -> List<List<Cell>> {
  var groups = List<List<Cell>>(), is_ungrouped = take @is_member
  for index in 0..is_ungrouped.size {
    if not is_ungrouped[index] { continue }

    group = remove_group(edit is_ungrouped, @grid, @grid.cell_at(index))
    if is_wanted(group) { groups.push(group) }
  }

  groups
}

fn remove_group(edit is_ungrouped: [Bool], grid: Grid, first: Cell) -> List<Cell> {
  var group: List<Cell> = [first], visited = 0
  is_ungrouped[grid.index_of(first)] = false
  while visited < group.size {
    cell = group[visited]
    visited += 1
    grid.each_near(cell, 1, near => {
      if replace(edit is_ungrouped[grid.index_of(near)], false) { group.push(near) }
    })
  }

  group
}
