// Why the tiles hold the dark pixels.
part of ink

spec fn tiles_across(width: Int) -> Int { (width + tile_width - 1) / tile_width }

// The word has the 64 pixels of row `y` from `left` on.
spec fn word_shows(word: u64, dots: Dots, left: Int, y: Int) -> Bool {
  opaque

  every k in 0..64 { has_bit(word, k) == dots.has(left + k, y) }
}

// A tile's rows below the image may hold anything.
spec fn tile_shows(tile: Tile, dots: Dots, height: Int, left: Int, top: Int) -> Bool {
  opaque

  every row in 0..min(tile_height, height - top) { word_shows(tile[row], dots, left, top + row) }
}

spec fn grid_shows(grid: [u32], tiles: [Tile], dots: Dots, height: Int) -> Bool {
  opaque

  across = tiles_across(dots.width)
  across > 0 and every place, number in grid {
    (left, top) = (place % across * tile_width, place / across * tile_height)
    number < tiles.size and tile_shows(tiles[number], dots, height, left, top)
  }
}

proof fn one_more_tile(
  grid: [u32],
  tiles: [Tile],
  number: u32,
  more: [Tile],
  dots: Dots,
  height: Int,
  left: Int,
  top: Int,
) {
  require grid_shows(grid, tiles, dots, height), tiles.is_prefix_of(more)
  require 0 <= left < dots.width, left % tile_width == 0, top >= 0, top % tile_height == 0
  require grid.size == top / tile_height * tiles_across(dots.width) + left / tile_width
  require number < more.size, tile_shows(more[number], dots, height, left, top)
  claim grid_shows(grid + [number], more, dots, height)
}

proof fn more_rows_change_no_tile(
  grid: [u32],
  tiles: [Tile],
  dots: Dots,
  height: Int,
  rows: Int,
  piece: [u8],
) {
  require grid_shows(grid, tiles, dots, height), dots.pixels.size == rows * dots.width
  require rows % tile_height == 0, grid.size == rows / tile_height * tiles_across(dots.width)
  claim grid_shows(grid, tiles, dots.with_rows(piece), height)

  (more, across) = (dots.with_rows(piece), tiles_across(dots.width))
  prove every place, number in grid {
    tile_shows(
      tiles[number],
      more,
      height,
      place % across * tile_width,
      place / across * tile_height,
    )
  } by {
    (tile, left, top) = (tiles[number], place % across * tile_width, place / across * tile_height)
    prove place / across < rows / tile_height
    prove tile_shows(tile, dots, height, left, top)
  }
}
