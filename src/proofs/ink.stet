// Why the tiles hold the ink.
part of ink

spec fn tiles_across(width: Int) -> Int { (width + tile_width - 1) / tile_width }

// The word has the 64 pixels of row `y` from `left` on.
spec fn word_shows(word: u64, dots: Dots, left: Int, y: Int) -> Bool {
  opaque

  every k in 0..64 { has_bit(word, k) == dots.has(left + k, y) }
}

// A tile's rows below the image may hold anything.
spec fn tile_shows(tile: Tile, dots: Dots, height: Int, left: Int, top: Int) -> Bool {
  opaque

  every row in 0..min(tile_height, height - top) { word_shows(tile[row], dots, left, top + row) }
}

spec fn grid_shows(grid: [u32], tiles: [Tile], dots: Dots, height: Int) -> Bool {
  opaque

  across = tiles_across(dots.width)
  across > 0 and every place, number in grid {
    (left, top) = (place % across * tile_width, place / across * tile_height)
    number < tiles.size and tile_shows(tiles[number], dots, height, left, top)
  }
}

// An image's size, and its rows so far.
spec data Raster { pixels: List<u8>, width: Int, height: Int }

spec fn Raster.dots(self, shades: Shades) -> Dots {
  Dots { pixels: @pixels, width: @width, shades }
}

// The layer has the ink of the sheet's first `count` places.
spec fn Layer.shows(self, sheet: Raster, tiles: [Tile], count: Int) -> Bool {
  @grid.size == count and grid_shows(@grid, tiles, sheet.dots(@shades), sheet.height)
}

proof fn more_tiles_change_no_layer(layers: [Layer], sheet: Raster, tiles: [Tile], more: [Tile]) {
  require tiles.is_prefix_of(more)
  require every layer in layers { layer.shows(sheet, tiles, layer.grid.size) }
  claim every layer in layers { layer.shows(sheet, more, layer.grid.size) }
}

// A piece's tile is that of the whole image, `rows` further down.
proof fn tile_in_piece(
  tile: Tile,
  above: Dots,
  height: Int,
  rows: Size,
  piece: Image,
  left: Size,
  top: Size,
) {
  require above.width == piece.width, above.pixels.size == rows * piece.width
  require top + tile_height <= piece.height or rows + piece.height == height
  require tile_shows(tile, Dots { ..above, pixels: piece.pixels }, piece.height, left, top)
  claim tile_shows(tile, above.with_rows(piece.pixels), height, left, rows + top)
}

proof fn one_more_tile(
  grid: [u32],
  tiles: [Tile],
  number: u32,
  dots: Dots,
  height: Int,
  left: Int,
  top: Int,
) {
  require grid_shows(grid, tiles, dots, height)
  require 0 <= left < dots.width, left % tile_width == 0, top >= 0, top % tile_height == 0
  require grid.size == top / tile_height * tiles_across(dots.width) + left / tile_width
  require number < tiles.size, tile_shows(tiles[number], dots, height, left, top)
  claim grid_shows(grid + [number], tiles, dots, height)
}

proof fn more_rows_change_no_tile(
  grid: [u32],
  tiles: [Tile],
  dots: Dots,
  height: Int,
  rows: Int,
  piece: [u8],
) {
  require grid_shows(grid, tiles, dots, height), dots.pixels.size == rows * dots.width
  require rows % tile_height == 0, grid.size == rows / tile_height * tiles_across(dots.width)
  claim grid_shows(grid, tiles, dots.with_rows(piece), height)

  (more, across) = (dots.with_rows(piece), tiles_across(dots.width))
  prove every place, number in grid {
    tile_shows(
      tiles[number],
      more,
      height,
      place % across * tile_width,
      place / across * tile_height,
    )
  } by {
    (tile, left, top) = (tiles[number], place % across * tile_width, place / across * tile_height)
    prove place / across < rows / tile_height
    prove tile_shows(tile, dots, height, left, top)
  }
}
