// Counts dark pixels along rows and columns. Every judgment about a sheet starts from these counts.
//
// A sheet is looked over many times, so its pixels are compared with the level just once, and
// what's kept is a bit for each. The bits are in tiles, and the tiles of bare paper take no room.
part proofs/ink, proofs/counts, proofs/profile, proofs/runs

import masks
import ./dots {
  Dots, Lines, box_splits_across, box_splits_down, clean_box, clean_column, clean_row, row_splits,
}
import ./geometry { Rect, Span }
import ./pgm { Image, Side }
import ./shades { Shades }
import ./tiles { Tile, Tiles, clean, solid, tile_height, tile_width }

// An image's ink is the pixels that have one of `shades`, so it can be white on a gray cover.
// `grid` has the number of the tile at each place, row by row.
pub type Ink {
  pub readonly width: Side,
  pub readonly height: Side,
  pub readonly shades: Shades,
  grid: List<u32>,
  tiles: Frozen<Tiles>,
  pub readonly pixels: ProofOnly<List<u8>>,
}
  claim @pixels.size == @height * @width
  claim @grid.size == (@height + tile_height - 1) / tile_height * tiles_across(@width)
  // A bit is set if its pixel is ink, and only then.
  claim grid_shows(
    @grid,
    @tiles.all,
    Dots { pixels: @pixels, width: @width, shades: @shades },
    @height,
  )

pub spec fn Ink.dots(self) -> Dots { Dots { pixels: @pixels, width: @width, shades: @shades } }

// The ink in each row of an area from the top, and in each of its columns from the left.
pub data Profile { rows: List<Int>, columns: List<Int> }

data Layer { shades: Shades, grid: List<u32> }

// Sorts an image's pixels into several kinds of ink, as its rows are added. They share their tiles,
// since many are the same in each.
pub type Inks {
  pub readonly width: Side,
  pub readonly height: Side,
  rows_added: Size,
  layers: List<Layer>,
  tiles: Tiles,
  pub readonly pixels: ProofOnly<List<u8>>,
}
  claim @pixels.size == @rows_added * @width and @rows_added <= @height
  claim every layer in @layers {
    layer.shows(
      Raster { pixels: @pixels, width: @width, height: @height },
      @tiles.all,
      (@rows_added + tile_height - 1) / tile_height * tiles_across(@width),
    )
  }
  claim @rows_added % tile_height == 0 or @rows_added == @height

pub spec fn Inks.kinds(self) -> List<Shades> { @layers.map(layer => layer.shades) }

pub fn Inks.new(width: Side, height: Side, kinds: [Shades]) -> Inks {
  claim result.kinds() == kinds and result.pixels.is_empty() and result.width == width

  layers = kinds.map(shades => {
    var grid = List<u32>()
    grid.reserve(width.ceil_div(tile_width) * height.ceil_div(tile_height))
    Layer { shades, grid }
  })

  Inks { width, height, rows_added: 0, layers, tiles: Tiles(), pixels: proof_only([]) }
}

// Returns the ink of each kind.
pub fn Inks.finish(take self) -> List<Ink> {
  require @rows_added == @height
  claim result.size == (old self).kinds().size
  claim every at, ink in result {
    ink.dots() == Dots { pixels: old @pixels, width: old @width, shades: (old self).kinds()[at] }
  }

  Inks { width, height, layers, tiles, pixels, .. } = take self
  shared_tiles = Frozen.of(tiles)
  var inks = List<Ink>()
  for layer in take layers {
    inks.push(Ink {
      width,
      height,
      shades: layer.shades,
      grid: layer.grid,
      tiles: shared_tiles,
      pixels,
    })
  }

  inks
}

fn Ink.across(self) -> Int { @width.ceil_div(tile_width) }

// Returns a bit for each of the 64 lines from `first` on that's in `span`, which has some of them.
inline fn bits_in(span: Span, first: Int) -> u64 {
  claim mask_shows(result, span, first)

  (~u64(0) <<% max(span.start - first, 0)) & (~u64(0) >> max(first + 64 - span.end, 0))
}

inline fn ink_bits(pixels: [u8], at: Size, is_ink: fn(u8) -> Bool) -> u64 {
  claim every k in 0..64 {
    has_bit(result, k) == (at + k < pixels.size and is_ink(pixels[at + k]))
  }

  if at + tile_width <= pixels.size { return masks.bitmask_x64(k => is_ink(pixels[at + k])) }

  var bits: u64 = 0
  for k, pixel in pixels[at..] { bits |= u64(is_ink(pixel)) << k }
  bits
}

// Returns the number of the tile that has the piece's ink from `left` and `top` on.
inline fn add_tile(
  edit tiles: Tiles,
  piece: Image,
  left: Size,
  top: Size,
  is_ink: fn(u8) -> Bool,
) -> u32 {
  claim (old tiles.all).is_prefix_of(tiles.all) and result < tiles.all.size
  claim every y in 0..min(piece.height - top, tile_height) {
    every k in 0..64 {
      has_bit(tiles.all[result][y], k)
        == (left + k < piece.width and is_ink(piece.pixels[(top + y) * piece.width + left + k]))
    }
  }

  (pixels, width) = (piece.pixels, piece.width)
  on_sheet = bits_in(Span { start: 0, end: width }, left)
  var tile: Tile = [0; tile_height], in_any: u64 = 0, in_all = ~u64(0)
  for y in 0..min(piece.height - top, tile_height) {
    invariant every row in 0..y {
      every k in 0..64 {
        has_bit(tile[row], k)
          == (left + k < width and is_ink(pixels[(top + row) * width + left + k]))
      }
    }

    invariant every row in 0..y {
      (in_any != 0 or tile[row] == 0) and (in_all != ~u64(0) or tile[row] == ~u64(0))
    }

    bits = ink_bits(pixels, (top + y) * width + left, is_ink) & on_sheet
    tile[y] = bits
    in_any |= bits
    in_all &= bits
  }

  if in_any == 0 { clean } else if in_all == ~u64(0) { solid } else { tiles.store(tile) }
}

// This chooses the comparison once for a tile, and not for each of its rows.
inline fn add_tile_of(
  edit tiles: Tiles,
  piece: Image,
  left: Size,
  top: Size,
  shades: Shades,
) -> u32 {
  claim (old tiles.all).is_prefix_of(tiles.all) and result < tiles.all.size
  claim tile_shows(
    tiles.all[result],
    Dots { pixels: piece.pixels, width: piece.width, shades },
    piece.height,
    left,
    top,
  )

  match shades {
    :darker_than(level) => add_tile(edit tiles, piece, left, top, pixel => pixel < level)
    :lighter_than(level) => add_tile(edit tiles, piece, left, top, pixel => pixel > level)
  }
}

// Adds the image's next rows. All but the last of the pieces have to be whole tiles high.
pub simd fn Inks.add(edit self, piece: Image) {
  require piece.width == @width, @rows_added + piece.height <= @height
  require piece.height % tile_height == 0 or @rows_added + piece.height == @height
  claim @pixels == old @pixels + piece.pixels
  claim @kinds() == (old self).kinds() and @width == old @width

  spec sheet = Raster { pixels: @pixels + piece.pixels, width: @width, height: @height }
  spec (across, kinds) = (tiles_across(@width), @kinds())
  prove every layer in @layers {
    layer.shows(sheet, @tiles.all, @rows_added / tile_height * across)
  } by {
    more_rows_change_no_tile(
      layer.grid,
      @tiles.all,
      Dots { pixels: @pixels, width: @width, shades: layer.shades },
      @height,
      @rows_added,
      piece.pixels,
    )
  }

  for top in 0..piece.height by tile_height {
    invariant every layer in @layers {
      layer.shows(sheet, @tiles.all, (@rows_added + top) / tile_height * across)
    }

    for left in 0..piece.width by tile_width {
      spec place = (@rows_added + top) / tile_height * across + left / tile_width

      invariant @kinds() == kinds
      invariant every layer in @layers { layer.shows(sheet, @tiles.all, place) }

      for at in 0..@layers.size {
        // The layers before this one have their tile for this place.
        invariant every k, layer in @layers { layer.shows(sheet, @tiles.all, place + Int(k < at)) }

        spec tiles = @tiles.all
        number = add_tile_of(edit @tiles, piece, left, top, @layers[at].shades)
        proof more_tiles_change_no_layer(@layers, sheet, tiles, @tiles.all)
        proof tile_in_piece(
          @tiles.all[number],
          Dots { pixels: @pixels, width: @width, shades: @layers[at].shades },
          @height,
          @rows_added,
          piece,
          left,
          top,
        )
        proof one_more_tile(
          @layers[at].grid,
          @tiles.all,
          number,
          sheet.dots(@layers[at].shades),
          @height,
          left,
          @rows_added + top,
        )
        @layers[at].grid.push(number)
      }
    }
  }

  @rows_added += piece.height
  @pixels = proof_only(sheet.pixels)
}

// Returns the places of the tiles that `span` meets, if they're `size` apart.
inline fn places(span: Span, size: Int) -> Span {
  Span { start: span.start / size, end: span.end.ceil_div(size) }
}

// Columns are tallied in bytes, which are full after this many tiles.
const tiles_per_tally = 255 / tile_height

// Each of 64 columns has a byte. Column `k` is in word `k % 8`, so that one add counts eight.
type Tallies = [u64; 8]

inline fn tally(edit tallies: Tallies, bits: u64) {
  proved require every k in 0..64 { tallied(tallies, k) < 255 }
  claim every k in 0..64 {
    tallied(tallies, k) == tallied(old tallies, k) + Int(has_bit(bits, k))
  }

  spec before = tallies
  for k in 0..8 { tallies[k] +%= (bits >> k) & 0x0101_0101_0101_0101 }

  prove every k in 0..64 {
    tallied(tallies, k) == tallied(before, k) + Int(has_bit(bits, k))
  } by {
    one_tally(before, tallies, bits, k)
  }
}

pub simd fn Ink.profile(self, area: Rect) -> Profile {
  require Rect(0, 0, @width, @height).contains(area), area.width() >= 0, area.height() >= 0
  claim result.rows.size == area.height() and result.columns.size == area.width()
  claim every at, count in result.rows {
    count == @dots().in_row(area.rows.start + at, area.columns.start, area.columns.end)
  }

  claim every at, count in result.columns {
    count == @dots().in_column(area.columns.start + at, area.rows.start, area.rows.end)
  }

  var rows = List.filled(area.height(), 0), columns = List.filled(area.width(), 0)
  if rows.is_empty() or columns.is_empty() { return Profile { rows, columns } }

  (across, down) = (places(area.columns, tile_width), places(area.rows, tile_height))
  stride = @across()
  spec dots = @dots()
  for first in down.start..down.end by tiles_per_tally {
    spec band = band_at(area, first)

    invariant columns_reach(columns, dots, area, band, area.columns.start)

    for x in across.start..across.end {
      invariant rows_reach(rows, dots, area, band, x * tile_width, band.start)
      invariant columns_reach(columns, dots, area, band, x * tile_width)

      left = x * tile_width
      wanted = bits_in(area.columns, left)
      var tallies: Tallies = [0; 8]
      for y in first..min(first + tiles_per_tally, down.end) {
        invariant rows_reach(rows, dots, area, band, left, clamped(area.rows, y * tile_height))
        invariant tallies_reach(
          tallies,
          dots,
          area,
          left,
          band.start,
          clamped(area.rows, y * tile_height),
        )

        number = @grid[y * stride + x]
        proof tile_at(self, x, y)
        if number == clean {
          proof past_clean_tile(rows, tallies, self, area, band, x, y)
          continue
        }

        tile = @tiles.get(number)
        top = y * tile_height
        for row in max(top, area.rows.start)..min(top + tile_height, area.rows.end) {
          // The band's rows above this one are counted across the tile, and tallied.
          invariant rows_reach(rows, dots, area, band, left, row)
          invariant tallies_reach(tallies, dots, area, left, band.start, row)

          bits = tile[row - top] & wanted
          proof ones_in_word(tile[row - top], wanted, dots, area.columns, left, row)
          proof row_counted(rows, dots, area, band, left, row)
          rows[row - area.rows.start] += bits.count_ones()

          spec before = tallies
          tally(edit tallies, bits)
          proof row_tallied(
            before,
            tallies,
            tile[row - top],
            wanted,
            dots,
            area,
            left,
            band.start,
            row,
          )
        }
      }

      for column in max(left, area.columns.start)..min(left + tile_width, area.columns.end) {
        invariant columns_reach(columns, dots, area, band, column)

        k = column - left
        count = Int((tallies[k % 8] >> (k / 8 * 8)) & 255)
        prove count == tallied(tallies, k)
        proof column_counted(columns, dots, area, band, column)
        columns[column - area.columns.start] += count
      }
    }
  }

  Profile { rows, columns }
}

// Returns the ink in `area`. Once that's known to be more than `limit`, it may stop counting.
pub simd fn Ink.count(self, area: Rect, limit: Int = Int.max_value()) -> Int {
  require Rect(0, 0, @width, @height).contains(area)
  claim result == @dots().total(area) or limit < result <= @dots().total(area)

  if area.width() <= 0 or area.height() <= 0 { return 0 }
  (across, down) = (places(area.columns, tile_width), places(area.rows, tile_height))
  spec (dots, start, end) = (@dots(), area.columns.start, area.columns.end)
  var count = 0
  for y in down.start..down.end {
    invariant count == dots.in_box(start, end, area.rows.start, clamped(area.rows, y * tile_height))

    top = y * tile_height
    rows = Span { start: 0, end: tile_height }.overlap(Span {
      start: area.rows.start - top,
      end: area.rows.end - top,
    })

    for at, number in @grid[y * @across()..][across.start..across.end] {
      invariant count == ink_before(dots, area, across.start + at, y)

      spec x = across.start + at
      proof count_step(self, area, x, y)
      if number == clean { continue }

      wanted = bits_in(area.columns, (across.start + at) * tile_width)
      tile = @tiles.get(number)
      proof tile_at(self, x, y)
      proof ones_in_tile(
        tile,
        wanted,
        dots,
        @height,
        area.columns,
        x * tile_width,
        top,
        rows.start,
        rows.end,
      )
      count += tile[rows.start..rows.end].sum(word => (word & wanted).count_ones())
      if count > limit { return count }
    }

    proof box_splits_down(dots, start, end, area.rows.start, top + rows.start, top + rows.end)
  }

  count
}

pub type Gap = Int where 1 <= it < 1 << 31

// The stretches of an area's rows that have any ink, and those of its columns.
pub data Runs { rows: List<Span>, columns: List<Span> }

// Adds the lines from `first` on whose bits are set. There's a bit for each of `count` lines.
inline fn add_lines(
  edit runs: List<Span>,
  first: Int,
  bits: u64,
  gap: Gap,
  lines: ProofOnly<Lines>,
  count: ProofOnly<Int>,
) {
  proved require 0 <= count <= 64, lines.have_runs_before(first, runs, gap)
  proved require every k in 0..64 { has_bit(bits, k) == (k < count and lines.has_ink(first + k)) }
  claim lines.have_runs_before(first + count, runs, gap)

  var starts = bits & ~(bits <<% 1), lasts = bits & ~(bits >> 1)
  spec var done = 0
  while starts != 0 {
    // The stretches before bit `done` are in the runs, and the others are still to come.
    invariant lines.have_runs_before(first + done, runs, gap)
    invariant 0 <= done <= count and edges_from(starts, lasts, bits, done)

    proof next_stretch(starts, lasts, bits, done)
    (start, end) = (first + masks.first_set_bit(starts), first + masks.first_set_bit(lasts) + 1)

    spec before = runs
    if runs.last() is some(last) and start - last.end < gap {
      runs[runs.size - 1].end = end
      proof longer_run(lines, first + done, before, gap, Span { start, end })
    } else {
      runs.push(Span { start, end })
      proof one_more_run(lines, first + done, before, gap, Span { start, end })
    }

    spec done = end - first
    (starts, lasts) = (masks.clear_first_set_bit(starts), masks.clear_first_set_bit(lasts))
  }

  proof no_more_stretches(lasts, bits, done)
}

// Joins the stretches that are less than `gap` apart. This is far quicker than a profile, since it
// only asks whether each count is zero.
pub simd fn Ink.runs(self, area: Rect, gap: Gap) -> Runs {
  require Rect(0, 0, @width, @height).contains(area)
  spec rows = Lines { dots: @dots(), area, axis: :rows }
  spec columns = Lines { dots: @dots(), area, axis: :columns }
  claim rows.have_runs(result.rows, gap) and columns.have_runs(result.columns, gap)

  var runs = Runs { rows: [], columns: [] }
  if area.width() <= 0 or area.height() <= 0 { return runs }
  (across, down) = (places(area.columns, tile_width), places(area.rows, tile_height))
  var in_columns = List.filled(across.size(), u64(0))
  spec dots = @dots()
  for y in down.start..down.end {
    // The rows above are in runs, and each column's bit says whether it has ink there.
    invariant rows.have_runs_before(y * tile_height, runs.rows, gap)
    invariant every at, word in in_columns {
      columns_seen(
        word,
        dots,
        area,
        (across.start + at) * tile_width,
        area.rows.start,
        clamped(area.rows, y * tile_height),
      )
    }

    top = y * tile_height
    wanted_rows = bits_in(area.rows, top)
    var is_wanted: Tile = [0; tile_height], in_rows: Tile = [0; tile_height]
    for k in 0..tile_height { is_wanted[k] = 0 -% ((wanted_rows >> k) & 1) }

    spec (start, end) = (clamped(area.rows, top), clamped(area.rows, top + tile_height))
    for at, number in @grid[y * @across()..][across.start..across.end] {
      spec x = across.start + at

      // Each of these rows has been seen as far as this tile.
      invariant every k in 0..tile_height {
        row_seen(in_rows[k], dots, area, top + k, x * tile_width)
      }

      spec left = x * tile_width
      prove number == @number_at(x, y)
      proof tile_at(self, x, y)
      if number == clean {
        proof nothing_seen(in_rows, in_columns[at], self, area, x, y)
        continue
      }

      wanted = bits_in(area.columns, (across.start + at) * tile_width)
      tile = @tiles.get(number)
      var in_any: u64 = 0
      for k in 0..tile_height {
        bits = tile[k] & is_wanted[k] & wanted
        prove if area.rows.start <= top + k < area.rows.end {
          word_shows(tile[k], dots, left, top + k) and bits == tile[k] & wanted
        } else {
          bits == 0
        }

        proof word_seen(in_rows[k], in_any, tile[k], wanted, bits, dots, area, left, start, top + k)
        in_rows[k] |= bits
        in_any |= bits
      }

      proof columns_join(in_columns[at], in_any, dots, area, left, area.rows.start, start, end)
      in_columns[at] |= in_any
    }

    inked_rows = masks.bitmask_x16(k => in_rows[k] != 0)
    prove every k in 0..tile_height { (in_rows[k] != 0) == rows.has_ink(top + k) }
    add_lines(edit runs.rows, top, inked_rows, gap, proof_only(rows), proof_only(tile_height))
  }

  proof past_the_end(rows, down.end * tile_height, runs.rows, gap)
  for at, bits in in_columns {
    left = (across.start + at) * tile_width
    prove columns_seen(bits, dots, area, left, area.rows.start, area.rows.end)
    add_lines(edit runs.columns, left, bits, gap, proof_only(columns), proof_only(tile_width))
  }

  runs
}
