// Counts dark pixels along rows and columns. Every judgment about a sheet starts from these counts.
//
// A sheet is looked over many times, so its pixels are compared with the level just once, and
// what's kept is a bit for each. The bits are in tiles, and the tiles of bare paper take no room.
import masks
import ./geometry { Rect, Span }
import ./pgm { Image, Side }

const tile_width = 64
pub const tile_height = 16

// A word for each row, whose lowest bit is the leftmost pixel.
type Tile = [u64; tile_height]

// The numbers of the two tiles that many places share.
const clean: u32 = 0
const solid: u32 = 1

// Tiles are kept in small blocks of one size, so that any sheet can reuse another's memory.
const block_size = 32

// An image's ink is the pixels that are darker than `level`. `grid` has the number of the tile at
// each place, row by row.
pub type Ink { width: Side, height: Side, level: u8, grid: List<u32>, blocks: List<List<Tile>> }

// The ink in each row of an area from the top, and in each of its columns from the left.
pub data Profile { rows: List<Int>, columns: List<Int> }

// Returns the ink of an image whose rows are yet to be added.
pub fn Ink.new(width: Side, height: Side, level: u8) -> Ink {
  shared_tiles: List<Tile> = [[0; tile_height], [~u64(0); tile_height]]
  var ink = Ink { width, height, level, grid: [], blocks: [shared_tiles] }
  ink.grid.reserve(width.ceil_div(tile_width) * height.ceil_div(tile_height))
  ink
}

inline fn Ink.tile(self, number: u32) -> read Tile {
  @blocks[number / block_size][number % block_size]
}

// Returns the tile's number.
inline fn Ink.store(edit self, tile: Tile) -> u32 {
  if @blocks[@blocks.size - 1].size == block_size {
    @blocks.push([])
    @blocks[@blocks.size - 1].reserve(block_size)
  }

  last = @blocks.size - 1
  @blocks[last].push(tile)
  u32(last * block_size + @blocks[last].size - 1)
}

fn Ink.across(self) -> Int { @width.ceil_div(tile_width) }

// Returns a bit for each of the 64 lines from `first` on that's in `span`, which has some of them.
inline fn bits_in(span: Span, first: Int) -> u64 {
  (~u64(0) <<% max(span.start - first, 0)) & (~u64(0) >> max(first + 64 - span.end, 0))
}

inline fn dark_bits(pixels: [u8], at: Size, level: u8) -> u64 {
  if at + tile_width <= pixels.size { return masks.bitmask_x64(k => pixels[at + k] < level) }

  var bits: u64 = 0
  for k, pixel in pixels[at..] { bits |= u64(pixel < level) << k }
  bits
}

// Adds the image's next rows. All but the last of the pieces have to be whole tiles high.
pub simd fn Ink.add(edit self, piece: Image) {
  require piece.width == @width

  (pixels, width, level) = (piece.pixels, piece.width, @level)
  var tile: Tile = [0; tile_height]
  for top in 0..piece.height by tile_height {
    height = min(piece.height - top, tile_height)
    for left in 0..width by tile_width {
      on_sheet = bits_in(Span { start: 0, end: width }, left)
      var in_any: u64 = 0, in_all = ~u64(0)
      for y in 0..height {
        bits = dark_bits(pixels, (top + y) * width + left, level) & on_sheet
        tile[y] = bits
        in_any |= bits
        in_all &= bits
      }

      if in_any == 0 {
        @grid.push(clean)
      } else if in_all == ~u64(0) {
        @grid.push(solid)
      } else {
        number = @store(tile)
        @grid.push(number)
      }
    }
  }
}

// Returns the places of the tiles that `span` meets, if they're `size` apart.
inline fn places(span: Span, size: Int) -> Span {
  Span { start: span.start / size, end: span.end.ceil_div(size) }
}

// Columns are tallied in bytes, which are full after this many tiles.
const tiles_per_tally = 255 / tile_height

pub simd fn Ink.profile(self, area: Rect) -> Profile {
  require Rect(0, 0, @width, @height).contains(area), area.width() >= 0, area.height() >= 0

  var rows = List.filled(area.height(), 0), columns = List.filled(area.width(), 0)
  if rows.is_empty() or columns.is_empty() { return Profile { rows, columns } }

  (across, down) = (places(area.columns, tile_width), places(area.rows, tile_height))
  stride = @across()
  for first in down.start..down.end by tiles_per_tally {
    for x in across.start..across.end {
      left = x * tile_width
      wanted = bits_in(area.columns, left)
      var tallies = [u64(0); 8]
      for y in first..min(first + tiles_per_tally, down.end) {
        number = @grid[y * stride + x]
        if number == clean { continue }
        tile = @tile(number)
        top = y * tile_height
        for row in max(top, area.rows.start)..min(top + tile_height, area.rows.end) {
          bits = tile[row - top] & wanted
          rows[row - area.rows.start] += bits.count_ones()
          for k in 0..8 { tallies[k] +%= (bits >> k) & 0x0101_0101_0101_0101 }
        }
      }

      for column in max(left, area.columns.start)..min(left + tile_width, area.columns.end) {
        k = column - left
        columns[column - area.columns.start] += Int((tallies[k % 8] >> (k / 8 * 8)) & 255)
      }
    }
  }

  Profile { rows, columns }
}

// Returns the ink in `area`. Once that's known to be more than `limit`, it may stop counting.
pub simd fn Ink.count(self, area: Rect, limit: Int = Int.max_value()) -> Int {
  require Rect(0, 0, @width, @height).contains(area)

  if area.width() <= 0 or area.height() <= 0 { return 0 }
  (across, down) = (places(area.columns, tile_width), places(area.rows, tile_height))
  var count = 0
  for y in down.start..down.end {
    top = y * tile_height
    rows = Span { start: 0, end: tile_height }.overlap(Span {
      start: area.rows.start - top,
      end: area.rows.end - top,
    })

    for at, number in @grid[y * @across()..][across.start..across.end] {
      if number == clean { continue }
      wanted = bits_in(area.columns, (across.start + at) * tile_width)
      for bits in @tile(number)[rows.start..rows.end] { count += (bits & wanted).count_ones() }
      if count > limit { return count }
    }
  }

  count
}

// The stretches of an area's rows that have any ink, and those of its columns.
pub data Runs { rows: List<Span>, columns: List<Span> }

// Adds the lines from `first` on whose bits are set.
inline fn add_lines(edit runs: List<Span>, first: Int, bits: u64, gap: Int) {
  var starts = bits & ~(bits <<% 1), lasts = bits & ~(bits >> 1)
  while starts != 0 {
    (start, end) = (first + masks.first_set_bit(starts), first + masks.first_set_bit(lasts) + 1)
    if runs.last() is some(last) and start - last.end < gap {
      runs[runs.size - 1].end = end
    } else {
      runs.push(Span { start, end })
    }

    (starts, lasts) = (masks.clear_first_set_bit(starts), masks.clear_first_set_bit(lasts))
  }
}

// Joins the stretches that are less than `gap` apart. This is far quicker than a profile, since it
// only asks whether each count is zero.
pub simd fn Ink.runs(self, area: Rect, gap: Int) -> Runs {
  require Rect(0, 0, @width, @height).contains(area)

  var runs = Runs { rows: [], columns: [] }
  if area.width() <= 0 or area.height() <= 0 { return runs }
  (across, down) = (places(area.columns, tile_width), places(area.rows, tile_height))
  var in_columns = List.filled(across.size(), u64(0))
  for y in down.start..down.end {
    top = y * tile_height
    wanted_rows = bits_in(area.rows, top)
    var is_wanted: Tile = [0; tile_height], in_rows: Tile = [0; tile_height]
    for k in 0..tile_height { is_wanted[k] = 0 -% ((wanted_rows >> k) & 1) }
    for at, number in @grid[y * @across()..][across.start..across.end] {
      if number == clean { continue }
      wanted = bits_in(area.columns, (across.start + at) * tile_width)
      tile = @tile(number)
      var in_any: u64 = 0
      for k in 0..tile_height {
        bits = tile[k] & is_wanted[k] & wanted
        in_rows[k] |= bits
        in_any |= bits
      }

      in_columns[at] |= in_any
    }

    add_lines(edit runs.rows, top, masks.bitmask_x16(k => in_rows[k] != 0), gap)
  }

  for at, bits in in_columns {
    add_lines(edit runs.columns, (across.start + at) * tile_width, bits, gap)
  }

  runs
}
