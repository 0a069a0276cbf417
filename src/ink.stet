// Counts dark pixels along rows and columns. Every judgment about a sheet starts from these counts.
import masks
import ./geometry { Rect }
import ./pgm { Image }

// An image's ink is the pixels that are darker than `level`.
pub data Ink { image: Image, level: u8 }

// The ink in each row of an area from the top, and in each of its columns from the left.
pub data Profile { rows: List<Int>, columns: List<Int> }

const lanes = 32

// Columns are tallied in bytes, so that 32 fit in a vector. A byte is full after this many rows.
const band_height = 255

// Adds one to `tallies` under each dark pixel, and returns how many of the first `width` are dark.
// To save a scalar loop, `pixels` may go on past `width` to the end of a vector.
inline fn tally_row(pixels: [u8], width: Size, level: u8, edit tallies: [u8]) -> Int {
  require width <= pixels.size <= tallies.size

  var count = 0, at: Size = 0, dark: u32 = 0
  while at + lanes <= pixels.size {
    dark = masks.bitmask_x32(k => pixels[at + k] < level)
    for k in 0..lanes { tallies[at + k] +%= u8(pixels[at + k] < level) }
    count += dark.count_ones()
    at += lanes
  }

  if at > width { return count - (dark >> (width % lanes)).count_ones() }

  for x in at..width {
    tallies[x] +%= u8(pixels[x] < level)
    count += Int(pixels[x] < level)
  }

  count
}

pub simd fn Ink.profile(self, area: Rect) -> Profile {
  require @image.bounds().contains(area), area.width() >= 0, area.height() >= 0

  pixels = @image.pixels
  width = area.width()
  var rows = List.filled(area.height(), 0), columns = List.filled(width, 0)
  var tallies = List.filled(width.round_up(lanes), u8(0))
  for band in 0..rows.size by band_height {
    for y in band..min(band + band_height, rows.size) {
      start = (area.rows.start + y) * @image.width + area.columns.start
      row = pixels[start..min(start + tallies.size, pixels.size)]
      rows[y] = tally_row(row, width, @level, edit tallies)
    }

    for x in 0..width { columns[x] += tallies[x] }
    tallies.fill(0)
  }

  Profile { rows, columns }
}
