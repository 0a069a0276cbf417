// Makes the files of small scans, out of plain blocks on plain paper.
import /src/canvas { Canvas }
import /src/geometry { Rect }
import /src/pgm { Side }

pub const dark: u8 = 35

pub data Block { area: Rect, shade: u8 }

pub fn Block.new(left: Int, top: Int, width: Int, height: Int, shade: u8 = dark) -> Block {
  Block { area: Rect(left, top, width, height), shade }
}

// `border` is the depth of a black shadow on all four sides.
pub data Paper { width: Side, height: Side, shade: u8, white: u8 = 127, border: Int = 0 }

pub fn Paper.new(width: Side, height: Side, shade: u8 = 120) -> Paper {
  Paper { width, height, shade }
}

// A later block covers an earlier one.
pub fn Paper.scan(self, blocks: [Block]) -> List<u8> {
  var sheet = Canvas(@width, @height)
  sheet.pixels.fill(@shade)
  if @border > 0 { sheet.surround(sheet.image().bounds().grown(-@border)) }
  for block in blocks { sheet.paint(block.area, block.shade) }
  sheet.file(@white)
}

// On these a gap is 4 pixels, and a speck has up to 2.
pub const single = Paper(40, 60)
pub const double = Paper(80, 60)

pub const paragraph = Block(10, 10, 20, 30)
pub const right_paragraph = Block(50, 10, 20, 30)
pub const short_paragraph = Block(10, 10, 20, 8)
pub const low_line = Block(10, 40, 20, 4)

// Each is more than a speck, and too small to be surely print.
pub const page_number = Block(18, 40, 3, 4)
pub const smudge = Block(18, 40, 4, 4)

pub fn not_a_scan() -> List<u8> { concat(["not a scan"]) }
