// Binary PGM files: "P5", the width, the height and the value of white as text, and then a byte for
// each pixel, row by row.
import ./geometry { Rect }

pub table Problem | message: Str {
  not_pgm         | "it isn't a binary PGM (P5) file"
  bad_header      | "its header is damaged"
  deep            | "it has more than 8 bits to a pixel"
  cut_short       | "it's cut short"
  extra_bytes     | "there are more bytes after its pixels"
}

// Netpbm's own programs hold a side in a 32-bit integer.
pub type Side = Int where 1 <= it < 1 << 31

pub data Header { width: Side, height: Side, white: u8, size: Size }

pub fn Header.bounds(self) -> Rect { Rect(0, 0, @width, @height) }

// The pixels are borrowed from the file's bytes.
pub data Image { width: Side, height: Side, white: u8, pixels: [u8] }
  where pixels.size == width * height

pub fn Image.bounds(self) -> Rect { Rect(0, 0, @width, @height) }

// Returns the first position from `start` on that isn't in white space or a comment.
fn skip_blanks(bytes: [u8], start: Size) -> Size {
  var is_in_comment = false
  for at in start..bytes.size {
    byte = bytes[at]
    is_in_comment = byte == '#' or (is_in_comment and byte is not '\n' | '\r')
    if not is_in_comment and not byte.is_space() { return at }
  }

  bytes.size
}

// Reads the blanks and the number at `at`, and leaves `at` on the byte that follows them.
fn read_number(bytes: [u8], edit at: Size) -> Side {
  claim if succeeds { at < bytes.size }

  start = skip_blanks(bytes, at)
  var end = start
  while end < bytes.size and bytes[end].is_digit() { end += 1 }
  if end >= bytes.size { fail Problem.cut_short }
  if start == at { fail Problem.bad_header }

  at = end
  number = bytes[start..end].parse_digits(10) else fail Problem.bad_header
  Side.of(number) else fail Problem.bad_header
}

// Reads the header from the start of a file. It fails with `cut_short` if it needs more bytes.
pub fn read_header(bytes: [u8]) -> Header {
  claim if succeeds { result.size <= bytes.size }

  if not bytes.starts_with("P5") { fail Problem.not_pgm }
  var at: Size = 2
  width = read_number(bytes, edit at)
  height = read_number(bytes, edit at)
  white = u8.of(read_number(bytes, edit at)) else fail Problem.deep

  // Just one blank ends the header, since a pixel may look like another.
  if not bytes[at].is_space() { fail Problem.bad_header }
  Header { width, height, white, size: at + 1 }
}

pub fn decode(bytes: [u8]) -> Image {
  claim never panics

  // The pixels are the last bytes of the file, unchanged.
  claim if succeeds { result.pixels == bytes[bytes.size - result.pixels.size..] }

  header = read_header(bytes)
  pixels = bytes[header.size..]
  if pixels.size < header.width * header.height { fail Problem.cut_short }

  // They could be a second sheet, which would be lost without a word.
  if pixels.size > header.width * header.height { fail Problem.extra_bytes }
  Image { width: header.width, height: header.height, white: header.white, pixels }
}
