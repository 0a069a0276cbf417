// Binary PGM files: "P5", the width, the height and the value of white as text, and then a byte for
// each pixel, row by row.
part proofs/pgm

import ./geometry { Rect }

pub table Problem | message: Str {
  not_pgm         | "it isn't a binary PGM (P5) file"
  bad_header      | "its header is damaged"
  deep            | "it has more than 8 bits to a pixel"
  cut_short       | "it's cut short"
  extra_bytes     | "there are more bytes after its pixels"
}

// Netpbm's own programs hold a side in a 32-bit integer.
pub type Side = Int where 1 <= it < 1 << 31

pub data Header { width: Side, height: Side, white: u8, size: Size }

pub fn Header.bounds(self) -> Rect { Rect(0, 0, @width, @height) }

// Where row `y` starts in the file.
pub fn Header.offset(self, y: Int) -> Int { @size + y * @width }

pub fn Header.file_size(self) -> Int { @size + @width * @height }

// The pixels are borrowed from the file's bytes.
pub data Image { width: Side, height: Side, white: u8, pixels: [u8] }
  where pixels.size == width * height

pub fn Image.bounds(self) -> Rect { Rect(0, 0, @width, @height) }

// Where the white space and comments from `at` on end.
spec fn blanks_end(file: [u8], at: Int, is_in_comment: Bool) -> Int {
  require at >= 0
  decreases file.size - at
  claim result >= at

  byte = file.get(at) else return at
  if byte == '#' or (is_in_comment and byte is not '\n' | '\r') {
    return blanks_end(file, at + 1, true)
  }

  if byte.is_space() { blanks_end(file, at + 1, false) } else { at }
}

spec fn digits_end(file: [u8], at: Int) -> Int {
  require at >= 0
  decreases file.size - at
  claim result >= at

  if file.get(at) is some(byte) and byte.is_digit() { digits_end(file, at + 1) } else { at }
}

spec fn number_end(file: [u8], at: Int) -> Int {
  require at >= 0

  digits_end(file, blanks_end(file, at, false))
}

// From `at` on there are blanks, then this number, and then something else.
spec fn has_number(file: [u8], at: Int, number: Int) -> Bool {
  require at >= 0

  (start, end) = (blanks_end(file, at, false), number_end(file, at))
  at < start and end < file.size and file[start..end].parse_digits(10) == number
}

pub spec fn has_header(file: [u8], header: Header) -> Bool {
  opaque

  after_width = number_end(file, 2)
  after_height = number_end(file, after_width)
  after_white = number_end(file, after_height)
  file.starts_with("P5")
    and has_number(file, 2, header.width)
    and has_number(file, after_width, header.height)
    and has_number(file, after_height, header.white)
    and header.white > 0
    and file[after_white].is_space()
    and header.size == after_white + 1
}

// The file is this header and then a byte for each pixel.
pub spec fn is_pgm(file: [u8], header: Header) -> Bool {
  has_header(file, header) and file.size == header.size + header.width * header.height
}

// Returns the first position from `start` on that isn't in white space or a comment.
fn skip_blanks(bytes: [u8], start: Size) -> Size {
  claim if start <= bytes.size { result == blanks_end(bytes, start, false) }

  var is_in_comment = false
  for at in start..bytes.size {
    byte = bytes[at]
    is_in_comment = byte == '#' or (is_in_comment and byte is not '\n' | '\r')
    if not is_in_comment and not byte.is_space() { return at }
  }

  bytes.size
}

// Reads the blanks and the number at `at`, and leaves `at` on the byte that follows them.
fn read_number(bytes: [u8], edit at: Size) -> Side {
  proved require at <= bytes.size
  claim if succeeds { at < bytes.size }
  claim if succeeds {
    has_number(bytes, old at, result) and at == number_end(bytes, old at)
  }

  claim every number: Side {
    if has_number(bytes, old at, number) { succeeds }
  }

  start = skip_blanks(bytes, at)
  var end = start
  while end < bytes.size and bytes[end].is_digit() { end += 1 }

  if end >= bytes.size { fail Problem.cut_short }
  if start == at { fail Problem.bad_header }

  at = end
  number = bytes[start..end].parse_digits(10) else fail Problem.bad_header
  Side.of(number) else fail Problem.bad_header
}

// Reads the header from the start of a file. It fails with `cut_short` if it needs more bytes.
pub fn read_header(bytes: [u8]) -> Header {
  claim never panics
  claim if succeeds { result.size <= bytes.size and has_header(bytes, result) }
  claim every header: Header {
    if has_header(bytes, header) { succeeds and result == header }
  }

  if not bytes.starts_with("P5") { fail Problem.not_pgm }
  var at: Size = 2
  width = read_number(bytes, edit at)
  height = read_number(bytes, edit at)
  white = u8.of(read_number(bytes, edit at)) else fail Problem.deep

  // Just one blank ends the header, since a pixel may look like another.
  if not bytes[at].is_space() { fail Problem.bad_header }
  Header { width, height, white, size: at + 1 }
}

// Returns the header of a sound file, given its first bytes and its size.
pub fn check_file(start: [u8], size: Int) -> Header {
  claim never panics
  claim if succeeds { result.size + result.width * result.height == size }
  claim every file: List<u8> {
    if succeeds and start.is_prefix_of(file) and file.size == size { is_pgm(file, result) }
  }

  // No sound file is refused.
  claim every header: Header {
    if is_pgm(start, header) and start.size == size { succeeds }
  }

  header = read_header(start)
  prove every file: List<u8> {
    if start.is_prefix_of(file) { has_header(file, header) }
  } by {
    more_bytes_change_no_header(start, file, header)
  }

  if size < header.file_size() { fail Problem.cut_short }

  // They could be a second sheet, which would be lost without a word.
  if size > header.file_size() { fail Problem.extra_bytes }
  header
}
