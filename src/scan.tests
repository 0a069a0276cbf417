import random
import system { FakeDisk }
import tasks

with Fs, Disk, FileInfo, FileControl = FakeDisk.new()

// These are larger than a piece. The wide one's pieces are as low as they can be.
fn large_file(width: Int = 500, height: Int = 600) -> List<u8> {
  var rng = random.new(width)
  row = rng.bytes(width + 1)
  concat(["P5 {width} {height} 255\n", List.filled(height, row).join([])[..width * height]])
}

fn opened(bytes: [u8]) -> Scan? {
  Fs.files["scan"] = bytes
  Scan.open("scan")
}

fn pixels_in(scan: Scan, rows: Span) -> List<u8> {
  var pixels = List<u8>(), pieces = scan.pieces(rows)
  while pieces.advance() {
    expect pixels.size % (scan.header.width * tile_height) == 0
    pixels.extend(pieces.image().pixels)
  }

  pixels
}

fn copy_of(scan: Scan) -> List<u8> {
  saving.save("copy", (edit out) => scan.copy_to(edit out))
  io.read("copy")
}

test "the pieces add up to the file, whether it's open or loaded" {
  (width, height) = each((500, 600), (9000, 35))
  file = large_file(width, height)
  pixels = file[file.size - width * height..]
  scan = if each(true, false) { opened(file) else panic("it's sound") } else { Scan.of(file) }
  expect copy_of(scan) == file
  expect pixels_in(scan, Span { start: 0, end: height }) == pixels
  expect pixels_in(scan, Span { start: 3, end: height - 1 })
    == pixels[3 * width..pixels.size - width]

  var rows = List<u8>()
  scan.each_row([1, height - 1], row => rows.extend(row))
  expect rows == concat([pixels[width..2 * width], pixels[pixels.size - width..]])
}

test "a damaged or missing file isn't opened, nor one with a long header" {
  file = large_file()
  expect Scan.open("missing") is none
  expect opened(file[..file.size - 1]) is none
  expect opened(concat([file, "x"])) fails :extra_bytes
  expect opened(concat(["P6", file[2..]])) fails :not_pgm
  expect opened(concat(["P5#{"-".repeat(2000)}\n", file[2..]])) is none
}

test "each way of reading notices a file that has changed or can't be read" {
  scan = opened(large_file()) else panic("it's sound")
  _ = tasks.sleep(1s)  // A change is told by the file's time, and a test's clock stands still.
  match each(0..3) {
    0 => io.open_to_write("scan").write_at(5000, "changed")
    1 => io.open_to_write("scan").resize(5000)
    else => Disk.read_at.answer_next(:failed(:other))
  }

  match each(0..3) {
    0 => expect copy_of(scan) fails Disturbed {}
    1 => expect pixels_in(scan, Span { start: 0, end: 1 }) fails Disturbed {}
    else => expect scan.each_row([0], _ => {}) fails Disturbed {}
  }
}

test "a file is read through ahead of time only if it's slow to answer" {
  file = large_file()
  scan = opened(file) else panic("it's sound")
  (wait, pieces) = each((1us, 0), (100us, file.size.ceil_div(piece_bytes)))
  start = Clock.monotonic()
  Clock.monotonic.answer_next(start)
  Clock.monotonic.answer_next(start + wait)
  scan.bring_into_cache()
  expect Disk.read_at.calls.size == 1 + pieces
}
