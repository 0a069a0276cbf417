// Reads a scan a piece at a time. A piece stays in the processor's cache, so reading a large file
// twice that way is about as quick as holding all of it.
import io
import system { Disk }
import ./geometry { Span }
import ./pgm { Header, Image, is_pgm }
import ./tiles { tile_height }

const piece_bytes = 64 * 1024

type Source = loaded(bytes: List<u8>) | open(file: io.File, when_opened: io.Stat)

pub type Scan { pub readonly header: Header, source: Source }

// The file changed or couldn't be read, so nothing that came from it can be trusted. A scan that
// was loaded whole never fails with this.
pub data Disturbed {}

pub fn Scan.of(take bytes: List<u8>) -> Scan {
  claim if succeeds { is_pgm(bytes, result.header) }

  Scan { header: pgm.check_file(bytes, bytes.size), source: :loaded(bytes) }
}

// Returns none unless it's a sound file that's worth reading in pieces. Loading any other says
// what's wrong with it.
pub fn Scan.open(path: Path) -> Scan? {
  claim never uses files except [files.read]
  claim every contents: List<u8> {
    if result is some(scan)
        and io.holds(path.display(), contents)
        and contents.size == scan.header.file_size() {
      is_pgm(contents, scan.header)
    }
  }

  {
    file = io.open(path)
    stat = file.stat()
    if stat.kind != :file or stat.size <= piece_bytes { return none }

    var start = [u8(0); 1024]
    size = file.read_at(0, edit start)
    Scan { header: pgm.check_file(start[..size], stat.size), source: :open(file, stat) }
  } catch _ {
    none
  }
}

// Calls `f` with `size` bytes of the file from `at` on, which it may read into `buffer`.
fn Scan.read<E>(self, at: Size, size: Size, edit buffer: List<u8>, f: fn([u8]) fails E) {
  match @source {
    :loaded(bytes) => f(bytes[at..at + size])
    :open(file, _) => {
      buffer.grow_to(size, 0)

      // `file.read_at` would take an uncached piece through another thread, and a buffer there.
      if Disk.read_at(file.handle, at, edit buffer[..size]) != :ok(size) { fail Disturbed {} }
      f(buffer[..size])
    }
  }
}

fn Scan.fail_if_changed(self) {
  :open(file, when_opened) = @source else return
  now = file.stat() catch _ { fail Disturbed {} }
  if now != when_opened { fail Disturbed {} }
}

// A byte comes from the system's file cache in about a microsecond, and from a disk in tens.
const slowest_cached_read = 20us

// Scattered rows are slow to get from a disk, and keep the system from reading ahead. So a file
// that doesn't seem to be cached is first read through in order. A wrong guess costs only time.
pub fn Scan.bring_into_cache(self) {
  if @source is :loaded(_) { return }

  var buffer: List<u8> = [0]
  start = Clock.monotonic()
  @read(@header.file_size() - 1, 1, edit buffer, _ => {})
  if Clock.monotonic() - start > slowest_cached_read {
    @copy_to(_ => {})
  }
}

// Calls `f` with the pixels of each of `rows`.
pub fn Scan.each_row<E>(self, rows: [Int], f: fn([u8]) fails E) {
  var buffer = List<u8>()
  for y in rows {
    @read(@header.size + y * @header.width, @header.width, edit buffer, f)
  }

  @fail_if_changed()
}

// Calls `f` with each piece of `rows`. All but the last are whole tiles high.
pub fn Scan.each_piece<E>(self, rows: Span, f: fn(Image) fails E) {
  (width, white) = (@header.width, @header.white)
  most_rows = max(piece_bytes / (width * tile_height), 1) * tile_height
  var buffer = List<u8>()
  for top in rows.start..rows.end by most_rows {
    height = min(rows.end - top, most_rows)
    @read(@header.size + top * width, height * width, edit buffer, pixels => {
      f(Image { width, height, white, pixels })
    })
  }

  @fail_if_changed()
}

// Passes `add` all of the file's bytes, in order.
pub fn Scan.copy_to<E>(self, add: fn([u8]) fails E) {
  size = @header.file_size()
  var buffer = List<u8>()
  for at in 0..size by piece_bytes { @read(at, min(size - at, piece_bytes), edit buffer, add) }
  @fail_if_changed()
}
