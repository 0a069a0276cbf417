// Reads a scan a piece at a time. A piece stays in the processor's cache, so reading a large file
// twice that way is about as quick as holding all of it.
import io
import system { Disk }
import ./geometry { Span }
import ./pgm { Header, Image, is_pgm }
import ./saving { Output }
import ./tiles { tile_height }

const piece_bytes = 64 * 1024

type Source = loaded(bytes: List<u8>) | open(file: io.File, when_opened: io.Stat)

pub type Scan { pub readonly header: Header, source: Source }

// The file changed or couldn't be read, so nothing that came from it can be trusted. A scan that
// was loaded whole never fails with this.
pub data Disturbed {}

// Whether the file's bytes are `contents`, going by all that has been read of it. A proof can't
// know that a file stays as it is, so this is the condition of each claim about what comes from a
// scan.
pub spec fn Scan.holds(self, contents: [u8]) -> Bool {
  contents.size == @header.size + @header.width * @header.height and match @source {
    :loaded(bytes) => bytes == contents
    :open(file, _) => every Disk.read_at(handle, at, into) returned answer {
      handle != file.handle or answer != :ok(into.size) or appears_at(contents, into, at)
    }
  }
}

pub fn Scan.of(take bytes: List<u8>) -> Scan {
  claim if succeeds { is_pgm(bytes, result.header) and result.holds(bytes) }

  Scan { header: pgm.check_file(bytes, bytes.size), source: :loaded(bytes) }
}

// Opens a sound file that's worth reading in pieces. It fails if a large file's start shows that it
// isn't one sheet, since that file may not fit in memory. For any other it returns none, and
// loading that file says what's wrong with it.
pub fn Scan.open(path: Path) -> Scan? {
  claim never uses files except [files.read]
  claim if succeeds and result is some(scan) {
    any io.File.stat returned stat { stat.size == scan.header.file_size() }
  }

  claim every contents: List<u8> {
    if succeeds
        and result is some(scan)
        and io.holds(path.display(), contents)
        and contents.size == scan.header.file_size() {
      is_pgm(contents, scan.header)
    }
  }

  {
    file = io.open(path)
    stat = file.stat()
    if stat.kind != :file or stat.size <= piece_bytes { return none }

    var start = [u8(0); 1024]
    size = file.read_at(0, edit start)
    header = pgm.check_file(start[..size], stat.size) catch problem {
      // The header may just be long, or be newer than the size.
      if problem == :cut_short or file.stat() != stat { return none }
      fail problem
    }

    Scan { header, source: :open(file, stat) }
  } catch io.Error(_) {
    none
  }
}

// Reads `size` bytes of the file from `at` on into `buffer`, unless they're in memory already.
fn Scan.fetch(self, at: Size, size: Size, edit buffer: List<u8>) {
  claim every contents: List<u8> {
    if succeeds and @holds(contents) and at + size <= contents.size {
      @fetched(at, size, buffer) == contents[at..at + size]
    }
  }

  :open(file, _) = @source else return
  buffer.grow_to(size, 0)

  // `file.read_at` would take an uncached piece through another thread, and a buffer there.
  if Disk.read_at(file.handle, at, edit buffer[..size]) != :ok(size) { fail Disturbed {} }
}

fn Scan.fetched(self, at: Size, size: Size, buffer: [u8]) -> [u8] {
  if @source is :loaded(bytes) { bytes[at..at + size] } else { buffer[..size] }
}

fn Scan.fail_if_changed(self) {
  :open(file, when_opened) = @source else return
  now = file.stat() catch _ { fail Disturbed {} }
  if now != when_opened { fail Disturbed {} }
}

// A byte comes from the system's file cache in about a microsecond, and from a disk in tens.
const slowest_cached_read = 20us

// Scattered rows are slow to get from a disk, and keep the system from reading ahead. So a file
// that doesn't seem to be cached is first read through in order. A wrong guess costs only time.
pub fn Scan.bring_into_cache(self) {
  if @source is :loaded(_) { return }

  size = @header.file_size()
  var buffer: List<u8> = [0]
  start = Clock.monotonic()
  @fetch(size - 1, 1, edit buffer)
  if Clock.monotonic() - start <= slowest_cached_read { return }

  for at in 0..size by piece_bytes { @fetch(at, min(size - at, piece_bytes), edit buffer) }
}

// Calls `f` with the pixels of each of `rows`.
pub fn Scan.each_row<E>(self, rows: [Int], f: fn([u8]) fails E) {
  var buffer = List<u8>()
  for y in rows {
    @fetch(@header.offset(y), @header.width, edit buffer)
    f(@fetched(@header.offset(y), @header.width, buffer))
  }

  @fail_if_changed()
}

// Reads a scan's rows up to `end`. `rows` are those of the latest piece.
pub type Pieces {
  pub readonly scan: read Scan,
  pub readonly rows: Span,
  pub readonly end: Int,
  buffer: List<u8>,
}
  claim 0 <= @rows.start <= @rows.end <= @end <= @scan.header.height

pub fn Scan.pieces(self, rows: Span) -> Pieces {
  require 0 <= rows.start <= rows.end <= @header.height

  Pieces {
    scan: self,
    rows: Span { start: rows.start, end: rows.start },
    end: rows.end,
    buffer: [],
  }
}

// Reads the next piece, or returns false if there's none. All but the last are whole tiles high.
pub fn Pieces.advance(edit self) -> Bool {
  claim if succeeds {
    @rows.start == old @rows.end and result == (@rows.start < @end)
  }

  claim if succeeds and result { @rows.start < @rows.end }
  claim every contents: List<u8> {
    if succeeds and result and @scan.holds(contents) {
      @image().pixels == contents[@scan.header.offset(@rows.start)..@scan.header.offset(@rows.end)]
    }
  }

  // Reading doesn't end without a look at whether the file has changed.
  claim if succeeds and not result { Scan.fail_if_changed returned _ }

  (header, top) = (@scan.header, @rows.end)
  most_rows = max(piece_bytes / (header.width * tile_height), 1) * tile_height
  @rows = Span { start: top, end: min(top + most_rows, @end) }
  if top == @end {
    @scan.fail_if_changed()
    return false
  }

  @scan.fetch(header.offset(top), @rows.size() * header.width, edit @buffer)
  true
}

pub fn Pieces.image(self) -> Image {
  (header, height) = (@scan.header, @rows.size())
  pixels = @scan.fetched(header.offset(@rows.start), height * header.width, @buffer)
  Image { width: header.width, height, white: header.white, pixels }
}

// Adds all of the file's bytes, in order.
pub fn Scan.copy_to(self, edit out: Output) {
  claim every contents: List<u8> {
    if succeeds and @holds(contents) { out.added == old out.added + contents }
  }

  claim if succeeds { Scan.fail_if_changed returned _ }

  size = @header.file_size()
  var buffer = List<u8>()
  for at in 0..size by piece_bytes {
    invariant every contents: List<u8> {
      if @holds(contents) { out.added == old out.added + contents[..at] }
    }

    count = min(size - at, piece_bytes)
    @fetch(at, count, edit buffer)
    out.add(@fetched(at, count, buffer))
  }

  @fail_if_changed()
}
