// Trims a folder of scans. Each opening is read, judged and written by itself, on any core, so a
// book of any length needs memory for only a few sheets.
import cores
import io
import ./book { Side, in_reading_order, openings }
import ./geometry { Span }
import ./pgm
import ./plan { Fate, Neighbor, Part, outcomes }
import ./render { write_page }
import ./report { Entry }
import ./survey { Verdict, judge, paper_shade }

// How many pages a sheet has. With `auto`, one that's wider than it's tall has two.
pub type Sheets = auto | single | double

pub data Job { scans: Path, out: Path, margin: u16, speck: u32?, sheets: Sheets, first_page: Side }

fn Job.is_double(self, width: Int, height: Int) -> Bool {
  match @sheets {
    :auto => width > height
    :single => false
    :double => true
  }
}

// Reads just the header, unless it has very long comments.
fn read_header(path: Path) -> pgm.Header {
  var start = [u8(0); 1024]
  size = io.open(path).read_at(0, edit start)
  pgm.read_header(start[..size]) catch :cut_short { pgm.read_header(io.read(path)) }
}

fn Job.has_two_pages(self, name: Str) -> Bool {
  // The failure is reported when the sheet's turn comes. Until then it holds its place in the book.
  header = read_header("{@scans}/{name}") catch _ { return @sheets == :double }
  @is_double(header.width, header.height)
}

type Scan = judged(file: List<u8>, verdict: Verdict) | unreadable(reason: Text)

fn Job.load(self, name: Str) -> Scan {
  file = io.read("{@scans}/{name}") catch e { return :unreadable(e.unquoted()) }
  image = pgm.decode(file) catch problem { return :unreadable(problem.message) }
  verdict = judge(image, @is_double(image.width, image.height), @speck)
  :judged(file, verdict)
}

fn neighbor_of(scans: [Scan], at: Int) -> Neighbor {
  if scans.get(at - 1) is some(:judged(_, :single(page))) { return :on_left(page) }
  if scans.get(at + 1) is some(:judged(_, :single(page))) { return :on_right(page) }
  :nobody
}

// Pages are named by their sheet's place in the book, so they sort in order and never collide.
fn page_name(index: Int, sheet_count: Int, part: Part) -> Text {
  "{(index + 1).zero_pad(max("{sheet_count}".size, 4))}{part.suffix}.pgm"
}

// The caller syncs all the pages at once, which is far quicker than one at a time.
fn save_page(path: Path, file: [u8], fate: Fate) {
  // A doubtful sheet is saved byte for byte.
  claim if succeeds and fate is :kept_whole(_) { io.save(path, file, _) returned _ }

  match fate {
    :dropped => {}
    :kept_whole(_) => io.save(path, file, durable: false)
    :cropped(placement) => {
      image = pgm.decode(file) catch _ { panic("it was decoded to be judged") }
      io.save_with(
        path,
        durable: false,
        add => write_page(image, placement, paper_shade(image), add),
      )
    }
  }
}

fn Job.trim_opening(self, names: [Text], opening: Span) -> List<Entry> {
  scans = names[opening.start..opening.end].map(name => @load(name))
  var entries = List<Entry>()
  for at, scan in scans {
    index = opening.start + at
    sheet = names[index]
    match scan {
      :unreadable(reason) =>
        entries.push(Entry { sheet, part: :whole, result: :unreadable(reason) })
      :judged(file, verdict) => for outcome in outcomes(verdict, neighbor_of(scans, at), @margin) {
        name = page_name(index, names.size, outcome.part)
        save_page("{@out}/{name}", file, outcome.fate)
        page: Text? = if outcome.fate is :dropped { none } else { name }
        entries.push(Entry { sheet, part: outcome.part, result: :done(outcome.fate), page })
      }
    }
  }

  entries
}

pub fn is_scan(name: Str) -> Bool { name.lower_ascii().ends_with(".pgm") }

// Writes the pages of the scans among `names`, and returns the entries for all of the names.
pub fn Job.trim(self, names: [Text]) -> List<Entry> {
  sheets = in_reading_order(names.filter(name => is_scan(name)))
  groups = openings(sheets.map(name => @has_two_pages(name)), @first_page)
  trimmed = cores.map(groups, opening => @trim_opening(sheets, opening))

  others = names.filter(name => not is_scan(name))
  trimmed.flat_map(entries => entries)
    + others.map(sheet => Entry { sheet, part: :whole, result: :not_a_scan })
}
