// Trims a folder of scans. Each opening is read, judged and written by itself, on any core, so a
// book of any length needs memory for only a few sheets.
import cores
import io
import ./book { Side, in_reading_order, openings }
import ./early_sync
import ./geometry { Span }
import ./sampling { Paper }
import ./pgm
import ./plan { Fate, Neighbor, Part, have_one_size, outcomes }
import ./render { placed_page, write_page }
import ./report { Entry }
import ./saving
import ./scan { Disturbed, Scan }
import ./survey { Verdict, judge }

// How many pages a sheet has. With `auto`, one that's wider than it's tall has two.
pub type Sheets = auto | single | double

pub data Job { scans: Path, out: Path, margin: u16, speck: u32?, sheets: Sheets, first_page: Side }

fn Job.is_double(self, width: Int, height: Int) -> Bool {
  match @sheets {
    :auto => width > height
    :single => false
    :double => true
  }
}

// Reads just the header, unless it has very long comments.
fn read_header(path: Path) -> pgm.Header {
  var start = [u8(0); 1024]
  size = io.open(path).read_at(0, edit start)
  pgm.read_header(start[..size]) catch :cut_short { pgm.read_header(io.read(path)) }
}

fn Job.has_two_pages(self, name: Str) -> Bool {
  // The failure is reported when the sheet's turn comes. Until then it holds its place in the book.
  header = read_header("{@scans}/{name}") catch _ { return @sheets == :double }
  @is_double(header.width, header.height)
}

type Reading = in_pieces | whole

type Sheet = judged(scan: Scan, paper: u8, verdict: Verdict) | unreadable(reason: Text)

fn load(path: Path, reading: Reading) -> Scan {
  if reading == :in_pieces and take Scan.open(path) is some(scan) { return scan }
  Scan.of(io.read(path))
}

fn Job.examine(self, name: Str, reading: Reading) -> Sheet {
  scan = load("{@scans}/{name}", reading) catch e {
    return match e {
      io.Error(error) => :unreadable(error.unquoted())
      pgm.Problem(problem) => :unreadable(problem.message)
    }
  }

  scan.bring_into_cache()
  paper = Paper.of(scan)
  verdict = judge(scan, paper, @is_double(scan.header.width, scan.header.height), @speck)
  :judged(scan, paper.shade, verdict)
}

fn neighbor_of(sheets: [Sheet], at: Int) -> Neighbor {
  if sheets.get(at - 1) is some(:judged(_, _, :single(page))) { return :on_left(page) }
  if sheets.get(at + 1) is some(:judged(_, _, :single(page))) { return :on_right(page) }
  :nobody
}

// Two printed single pages that share an opening get one size, though each is planned by itself.
pub proof fn facing_sheets_match(sheets: [Sheet], margin: u16) {
  require sheets.size == 2

  claim if sheets[0] is :judged(_, _, left)
      and left is :single(:printed(_))
      and sheets[1] is :judged(_, _, right)
      and right is :single(:printed(_)) {
    have_one_size(
      outcomes(left, neighbor_of(sheets, 0), margin)[0].fate,
      outcomes(right, neighbor_of(sheets, 1), margin)[0].fate,
    )
  }
}

// Pages are named by their sheet's place in the book, so they sort in order and never collide.
fn page_name(index: Int, sheet_count: Int, part: Part) -> Text {
  "{(index + 1).zero_pad(max("{sheet_count}".size, 4))}{part.suffix}.pgm"
}

fn save_page(path: Path, scan: Scan, paper: u8, fate: Fate) {
  // A doubtful sheet is saved byte for byte.
  claim every contents: List<u8> {
    if succeeds and fate is :kept_whole(_) and scan.holds(contents) {
      saving.has_saved(path, contents)
    }
  }

  // A cropped page has the scan's pixels in its crop, and paper all around them.
  claim every contents: List<u8> {
    if succeeds and fate is :cropped(placement) and scan.holds(contents) {
      saving.has_saved(path, placed_page(contents, scan, placement, paper).bytes())
    }
  }

  // It doesn't succeed without a look at whether the scan has changed.
  claim if succeeds and fate is not :dropped { Scan.fail_if_changed returned _ }
  claim if fate is :dropped { saving.save never called }

  match fate {
    :dropped => {}
    :kept_whole(_) => saving.save(path, (edit out) => scan.copy_to(edit out))
    :cropped(placement) =>
      saving.save(path, (edit out) => write_page(scan, placement, paper, edit out))
  }
}

fn Job.try_opening(self, names: [Text], opening: Span, reading: Reading) -> List<Entry> {
  sheets = names[opening.start..opening.end].map(name => @examine(name, reading))
  var entries = List<Entry>()
  for at, examined in sheets {
    index = opening.start + at
    sheet = names[index]
    match examined {
      :unreadable(reason) =>
        entries.push(Entry { sheet, part: :whole, result: :unreadable(reason) })
      :judged(scan, paper, verdict) => for outcome in outcomes(
        verdict,
        neighbor_of(sheets, at),
        @margin,
      ) {
        name = page_name(index, names.size, outcome.part)
        save_page("{@out}/{name}", scan, paper, outcome.fate)
        page: Text? = if outcome.fate is :dropped { none } else { name }
        entries.push(Entry { sheet, part: outcome.part, result: :done(outcome.fate), page })
      }
    }
  }

  entries
}

// A page has to come from the very pixels that were judged. So if a scan changes between its
// readings, its opening starts over, with copies in memory.
fn Job.trim_opening(self, names: [Text], opening: Span) -> List<Entry> {
  @try_opening(names, opening, :in_pieces) catch Disturbed(_) {
    for index in opening.start..opening.end {
      for part in Part.all {
        io.remove("{@out}/{page_name(index, names.size, part)}", durable: false)
      }
    }

    @try_opening(names, opening, :whole) catch Disturbed(_) { panic("the scans are in memory") }
  }
}

pub fn is_scan(name: Str) -> Bool { name.lower_ascii().ends_with(".pgm") }

// Writes the pages of the scans among `names`, and returns the entries for all of the names.
pub fn Job.trim(self, names: [Text]) -> List<Entry> {
  sheets = in_reading_order(names.filter(name => is_scan(name)))
  groups = openings(cores.map(sheets, name => @has_two_pages(name)), @first_page)
  trimmed = early_sync.map(
    groups,
    @out,
    opening => @trim_opening(sheets, opening),
    entries => entries.filter_map(entry => entry.page),
  )

  others = names.filter(name => not is_scan(name))
  trimmed.flat_map(entries => entries)
    + others.map(sheet => Entry { sheet, part: :whole, result: :not_a_scan })
}
