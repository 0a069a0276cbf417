// Trims a folder of scans. Each opening is read, judged and written by itself, on any core, so a
// book of any length needs memory for only a few sheets.
part proofs/batch

import cores
import io
import ./book { Side, in_reading_order, openings }
import ./decisions { Decisions }
import ./early_sync
import ./geometry { Span }
import ./layout { PageSize }
import ./pgm
import ./plan { Fate, Neighbor, Outcome, has_too_large_page, have_one_size, outcomes }
import ./render { placed_page, write_page }
import ./report { Entry, Skip }
import ./sampling { paper_shade }
import ./saving
import ./scan { Disturbed, Scan }
import ./survey { judge }
import ./verdict { Part, Verdict }

// How many pages a sheet has. With `auto`, one that's wider than it's tall has two.
pub type Sheets = auto | single | double

pub data Job {
  scans: Path,
  out: Path,
  margin: u16,
  page_size: PageSize?,
  speck: u32?,
  sheets: Sheets,
  first_page: Side,
  decisions: Decisions,
}

// A decision overrules the option.
fn Job.sheets_for(self, name: Str) -> Sheets {
  match @decisions.about(name).split {
    none => @sheets
    some(:single) => :single
    some(:fold(_)) => :double
  }
}

fn Job.is_double(self, name: Str, width: Int, height: Int) -> Bool {
  match @sheets_for(name) {
    :auto => width > height
    :single => false
    :double => true
  }
}

// Reads just the header, unless it has very long comments.
fn read_header(path: Path) -> pgm.Header {
  var start = [u8(0); 1024]
  size = io.open(path).read_at(0, edit start)
  pgm.read_header(start[..size]) catch :cut_short { pgm.read_header(io.read(path)) }
}

fn Job.has_two_pages(self, name: Str) -> Bool {
  // A sheet that can't be read holds its place in the book, and `examine` checks this guess.
  header = read_header("{@scans}/{name}") catch _ { return @sheets_for(name) == :double }
  @is_double(name, header.width, header.height)
}

type Reading = in_pieces | whole

type Examined = judged(scan: Scan, paper: u8, verdict: Verdict) | unreadable(reason: Text)

fn load(path: Path, reading: Reading) -> Scan {
  if reading == :in_pieces and take Scan.open(path) is some(scan) { return scan }
  Scan.of(io.read(path))
}

// `is_double` is what the sheet was taken for when the book's pages were paired.
fn Job.examine(self, name: Str, is_double: Bool, reading: Reading) -> Examined {
  // A sheet isn't trimmed as anything else, since the pairs after it would be wrong without a word.
  claim if succeeds and result is :judged(scan, _, _) {
    @is_double(name, scan.header.width, scan.header.height) == is_double
  }

  // The scan that's kept for writing is the one that was judged.
  claim if succeeds and result is :judged(scan, shade, verdict) {
    any judge(judged, paper, _, speck, decided) returned found {
      identical(judged, scan)
        and paper == shade
        and speck == @speck
        and decided == @decisions.about(name)
        and found == verdict
    }
  }

  scan = load("{@scans}/{name}", reading) catch e {
    return match e {
      io.Error(error) => :unreadable(error.unquoted())
      pgm.Problem(problem) => :unreadable(problem.message)
    }
  }

  if @is_double(name, scan.header.width, scan.header.height) != is_double {
    return :unreadable("it changed or couldn't be read as the run began")
  }

  scan.bring_into_cache()
  decided = @decisions.about(name)
  paper = paper_shade(scan, decided.area(scan.header.bounds()))
  verdict = judge(scan, paper, is_double, @speck, decided)
  :judged(scan, paper, verdict)
}

fn neighbor_of(sheets: [Examined], at: Int) -> Neighbor {
  if sheets.get(at - 1) is some(:judged(_, _, :single(page))) { return :on_left(page) }
  if sheets.get(at + 1) is some(:judged(_, _, :single(page))) { return :on_right(page) }
  :nobody
}

// Two printed single pages that share an opening get one size, though each is planned by itself.
// That leaves out a sheet that's kept whole for the size of its print.
pub proof fn facing_sheets_match(sheets: [Examined], margin: u16, size: PageSize?) {
  require sheets.size == 2

  claim if sheets[0] is :judged(_, _, left)
      and left is :single(:printed(_))
      and sheets[1] is :judged(_, _, right)
      and right is :single(:printed(_))
      and not has_too_large_page(left, size)
      and not has_too_large_page(right, size) {
    have_one_size(
      outcomes(left, neighbor_of(sheets, 0), margin, size)[0].fate,
      outcomes(right, neighbor_of(sheets, 1), margin, size)[0].fate,
    )
  }
}

// Pages are named by their sheet's place in the book, so they sort in order and never collide.
fn page_name(index: Int, sheet_count: Int, part: Part) -> Text {
  "{(index + 1).zero_pad(max("{sheet_count}".size, 4))}{part.suffix}.pgm"
}

pub proof fn page_names_differ(a: Size, a_part: Part, b: Size, b_part: Part, sheet_count: Size) {
  require a != b or a_part != b_part

  claim page_name(a, sheet_count, a_part) != page_name(b, sheet_count, b_part)
}

fn Job.page_path(self, name: Str) -> Path { "{@out}/{name}" }

fn save_page(path: Path, scan: Scan, paper: u8, fate: Fate) {
  // A doubtful sheet is saved byte for byte.
  claim every contents: List<u8> {
    if succeeds and fate is :kept_whole(_) and scan.holds(contents) {
      saving.has_saved(path, contents)
    }
  }

  // A cropped page has the scan's pixels in its crop, and paper all around them.
  claim every contents: List<u8> {
    if succeeds and fate is :cropped(placement) and scan.holds(contents) {
      saving.has_saved(path, placed_page(contents, scan, placement, paper).bytes())
    }
  }

  // It doesn't succeed without a look at whether the scan has changed.
  claim if succeeds and fate is not :dropped(_) { Scan.fail_if_changed returned _ }
  claim if fate is :dropped(_) { saving.save never called }

  match fate {
    :dropped(_) => {}
    :kept_whole(_) => saving.save(path, (edit out) => scan.copy_to(edit out))
    :cropped(placement) =>
      saving.save(path, (edit out) => write_page(scan, placement, paper, edit out))
  }
}

spec fn has_entry(entries: [Entry], sheet: Str, part: Part) -> Bool {
  any entry in entries { entry.sheet == sheet and entry.part == part }
}

// There's an entry for the whole sheet, or one for each of its halves.
pub spec fn covers_sheet(entries: [Entry], sheet: Str) -> Bool {
  has_entry(entries, sheet, :whole)
    or (has_entry(entries, sheet, :left) and has_entry(entries, sheet, :right))
}

spec fn covers_sheets(entries: [Entry], names: [Text], opening: Span) -> Bool {
  0 <= opening.start
    and opening.end <= names.size
    and every index in opening.start..opening.end { covers_sheet(entries, names[index]) }
}

// The entry is this outcome's. Unless the page was dropped, it was saved under the entry's name.
spec fn Job.records(self, entry: Entry, outcome: Outcome, scan: Scan, paper: u8) -> Bool {
  entry.part == outcome.part and entry.result == :done(outcome.fate) and match entry.page {
    none => outcome.fate is :dropped(_)
    some(page) => outcome.fate is not :dropped(_)
      and save_page(@page_path(page), scan, paper, outcome.fate) returned _
  }
}

fn Job.write_sheet(
  self,
  names: [Text],
  index: Size,
  examined: Examined,
  neighbor: Neighbor,
) -> List<Entry> {
  require index < names.size
  claim if succeeds {
    covers_sheet(result, names[index]) and every entry in result { entry.sheet == names[index] }
  }

  // Each outcome of the plan is carried out, and has its own entry.
  claim if succeeds and examined is :judged(scan, paper, verdict) {
    planned = outcomes(verdict, neighbor, @margin, @page_size)
    result.size == planned.size
      and every at, entry in result { @records(entry, planned[at], scan, paper) }
  }

  claim if succeeds {
    every entry in result {
      entry.page is none or entry.page == page_name(index, names.size, entry.part)
    }
  }

  claim if succeeds and examined is :unreadable(reason) {
    result.size == 1 and result[0].result == :unreadable(reason)
  }

  sheet = names[index]
  match examined {
    :unreadable(reason) => [Entry { sheet, part: :whole, result: :unreadable(reason) }]
    :judged(scan, paper, verdict) => {
      planned = outcomes(verdict, neighbor, @margin, @page_size)
      var entries = List<Entry>()
      for outcome in planned {
        name = page_name(index, names.size, outcome.part)
        save_page(@page_path(name), scan, paper, outcome.fate)
        page: Text? = if outcome.fate is :dropped(_) { none } else { name }
        entries.push(Entry { sheet, part: outcome.part, result: :done(outcome.fate), page })
      }

      entries
    }
  }
}

fn Job.write_opening(self, names: [Text], opening: Span, sheets: [Examined]) -> List<Entry> {
  require 0 <= opening.start, opening.end == opening.start + sheets.size <= names.size
  claim if succeeds { covers_sheets(result, names, opening) }

  // Each sheet is written in its own place, beside its neighbor, and none of its entries is lost.
  claim before Job.write_sheet(_, _, index, sheet, neighbor) {
    opening.start <= index < opening.end
      and identical(sheet, sheets[index - opening.start])
      and neighbor == neighbor_of(sheets, index - opening.start)
  }

  claim if succeeds {
    every Job.write_sheet returned made {
      every entry in made { result.has(entry) }
    }
  }

  claim if succeeds {
    every entry in result {
      any Job.write_sheet returned made { made.has(entry) }
    }
  }

  var entries = List<Entry>()
  for at, sheet in sheets {
    entries.append(@write_sheet(names, opening.start + at, sheet, neighbor_of(sheets, at)))
  }

  entries
}

fn Job.try_opening(
  self,
  names: [Text],
  is_double: [Bool],
  opening: Span,
  reading: Reading,
) -> List<Entry> {
  claim if succeeds { covers_sheets(result, names, opening) }

  // Each name's entries come from examining the scan of that name.
  claim before Job.write_opening(_, _, _, sheets) {
    every at, sheet in sheets {
      any Job.examine(_, name, was_double, _) returned found {
        name == names[opening.start + at]
          and was_double == is_double[opening.start + at]
          and identical(found, sheet)
      }
    }
  }

  claim if succeeds {
    last Job.write_opening returned entries and result == entries
  }

  sheets = List.filled_by(opening.size(), at => {
    @examine(names[opening.start + at], is_double[opening.start + at], reading)
  })

  @write_opening(names, opening, sheets)
}

// A page has to come from the very pixels that were judged. So if a scan changes between its
// readings, its opening starts over, with copies in memory.
fn Job.trim_opening(self, names: [Text], is_double: [Bool], opening: Span) -> List<Entry> {
  claim if succeeds { covers_sheets(result, names, opening) }
  claim if succeeds { last Job.try_opening returned entries and result == entries }

  // Starting over removes only this opening's pages, and none that the last try wrote.
  claim before io.remove(path, _) {
    not (Job.try_opening returned _) and any index in opening.start..opening.end {
      any part in Part.all { path == @page_path(page_name(index, names.size, part)) }
    }
  }

  @try_opening(names, is_double, opening, :in_pieces) catch Disturbed(_) {
    for index in opening.start..opening.end {
      for part in Part.all {
        io.remove(@page_path(page_name(index, names.size, part)), durable: false)
      }
    }

    @try_opening(names, is_double, opening, :whole) catch Disturbed(_) {
      panic("the scans are in memory")
    }
  }
}

fn ends_in_pgm(name: Str) -> Bool { name.lower_ascii().ends_with(".pgm") }

pub fn is_scan(name: Str) -> Bool { ends_in_pgm(name) and not name.starts_with(".") }

fn skipped_entry(name: Str) -> Entry {
  skip: Skip = if ends_in_pgm(name) { :hidden } else { :not_pgm }
  Entry { sheet: name, part: :whole, result: :not_a_scan(skip) }
}

// Writes the pages of the scans among `names`, and returns the entries for all of the names.
pub fn Job.trim(self, names: [Text]) -> List<Entry> {
  claim if succeeds {
    every name in names { covers_sheet(result, name) }
  }

  claim if succeeds {
    every Job.trim_opening returned made {
      every entry in made { result.has(entry) }
    }
  }

  // The book has a place for each .pgm name that isn't hidden, and for no other.
  claim before Job.trim_opening(_, book, _, _) {
    every name: Text {
      book.has(name)
        == (names.has(name) and name.lower_ascii().ends_with(".pgm") and not name.starts_with("."))
    }
  }

  claim before Job.trim_opening(_, _, is_double, opening) {
    any openings(paired, side) returned groups {
      paired == is_double and side == @first_page and groups.has(opening)
    }
  }

  sheets = in_reading_order(names.filter(name => is_scan(name)))
  is_double = cores.map(sheets, name => @has_two_pages(name))
  groups = openings(is_double, @first_page)
  trimmed = early_sync.map(
    groups,
    @out,
    opening => @trim_opening(sheets, is_double, opening),
    entries => entries.filter_map(entry => entry.page),
  )

  proof every_sheet_is_covered(sheets, groups, trimmed)

  others = names.filter(name => not is_scan(name))
  skipped = others.map(name => skipped_entry(name))
  proof every_name_is_covered(names, sheets, trimmed.flat_map(entries => entries), others, skipped)
  trimmed.flat_map(entries => entries) + skipped
}
