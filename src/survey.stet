// Judges a sheet: where the print is on each of its pages, which of them are blank, and whether any
// of that is in doubt.
import ./fold { find_fold }
import ./geometry { Rect, Span }
import ./ink { Ink }
import ./marks { Scale, find_print }
import ./pgm { Side }
import ./scan { Scan }
import ./shadow { find_frame }
import ./strays { has_stray_print }

pub table Doubt  | message: Str {
  too_dark       | "the paper is too dark"
  unclear_shadow | "the shadow at an edge can't be told from print"
  print_at_edge  | "there's print in or beside the border"
  no_fold        | "it's taken for a double page, but has no clear fold"
  small_marks    | "a page has only small marks"
  many_specks    | "a page has too many specks to be called blank"
  faint_marks    | "a page has only faint marks"
}

// The print on a page, and the shadowless frame that it may be cropped from.
pub data Content { frame: Rect, print: Rect } where frame.contains(print)

pub type Page = blank | printed(Content)

pub type Verdict = doubtful(Doubt) | single(Page) | double(left: Page, right: Page)

// A page with more ink than this many of the largest specks may be a dotted grid or a light
// picture.
const max_specks_on_blank = 100

const samples_across = 64

// Returns the shade of the paper, which a tenth of the sheet reaches.
pub fn paper_shade(scan: Scan) -> u8 {
  var histogram = [0; 256]
  columns = sampled_lines(scan.header.width)
  scan.each_row(sampled_lines(scan.header.height), row => {
    for x in columns { histogram[Int(row[x])] += 1 }
  })

  var lighter = 0
  for shade in reverse 1..256 {
    lighter += histogram[shade]
    if 10 * lighter >= samples_across * samples_across { return u8(shade) }
  }

  0
}

fn sampled_lines(count: Side) -> List<Int> {
  List.filled_by(samples_across, k => (2 * k + 1) * count / (2 * samples_across))
}

fn read_ink(scan: Scan, level: u8) -> Ink {
  var ink = Ink(scan.header.width, scan.header.height, level)
  scan.each_piece(scan.header.bounds().rows, piece => ink.add(piece))
  ink
}

type Sheet { scan: read Scan, paper: u8, scale: Scale, ink: Ink }

// Ink is a quarter darker than the paper, and faint ink an eighth.
fn ink_level(paper: u8) -> u8 { paper - paper / 4 }

fn Sheet.faint_ink(self) -> Ink { read_ink(@scan, @paper - @paper / 8) }

// Looks for what's an eighth lighter than the paper, such as white letters on a gray cover.
fn Sheet.has_light_marks(self, frame: Rect) -> Bool {
  level = u8.of(Int(@paper) + @paper / 8 + 1) else return false
  darker = read_ink(@scan, level).count(frame)
  frame.width() * frame.height() - darker > @scale.speck
}

fn Sheet.clear_frame(self, ink: Ink, area: Rect) -> Rect {
  frame = find_frame(ink, area, @scale.gap) else fail Doubt.unclear_shadow
  if has_stray_print(ink, area, frame, @scale) { fail Doubt.print_at_edge }
  frame
}

// A blank page is dropped, so it has to pass a second, closer look.
fn Sheet.confirm_blank(self, area: Rect) {
  ink = @faint_ink()
  frame = @clear_frame(ink, area) catch _ { fail Doubt.faint_marks }
  if find_print(ink, frame, @scale) is not none or @has_light_marks(frame) {
    fail Doubt.faint_marks
  }

  if ink.count(frame) > max_specks_on_blank * @scale.speck { fail Doubt.many_specks }
}

fn Sheet.page(self, area: Rect) -> Page {
  frame = @clear_frame(@ink, area)
  print = find_print(@ink, frame, @scale) else {
    @confirm_blank(area)
    return :blank
  }

  // Print that comes this close may go on under the shadow or across the fold.
  if not frame.contains(print.box.grown(@scale.gap)) { fail Doubt.print_at_edge }
  if not print.has_large_mark { fail Doubt.small_marks }
  :printed(Content { frame, print: print.box })
}

fn Sheet.verdict(self, is_double: Bool) -> Verdict {
  bounds = @scan.header.bounds()
  if not is_double { return :single(@page(bounds)) }

  frame = find_frame(@ink, bounds, @scale.gap) else fail Doubt.unclear_shadow
  fold = find_fold(@ink, frame, @scale.gap) else fail Doubt.no_fold
  left = @page(Rect { ..bounds, columns: Span { start: 0, end: fold.start } })
  right = @page(Rect { ..bounds, columns: Span { start: fold.end, end: bounds.columns.end } })
  :double(left, right)
}

// `speck` is the most dark pixels that a speck may have, or none to go by the page's size.
pub fn judge(scan: Scan, paper: u8, is_double: Bool, speck: u32?) -> Verdict {
  header = scan.header
  if 2 * Int(paper) < header.white { return :doubtful(:too_dark) }

  page_width: Int = if is_double { header.width / 2 } else { header.width }
  scale = Scale.for_page(page_width, header.height, speck)
  sheet = Sheet { scan, paper, scale, ink: read_ink(scan, ink_level(paper)) }
  sheet.verdict(is_double) catch Doubt(doubt) { :doubtful(doubt) }
}
