// Judges a sheet: where the print is on each of its pages, which of them are blank, and whether any
// of that is in doubt.
import ./decisions { Choice, Decided }
import ./dots { Dots, strips_add_up }
import ./fold { find_fold, halves }
import ./geometry { Rect, Span }
import ./ink { Ink }
import ./levels { black_shades, faint_shades, ink_shades, is_too_dark, light_shades }
import ./marks {
  Scale, add_pale_print, find_print, has_no_print, holds_all_print, holds_inner_print,
}
import ./pgm { Header }
import ./reading { dots_in, read_inks }
import ./scan { Scan }
import ./shades { Shades }
import ./shadow { find_frame, has_print_in_shadow }
import ./strays { has_faint_stray_print, has_stray_print }
import ./verdict { Content, Doubt, Page, Part, Verdict }

// More ink than this many of the largest specks may be dotted lines or a light picture.
const max_specks_lost = 100

// The part of a scan that isn't ignored, which lies at `place` on it. Positions here are counted
// from that part's own corner, but those in a decision or a page are the full scan's.
// `light` is none if the paper is too bright for anything to be.
type Sheet { place: Rect, scale: Scale, ink: Ink, black: Ink, faint: Ink, light: Ink? }

// The same, as the plain counts see it.
pub spec data SheetDots { place: Rect, scale: Scale, ink: Dots, faint: Dots, light: Dots? }

spec fn Sheet.dots(self) -> SheetDots {
  SheetDots {
    place: @place,
    scale: @scale,
    ink: @ink.dots(),
    faint: @faint.dots(),
    light: @light.map(light => light.dots()),
  }
}

// What lies at `place` on the scan whose bytes are `file`.
pub spec fn dots_on(file: [u8], header: Header, place: Rect, paper: u8, scale: Scale) -> SheetDots {
  require header.size <= file.size

  SheetDots {
    place,
    scale,
    ink: dots_in(file, header, place, ink_shades(paper)),
    faint: dots_in(file, header, place, faint_shades(paper)),
    light: light_shades(paper).map(shades => dots_in(file, header, place, shades)),
  }
}

fn remove_kind(edit inks: List<Ink>, shades: Shades) -> Ink {
  inks.remove(inks.find_where(ink => ink.shades == shades) else panic("each kind was read"))
}

// Gets every kind of ink from one reading of the scan.
fn Sheet.read(scan: Scan, place: Rect, paper: u8, scale: Scale) -> Sheet {
  claim if succeeds { result.place == place }
  claim every contents: List<u8> {
    if succeeds and scan.holds(contents) {
      result.dots() == dots_on(contents, scan.header, place, paper, scale)
    }
  }

  var kinds: List<Shades> = [ink_shades(paper), black_shades(paper), faint_shades(paper)]
  if light_shades(paper) is some(light) { kinds.push(light) }

  var inks = read_inks(scan, place, kinds)
  Sheet {
    place,
    scale,
    ink: remove_kind(edit inks, ink_shades(paper)),
    black: remove_kind(edit inks, black_shades(paper)),
    faint: remove_kind(edit inks, faint_shades(paper)),
    light: if light_shades(paper) is some(light) { remove_kind(edit inks, light) } else { none },
  }
}

fn Sheet.bounds(self) -> Rect { Rect(0, 0, @place.width(), @place.height()) }

fn Sheet.on_scan(self, area: Rect) -> Rect { area.moved(@place.columns.start, @place.rows.start) }

// Looks for what's lighter than the paper, such as white letters on a gray cover. No shadow is
// light, so this looks outside the frame too, short of the sliver of white that a scanner may leave
// at the sheet's edge.
fn Sheet.has_light_marks(self, area: Rect, frame: Rect, gutter: Span?) -> Bool {
  light = @light else return false
  page = Rect { ..area, columns: area.columns.hull(gutter else area.columns) }
  searched = frame.hull(page.overlap(@bounds().grown(-@scale.gap)))
  light.count(searched) > @scale.speck
}

fn Sheet.clear_frame(self, ink: Ink, area: Rect, gutter: Span?) -> Rect {
  frame = find_frame(ink, area, @scale.gap) else fail Doubt.unclear_shadow
  if has_stray_print(ink, area, frame, gutter, @scale) { fail Doubt.print_at_edge }
  frame
}

// A blank page is dropped, so it has to pass a second, closer look.
fn Sheet.confirm_blank(self, area: Rect, gutter: Span?) {
  frame = @clear_frame(@faint, area, gutter) catch _ { fail Doubt.faint_marks }
  if find_print(@faint, frame, @scale) is not none or @has_light_marks(area, frame, gutter) {
    fail Doubt.faint_marks
  }

  if @faint.count(frame) > max_specks_lost * @scale.speck { fail Doubt.many_specks }
}

// Returns the ink that's in the frame and outside the print.
fn count_left_out(ink: Ink, frame: Rect, print: Rect) -> Int {
  require frame.contains(print), print.width() > 0, print.height() > 0
  claim result == ink.dots().total(frame) - ink.dots().total(print)

  proof strips_add_up(ink.dots(), frame, print)
  [above, below, left, right] = frame.strips_around(print)
  ink.count(above) + ink.count(below) + ink.count(left) + ink.count(right)
}

// What a crop leaves out of a page is lost, so it has to look like bare paper.
fn Sheet.confirm_print(self, frame: Rect, print: Rect) {
  claim if succeeds {
    is_bare_around(print, frame, @ink.dots(), @faint.dots(), @scale)
  }

  // If white boxes were taken for the paper, the tint around them is faint.
  if 3 * count_left_out(@faint, frame, print) > frame.width() * frame.height() {
    fail Doubt.unclear_paper
  }

  if count_left_out(@ink, frame, print) > max_specks_lost * @scale.speck { fail Doubt.lost_specks }
}

spec fn SheetDots.off_scan(self, area: Rect) -> Rect {
  area.moved(-@place.columns.start, -@place.rows.start)
}

// The print of a page that has some is the smallest box around all the dark marks in its frame, and
// all the faint and light ones that stay a gap inside it.
pub spec fn has_its_print(page: Page, sheet: SheetDots) -> Bool {
  if page is :printed(content) {
    (frame, print) = (sheet.off_scan(content.frame), sheet.off_scan(content.print))
    (inner, scale) = (frame.grown(-sheet.scale.gap), sheet.scale)
    every box: Rect {
      box.contains(print)
        == (holds_all_print(box, sheet.ink, frame, scale)
          and holds_inner_print(box, sheet.faint, frame, inner, scale)
          and if sheet.light is some(light) { holds_inner_print(box, light, frame, inner, scale) })
    }
  }
}

// Outside the print, the frame has no more ink than 100 specks, and at most a third of it is faint.
spec fn is_bare_around(print: Rect, frame: Rect, dark: Dots, faint: Dots, scale: Scale) -> Bool {
  opaque

  dark.total(frame) - dark.total(print) <= 100 * scale.speck
    and 3 * (faint.total(frame) - faint.total(print)) <= frame.width() * frame.height()
}

spec fn leaves_little_out(page: Page, sheet: SheetDots) -> Bool {
  :printed(content) = page else return true
  (frame, print) = (sheet.off_scan(content.frame), sheet.off_scan(content.print))
  is_bare_around(print, frame, sheet.ink, sheet.faint, sheet.scale)
}

pub spec fn unsettled_pages_have_their_print(
  verdict: Verdict,
  decided: Decided,
  sheet: SheetDots,
) -> Bool {
  every part in Part.all {
    if decided.choice(part) is none and verdict.page(part) is some(page) {
      has_its_print(page, sheet) and leaves_little_out(page, sheet)
    }
  }
}

// Only a decision makes a page `decided_blank`. Decided print is kept as it was given.
spec fn is_as_decided(page: Page, choice: Choice?) -> Bool {
  match choice {
    none => page is not :decided_blank
    some(:blank) => page is :decided_blank
    some(:print(print)) => page is :printed(content) and content.print == print
  }
}

// Each page is as it was decided, and its frame has only pixels from `place`.
pub spec fn follows_decisions(verdict: Verdict, decided: Decided, place: Rect) -> Bool {
  every part in Part.all {
    if verdict.page(part) is some(page) {
      is_as_decided(page, decided.choice(part))
        and (if page is :printed(content) { place.contains(content.frame) })
    }
  }
}

fn Sheet.judge_page(self, area: Rect, gutter: Span?) -> Page {
  claim if succeeds { result is not :decided_blank }
  claim if succeeds and result is :printed(content) { @on_scan(area).contains(content.frame) }
  claim if succeeds { has_its_print(result, @dots()) }
  claim if succeeds { leaves_little_out(result, @dots()) }

  // A blank page has no print in its frame.
  claim if succeeds and result is :blank {
    find_frame(@ink, area, @scale.gap) is some(frame) and has_no_print(@ink.dots(), frame, @scale)
  }

  frame = @clear_frame(@ink, area, gutter)
  if has_print_in_shadow(@black, area, frame, @scale.gap) { fail Doubt.unclear_shadow }

  var print = find_print(@ink, frame, @scale) else {
    @confirm_blank(area, gutter)
    return :blank
  }

  // Print that comes this close may go on under the shadow or across the fold.
  if not frame.contains(print.box.grown(@scale.gap)) { fail Doubt.print_at_edge }
  if not print.has_large_mark { fail Doubt.small_marks }
  if has_faint_stray_print(@ink, @faint, area, frame, gutter, @scale) { fail Doubt.print_at_edge }

  print = add_pale_print(print, @faint, frame, @scale)
  if @light is some(light) { print = add_pale_print(print, light, frame, @scale) }
  @confirm_print(frame, print.box)
  :printed(Content { frame: @on_scan(frame), print: @on_scan(print.box) })
}

fn Sheet.page(self, area: Rect, gutter: Span?, choice: Choice?) -> Page {
  claim if succeeds { is_as_decided(result, choice) }
  claim if succeeds and result is :printed(content) { @on_scan(area).contains(content.frame) }

  // A page that no decision settles is judged.
  claim if succeeds and choice is none { Sheet.judge_page(_, area, gutter) returned result }

  match choice {
    none => @judge_page(area, gutter)
    some(:blank) => :decided_blank
    some(:print(print)) => :printed(Content { frame: @on_scan(area), print })
  }
}

fn Sheet.fold(self, decided: Decided) -> Span {
  claim if succeeds and decided.split is not some(:fold(_)) {
    0 <= result.start <= result.end <= @place.width()
  }

  if decided.split is some(:fold(x)) {
    return Span { start: x, end: x }.moved(-@place.columns.start)
  }

  frame = find_frame(@ink, @bounds(), @scale.gap) else fail Doubt.unclear_shadow
  find_fold(@ink, frame, @scale.gap) else fail Doubt.no_fold
}

fn Sheet.verdict(self, is_double: Bool, decided: Decided) -> Verdict {
  proved require if is_double and decided.split is some(:fold(x)) {
    @place.columns.start < x < @place.columns.end
  }

  claim if succeeds { follows_decisions(result, decided, @place) }
  claim if succeeds { unsettled_pages_have_their_print(result, decided, @dots()) }

  // No page is called blank without being looked at or decided.
  claim if succeeds and result is :single(page) { Sheet.page returned page }
  claim if succeeds and result is :double(left, right) {
    Sheet.page.calls.size == 2
      and Sheet.page.calls[0].result == left
      and Sheet.page.calls[1].result == right
  }

  bounds = @bounds()
  if not is_double { return :single(@page(bounds, none, decided.choice(:whole))) }

  fold = @fold(decided)
  (left, right) = halves(bounds, fold)
  if not decided.fits_halves(@on_scan(left), @on_scan(right)) { fail Doubt.misfit }

  // A mark that lies across the fold has ink within a gap of it, even if the fold has no columns.
  gutter = fold.grown(@scale.gap)
  :double(@page(left, gutter, decided.choice(:left)), @page(right, gutter, decided.choice(:right)))
}

fn scale_of(area: Rect, is_double: Bool, speck: u32?) -> Scale {
  Scale.for_page(if is_double { area.width() / 2 } else { area.width() }, area.height(), speck)
}

// `paper` is the paper's shade. `speck` is the most pixels that a speck may have, or none to go by
// the page's size.
pub fn judge(scan: Scan, paper: u8, is_double: Bool, speck: u32?, decided: Decided) -> Verdict {
  claim never uses files except [files.read]
  claim if succeeds {
    follows_decisions(result, decided, decided.area(scan.header.bounds()))
  }

  claim if succeeds and decided.is_kept { result is :doubtful(_) }
  claim every contents: List<u8> {
    if succeeds and scan.holds(contents) {
      area = decided.area(scan.header.bounds())
      dots = dots_on(contents, scan.header, area, paper, scale_of(area, is_double, speck))
      unsettled_pages_have_their_print(result, decided, dots)
    }
  }

  claim if succeeds and result is not :doubtful(_) and not decided.drops_both_halves() {
    Sheet.verdict returned result
  }

  if not decided.fits(scan.header.bounds(), is_double) { return :doubtful(:misfit) }
  if decided.is_kept { return :doubtful(:as_decided) }

  // This needs no fold.
  if is_double and decided.drops_both_halves() { return :double(:decided_blank, :decided_blank) }

  if is_too_dark(paper, scan.header.white) and not decided.settles_every_page() {
    return :doubtful(:too_dark)
  }

  area = decided.area(scan.header.bounds())
  sheet = Sheet.read(scan, area, paper, scale_of(area, is_double, speck))
  sheet.verdict(is_double, decided) catch Doubt(doubt) { :doubtful(doubt) }
}
