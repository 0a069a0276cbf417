// Judges what's on a sheet from its pixels alone: where its fold is, and whether each page is
// blank, printed or in doubt.
import ./dots { strips_add_up }
import ./fold { Region, find_fold }
import ./geometry { Rect, Span }
import ./ink { Ink }
import ./levels { black_shades, faint_shades, ink_shades, light_shades }
import ./marks { Scale, add_pale_print, find_print, has_no_print }
import ./reading { read_inks }
import ./scan { Scan }
import ./shades { Shades }
import ./shadow { Border, find_border, find_frame }
import ./strays { has_faint_stray_print, has_stray_print }
import ./verdict { Content, Doubt, Page }
import ./verdict_specs { SheetDots, dots_on, has_its_print, is_bare_around, leaves_little_out }

// More ink than this many of the largest specks may be dotted lines or a light picture.
const max_specks_lost = 100

// The part of a scan that isn't ignored, which lies at `place` on it. Positions here are counted
// from that part's own corner, but those in a decision or a page are the full scan's.
// `light` is none if the paper is too bright for any pixel to be light.
pub type Sheet {
  pub readonly place: Rect,
  pub readonly scale: Scale,
  ink: Ink,
  black: Ink,
  faint: Ink,
  light: Ink?,
}

pub spec fn Sheet.dots(self) -> SheetDots {
  SheetDots {
    place: @place,
    scale: @scale,
    ink: @ink.dots(),
    faint: @faint.dots(),
    light: @light.map(light => light.dots()),
  }
}

fn remove_kind(edit inks: List<Ink>, shades: Shades) -> Ink {
  inks.remove(inks.find_where(ink => ink.shades == shades) else panic("each kind was read"))
}

// Gets every kind of ink from one reading of the scan.
pub fn Sheet.read(scan: Scan, place: Rect, paper: u8, scale: Scale) -> Sheet {
  claim if succeeds { result.place == place }
  claim every contents: List<u8> {
    if succeeds and scan.holds(contents) {
      result.dots() == dots_on(contents, scan.header, place, paper, scale)
    }
  }

  var kinds: List<Shades> = [ink_shades(paper), black_shades(paper), faint_shades(paper)]
  if light_shades(paper) is some(light) { kinds.push(light) }

  var inks = read_inks(scan, place, kinds)
  Sheet {
    place,
    scale,
    ink: remove_kind(edit inks, ink_shades(paper)),
    black: remove_kind(edit inks, black_shades(paper)),
    faint: remove_kind(edit inks, faint_shades(paper)),
    light: if light_shades(paper) is some(light) { remove_kind(edit inks, light) } else { none },
  }
}

pub fn Sheet.bounds(self) -> Rect { Rect(0, 0, @place.width(), @place.height()) }

pub fn Sheet.on_scan(self, area: Rect) -> Rect {
  area.moved(@place.columns.start, @place.rows.start)
}

// Looks for what's lighter than the paper, such as white letters on a gray cover. No shadow is
// light, so this looks outside the frame too, short of the sliver of white that a scanner may leave
// at the sheet's edge.
fn Sheet.has_light_marks(self, region: Region, frame: Rect) -> Bool {
  light = @light else return false
  page = region.with_gutter(@scale.gap)
  searched = frame.hull(page.overlap(@bounds().grown(-@scale.gap)))
  light.count(searched) > @scale.speck
}

// Fails with a Doubt unless the frame leaves out only shadow and specks of this ink.
fn Sheet.clear_border(self, ink: Ink, region: Region) -> Border {
  border = find_border(ink, region.area, @scale.gap) else fail Doubt.unclear_shadow
  if has_stray_print(ink, region, border.frame, @scale) { fail Doubt.print_at_edge }
  border
}

// A blank page is dropped, so it has to pass a second, closer look.
fn Sheet.confirm_blank(self, region: Region) {
  frame = @clear_border(@faint, region).frame catch _ { fail Doubt.faint_marks }
  if find_print(@faint, frame, @scale) is not none or @has_light_marks(region, frame) {
    fail Doubt.faint_marks
  }

  if @faint.count(frame) > max_specks_lost * @scale.speck { fail Doubt.many_specks }
}

// Returns the ink that's in the frame and outside the print.
fn count_left_out(ink: Ink, frame: Rect, print: Rect) -> Int {
  require frame.contains(print), print.width() > 0, print.height() > 0
  claim result == ink.dots().total(frame) - ink.dots().total(print)

  proof strips_add_up(ink.dots(), frame, print)
  [above, below, left, right] = frame.strips_around(print)
  ink.count(above) + ink.count(below) + ink.count(left) + ink.count(right)
}

// What a crop leaves out of a page is lost, so it has to look like bare paper.
fn Sheet.confirm_print(self, frame: Rect, print: Rect) {
  claim if succeeds {
    is_bare_around(print, frame, @ink.dots(), @faint.dots(), @scale)
  }

  // If white boxes were taken for the paper, the tint around them is faint.
  if 3 * count_left_out(@faint, frame, print) > frame.width() * frame.height() {
    fail Doubt.unclear_paper
  }

  if count_left_out(@ink, frame, print) > max_specks_lost * @scale.speck { fail Doubt.lost_specks }
}

// Fails with a Doubt if the page can be neither dropped nor cropped.
pub fn Sheet.judge_page(self, region: Region) -> Page {
  claim if succeeds { result is not :decided_blank }
  claim if succeeds and result is :printed(content) {
    @on_scan(region.area).contains(content.frame)
  }

  claim if succeeds { has_its_print(result, @dots()) }
  claim if succeeds { leaves_little_out(result, @dots()) }

  // A blank page has no print in its frame.
  claim if succeeds and result is :blank {
    find_frame(@ink, region.area, @scale.gap) is some(frame)
      and has_no_print(@ink.dots(), frame, @scale)
  }

  border = @clear_border(@ink, region)
  if border.hides_print(@black, @scale.gap) { fail Doubt.unclear_shadow }

  frame = border.frame
  var print = find_print(@ink, frame, @scale) else {
    @confirm_blank(region)
    return :blank
  }

  // Print that comes this close may go on under the shadow or across the fold.
  if not frame.contains(print.box.grown(@scale.gap)) { fail Doubt.print_at_edge }
  if not print.has_large_mark { fail Doubt.small_marks }
  if has_faint_stray_print(@ink, @faint, region, frame, @scale) { fail Doubt.print_at_edge }

  print = add_pale_print(print, @faint, frame, @scale)
  if @light is some(light) { print = add_pale_print(print, light, frame, @scale) }
  @confirm_print(frame, print.box)
  :printed(Content { frame: @on_scan(frame), print: @on_scan(print.box) })
}

// Fails with a Doubt if the fold isn't clear.
pub fn Sheet.judge_fold(self) -> Span {
  claim if succeeds { 0 <= result.start <= result.end <= @place.width() }

  frame = find_frame(@ink, @bounds(), @scale.gap) else fail Doubt.unclear_shadow
  find_fold(@ink, frame, @scale.gap) else fail Doubt.no_fold
}
