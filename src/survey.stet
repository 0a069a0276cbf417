// Gives a sheet its verdict. What the user decided comes first, and the rest is judged.
import ./decisions { Choice, Decided }
import ./fold { Region, halves }
import ./geometry { Rect, Span }
import ./levels { is_too_dark }
import ./marks { Scale }
import ./scan { Scan }
import ./sheet { Sheet }
import ./verdict { Content, Doubt, Page, Verdict }
import ./verdict_specs {
  dots_on, follows_decisions, is_as_decided, unsettled_pages_have_their_print,
}

fn page_of(sheet: Sheet, region: Region, choice: Choice?) -> Page {
  claim if succeeds { is_as_decided(result, choice) }
  claim if succeeds and result is :printed(content) {
    sheet.on_scan(region.area).contains(content.frame)
  }

  // A page that no decision settles is judged.
  claim if succeeds and choice is none { Sheet.judge_page(_, region) returned result }

  match choice {
    none => sheet.judge_page(region)
    some(:blank) => :decided_blank
    some(:print(print)) => :printed(Content { frame: sheet.on_scan(region.area), print })
  }
}

fn fold_of(sheet: Sheet, decided: Decided) -> Span {
  claim if succeeds and decided.split is not some(:fold(_)) {
    0 <= result.start <= result.end <= sheet.place.width()
  }

  some(:fold(x)) = decided.split else return sheet.judge_fold()
  Span { start: x, end: x }.moved(-sheet.place.columns.start)
}

fn verdict_of(sheet: Sheet, is_double: Bool, decided: Decided) -> Verdict {
  proved require if is_double and decided.split is some(:fold(x)) {
    sheet.place.columns.start < x < sheet.place.columns.end
  }

  claim if succeeds { follows_decisions(result, decided, sheet.place) }
  claim if succeeds {
    unsettled_pages_have_their_print(result, decided, sheet.dots())
  }

  // No page is called blank without being looked at or decided.
  claim if succeeds and result is :single(page) { page_of returned page }
  claim if succeeds and result is :double(left, right) {
    page_of.calls.size == 2 and page_of.calls[0].result == left and page_of.calls[1].result == right
  }

  bounds = sheet.bounds()
  if not is_double {
    return :single(page_of(sheet, Region { area: bounds }, decided.choice(:whole)))
  }

  fold = fold_of(sheet, decided)
  (left, right) = halves(bounds, fold)
  if not decided.fits_halves(sheet.on_scan(left), sheet.on_scan(right)) { fail Doubt.misfit }

  :double(
    page_of(sheet, Region { area: left, fold }, decided.choice(:left)),
    page_of(sheet, Region { area: right, fold }, decided.choice(:right)),
  )
}

fn scale_of(area: Rect, is_double: Bool, speck: u32?) -> Scale {
  Scale.for_page(if is_double { area.width() / 2 } else { area.width() }, area.height(), speck)
}

// `paper` is the paper's shade. `speck` is the most pixels that a speck may have, or none to go by
// the page's size.
pub fn judge(scan: Scan, paper: u8, is_double: Bool, speck: u32?, decided: Decided) -> Verdict {
  claim never uses files except [files.read]
  claim if succeeds {
    follows_decisions(result, decided, decided.area(scan.header.bounds()))
  }

  claim if succeeds and decided.is_kept { result is :doubtful(_) }
  claim every contents: List<u8> {
    if succeeds and scan.holds(contents) {
      area = decided.area(scan.header.bounds())
      dots = dots_on(contents, scan.header, area, paper, scale_of(area, is_double, speck))
      unsettled_pages_have_their_print(result, decided, dots)
    }
  }

  claim if succeeds and result is not :doubtful(_) and not decided.drops_both_halves() {
    verdict_of returned result
  }

  if not decided.fits(scan.header.bounds(), is_double) { return :doubtful(:misfit) }
  if decided.is_kept { return :doubtful(:as_decided) }

  // This needs no fold.
  if is_double and decided.drops_both_halves() { return :double(:decided_blank, :decided_blank) }

  if is_too_dark(paper, scan.header.white) and not decided.settles_every_page() {
    return :doubtful(:too_dark)
  }

  area = decided.area(scan.header.bounds())
  sheet = Sheet.read(scan, area, paper, scale_of(area, is_double, speck))
  verdict_of(sheet, is_double, decided) catch Doubt(doubt) { :doubtful(doubt) }
}
