// What a sheet can be found to be: one page or two, each blank or printed, or else doubtful.
import ./geometry { Rect, Span }

// Why a sheet is kept whole.
pub table Doubt  | message: Str {
  too_dark       | "the paper is too dark"
  unclear_shadow | "the shadow at an edge can't be told from print"
  print_at_edge  | "there's print in or beside the border or the fold"
  no_fold        | "it's taken for a double page, but has no clear fold"
  small_marks    | "a page has only small marks"
  many_specks    | "a page has too many specks to be called blank"
  faint_marks    | "a page has only faint marks"
  unclear_paper  | "the paper's shade is unclear"
  lost_specks    | "a page has too many specks outside its print"
  as_decided     | "as decided"
  misfit         | "a decision doesn't fit it"
  too_large      | "a page's print is larger than the page size"
}

// The print on a page, and the shadowless frame that it may be cropped from.
pub data Content { frame: Rect, print: Rect }
  where lies_in(print.columns, frame.columns), lies_in(print.rows, frame.rows)

// The print has some lines of the frame, which has some lines of a sheet.
fn lies_in(print: Span, frame: Span) -> Bool {
  0 <= frame.start <= print.start < print.end <= frame.end < 1 << 31
}

pub type Page = blank | decided_blank | printed(Content)

pub type Verdict = doubtful(Doubt) | single(Page) | double(left: Page, right: Page)

// Which page of a sheet is meant. The suffix ends the name of its file.
pub table Part | suffix: Str {
  whole        | ""
  left         | "a"
  right        | "b"
}

pub spec fn Verdict.page(self, part: Part) -> Page? {
  match (self, part) {
    (:single(page), :whole) | (:double(page, _), :left) | (:double(_, page), :right) => page
    else => none
  }
}
