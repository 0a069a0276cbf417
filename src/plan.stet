// Decides what becomes of each page of a judged sheet.
import ./geometry { Span }
import ./layout { OddPixel, PageSize, Placement, place_alone, place_centered, place_facing }
import ./verdict { Content, Doubt, Page, Part, Verdict }

// Why a page counts as blank.
pub type Ground = judged | decided

pub type Fate = cropped(Placement) | dropped(Ground) | kept_whole(Doubt)

pub data Outcome { part: Part, fate: Fate }

// The page that's beside another in the open book.
pub type Neighbor = nobody | on_left(Page) | on_right(Page)

// A page is dropped only if it's blank, and otherwise its crop has all of its print.
spec fn is_safe(fate: Fate, page: Page) -> Bool {
  match page {
    :blank => fate is :dropped(:judged)
    :decided_blank => fate is :dropped(:decided)
    :printed(content) => fate is :cropped(placement) and placement.crop.contains(content.print)
  }
}

pub spec fn have_one_size(left: Fate, right: Fate) -> Bool {
  left is :cropped(a)
    and right is :cropped(b)
    and a.window.columns.end - a.window.columns.start
      == b.window.columns.end - b.window.columns.start
    and a.window.rows.end - a.window.rows.start == b.window.rows.end - b.window.rows.start
}

// The page's print is wider or taller than the size that was asked for.
spec fn is_too_large(page: Page, size: PageSize?) -> Bool {
  page is :printed(content)
    and size is some(wanted)
    and (content.print.width() > wanted.width or content.print.height() > wanted.height)
}

pub spec fn has_too_large_page(verdict: Verdict, size: PageSize?) -> Bool {
  any part in Part.all {
    verdict.page(part) is some(page) and is_too_large(page, size)
  }
}

fn page_fits(page: Page, size: PageSize) -> Bool {
  if page is :printed(content) { size.holds(content.print) } else { true }
}

fn sheet_fits(verdict: Verdict, size: PageSize) -> Bool {
  match verdict {
    :doubtful(_) => true
    :single(page) => page_fits(page, size)
    :double(left, right) => page_fits(left, size) and page_fits(right, size)
  }
}

fn place_beside(content: Content, neighbor: Neighbor, margin: u16) -> Placement {
  match neighbor {
    :on_left(:printed(left)) => place_facing(left, content, margin).1
    :on_right(:printed(right)) => place_facing(content, right, margin).0
    else => place_alone(content, margin)
  }
}

// Two printed pages mirror each other, so each has its odd column at its outer edge. Any other page
// has it at the right.
fn odd_column(neighbor: Neighbor) -> OddPixel {
  if neighbor is :on_right(:printed(_)) { :at_start } else { :at_end }
}

fn place_page(content: Content, neighbor: Neighbor, margin: u16, size: PageSize?) -> Placement {
  proved require if size is some(wanted) { wanted.holds(content.print) }

  placed = place_beside(content, neighbor, margin)
  wanted = size else return placed

  // Print that fits could still be cut, if it stayed opposite print that doesn't.
  placed.resized(wanted, odd_column(neighbor)) else place_centered(content, margin, wanted)
}

fn fate_of(page: Page, neighbor: Neighbor, margin: u16, size: PageSize?) -> Fate {
  proved require not is_too_large(page, size)
  claim is_safe(result, page)

  match page {
    :blank => :dropped(:judged)
    :decided_blank => :dropped(:decided)
    :printed(content) => :cropped(place_page(content, neighbor, margin, size))
  }
}

// `neighbor` matters only to a single page, since the halves of a double page face each other.
pub fn outcomes(
  verdict: Verdict,
  neighbor: Neighbor,
  margin: u16,
  size: PageSize? = none,
) -> List<Outcome> {
  // A doubtful sheet is always kept.
  claim if verdict is :doubtful(doubt) {
    result == [Outcome { part: :whole, fate: :kept_whole(doubt) }]
  }

  // So is one with a page that can't be given the size.
  claim if has_too_large_page(verdict, size) {
    result == [Outcome { part: :whole, fate: :kept_whole(:too_large) }]
  }

  // Each page of any other sheet has its own outcome.
  claim if verdict is :single(page) and not has_too_large_page(verdict, size) {
    result.size == 1 and result[0].part == :whole and is_safe(result[0].fate, page)
  }

  claim if verdict is :double(left, right) and not has_too_large_page(verdict, size) {
    result.size == 2
      and result[0].part == :left
      and result[1].part == :right
      and is_safe(result[0].fate, left)
      and is_safe(result[1].fate, right)
  }

  claim if verdict is :double(:printed(_), :printed(_)) and not has_too_large_page(verdict, size) {
    have_one_size(result[0].fate, result[1].fate)
  }

  // Every page that's cropped has the size that was asked for.
  claim every outcome in result {
    if size is some(wanted) and outcome.fate is :cropped(placement) {
      placement.window.width() == wanted.width and placement.window.height() == wanted.height
    }
  }

  if size is some(wanted) and not sheet_fits(verdict, wanted) {
    return [Outcome { part: :whole, fate: :kept_whole(:too_large) }]
  }

  match verdict {
    :doubtful(doubt) => [Outcome { part: :whole, fate: :kept_whole(doubt) }]
    :single(page) => [Outcome { part: :whole, fate: fate_of(page, neighbor, margin, size) }]
    :double(left, right) => [
      Outcome { part: :left, fate: fate_of(left, :on_right(right), margin, size) },
      Outcome { part: :right, fate: fate_of(right, :on_left(left), margin, size) },
    ]
  }
}

// Both ends gain or lose the same, but that the chosen one may gain or lose a pixel more.
spec fn shares_equally(before: Span, after: Span, odd: OddPixel) -> Bool {
  (at_start, at_end) = (before.start - after.start, after.end - before.end)
  (more, less) = if odd == :at_start { (at_start, at_end) } else { (at_end, at_start) }
  0 <= less <= more <= less + 1 or less - 1 <= more <= less <= 0
}

spec fn is_resized(before: Fate, after: Fate, is_left_of_print: Bool) -> Bool {
  :cropped(a) = before else return after == before
  odd: OddPixel = if is_left_of_print { :at_start } else { :at_end }
  after is :cropped(b)
    and shares_equally(a.window.columns, b.window.columns, odd)
    and shares_equally(a.window.rows, b.window.rows, :at_end)
}

// If the print of both pages of an opening fits, each is resized from what it is with no size.
pub proof fn sides_share_the_difference(page: Page, other: Page, margin: u16, size: PageSize) {
  require not is_too_large(page, size), not is_too_large(other, size)

  claim every neighbor in [Neighbor.nobody, :on_left(other), :on_right(other)] {
    is_resized(
      outcomes(:single(page), neighbor, margin)[0].fate,
      outcomes(:single(page), neighbor, margin, size)[0].fate,
      neighbor is :on_right(:printed(_)),
    )
  }

  claim every half in 0..2 {
    is_resized(
      outcomes(:double(page, other), :nobody, margin)[half].fate,
      outcomes(:double(page, other), :nobody, margin, size)[half].fate,
      half == 0 and other is :printed(_),
    )
  }
}
