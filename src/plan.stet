// Decides what becomes of each page of a judged sheet.
import ./layout { PageSize, Placement, place_alone, place_facing }
import ./survey { Doubt, Page, Verdict }

pub table Part | suffix: Str {
  whole        | ""
  left         | "a"
  right        | "b"
}

// Why a page counts as blank.
pub type Ground = judged | decided

pub type Fate = cropped(Placement) | dropped(Ground) | kept_whole(Doubt)

pub data Outcome { part: Part, fate: Fate }

// The page that's beside another in the open book.
pub type Neighbor = nobody | on_left(Page) | on_right(Page)

// A page is dropped only if it's blank, and otherwise its crop has all of its print.
spec fn is_safe(fate: Fate, page: Page) -> Bool {
  match page {
    :blank => fate is :dropped(:judged)
    :decided_blank => fate is :dropped(:decided)
    :printed(content) => fate is :cropped(placement) and placement.crop.contains(content.print)
  }
}

pub spec fn have_one_size(left: Fate, right: Fate) -> Bool {
  left is :cropped(a)
    and right is :cropped(b)
    and a.window.columns.end - a.window.columns.start
      == b.window.columns.end - b.window.columns.start
    and a.window.rows.end - a.window.rows.start == b.window.rows.end - b.window.rows.start
}

// The page's print is wider or taller than the size that was asked for.
spec fn is_too_large(page: Page, size: PageSize?) -> Bool {
  page is :printed(content)
    and size is some(wanted)
    and (content.print.width() > wanted.width or content.print.height() > wanted.height)
}

pub spec fn has_too_large_page(verdict: Verdict, size: PageSize?) -> Bool {
  any part in Part.all {
    verdict.page(part) is some(page) and is_too_large(page, size)
  }
}

fn fate_of(page: Page, neighbor: Neighbor, margin: u16, size: PageSize?) -> Fate {
  claim if is_too_large(page, size) {
    result is :kept_whole(:too_large)
  } else {
    is_safe(result, page)
  }

  content = match page {
    :blank => return :dropped(:judged)
    :decided_blank => return :dropped(:decided)
    :printed(found) => found
  }

  placed = match neighbor {
    :on_left(:printed(left)) => place_facing(left, content, margin).1
    :on_right(:printed(right)) => place_facing(content, right, margin).0
    else => place_alone(content, margin)
  }

  wanted = size else return :cropped(placed)
  if placed.resized(wanted, neighbor is :on_right(:printed(_))) is some(resized) {
    return :cropped(resized)
  }

  // Print that fits can still be cut, if it's placed opposite print that doesn't.
  :cropped(place_alone(content, margin).resized(wanted, false) else return :kept_whole(:too_large))
}

// `neighbor` matters only to a single page, since the halves of a double page face each other.
pub fn outcomes(
  verdict: Verdict,
  neighbor: Neighbor,
  margin: u16,
  size: PageSize? = none,
) -> List<Outcome> {
  // A doubtful sheet is always kept.
  claim if verdict is :doubtful(doubt) {
    result == [Outcome { part: :whole, fate: :kept_whole(doubt) }]
  }

  // So is one with a page that can't be given the size.
  claim if has_too_large_page(verdict, size) {
    result == [Outcome { part: :whole, fate: :kept_whole(:too_large) }]
  }

  // Each page of any other sheet has its own outcome.
  claim if verdict is :single(page) and not has_too_large_page(verdict, size) {
    result.size == 1 and result[0].part == :whole and is_safe(result[0].fate, page)
  }

  claim if verdict is :double(left, right) and not has_too_large_page(verdict, size) {
    result.size == 2
      and result[0].part == :left
      and result[1].part == :right
      and is_safe(result[0].fate, left)
      and is_safe(result[1].fate, right)
  }

  claim if verdict is :double(:printed(_), :printed(_)) and not has_too_large_page(verdict, size) {
    have_one_size(result[0].fate, result[1].fate)
  }

  match verdict {
    :doubtful(doubt) => [Outcome { part: :whole, fate: :kept_whole(doubt) }]
    :single(page) => [Outcome { part: :whole, fate: fate_of(page, neighbor, margin, size) }]
    :double(left, right) => {
      halves: List<Outcome> = [
        Outcome { part: :left, fate: fate_of(left, :on_right(right), margin, size) },
        Outcome { part: :right, fate: fate_of(right, :on_left(left), margin, size) },
      ]

      doubted = halves.first_where(half => half.fate is :kept_whole(_)) else return halves
      [Outcome { part: :whole, fate: doubted.fate }]
    }
  }
}
