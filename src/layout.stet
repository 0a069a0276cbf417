// Decides what's cropped from each page, so that margins are the same all through the book and
// facing pages match.
import ./geometry { Rect, Span }
import ./verdict { Content }

// Where an output page lies on its sheet. The page is all of `window`. The pixels in `crop` come
// from the scan, and the rest of the window, which is in shadow or off the sheet, is plain paper.
pub type Placement {
  pub readonly content: Content,
  pub readonly window: Rect,
  pub readonly crop: Rect,
}
  // A crop never cuts through the print, and never takes in what's outside the frame.
  claim @crop.contains(@content.print) and @content.frame.contains(@crop)
  claim @window.contains(@crop)
  // Paper stands in for the scan only outside the frame.
  claim @crop == @window.overlap(@content.frame)

fn place(content: Content, window: Rect) -> Placement {
  proved require window.contains(content.print)

  Placement { content, window, crop: window.overlap(content.frame) }
}

// Places a page that has no print facing it.
pub fn place_alone(content: Content, margin: u16) -> Placement {
  claim never panics
  claim result.content == content and has_margin(result, margin)
  claim result.window.width() == content.print.width() + 2 * margin
  claim result.window.height() == content.print.height() + 2 * margin

  place(content, content.print.grown(margin))
}

// There's at least `margin` between the print and each side of the page.
spec fn has_margin(placement: Placement, margin: Int) -> Bool {
  (window, print) = (placement.window, placement.content.print)
  window.columns.start + margin <= print.columns.start
    and print.columns.end + margin <= window.columns.end
    and window.rows.start + margin <= print.rows.start
    and print.rows.end + margin <= window.rows.end
}

// How far print is from its frame's top or outer edge, and its size in that direction.
data Extent { inset: Int, size: Int }

// Returns the space to add on the inset's side of this print, and then on the other side, to make
// it as large as the print that it faces. It stays opposite the same part of that print, as far as
// it fits there. So print of equal size lines up, however the sheets lay in the scanner.
fn Extent.padding(self, facing: Extent) -> (Int, Int) {
  slack = max(facing.size - @size, 0)
  near = (@inset - facing.inset).clamp(0, slack)
  (near, slack - near)
}

fn from_start(print: Span, frame: Span) -> Extent {
  Extent { inset: print.start - frame.start, size: print.size() }
}

fn from_end(print: Span, frame: Span) -> Extent {
  Extent { inset: frame.end - print.end, size: print.size() }
}

fn place_padded(
  content: Content,
  facing: Content,
  before: Size,
  after: Size,
  margin: u16,
) -> Placement {
  (print, frame) = (content.print, content.frame)
  (above, below) =
    from_start(print.rows, frame.rows).padding(from_start(facing.print.rows, facing.frame.rows))
  block = Rect {
    columns: Span { start: print.columns.start - before, end: print.columns.end + after },
    rows: Span { start: print.rows.start - above, end: print.rows.end + below },
  }

  place(content, block.grown(margin))
}

// The pages mirror each other, so each is measured from its outer edge.
pub fn place_facing(left: Content, right: Content, margin: u16) -> (Placement, Placement) {
  claim never panics
  claim result.0.content == left and has_margin(result.0, margin)
  claim result.1.content == right and has_margin(result.1, margin)

  // Both pages have one size, which leaves the larger print exactly the margin.
  claim result.0.window.width() == max(left.print.width(), right.print.width()) + 2 * margin
  claim result.0.window.height() == max(left.print.height(), right.print.height()) + 2 * margin
  claim result.1.window.width() == result.0.window.width()
  claim result.1.window.height() == result.0.window.height()

  on_left = from_start(left.print.columns, left.frame.columns)
  on_right = from_end(right.print.columns, right.frame.columns)
  (left_outer, left_inner) = on_left.padding(on_right)
  (right_outer, right_inner) = on_right.padding(on_left)
  (
    place_padded(left, right, left_outer, left_inner, margin),
    place_padded(right, left, right_inner, right_outer, margin),
  )
}

type Length = Int where 1 <= it <= 65_535

// The size that every cropped page is to have.
pub data PageSize { width: Length, height: Length }

pub PageSize is Shown {
  fn text(self) -> Text { "{@width}x{@height}" }
}

pub PageSize is FromText {
  misfit = "must be WxH, as in 2100x3050, with each from 1 to 65535"

  fn read(text: Str) -> PageSize? {
    (across, some(down)) = text.cut('x') else return none
    PageSize {
      width: try Length.of(try across.parse_digits(10)),
      height: try Length.of(try down.parse_digits(10)),
    }
  }
}

pub fn PageSize.holds(self, print: Rect) -> Bool {
  print.width() <= @width and print.height() <= @height
}

// The end of a page's rows or columns that gains or loses a pixel that can't be shared.
pub type OddPixel = at_start | at_end

// Both ends move equally, but for an odd pixel.
fn resized_span(span: Span, size: Length, odd: OddPixel) -> Span {
  half = (size - span.size()) / 2
  start = match odd {
    :at_start => span.end + half - size
    :at_end => span.start - half
  }

  Span { start, end: start + size }
}

// An odd row always goes at the bottom.
fn resized_window(window: Rect, size: PageSize, odd_column: OddPixel) -> Rect {
  Rect {
    columns: resized_span(window.columns, size.width, odd_column),
    rows: resized_span(window.rows, size.height, :at_end),
  }
}

// Returns none if that would cut the print.
pub fn Placement.resized(self, size: PageSize, odd_column: OddPixel) -> Placement? {
  window = resized_window(@window, size, odd_column)
  if window.contains(@content.print) { place(@content, window) } else { none }
}

// Resizes a page as if no print faced it. That leaves its own in the middle, so none of it is cut.
pub fn place_centered(content: Content, margin: u16, size: PageSize) -> Placement {
  proved require size.holds(content.print)

  place(content, resized_window(place_alone(content, margin).window, size, :at_end))
}
