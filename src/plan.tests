import random
import ./geometry { Rect }
import ./plain
import ./samples { block_in }

const wide = Page.printed(Content { frame: Rect(0, 0, 100, 100), print: Rect(10, 20, 80, 30) })
const tall = Page.printed(Content { frame: Rect(0, 0, 100, 100), print: Rect(30, 10, 20, 70) })

fn windows(verdict: Verdict, neighbor: Neighbor, size: PageSize? = none) -> List<Rect?> {
  outcomes(verdict, neighbor, 5, size).map(outcome => {
    if outcome.fate is :cropped(placement) { placement.window } else { none }
  })
}

test "facing pages are placed alike, whether they're on one sheet or two" {
  expect windows(:double(wide, tall), :nobody) == [Rect(5, 5, 90, 80), Rect(5, 5, 90, 80)]
  expect windows(:single(tall), :on_left(wide)) == windows(:double(wide, tall), :nobody)[1..]
  expect windows(:single(tall), :on_right(wide)) == windows(:double(tall, wide), :nobody)[..1]
}

test "a page that faces a blank is placed alone" {
  expect windows(:double(:blank, tall), :nobody) == [none, Rect(25, 5, 30, 80)]
  expect windows(:single(tall), each(Neighbor.nobody, :on_right(:blank))) == [Rect(25, 5, 30, 80)]
}

test "only the left one of two printed pages has its odd pixel at the left" {
  size = PageSize { width: 91, height: 81 }
  (left, right) = (Rect(4, 5, 91, 81), Rect(5, 5, 91, 81))
  expect windows(:double(wide, tall), :nobody, size) == [left, right]
  expect windows(:single(wide), :on_right(tall), size) == [left]
  expect windows(:single(tall), :on_left(wide), size) == [right]

  alone = Rect(5, -5, 91, 81)
  expect windows(:double(wide, :blank), :nobody, size) == [alone, none]
  expect windows(:single(wide), each(Neighbor.nobody, :on_right(:decided_blank)), size) == [alone]
}

test "a sheet is kept whole if a page's print is larger than the size" {
  size = each(PageSize { width: 79, height: 70 }, PageSize { width: 80, height: 29 })
  verdict =
    each(Verdict.single(wide), :double(wide, tall), :double(tall, wide), :double(:blank, wide))
  expect outcomes(verdict, :nobody, 5, size)
    == [Outcome { part: :whole, fate: :kept_whole(:too_large) }]
}

test "a page that faces too large a print stays opposite it, unless that would cut its own" {
  expect windows(:single(tall), :on_left(wide), PageSize { width: 40, height: 70 })
    == [Rect(30, 10, 40, 70)]
  expect windows(:single(tall), :on_left(wide), PageSize { width: 38, height: 70 })
    == [Rect(21, 10, 38, 70)]
}

fn any_content(edit rng: random.Rng) -> Content {
  frame = Rect(rng.below(5), rng.below(5), rng.between(12, 30), rng.between(12, 30))
  Content { frame, print: block_in(edit rng, frame, rng.between(1, 12), rng.between(1, 12)) }
}

test "facing pages of any size get the plain version's windows" (seed: u32) {
  var rng = random.new(seed)
  (own, other, margin) =
    (any_content(edit rng), Page.printed(any_content(edit rng)), u16(rng.below(4)))
  for k in 0..20 * 20 {
    size = PageSize { width: 1 + k % 20, height: 1 + k / 20 }
    is_doubtful = plain.verdict_at_size(:single(:printed(own)), size) is :doubtful(_)
    for is_left in [true, false] {
      neighbor: Neighbor = if is_left { :on_right(other) } else { :on_left(other) }
      fate = outcomes(:single(:printed(own)), neighbor, margin, size)[0].fate
      if is_doubtful {
        expect fate == :kept_whole(:too_large)
      } else {
        expect fate is :cropped(placement)
          and placement.window == plain.window_at_size(own, other, is_left, margin, size)
      }
    }
  }
}
