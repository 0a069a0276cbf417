import ./geometry { Rect }
import ./survey { Content }

const wide = Page.printed(Content { frame: Rect(0, 0, 100, 100), print: Rect(10, 20, 80, 30) })
const tall = Page.printed(Content { frame: Rect(0, 0, 100, 100), print: Rect(30, 10, 20, 70) })

fn windows(verdict: Verdict, neighbor: Neighbor) -> List<Rect?> {
  outcomes(verdict, neighbor, 5).map(outcome => {
    if outcome.fate is :cropped(placement) { placement.window } else { none }
  })
}

test "facing pages are placed alike, whether they're on one sheet or two" {
  expect windows(:double(wide, tall), :nobody) == [Rect(5, 5, 90, 80), Rect(5, 5, 90, 80)]
  expect windows(:single(tall), :on_left(wide)) == windows(:double(wide, tall), :nobody)[1..]
  expect windows(:single(tall), :on_right(wide)) == windows(:double(tall, wide), :nobody)[..1]
}

test "a page that faces a blank is placed alone" {
  expect windows(:double(:blank, tall), :nobody) == [none, Rect(25, 5, 30, 80)]
  expect windows(:single(tall), each(Neighbor.nobody, :on_right(:blank))) == [Rect(25, 5, 30, 80)]
}
