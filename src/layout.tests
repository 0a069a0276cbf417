fn on_sheet(print: Rect) -> Content { Content { frame: Rect(10, 10, 200, 300), print } }

fn windows(left: Rect, right: Rect) -> (Rect, Rect) {
  placed = place_facing(on_sheet(left), on_sheet(right), 5)
  (placed.0.window, placed.1.window)
}

test "the margin stays whole where the frame ends, and the crop doesn't" {
  placed = place_alone(on_sheet(Rect(15, 100, 50, 200)), 20)
  expect placed.window == Rect(-5, 80, 90, 240)
  expect placed.crop == Rect(10, 80, 75, 230)
}

test "equal print gets equal margins, however the sheets lay in the scanner" {
  expect windows(Rect(30, 40, 100, 200), Rect(55, 47, 100, 200))
    == (Rect(25, 35, 110, 210), Rect(50, 42, 110, 210))
}

test "the end of a chapter stays at the top, and a sunken opening at the bottom" {
  full = Rect(60, 40, 100, 200)
  expect windows(Rect(60, 38, 100, 30), full).0 == Rect(55, 33, 110, 210)
  expect windows(full, Rect(60, 140, 100, 100)).1 == Rect(55, 35, 110, 210)
}

test "narrow print keeps its place in the mirror image of the facing page" {
  expect windows(Rect(30, 40, 150, 200), Rect(150, 40, 30, 200)).1 == Rect(35, 35, 160, 210)
  expect windows(Rect(40, 40, 30, 200), Rect(40, 40, 150, 200)).0 == Rect(25, 35, 160, 210)
}
