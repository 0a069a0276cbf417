fn on_sheet(print: Rect) -> Content { Content { frame: Rect(10, 10, 200, 300), print } }

fn windows(left: Rect, right: Rect) -> (Rect, Rect) {
  placed = place_facing(on_sheet(left), on_sheet(right), 5)
  (placed.0.window, placed.1.window)
}

test "the margin stays whole where the frame ends, and the crop doesn't" {
  placed = place_alone(on_sheet(Rect(15, 100, 50, 200)), 20)
  expect placed.window == Rect(-5, 80, 90, 240)
  expect placed.crop == Rect(10, 80, 75, 230)
}

test "equal print gets equal margins, however the sheets lay in the scanner" {
  expect windows(Rect(30, 40, 100, 200), Rect(55, 47, 100, 200))
    == (Rect(25, 35, 110, 210), Rect(50, 42, 110, 210))
}

test "the end of a chapter stays at the top, and a sunken opening at the bottom" {
  full = Rect(60, 40, 100, 200)
  expect windows(Rect(60, 38, 100, 30), full).0 == Rect(55, 33, 110, 210)
  expect windows(full, Rect(60, 140, 100, 100)).1 == Rect(55, 35, 110, 210)
}

test "narrow print keeps its place in the mirror image of the facing page" {
  expect windows(Rect(30, 40, 150, 200), Rect(150, 40, 30, 200)).1 == Rect(35, 35, 160, 210)
  expect windows(Rect(40, 40, 30, 200), Rect(40, 40, 150, 200)).0 == Rect(25, 35, 160, 210)
}

// Without a size, this page is Rect(45, 95, 30, 40).
fn resized(width: Length, height: Length, odd_column: OddPixel = :at_end) -> Placement? {
  place_alone(on_sheet(Rect(50, 100, 20, 30)), 5).resized(PageSize { width, height }, odd_column)
}

test "opposite sides gain or lose the same" {
  odd_column = each(OddPixel.all)
  expect resized(30, 40, odd_column)?.window == Rect(45, 95, 30, 40)
  expect resized(36, 36, odd_column)?.window == Rect(42, 97, 36, 36)
  expect resized(24, 44, odd_column)?.window == Rect(48, 93, 24, 44)
}

test "an odd pixel is gained or lost at the bottom and the right, or at the left if asked" {
  expect resized(33, 43)?.window == Rect(44, 94, 33, 43)
  expect resized(27, 37)?.window == Rect(46, 96, 27, 37)
  expect resized(33, 43, :at_start)?.window == Rect(43, 94, 33, 43)
  expect resized(27, 37, :at_start)?.window == Rect(47, 96, 27, 37)
}

test "what's gained is cropped from the scan as far as the frame goes" {
  expect resized(130, 60)?.window == Rect(-5, 85, 130, 60)
  expect resized(130, 60)?.crop == Rect(10, 85, 115, 60)
}

test "a page may lose all of its margin, but none of its print" {
  odd_column = each(OddPixel.all)
  expect resized(20, 30, odd_column)?.window == Rect(50, 100, 20, 30)
  expect resized(19, 30, odd_column) is none
  expect resized(20, 29, odd_column) is none
}

test "a size is two numbers from 1 to 65535, with an x between them" {
  expect PageSize.read("1x65535") == PageSize { width: 1, height: 65_535 }
  expect PageSize.read("0000000000000000000000036x048") == PageSize { width: 36, height: 48 }
  for text in [
    "", "x", "36x", "x48", "36x0", "65536x48", "36x48x1", "+36x48", "36x 48", "3_6x48", "36x48\n",
    "36x18446744073709551664",
  ] {
    expect PageSize.read(text) is none
  }
}
