import random
import ./canvas { Canvas, paper }
import ./plain

fn frame_of(sheet: Canvas) -> Rect? { find_frame(sheet.ink(), sheet.image().bounds(), 4) }

fn page() -> Canvas {
  var sheet = Canvas(120, 160)
  sheet.write(Rect(35, 40, 50, 77))
  sheet
}

test "a sheet with no shadow is all frame" { expect frame_of(page()) == Rect(0, 0, 120, 160) }

test "each border is left out with its fringe" {
  var sheet = page()
  sheet.surround(Rect(10, 6, 110, 134))
  expect frame_of(sheet) == Rect(14, 10, 106, 126)
}

test "a sliver of white outside the border changes nothing" {
  var sheet = page()
  sheet.surround(Rect(10, 6, 110, 134))
  sheet.paint(Rect(0, 0, 2, 160), paper)
  expect frame_of(sheet) == Rect(14, 10, 106, 126)
}

test "the wedges around a skewed sheet and a dog-ear are left out" {
  var sheet = page()
  sheet.surround(Rect(4, 4, 112, 152), skew: each(-8, -3, 0, 3, 8))
  sheet.fold_corner(each(0, 24))
  frame = frame_of(sheet) else panic("no frame")
  expect frame.contains(Rect(35, 40, 50, 77))
  expect sheet.ink().profile(frame).rows.sum() == page().ink().profile(frame).rows.sum()
}

test "a printed rule near the edge isn't shadow" {
  var sheet = page()
  sheet.paint(Rect(5, 6, 110, 3))
  expect frame_of(sheet) == Rect(0, 0, 120, 160)
}

test "a black banner with white letters isn't shadow" {
  var sheet = page()
  sheet.paint(Rect(0, 0, 120, 25))
  sheet.write(Rect(40, 10, 30, 5), paper)
  expect frame_of(sheet) is none
}

test "a picture that reaches far in from the edge isn't shadow" {
  var sheet = page()
  sheet.paint(Rect(0, 0, 120, 41))
  expect frame_of(sheet) is none
}

test "matches the plain version" (seed: u32) {
  var rng = random.new(seed), sheet = page()
  sheet.surround(Rect(0, 0, 120, 160).grown(5 - rng.below(35)), rng.between(-8, 8))
  for _ in 0..rng.below(6) {
    blot = Rect(rng.below(100), rng.below(140), rng.between(1, 20), rng.between(1, 20))
    sheet.paint(blot, u8(rng.below(256)))
  }

  area = Rect(rng.below(3), rng.below(3), rng.between(100, 118), 158)
  gap = rng.between(1, 6)
  expect find_frame(sheet.ink(), area, gap) == plain.frame(sheet.plain_ink(), area, gap)
}

test "a shadow that's deeper than the lines counted at once matches the plain version" (seed: u32) {
  var rng = random.new(seed)
  (width, height) = if rng.chance(0.5) { (600, 24) } else { (24, 600) }
  var sheet = Canvas(width, height)
  bounds = sheet.image().bounds()
  (start, end) = (rng.between(55, 155), 600 - rng.between(55, 155))
  clear = if width > height {
    Rect(start, 0, end - start, 24)
  } else {
    Rect(0, start, 24, end - start)
  }

  sheet.surround(clear, rng.between(-1, 1))
  gap = rng.between(1, 6)
  expect find_frame(sheet.ink(), bounds, gap) == plain.frame(sheet.plain_ink(), bounds, gap)
}
