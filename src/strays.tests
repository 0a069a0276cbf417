import random
import ./canvas { Canvas }
import ./fold { halves }
import ./plain

fn dog_eared() -> Canvas {
  var sheet = Canvas(120, 160)
  sheet.surround(Rect(3, 3, 114, 154))
  sheet.fold_corner(30)
  sheet
}

const whole_sheet = Region { area: Rect(0, 0, 120, 160) }
const dog_eared_frame = Rect(30, 30, 83, 123)

fn has_stray(sheet: Canvas) -> Bool {
  has_stray_print(sheet.ink(), whole_sheet, dog_eared_frame, Scale { gap: 4, speck: 2 })
}

test "shadow, specks and print inside the frame aren't strays" {
  var sheet = dog_eared()
  sheet.paint(Rect(70, 15, 2, 1))
  sheet.paint(Rect(90, 15, 2, 1))
  sheet.write(Rect(40, 40, 50, 50))
  expect not has_stray(sheet)
}

test "a page number that's level with a dog-ear is a stray" {
  var sheet = dog_eared()
  sheet.paint(each(Rect(70, 15, 1, 3), Rect(15, 70, 1, 3), Rect(25, 24, 1, 3)))
  expect has_stray(sheet)
}

test "matches the plain version" (seed: u32) {
  var rng = random.new(seed), sheet = Canvas(70, 70)
  for _ in 0..rng.below(12) {
    sheet.paint(Rect(rng.below(62), rng.below(62), rng.between(1, 9), rng.between(1, 9)))
  }

  page = Rect(rng.below(5), rng.below(5), rng.between(60, 65), rng.between(60, 65))
  frame = Rect(rng.between(0, 25), rng.between(0, 25), 45, 45).overlap(page.grown(-rng.below(20)))
  scale = Scale { gap: rng.between(1, 6), speck: rng.below(30) }
  gutter: Span? = if rng.chance(0.5) { none } else { Span { start: rng.between(20, 35), end: 40 } }
  region = Region { area: page, fold: gutter?.grown(-scale.gap) }
  expect has_stray_print(sheet.ink(), region, frame, scale)
    == plain.has_stray_print(sheet.plain_ink(), page, frame, gutter, scale)
}

const faint_shade: u8 = 200

fn has_faint_stray(sheet: Canvas, speck: Size = 2) -> Bool {
  scale = Scale { gap: 4, speck }
  has_faint_stray_print(sheet.ink(), sheet.ink(210), whole_sheet, dog_eared_frame, scale)
}

test "a faint mark is a stray if it fills over a quarter of a cell, and is more than a speck" {
  var sheet = dog_eared()
  sheet.paint(Rect(60, 16, 40, 1), faint_shade)
  expect not has_faint_stray(sheet)

  sheet.paint(Rect(70, 17, 1, 1), faint_shade)
  expect has_faint_stray(sheet, 40) and not has_faint_stray(sheet, 41)
}

test "grain isn't a stray, even where it thickens, and doesn't hide one" {
  var sheet = dog_eared()
  for y in 0..160 by 2 {
    for x in 0..120 by 2 { sheet.paint_behind(Rect(x, y, 1, 1), faint_shade) }
  }

  sheet.paint(Rect(72, 17, 4, 1), faint_shade)
  expect not has_faint_stray(sheet)

  sheet.paint(Rect(73, 18, 1, 1), faint_shade)
  expect has_faint_stray(sheet)
}

test "the faint side of a shadow isn't a stray, and nor is a faint mark inside the frame" {
  var sheet = dog_eared()
  for y in 0..45 { sheet.paint_behind(Rect(0, y, 45 - y, 1), faint_shade) }
  sheet.paint_behind(Rect(0, 0, 120, 14), faint_shade)
  sheet.paint(Rect(70, 30, 20, 8), faint_shade)
  expect not has_faint_stray(sheet)
}

test "faint strays match the plain version" (seed: u32) {
  var rng = random.new(seed), sheet = Canvas(70, 70)
  share = rng.float().powi(3) / 3.0
  for edit pixel in sheet.pixels {
    if rng.chance(share) { pixel = faint_shade }
  }

  for _ in 0..rng.below(12) {
    blot = Rect(rng.below(62), rng.below(62), rng.between(1, 9), rng.between(1, 9))
    sheet.paint(blot, if rng.chance(0.3) { canvas.black } else { faint_shade })
  }

  scale = Scale { gap: rng.between(1, 6), speck: rng.below(30) }
  fold = Span { start: 40 - rng.below(2) * rng.below(12), end: 40 }
  (left, right) = halves(sheet.image().bounds(), fold)
  page = [left, right, sheet.image().bounds()][rng.below(3)]
  region = Region { area: page, fold: if page.width() < 70 { fold } else { none } }
  gutter = region.fold?.grown(scale.gap)
  frame = Rect(rng.below(25), rng.below(25), 45, 45).overlap(page.grown(-rng.below(4)))
  expect has_faint_stray_print(sheet.ink(), sheet.ink(210), region, frame, scale)
    == plain.has_faint_stray_print(
      sheet.plain_ink(),
      sheet.plain_ink(210),
      page,
      frame,
      gutter,
      scale,
    )
}
