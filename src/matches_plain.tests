// Made-up sheets get the same verdicts and crops as from the plain version.
import random
import ./canvas { Canvas }
import ./deciding { any_decided, any_ignored }
import ./decisions { Decided }
import ./geometry { Rect }
import ./pgm { Image }
import ./plain
import ./plan { outcomes }
import ./samples { any_sample, block_in, clear_mark, ordinary_sample, pale_shade, shadowed_sheet }
import ./verdict { Verdict }

pub fn crops(verdict: Verdict, margin: u16) -> List<Rect> {
  outcomes(verdict, :nobody, margin).filter_map(outcome => {
    if outcome.fate is :cropped(placement) { placement.crop } else { none }
  })
}

fn plain_crops(verdict: Verdict, margin: u16) -> List<Rect> {
  var found = List<Rect>()
  if verdict is :single(:printed(only)) { found.push(plain.crop(only, :blank, true, margin)) }
  if verdict is :double(:printed(left), other) { found.push(plain.crop(left, other, true, margin)) }
  if verdict is :double(other, :printed(right)) {
    found.push(plain.crop(right, other, false, margin))
  }

  found
}

pub fn expect_plain_verdict(
  sheet: Canvas,
  is_double: Bool,
  speck: u32? = none,
  white: u8 = 255,
  decided: Decided = Decided {},
  margin: u16 = 5,
) {
  verdict = sheet.verdict(is_double, speck, white, decided)
  expected = plain.judge(Image { ..sheet.image(), white }, is_double, speck, decided)
  expect verdict == expected
  expect crops(verdict, margin) == plain_crops(expected, margin)
}

test "verdicts and crop rectangles equal the plain version's" (seed: u32, margin: u8) {
  var rng = random.new(seed)
  sample = any_sample(edit rng)
  expect_plain_verdict(sample.sheet, sample.is_double, margin: margin % 32)
}

test "verdicts and crop rectangles equal the plain version's with any --speck" (seed: u32) {
  var rng = random.new(seed)
  sample = any_sample(edit rng)

  // These lie around the ink of a sample's specks, its page numbers and its text.
  speck = u32(rng.below(rng.choice([3, 12, 1000]) else panic("there are three")))
  expect_plain_verdict(sample.sheet, sample.is_double, speck)
}

// Has a dark, a faint, a light or a stray mark of 6 pixels, or else 520 dots.
fn borderline_sheet(kind: Int) -> Canvas {
  var sheet = Canvas(120, 160)
  sheet.paint(sheet.image().bounds(), 200)
  match kind {
    0 => sheet.paint(Rect(60, 80, 2, 3))
    1 => sheet.paint(Rect(60, 80, 2, 3), 165)
    2 => sheet.paint(Rect(60, 80, 2, 3), 250)
    3 => {
      sheet.fold_corner(30)
      sheet.paint(Rect(80, 15, 2, 3))
    }
    else => for k in 0..520 { sheet.paint(Rect(10 + k % 20 * 5, 10 + k / 20 * 5, 1, 1)) }
  }

  sheet
}

test "each use of --speck turns from doubtful to blank where the plain version's does" {
  (sheet, speck) = (borderline_sheet(each(0..5)), u32(each(0, 5, 6, 4_294_967_295)))
  expect_plain_verdict(sheet, false, speck)
  expect (sheet.verdict(false, speck) == :single(:blank)) == (speck >= 6)
}

test "dots around the print get the plain version's verdict with any --speck" (seed: u32) {
  var rng = random.new(seed), sample = ordinary_sample(edit rng)
  (speck, share) = (u32(rng.between(1, 3)), rng.float())
  for y in 15..125 by 5 {
    for x in 15..sample.sheet.width - 15 by 7 {
      shade = if rng.chance(0.8) { canvas.black } else { 200 }
      if rng.chance(share) { sample.sheet.paint(Rect(x, y, speck, 1), shade) }
    }
  }

  expect_plain_verdict(sample.sheet, sample.is_double, speck)
}

fn enlarged(sheet: Canvas, times: Int) -> Canvas {
  (width, height) = (sheet.width * times, sheet.height * times)
  pixels = List.filled_by(width * height, at => {
    sheet.pixels[at / width / times * sheet.width + at % width / times]
  })

  Canvas { width, height, pixels }
}

test "a sheet that's read in several pieces gets the plain version's verdict" {
  var rng = random.new(each(0..12))
  sample = any_sample(edit rng)
  expect_plain_verdict(enlarged(sample.sheet, 3), sample.is_double)
}

test "a tiny or noisy image gets the plain version's verdict" (
  seed: u32,
  is_double: Bool,
  white: u8,
) {
  var rng = random.new(seed)
  var sheet = Canvas(rng.between(1, 30), rng.between(1, 30))
  share = rng.float().powi(4)
  for edit pixel in sheet.pixels {
    if rng.chance(share) { pixel = u8(rng.below(256)) }
  }

  expect_plain_verdict(sheet, is_double, white: max(white, 1))
}

test "a sheet with a skewed or broken binding gets the plain version's verdict" (seed: u32) {
  var rng = random.new(seed), sheet = shadowed_sheet(edit rng, true)
  for _ in 0..rng.below(3) {
    sheet.paint(Rect(200, 4 * rng.between(3, 26), 80, 4), canvas.paper)
  }

  if rng.chance(0.5) { sheet.paint(clear_mark(edit rng, sheet), u8(rng.below(256))) }
  expect_plain_verdict(sheet, true)
}

test "pale marks, specks and shading get the plain version's verdict and crops" (seed: u32) {
  var rng = random.new(seed), sample = ordinary_sample(edit rng)
  for edit pixel in sample.sheet.pixels { pixel = min(pixel, 200) }
  bounds = sample.sheet.image().bounds()
  for _ in 0..rng.below(16) {
    longest = [2, 8, 30][rng.below(3)]
    blot = block_in(edit rng, bounds, rng.between(1, longest), rng.between(1, longest))
    shade = if rng.chance(0.2) { u8([175, 225][rng.below(2)]) } else { pale_shade(edit rng) }
    sample.sheet.paint_behind(blot, shade)
  }

  speck = u32(rng.below(6))
  expect_plain_verdict(sample.sheet, sample.is_double, speck)
}

fn expect_plain_decisions(sheet: Canvas, decided: Decided) {
  is_double = deciding.is_double(decided, sheet.image().bounds())
  expect_plain_verdict(sheet, is_double, decided: decided, margin: 9)
}

test "verdicts and crop rectangles equal the plain version's with any decisions" (seed: u32) {
  var rng = random.new(seed)
  var sample = any_sample(edit rng, ordinary_share: 0.6)
  if rng.chance(0.2) {
    for edit pixel in sample.sheet.pixels { pixel /= 2 }
  }

  for _ in 0..3 {
    expect_plain_decisions(sample.sheet, any_decided(edit rng, sample.sheet.image().bounds()))
  }
}

test "a tiny sheet gets the plain version's verdict with any decisions" (seed: u32) {
  var rng = random.new(seed), sheet = Canvas(rng.between(1, 40), rng.between(1, 40))
  share = rng.float().powi(6)
  for edit pixel in sheet.pixels {
    pixel = if rng.chance(share) { u8(rng.below(256)) } else { 200 }
  }

  for _ in 0..20 {
    expect_plain_decisions(sheet, any_decided(edit rng, sheet.image().bounds()))
  }
}

test "a sheet that's cut and read in several pieces gets the plain version's verdict" {
  var rng = random.new(each(0..12))
  sheet = enlarged(ordinary_sample(edit rng).sheet, 3)
  var ignored = any_ignored(edit rng, sheet.image().bounds())
  if rng.chance(0.3) { (ignored.left, ignored.right) = (0, 0) }
  expect_plain_decisions(sheet, Decided { ignored })
}
