import random
import ./canvas { Canvas }
import ./plain

fn noise(width: Int, height: Int, seed: Int) -> Canvas {
  var rng = random.new(seed)
  Canvas { width, height, pixels: rng.bytes(width * height) }
}

fn any_area(bounds: Rect, edit rng: random.Rng) -> Rect {
  left = rng.between(0, bounds.width())
  top = rng.between(0, bounds.height())
  Rect(left, top, rng.between(0, bounds.width() - left), rng.between(0, bounds.height() - top))
}

test "counts the pixels that are darker than the level" {
  sheet = Canvas { width: 3, height: 2, pixels: [0, 99, 100, 255, 0, 101] }
  expect sheet.ink(100).profile(Rect(0, 0, 3, 2)) == Profile { rows: [2, 1], columns: [1, 2, 0] }
  expect sheet.ink(100).profile(Rect(1, 1, 2, 1)) == Profile { rows: [1], columns: [1, 0] }
}

test "matches the plain version at every width, up to the image's last pixel" {
  sheet = noise(130, 4, 1)
  for width in 0..=130 {
    for left in [0, (130 - width) / 2, 130 - width] {
      area = Rect(left, 1, width, 3)
      expect sheet.ink(128).profile(area) == plain.profile(sheet.plain_ink(128), area)
    }
  }
}

test "a black column doesn't overflow its tally" {
  height = each(239, 240, 241, 254, 255, 256, 510, 511, 1000)
  var sheet = Canvas(33, height)
  sheet.paint(Rect(0, 0, 33, height))
  expect sheet.ink().profile(Rect(0, 0, 33, height))
    == Profile { rows: List.filled(height, 33), columns: List.filled(33, height) }
}

test "matches the plain version on any area and level" (seed: u32, level: u8) {
  var rng = random.new(seed)
  sheet = noise(rng.between(1, 100), rng.between(1, 300), seed)
  area = any_area(sheet.image().bounds(), edit rng)
  expect sheet.ink(level).profile(area) == plain.profile(sheet.plain_ink(level), area)
}

test "light pixels are counted as the dark ones of the negative are" (seed: u32, level: u8) {
  var rng = random.new(seed)
  sheet = noise(rng.between(1, 140), rng.between(1, 40), seed)
  negative = Canvas { ..sheet, pixels: sheet.pixels.map(pixel => 255 - pixel) }
  area = any_area(sheet.image().bounds(), edit rng)
  expect sheet.ink_in(:lighter_than(level)).profile(area)
    == plain.profile(negative.plain_ink(255 - level), area)
}

test "counts across clean, solid, mixed and shared tiles, however the rows were added" (seed: u32) {
  var rng = random.new(seed), sheet = Canvas(rng.between(60, 260), rng.between(1, 70))
  bounds = sheet.image().bounds()
  for _ in 0..rng.below(3) { sheet.paint(any_area(bounds, edit rng), 200) }
  for _ in 0..rng.below(4) { sheet.paint(any_area(bounds, edit rng)) }

  levels: List<u8> = [180, 210]
  var inks = Inks(sheet.width, sheet.height, levels.map(level => Shades.darker_than(level)))
  for pixels in sheet.pixels.chunks(rng.between(1, 3) * tile_height * sheet.width) {
    inks.add(Image { width: sheet.width, height: pixels.size / sheet.width, white: 255, pixels })
  }

  for at, ink in inks.finish() {
    for area in [bounds, any_area(bounds, edit rng)] {
      expect ink.profile(area) == plain.profile(sheet.plain_ink(levels[at]), area)
    }
  }
}

test "totals and runs agree with the plain version's counts" (seed: u32) {
  var rng = random.new(seed), sheet = Canvas(rng.between(10, 200), rng.between(10, 70))
  for _ in 0..rng.below(30) {
    mark = Rect(rng.below(200), rng.below(70), rng.between(1, 9), rng.between(1, 4))
    if sheet.image().bounds().contains(mark) { sheet.paint(mark) }
  }

  area = any_area(sheet.image().bounds(), edit rng)
  counts = plain.profile(sheet.plain_ink(), area)
  (gap, limit) = (rng.between(1, 20), rng.below(60))
  expect sheet.ink().count(area) == counts.rows.sum()
  expect (sheet.ink().count(area, limit) > limit) == (counts.rows.sum() > limit)
  expect sheet.ink().runs(area, gap) == Runs {
    rows: plain.groups(counts.rows, area.rows.start, gap),
    columns: plain.groups(counts.columns, area.columns.start, gap),
  }
}
