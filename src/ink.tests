import random
import ./canvas { Canvas }
import ./plain

fn noise(width: Int, height: Int, seed: Int) -> Canvas {
  var rng = random.new(seed)
  Canvas { width, height, pixels: rng.bytes(width * height) }
}

test "counts the pixels that are darker than the level" {
  sheet = Canvas { width: 3, height: 2, pixels: [0, 99, 100, 255, 0, 101] }
  expect sheet.ink(100).profile(Rect(0, 0, 3, 2)) == Profile { rows: [2, 1], columns: [1, 2, 0] }
  expect sheet.ink(100).profile(Rect(1, 1, 2, 1)) == Profile { rows: [1], columns: [1, 0] }
}

test "matches the plain version at every width, up to the image's last pixel" {
  sheet = noise(130, 4, 1)
  for width in 0..=130 {
    for left in [0, (130 - width) / 2, 130 - width] {
      area = Rect(left, 1, width, 3)
      expect sheet.ink(128).profile(area) == plain.profile(sheet.ink(128), area)
    }
  }
}

test "a black column doesn't overflow its tally" {
  height = each(254, 255, 256, 510, 511, 1000)
  var sheet = Canvas(33, height)
  sheet.paint(Rect(0, 0, 33, height))
  expect sheet.ink().profile(Rect(0, 0, 33, height))
    == Profile { rows: List.filled(height, 33), columns: List.filled(33, height) }
}

test "matches the plain version on any area and level" (seed: u32, level: u8) {
  var rng = random.new(seed)
  sheet = noise(rng.between(1, 100), rng.between(1, 300), seed)
  left = rng.between(0, sheet.width)
  top = rng.between(0, sheet.height)
  area = Rect(left, top, rng.between(0, sheet.width - left), rng.between(0, sheet.height - top))
  expect sheet.ink(level).profile(area) == plain.profile(sheet.ink(level), area)
}
