// Makes up random sheets and marks for the tests.
import random
import ./canvas { Canvas }
import ./geometry { Rect }

// A sheet, and the print that was put on it.
pub data Sample { sheet: Canvas, is_double: Bool, print: List<Rect> }

// Makes a sheet with crooked borders and specks, and on most pages some text and a page number.
pub fn ordinary_sample(edit rng: random.Rng) -> Sample {
  page_count = rng.between(1, 2)
  var sheet = Canvas(page_count * 110, 140), print = List<Rect>()
  sheet.surround(sheet.image().bounds().grown(4 - rng.below(12)), rng.between(-3, 3))
  if page_count == 2 {
    sheet.paint(Rect(rng.between(105, 111), 0, rng.below(6), 140))
  }

  for page in 0..page_count {
    left = page * 110
    for y in [17, 70, 122] {
      sheet.paint(Rect(left + rng.between(17, 90), y, rng.below(3), 1))
    }

    if rng.chance(0.25) { continue }

    text =
      Rect(left + rng.between(25, 35), rng.between(25, 60), rng.between(20, 50), rng.between(5, 45))
    number = Rect(left + rng.between(25, 80), 110, 2, 5)
    sheet.write(text)
    sheet.paint(number)
    print.extend([text, number])
  }

  Sample { sheet, is_double: page_count == 2, print }
}

// Adds a dog-ear and blots of any shade, anywhere.
pub fn spoiled_sample(edit rng: random.Rng) -> Sample {
  var sample = ordinary_sample(edit rng)
  bounds = sample.sheet.image().bounds()
  sample.sheet.fold_corner(rng.below(2) * rng.below(45))
  for _ in 0..rng.below(4) {
    blot = Rect(rng.below(bounds.width()), rng.below(140), rng.between(1, 30), rng.between(1, 12))
    sample.sheet.paint(blot.overlap(bounds), u8(rng.below(256)))
  }

  sample
}

pub fn any_sample(edit rng: random.Rng, ordinary_share: F64 = 0.5) -> Sample {
  if rng.chance(ordinary_share) { ordinary_sample(edit rng) } else { spoiled_sample(edit rng) }
}

// Makes an empty sheet with crooked borders and a dog-ear. If it's double, it may have a skewed
// binding.
pub fn shadowed_sheet(edit rng: random.Rng, is_double: Bool) -> Canvas {
  var sheet = Canvas(if is_double { 480 } else { 100 }, 120)
  sheet.surround(sheet.image().bounds().grown(4 - rng.below(12)), rng.between(-1, 1))
  sheet.fold_corner(rng.below(26))
  if is_double {
    (left, width, drift) = (rng.between(230, 245), rng.below(4), rng.between(-22, 22))
    for y in 0..120 { sheet.paint(Rect(left + y * drift / 120, y, width, 1)) }
  }

  sheet
}

// Places a mark that's more than a speck, anywhere that's two gaps clear of the shadows and the
// edges. Half of them are near the middle, where a fold may be.
pub fn clear_mark(edit rng: random.Rng, sheet: Canvas, extra_size: Int = 0) -> Rect {
  (ink, middle) = (sheet.ink(), sheet.width / 2)
  reach = if rng.chance(0.5) { 20 } else { middle }
  loop {
    (x, y) = (middle + rng.between(-reach, reach), rng.below(sheet.height))
    mark = Rect(x, y, rng.between(3, 4) + extra_size, rng.between(1, 3) + extra_size)
    if sheet.image().bounds().contains(mark.grown(8)) and ink.count(mark.grown(8)) == 0 {
      return mark
    }
  }
}

// On paper of shade 200, this is more than an eighth darker or lighter, but isn't ink.
pub fn pale_shade(edit rng: random.Rng) -> u8 {
  u8([174, 226, rng.between(150, 174), rng.between(226, 255)][rng.below(4)])
}

pub fn block_in(edit rng: random.Rng, area: Rect, width: Int, height: Int) -> Rect {
  left = rng.between(area.columns.start, area.columns.end - width)
  Rect(left, rng.between(area.rows.start, area.rows.end - height), width, height)
}
