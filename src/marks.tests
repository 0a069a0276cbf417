import random
import ./canvas { Canvas }
import ./plain

const small = Scale { gap: 4, speck: 2 }

fn print_on(sheet: Canvas) -> Print? { find_print(sheet.ink(), sheet.image().bounds(), small) }

expect Scale.for_page(2550, 3300, none) == Scale { gap: 17, speck: 36 }
expect Scale.for_page(1, 1, 0) == Scale { gap: 4, speck: 0 }

test "specks are left out, even in line with the print or with each other" {
  var sheet = Canvas(80, 100)
  for (x, y) in [(2, 2), (2, 40), (40, 2), (70, 41), (70, 95)] { sheet.paint(Rect(x, y, 2, 1)) }
  expect print_on(sheet) is none

  sheet.write(Rect(20, 30, 40, 32))
  expect print_on(sheet) == Print { box: Rect(20, 30, 40, 32), has_large_mark: true }
}

test "a full stop belongs to the print beside it, up to a gap away" {
  var sheet = Canvas(80, 100)
  sheet.paint(Rect(20, 30, 30, 5))
  sheet.paint(Rect(53, 34, 1, 1))
  sheet.paint(Rect(15, 34, 1, 1))
  expect print_on(sheet)?.box == Rect(20, 30, 34, 5)
}

test "a lone page number, a hairline and a dotted line are print" {
  var sheet = Canvas(80, 100)
  sheet.paint(Rect(70, 90, 1, 3))
  expect print_on(sheet) == Print { box: Rect(70, 90, 1, 3), has_large_mark: false }

  sheet.paint(Rect(5, 40, 1, 16))
  expect print_on(sheet) == Print { box: Rect(5, 40, 66, 53), has_large_mark: true }

  for x in 30..50 by 3 { sheet.paint(Rect(x, 10, 1, 1)) }
  expect print_on(sheet)?.box == Rect(5, 10, 66, 83)
}

test "a large mark is found between small ones" {
  var sheet = Canvas(80, 100)
  for mark in [Rect(5, 5, 2, 2), Rect(30, 50, 16, 2), Rect(70, 90, 2, 2)] { sheet.paint(mark) }
  expect print_on(sheet) == Print { box: Rect(5, 5, 67, 87), has_large_mark: true }
}

test "matches the plain version on scattered marks" (seed: u32) {
  var rng = random.new(seed), sheet = Canvas(70, 70)
  scale = Scale { gap: rng.between(1, 5), speck: rng.below(8) }
  for _ in 0..rng.below(40) {
    longest = if rng.chance(0.1) { 20 } else { 3 }
    sheet.paint(
      Rect(rng.below(51), rng.below(51), rng.between(1, longest), rng.between(1, longest))
    )
  }

  area = Rect(rng.below(10), rng.below(10), 60, 60)
  expect find_print(sheet.ink(), area, scale) == plain.print(sheet.plain_ink(), area, scale)
}
