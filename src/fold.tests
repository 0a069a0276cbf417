import random
import ./canvas { Canvas }
import ./plain

fn fold_of(sheet: Canvas) -> Span? { find_fold(sheet.ink(), sheet.image().bounds(), 4) }

// The clean columns between its pages are 110 to 140.
fn spread() -> Canvas {
  var sheet = Canvas(240, 160)
  sheet.write(Rect(20, 20, 90, 120))
  sheet.write(Rect(140, 20, 80, 120))
  sheet
}

test "with no shadow, the fold is halfway between the pages, whatever specks are there" {
  var sheet = spread()
  sheet.paint(Rect(120, 50, 1, 2))
  expect fold_of(sheet) == Span { start: 125, end: 125 }
  expect fold_of(Canvas(240, 160)) == Span { start: 120, end: 120 }
}

test "the binding's shadow is the fold, even off center" {
  var sheet = spread()
  sheet.paint(Rect(114, 0, 6, 160))
  expect fold_of(sheet) == Span { start: 114, end: 120 }
}

test "a thin, skewed binding is found" {
  var sheet = spread()
  for step in 0..8 { sheet.paint(Rect(120 + step, 20 * step, 1, 20)) }
  expect fold_of(sheet) == Span { start: 120, end: 128 }
}

test "a printed rule isn't the binding" {
  var sheet = spread()
  sheet.paint(Rect(114, 20, 2, 120))
  expect fold_of(sheet) == Span { start: 128, end: 128 }
}

test "a picture across the middle leaves no fold" {
  var sheet = spread()
  sheet.paint(Rect(105, 0, 40, each(30, 160)))
  expect fold_of(sheet) is none
}

test "matches the plain version" (seed: u32) {
  var rng = random.new(seed), sheet = Canvas(160, 40)
  for _ in 0..rng.below(7) {
    sheet.paint(Rect(rng.between(55, 100), rng.below(4), rng.between(1, 9), 37 / rng.between(1, 3)))
  }

  frame = Rect(rng.below(10), rng.below(3), rng.between(130, 150), rng.between(33, 38))
  gap = rng.between(1, 6)
  expect find_fold(sheet.ink(), frame, gap) == plain.fold(sheet.plain_ink(), frame, gap)
}
