import random
import ./canvas { Canvas }
import ./plain

fn fold_of(sheet: Canvas) -> Span? { find_fold(sheet.ink(), sheet.image().bounds(), 4) }

// The clean columns between its pages are 110 to 140.
fn spread() -> Canvas {
  var sheet = Canvas(240, 160)
  sheet.write(Rect(20, 20, 90, 120))
  sheet.write(Rect(140, 20, 80, 120))
  sheet
}

test "with no shadow, the fold is halfway between the pages, whatever specks are there" {
  var sheet = spread()
  sheet.paint(Rect(120, 50, 1, 2))
  expect fold_of(sheet) == Span { start: 125, end: 125 }
  expect fold_of(Canvas(240, 160)) == Span { start: 120, end: 120 }
}

test "the binding's shadow is the fold, even off center" {
  var sheet = spread()
  sheet.paint(Rect(114, 0, 6, 160))
  expect fold_of(sheet) == Span { start: 114, end: 120 }
}

test "a thin, skewed binding is found" {
  var sheet = spread()
  for step in 0..8 { sheet.paint(Rect(120 + step, 20 * step, 1, 20)) }
  expect fold_of(sheet) == Span { start: 120, end: 128 }
}

test "a printed rule isn't the binding" {
  var sheet = spread()
  sheet.paint(Rect(114, 20, 2, 120))
  expect fold_of(sheet) == Span { start: 128, end: 128 }
}

// The middle fifth is columns 96 to 144, and is clean but for these columns of print.
fn with_columns(columns: [(Int, Int)]) -> Canvas {
  var sheet = Canvas(240, 160)
  for (start, end) in columns { sheet.paint(Rect(start, 20, end - start, 120)) }
  sheet
}

test "there's no fold if a stretch that's two gaps wide is nearer to the middle than the widest" {
  expect fold_of(with_columns([(114, 116), (124, 144)])) is none
  expect fold_of(with_columns([(114, 116), (123, 144)])) == Span { start: 105, end: 105 }
  expect fold_of(with_columns([(114, 125), (140, 144)])) is none
  expect fold_of(with_columns([(114, 126), (140, 144)])) == Span { start: 105, end: 105 }
}

test "a binding is the fold, whatever stretches are nearer to the middle" {
  var sheet = with_columns([(114, 116), (124, 144)])
  sheet.paint(Rect(110, 0, 2, 160))
  expect fold_of(sheet) == Span { start: 110, end: 112 }
}

test "a picture across the middle leaves no fold" {
  var sheet = spread()
  sheet.paint(Rect(105, 0, 40, each(30, 160)))
  expect fold_of(sheet) is none
}

test "matches the plain version" (seed: u32) {
  var rng = random.new(seed), sheet = Canvas(160, 40)
  for _ in 0..rng.below(7) {
    sheet.paint(Rect(rng.between(55, 100), rng.below(4), rng.between(1, 9), 37 / rng.between(1, 3)))
  }

  frame = Rect(rng.below(10), rng.below(3), rng.between(130, 150), rng.between(33, 38))
  gap = rng.between(1, 6)
  expect find_fold(sheet.ink(), frame, gap) == plain.fold(sheet.plain_ink(), frame, gap)
}
