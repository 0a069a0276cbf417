import random
import ./canvas { Canvas }
import ./plain

fn dog_eared() -> Canvas {
  var sheet = Canvas(120, 160)
  sheet.surround(Rect(3, 3, 114, 154))
  sheet.fold_corner(30)
  sheet
}

fn has_stray(sheet: Canvas) -> Bool {
  has_stray_print(sheet.ink(), Rect(0, 0, 120, 160), Rect(30, 30, 83, 123), none, Scale {
    gap: 4,
    speck: 2,
  })
}

test "shadow, specks and print inside the frame aren't strays" {
  var sheet = dog_eared()
  sheet.paint(Rect(70, 15, 2, 1))
  sheet.paint(Rect(90, 15, 2, 1))
  sheet.write(Rect(40, 40, 50, 50))
  expect not has_stray(sheet)
}

test "a page number that's level with a dog-ear is a stray" {
  var sheet = dog_eared()
  sheet.paint(each(Rect(70, 15, 1, 3), Rect(15, 70, 1, 3), Rect(25, 24, 1, 3)))
  expect has_stray(sheet)
}

test "matches the plain version" (seed: u32) {
  var rng = random.new(seed), sheet = Canvas(70, 70)
  for _ in 0..rng.below(12) {
    sheet.paint(Rect(rng.below(62), rng.below(62), rng.between(1, 9), rng.between(1, 9)))
  }

  page = Rect(rng.below(5), rng.below(5), rng.between(60, 65), rng.between(60, 65))
  frame = Rect(rng.between(0, 25), rng.between(0, 25), 45, 45).overlap(page.grown(-rng.below(20)))
  scale = Scale { gap: rng.between(1, 6), speck: rng.below(30) }
  gutter: Span? = if rng.chance(0.5) { none } else { Span { start: rng.between(20, 35), end: 40 } }
  expect has_stray_print(sheet.ink(), page, frame, gutter, scale)
    == plain.has_stray_print(sheet.plain_ink(), page, frame, gutter, scale)
}
