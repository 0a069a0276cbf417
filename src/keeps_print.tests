// Made-up sheets keep the print that was put on them, and aren't doubted without cause. This goes
// by where the print was drawn, so it would catch a mistake that the plain version shares.
import random
import ./canvas { Canvas }
import ./geometry { Rect }
import ./matches_plain { crops, expect_plain_verdict }
import ./plan { outcomes }
import ./samples { block_in, clear_mark, ordinary_sample, pale_shade, shadowed_sheet }
import ./verdict { Content, Verdict }

fn keeps(verdict: Verdict, marks: [Rect]) -> Bool {
  kept = crops(verdict, 0)
  marks.all(mark => kept.any(crop => crop.contains(mark)))
}

fn is_doubtful_or_keeps(verdict: Verdict, marks: [Rect]) -> Bool {
  verdict is :doubtful(_) or keeps(verdict, marks)
}

fn contents_of(verdict: Verdict) -> List<Content> {
  outcomes(verdict, :nobody, 0).filter_map(outcome => {
    if outcome.fate is :cropped(placement) { placement.content } else { none }
  })
}

fn meets(a: Rect, b: Rect) -> Bool { a.overlap(b).width() > 0 and a.overlap(b).height() > 0 }

test "an ordinary sheet isn't doubtful, loses its blank pages and keeps all its print" (seed: u32) {
  var rng = random.new(seed)
  sample = ordinary_sample(edit rng)
  verdict = sample.sheet.verdict(sample.is_double)
  expect verdict is not :doubtful(_)
  expect crops(verdict, 0).size == sample.print.size / 2
  expect keeps(verdict, sample.print)
}

test "no print is lost from a dog-eared sheet, wherever its page number is" (seed: u32) {
  var rng = random.new(seed), sample = ordinary_sample(edit rng)
  number = Rect(rng.between(45, 85), rng.between(22, 45), 2, 5)
  sample.sheet.fold_corner(rng.below(36))
  sample.sheet.paint(number)
  expect is_doubtful_or_keeps(sample.sheet.verdict(sample.is_double), sample.print + [number])
}

// A thin, steep binding is sometimes taken for print, which makes its sheet doubtful.
test "nearly all empty sheets with shadows are blank" {
  var rng = random.new(0)
  sheets = List.filled_by(60, at => shadowed_sheet(edit rng, at % 3 > 0))
  doubted = sheets.filter(sheet => sheet.verdict(sheet.width > sheet.height) is :doubtful(_))
  expect doubted.size <= 3 and doubted.all(sheet => sheet.width > sheet.height)
}

test "a dark mark that's clear of the shadows is kept, wherever it is" (
  seed: u32,
  is_double: Bool,
) {
  var rng = random.new(seed)
  empty = shadowed_sheet(edit rng, is_double)
  for _ in 0..10 {
    var sheet = copy empty
    if rng.chance(0.5) { sheet.write(Rect(40, 45, 30, 30)) }
    if is_double and rng.chance(0.5) { sheet.write(Rect(300, 45, 100, 30)) }
    mark = clear_mark(edit rng, sheet)
    sheet.paint(mark)
    expect is_doubtful_or_keeps(sheet.verdict(is_double), [mark])
  }
}

test "a faint mark that's clear of the shadows makes an empty sheet doubtful, wherever it is" (
  seed: u32,
  is_double: Bool,
) {
  var rng = random.new(seed)
  empty = shadowed_sheet(edit rng, is_double)
  for _ in 0..10 {
    var sheet = copy empty
    sheet.paint(clear_mark(edit rng, empty), 195)
    verdict = sheet.verdict(is_double)
    expect verdict is :doubtful(_)
    expect verdict == :doubtful(:faint_marks) or verdict == empty.verdict(is_double)
  }
}

test "a light mark that's clear of the shadows makes a gray sheet doubtful, wherever it is" (
  seed: u32,
  is_double: Bool,
) {
  var rng = random.new(seed), empty = shadowed_sheet(edit rng, is_double)
  for edit pixel in empty.pixels { pixel = min(pixel, 200) }
  for _ in 0..10 {
    var sheet = copy empty
    sheet.paint(clear_mark(edit rng, empty), u8(rng.between(226, 255)))
    expect sheet.verdict(is_double) is :doubtful(_)
  }
}

test "pale marks that are well inside a frame are kept, wherever they are" (
  seed: u32,
  is_double: Bool,
) {
  var rng = random.new(seed), sheet = shadowed_sheet(edit rng, is_double)
  for edit pixel in sheet.pixels { pixel = min(pixel, 200) }
  sheet.write(Rect(40, 45, 30, 30))
  if is_double { sheet.write(Rect(300, 45, 100, 30)) }

  var expected = contents_of(sheet.verdict(is_double))
  var print = expected.map(content => content.print)
  for edit content in expected {
    for _ in 0..rng.between(1, 4) {
      mark = block_in(edit rng, content.frame.grown(-10), rng.between(3, 20), rng.between(1, 10))
      if print.any(other => meets(mark, other)) { continue }

      sheet.paint(mark, pale_shade(edit rng))
      print.push(mark)
      content = Content { ..content, print: content.print.hull(mark) }
    }
  }

  verdict = sheet.verdict(is_double)
  expect keeps(verdict, print)
  expect contents_of(verdict) == expected
}

// Takes an area whose rows are counted in from the top of `sheet`, and moves it to one of the four
// edges.
fn at_edge(edge: Int, sheet: Rect, area: Rect) -> Rect {
  (along, depths) = (area.columns, area.rows)
  match edge {
    0 => area
    1 => Rect(along.start, sheet.height() - depths.end, along.size(), depths.size())
    2 => Rect(depths.start, along.start, depths.size(), along.size())
    else => Rect(sheet.width() - depths.end, along.start, depths.size(), along.size())
  }
}

test "black print on a gray band is kept, whatever the band's edge, depth and shade" (
  seed: u32,
  is_double: Bool,
) {
  var rng = random.new(seed)
  empty = shadowed_sheet(edit rng, is_double)
  bounds = empty.image().bounds()
  for edge in 0..4 {
    var sheet = copy empty
    (length, depth) = (if edge < 2 { sheet.width } else { sheet.height }, rng.between(20, 32))
    sheet.paint_behind(at_edge(edge, bounds, Rect(0, 0, length, depth)), u8(rng.between(120, 239)))
    if rng.chance(0.5) { sheet.write(Rect(42, 45, 16, 30)) }

    // The mark is two gaps clear of the black borders.
    on_band = block_in(edit rng, Rect(30, 18, 50, depth - 18), rng.between(12, 40), 2)
    mark = at_edge(edge, bounds, on_band)
    sheet.paint(mark, u8(rng.below(120)))
    expect is_doubtful_or_keeps(sheet.verdict(is_double), [mark])
    expect_plain_verdict(sheet, is_double)
  }
}

// The pages meet in the middle of the sheet, and have inner margins of at least a gap.
test "print comes out on its own page, wherever a spread's columns lie" (seed: u32) {
  var rng = random.new(seed)
  for _ in 0..5 {
    var sheet = Canvas(400, 60)
    sheet.surround(sheet.image().bounds().grown(-rng.below(4)))
    print = [Rect(20, 15, 176, 30), Rect(204, 15, 176, 30)].map(room => {
      List.filled_by(rng.between(1, 5), k => {
        block_in(edit rng, room, if k == 0 { rng.between(16, 150) } else { rng.between(1, 9) }, 20)
      })
    })

    for block in print[0] + print[1] { sheet.paint(block) }
    verdict = sheet.verdict(true)
    if verdict is :doubtful(_) { continue }

    kept = crops(verdict, 0)
    for page, blocks in print { expect blocks.all(block => kept[page].contains(block)) }
  }
}

// Each of the tint and the white is more than an eighth from the other.
test "white boxes on tinted paper are kept, whichever shade is taken for the paper" (
  seed: u32,
  is_double: Bool,
) {
  var rng = random.new(seed), sheet = shadowed_sheet(edit rng, is_double)
  sheet.paint_behind(sheet.image().bounds(), u8(rng.between(130, 223)))

  var print = List<Rect>()
  rooms: List<Rect> = if is_double {
    [Rect(36, 36, 170, 66), Rect(280, 36, 180, 66)]
  } else {
    [Rect(36, 36, 46, 66)]
  }

  for room in rooms {
    boxes = List.filled_by(rng.below(8), _ => {
      block_in(edit rng, room, rng.between(3, room.width()), rng.between(1, 30))
    })

    for box in boxes { sheet.paint(box, 255) }
    heading = block_in(edit rng, room, 20, 5)
    sheet.write(heading)
    print.extend(boxes + [heading])
  }

  expect is_doubtful_or_keeps(sheet.verdict(is_double), print)
  expect_plain_verdict(sheet, is_double)
}

// Makes pixels faint all over the paper, but no more than a quarter of any square that's a gap
// wide.
fn add_grain(edit rng: random.Rng, edit sheet: Canvas) {
  share = rng.float()
  for y in 0..sheet.height by 2 {
    for x in 0..sheet.width by 2 {
      if rng.chance(share) { sheet.paint_behind(Rect(x, y, 1, 1), 200) }
    }
  }
}

// Within a gap inside a frame's edge, a faint mark is shading. Grain in a frame makes it so too.
test "a faint mark on a printed page is kept, outside the frame as well as inside it" (
  seed: u32,
  is_double: Bool,
) {
  var rng = random.new(seed), page = shadowed_sheet(edit rng, is_double)
  page.write(Rect(40, 45, 30, 30))
  if is_double { page.write(Rect(300, 45, 100, 30)) }

  frames = contents_of(page.verdict(is_double)).map(content => content.frame)
  for _ in 0..20 {
    mark = clear_mark(edit rng, page, extra_size: 4)
    if frames.any(frame => meets(frame, mark) and not frame.grown(-4).contains(mark)) { continue }

    var sheet = copy page
    if not frames.any(frame => meets(frame, mark)) { add_grain(edit rng, edit sheet) }
    sheet.paint(mark, u8(rng.between(180, 209)))
    expect is_doubtful_or_keeps(sheet.verdict(is_double), [mark])
  }
}

test "grain and the faint sides of shadows put no printed page in doubt" (
  seed: u32,
  is_double: Bool,
) {
  var rng = random.new(seed), sheet = shadowed_sheet(edit rng, is_double)
  (shadows, bounds, reach) = (sheet.ink(), sheet.image().bounds(), rng.below(7))
  sheet.write(Rect(40, 45, 30, 30))
  if is_double { sheet.write(Rect(300, 45, 100, 30)) }
  was_doubtful = sheet.verdict(is_double) is :doubtful(_)

  for at in 0..sheet.pixels.size {
    pixel = Rect(at % sheet.width, at / sheet.width, 1, 1)
    is_grain = pixel.columns.start % 4 == 0 and pixel.rows.start % 2 == 0
    if is_grain or shadows.count(pixel.grown(reach).overlap(bounds)) > 0 {
      sheet.paint_behind(pixel, 200)
    }
  }

  expect (sheet.verdict(is_double) is :doubtful(_)) == was_doubtful
  expect_plain_verdict(sheet, is_double)
}
