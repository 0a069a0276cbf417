import random
import ./canvas { Canvas }
import ./deciding { any_decided, any_ignored }
import ./decisions { Decided, Ignored }
import ./geometry { Rect }
import ./pgm { Image }
import ./plain
import ./verdict { Content }

const wide = Page.printed(Content { frame: Rect(0, 0, 100, 100), print: Rect(10, 20, 80, 30) })
const tall = Page.printed(Content { frame: Rect(0, 0, 100, 100), print: Rect(30, 10, 20, 70) })

fn windows(verdict: Verdict, neighbor: Neighbor, size: PageSize? = none) -> List<Rect?> {
  outcomes(verdict, neighbor, 5, size).map(outcome => {
    if outcome.fate is :cropped(placement) { placement.window } else { none }
  })
}

test "facing pages are placed alike, whether they're on one sheet or two" {
  expect windows(:double(wide, tall), :nobody) == [Rect(5, 5, 90, 80), Rect(5, 5, 90, 80)]
  expect windows(:single(tall), :on_left(wide)) == windows(:double(wide, tall), :nobody)[1..]
  expect windows(:single(tall), :on_right(wide)) == windows(:double(tall, wide), :nobody)[..1]
}

test "a page that faces a blank is placed alone" {
  expect windows(:double(:blank, tall), :nobody) == [none, Rect(25, 5, 30, 80)]
  expect windows(:single(tall), each(Neighbor.nobody, :on_right(:blank))) == [Rect(25, 5, 30, 80)]
}

test "only the left one of two printed pages has its odd pixel at the left" {
  size = PageSize { width: 91, height: 81 }
  (left, right) = (Rect(4, 5, 91, 81), Rect(5, 5, 91, 81))
  expect windows(:double(wide, tall), :nobody, size) == [left, right]
  expect windows(:single(wide), :on_right(tall), size) == [left]
  expect windows(:single(tall), :on_left(wide), size) == [right]

  alone = Rect(5, -5, 91, 81)
  expect windows(:double(wide, :blank), :nobody, size) == [alone, none]
  expect windows(:single(wide), each(Neighbor.nobody, :on_right(:decided_blank)), size) == [alone]
}

test "a sheet is kept whole if a page's print is larger than the size" {
  size = each(PageSize { width: 79, height: 70 }, PageSize { width: 80, height: 29 })
  verdict =
    each(Verdict.single(wide), :double(wide, tall), :double(tall, wide), :double(:blank, wide))
  expect outcomes(verdict, :nobody, 5, size)
    == [Outcome { part: :whole, fate: :kept_whole(:too_large) }]
}

test "a page that faces too large a print stays opposite it, unless that would cut its own" {
  expect windows(:single(tall), :on_left(wide), PageSize { width: 40, height: 70 })
    == [Rect(30, 10, 40, 70)]
  expect windows(:single(tall), :on_left(wide), PageSize { width: 38, height: 70 })
    == [Rect(21, 10, 38, 70)]
}

fn any_content(edit rng: random.Rng) -> Content {
  frame = Rect(rng.below(5), rng.below(5), rng.between(12, 30), rng.between(12, 30))
  Content { frame, print: block_in(edit rng, frame, rng.between(1, 12), rng.between(1, 12)) }
}

test "facing pages of any size get the plain version's windows" (seed: u32) {
  var rng = random.new(seed)
  (own, other, margin) =
    (any_content(edit rng), Page.printed(any_content(edit rng)), u16(rng.below(4)))
  for k in 0..20 * 20 {
    size = PageSize { width: 1 + k % 20, height: 1 + k / 20 }
    is_doubtful = plain.verdict_at_size(:single(:printed(own)), size) is :doubtful(_)
    for is_left in [true, false] {
      neighbor: Neighbor = if is_left { :on_right(other) } else { :on_left(other) }
      fate = outcomes(:single(:printed(own)), neighbor, margin, size)[0].fate
      if is_doubtful {
        expect fate == :kept_whole(:too_large)
      } else {
        expect fate is :cropped(placement)
          and placement.window == plain.window_at_size(own, other, is_left, margin, size)
      }
    }
  }
}

// A sheet, and the print that was put on it.
data Sample { sheet: Canvas, is_double: Bool, print: List<Rect> }

// Makes a sheet with crooked borders and specks, and on most pages some text and a page number.
fn ordinary_sample(edit rng: random.Rng) -> Sample {
  page_count = rng.between(1, 2)
  var sheet = Canvas(page_count * 110, 140), print = List<Rect>()
  sheet.surround(sheet.image().bounds().grown(4 - rng.below(12)), rng.between(-3, 3))
  if page_count == 2 {
    sheet.paint(Rect(rng.between(105, 111), 0, rng.below(6), 140))
  }

  for page in 0..page_count {
    left = page * 110
    for y in [17, 70, 122] {
      sheet.paint(Rect(left + rng.between(17, 90), y, rng.below(3), 1))
    }

    if rng.chance(0.25) { continue }

    text =
      Rect(left + rng.between(25, 35), rng.between(25, 60), rng.between(20, 50), rng.between(5, 45))
    number = Rect(left + rng.between(25, 80), 110, 2, 5)
    sheet.write(text)
    sheet.paint(number)
    print.extend([text, number])
  }

  Sample { sheet, is_double: page_count == 2, print }
}

// Adds a dog-ear and blots of any shade, anywhere.
fn spoiled_sample(edit rng: random.Rng) -> Sample {
  var sample = ordinary_sample(edit rng)
  bounds = sample.sheet.image().bounds()
  sample.sheet.fold_corner(rng.below(2) * rng.below(45))
  for _ in 0..rng.below(4) {
    blot = Rect(rng.below(bounds.width()), rng.below(140), rng.between(1, 30), rng.between(1, 12))
    sample.sheet.paint(blot.overlap(bounds), u8(rng.below(256)))
  }

  sample
}

fn crops(verdict: Verdict, margin: u16) -> List<Rect> {
  outcomes(verdict, :nobody, margin).filter_map(outcome => {
    if outcome.fate is :cropped(placement) { placement.crop } else { none }
  })
}

fn plain_crops(verdict: Verdict, margin: u16) -> List<Rect> {
  var found = List<Rect>()
  if verdict is :single(:printed(only)) { found.push(plain.crop(only, :blank, true, margin)) }
  if verdict is :double(:printed(left), other) { found.push(plain.crop(left, other, true, margin)) }
  if verdict is :double(other, :printed(right)) {
    found.push(plain.crop(right, other, false, margin))
  }

  found
}

test "verdicts and crop rectangles equal the plain version's" (seed: u32, margin: u8) {
  var rng = random.new(seed)
  sample = if rng.chance(0.5) { ordinary_sample(edit rng) } else { spoiled_sample(edit rng) }
  verdict = sample.sheet.verdict(sample.is_double)
  expected = plain.judge(sample.sheet.image(), sample.is_double)
  expect verdict == expected
  expect crops(verdict, margin % 32) == plain_crops(expected, margin % 32)
}

test "verdicts and crop rectangles equal the plain version's with any --speck" (seed: u32) {
  var rng = random.new(seed)
  sample = if rng.chance(0.5) { ordinary_sample(edit rng) } else { spoiled_sample(edit rng) }

  // These lie around the ink of a sample's specks, its page numbers and its text.
  speck = u32(rng.below(rng.choice([3, 12, 1000]) else panic("there are three")))
  verdict = sample.sheet.verdict(sample.is_double, speck)
  expected = plain.judge(sample.sheet.image(), sample.is_double, speck)
  expect verdict == expected
  expect crops(verdict, 5) == plain_crops(expected, 5)
}

// Has a dark, a faint, a light or a stray mark of 6 pixels, or else 520 dots.
fn borderline_sheet(kind: Int) -> Canvas {
  var sheet = Canvas(120, 160)
  sheet.paint(sheet.image().bounds(), 200)
  match kind {
    0 => sheet.paint(Rect(60, 80, 2, 3))
    1 => sheet.paint(Rect(60, 80, 2, 3), 165)
    2 => sheet.paint(Rect(60, 80, 2, 3), 250)
    3 => {
      sheet.fold_corner(30)
      sheet.paint(Rect(80, 15, 2, 3))
    }
    else => for k in 0..520 { sheet.paint(Rect(10 + k % 20 * 5, 10 + k / 20 * 5, 1, 1)) }
  }

  sheet
}

test "each use of --speck turns from doubtful to blank where the plain version's does" {
  (sheet, speck) = (borderline_sheet(each(0..5)), u32(each(0, 5, 6, 4_294_967_295)))
  verdict = sheet.verdict(false, speck)
  expect verdict == plain.judge(sheet.image(), false, speck)
  expect (verdict == :single(:blank)) == (speck >= 6)
}

test "dots around the print get the plain version's verdict with any --speck" (seed: u32) {
  var rng = random.new(seed), sample = ordinary_sample(edit rng)
  (speck, share) = (u32(rng.between(1, 3)), rng.float())
  for y in 15..125 by 5 {
    for x in 15..sample.sheet.width - 15 by 7 {
      shade = if rng.chance(0.8) { canvas.black } else { 200 }
      if rng.chance(share) { sample.sheet.paint(Rect(x, y, speck, 1), shade) }
    }
  }

  expect sample.sheet.verdict(sample.is_double, speck)
    == plain.judge(sample.sheet.image(), sample.is_double, speck)
}

fn enlarged(sheet: Canvas, times: Int) -> Canvas {
  (width, height) = (sheet.width * times, sheet.height * times)
  pixels = List.filled_by(width * height, at => {
    sheet.pixels[at / width / times * sheet.width + at % width / times]
  })

  Canvas { width, height, pixels }
}

test "a sheet that's read in several pieces gets the plain version's verdict" {
  var rng = random.new(each(0..12))
  sample = if rng.chance(0.5) { ordinary_sample(edit rng) } else { spoiled_sample(edit rng) }
  sheet = enlarged(sample.sheet, 3)
  expect sheet.verdict(sample.is_double) == plain.judge(sheet.image(), sample.is_double)
}

test "an ordinary sheet isn't doubtful, loses its blank pages and keeps all its print" (seed: u32) {
  var rng = random.new(seed)
  sample = ordinary_sample(edit rng)
  verdict = sample.sheet.verdict(sample.is_double)
  kept = crops(verdict, 0)
  expect verdict is not :doubtful(_)
  expect kept.size == sample.print.size / 2
  expect sample.print.all(mark => kept.any(crop => crop.contains(mark)))
}

test "no print is lost from a dog-eared sheet, wherever its page number is" (seed: u32) {
  var rng = random.new(seed), sample = ordinary_sample(edit rng)
  number = Rect(rng.between(45, 85), rng.between(22, 45), 2, 5)
  sample.sheet.fold_corner(rng.below(36))
  sample.sheet.paint(number)
  verdict = sample.sheet.verdict(sample.is_double)
  if verdict is :doubtful(_) { return }

  kept = crops(verdict, 0)
  expect (sample.print + [number]).all(mark => kept.any(crop => crop.contains(mark)))
}

test "a tiny or noisy image gets the plain version's verdict" (
  seed: u32,
  is_double: Bool,
  white: u8,
) {
  var rng = random.new(seed)
  var sheet = Canvas(rng.between(1, 30), rng.between(1, 30))
  share = rng.float().powi(4)
  for edit pixel in sheet.pixels {
    if rng.chance(share) { pixel = u8(rng.below(256)) }
  }

  image = Image { ..sheet.image(), white: max(white, 1) }
  expect sheet.verdict(is_double, white: image.white) == plain.judge(image, is_double)
}

// Makes an empty sheet with crooked borders and a dog-ear. If it's double, it may have a skewed
// binding.
fn shadowed_sheet(edit rng: random.Rng, is_double: Bool) -> Canvas {
  var sheet = Canvas(if is_double { 480 } else { 100 }, 120)
  sheet.surround(sheet.image().bounds().grown(4 - rng.below(12)), rng.between(-1, 1))
  sheet.fold_corner(rng.below(26))
  if is_double {
    (left, width, drift) = (rng.between(230, 245), rng.below(4), rng.between(-22, 22))
    for y in 0..120 { sheet.paint(Rect(left + y * drift / 120, y, width, 1)) }
  }

  sheet
}

// A thin, steep binding is sometimes taken for print, which makes its sheet doubtful.
test "nearly all empty sheets with shadows are blank" {
  var rng = random.new(0)
  sheets = List.filled_by(60, at => shadowed_sheet(edit rng, at % 3 > 0))
  doubted = sheets.filter(sheet => sheet.verdict(sheet.width > sheet.height) is :doubtful(_))
  expect doubted.size <= 3 and doubted.all(sheet => sheet.width > sheet.height)
}

// Places a mark that's more than a speck, anywhere that's two gaps clear of the shadows and the
// edges. Half of them are near the middle, where a fold may be.
fn clear_mark(edit rng: random.Rng, sheet: Canvas, extra_size: Int = 0) -> Rect {
  (ink, middle) = (sheet.ink(), sheet.width / 2)
  reach = if rng.chance(0.5) { 20 } else { middle }
  loop {
    (x, y) = (middle + rng.between(-reach, reach), rng.below(sheet.height))
    mark = Rect(x, y, rng.between(3, 4) + extra_size, rng.between(1, 3) + extra_size)
    if sheet.image().bounds().contains(mark.grown(8)) and ink.count(mark.grown(8)) == 0 {
      return mark
    }
  }
}

test "a dark mark that's clear of the shadows is kept, wherever it is" (
  seed: u32,
  is_double: Bool,
) {
  var rng = random.new(seed)
  empty = shadowed_sheet(edit rng, is_double)
  for _ in 0..10 {
    var sheet = copy empty
    if rng.chance(0.5) { sheet.write(Rect(40, 45, 30, 30)) }
    if is_double and rng.chance(0.5) { sheet.write(Rect(300, 45, 100, 30)) }
    mark = clear_mark(edit rng, sheet)
    sheet.paint(mark)

    verdict = sheet.verdict(is_double)
    expect verdict is :doubtful(_) or crops(verdict, 0).any(crop => crop.contains(mark))
  }
}

test "a faint mark that's clear of the shadows makes an empty sheet doubtful, wherever it is" (
  seed: u32,
  is_double: Bool,
) {
  var rng = random.new(seed)
  empty = shadowed_sheet(edit rng, is_double)
  for _ in 0..10 {
    var sheet = copy empty
    sheet.paint(clear_mark(edit rng, empty), 195)
    verdict = sheet.verdict(is_double)
    expect verdict is :doubtful(_)
    expect verdict == :doubtful(:faint_marks) or verdict == empty.verdict(is_double)
  }
}

test "a sheet with a skewed or broken binding gets the plain version's verdict" (seed: u32) {
  var rng = random.new(seed), sheet = shadowed_sheet(edit rng, true)
  for _ in 0..rng.below(3) {
    sheet.paint(Rect(200, 4 * rng.between(3, 26), 80, 4), canvas.paper)
  }

  if rng.chance(0.5) { sheet.paint(clear_mark(edit rng, sheet), u8(rng.below(256))) }
  expect sheet.verdict(true) == plain.judge(sheet.image(), true)
}

test "a light mark that's clear of the shadows makes a gray sheet doubtful, wherever it is" (
  seed: u32,
  is_double: Bool,
) {
  var rng = random.new(seed), empty = shadowed_sheet(edit rng, is_double)
  for edit pixel in empty.pixels { pixel = min(pixel, 200) }
  for _ in 0..10 {
    var sheet = copy empty
    sheet.paint(clear_mark(edit rng, empty), u8(rng.between(226, 255)))
    expect sheet.verdict(is_double) is :doubtful(_)
  }
}

// On paper of shade 200, this is more than an eighth darker or lighter, but isn't ink.
fn pale_shade(edit rng: random.Rng) -> u8 {
  u8([174, 226, rng.between(150, 174), rng.between(226, 255)][rng.below(4)])
}

fn block_in(edit rng: random.Rng, area: Rect, width: Int, height: Int) -> Rect {
  left = rng.between(area.columns.start, area.columns.end - width)
  Rect(left, rng.between(area.rows.start, area.rows.end - height), width, height)
}

fn meets(a: Rect, b: Rect) -> Bool { a.overlap(b).width() > 0 and a.overlap(b).height() > 0 }

fn contents_of(verdict: Verdict) -> List<Content> {
  outcomes(verdict, :nobody, 0).filter_map(outcome => {
    if outcome.fate is :cropped(placement) { placement.content } else { none }
  })
}

test "pale marks that are well inside a frame are kept, wherever they are" (
  seed: u32,
  is_double: Bool,
) {
  var rng = random.new(seed), sheet = shadowed_sheet(edit rng, is_double)
  for edit pixel in sheet.pixels { pixel = min(pixel, 200) }
  sheet.write(Rect(40, 45, 30, 30))
  if is_double { sheet.write(Rect(300, 45, 100, 30)) }

  var expected = contents_of(sheet.verdict(is_double))
  var print = expected.map(content => content.print)
  for edit content in expected {
    for _ in 0..rng.between(1, 4) {
      mark = block_in(edit rng, content.frame.grown(-10), rng.between(3, 20), rng.between(1, 10))
      if print.any(other => meets(mark, other)) { continue }

      sheet.paint(mark, pale_shade(edit rng))
      print.push(mark)
      content = Content { ..content, print: content.print.hull(mark) }
    }
  }

  verdict = sheet.verdict(is_double)
  expect print.all(mark => crops(verdict, 0).any(crop => crop.contains(mark)))
  expect contents_of(verdict) == expected
}

test "pale marks, specks and shading get the plain version's verdict and crops" (seed: u32) {
  var rng = random.new(seed), sample = ordinary_sample(edit rng)
  for edit pixel in sample.sheet.pixels { pixel = min(pixel, 200) }
  bounds = sample.sheet.image().bounds()
  for _ in 0..rng.below(16) {
    longest = [2, 8, 30][rng.below(3)]
    blot = block_in(edit rng, bounds, rng.between(1, longest), rng.between(1, longest))
    shade = if rng.chance(0.2) { u8([175, 225][rng.below(2)]) } else { pale_shade(edit rng) }
    sample.sheet.paint_behind(blot, shade)
  }

  speck = u32(rng.below(6))
  verdict = sample.sheet.verdict(sample.is_double, speck)
  expected = plain.judge(sample.sheet.image(), sample.is_double, speck)
  expect verdict == expected
  expect crops(verdict, 5) == plain_crops(expected, 5)
}

fn expect_plain_verdict(sheet: Canvas, decided: Decided) {
  is_double = deciding.is_double(decided, sheet.image().bounds())
  verdict = sheet.verdict(is_double, decided: decided)
  expected = plain.judge(sheet.image(), is_double, decided: decided)
  expect verdict == expected
  expect crops(verdict, 9) == plain_crops(expected, 9)
}

test "verdicts and crop rectangles equal the plain version's with any decisions" (seed: u32) {
  var rng = random.new(seed)
  var sample = if rng.chance(0.6) { ordinary_sample(edit rng) } else { spoiled_sample(edit rng) }
  if rng.chance(0.2) {
    for edit pixel in sample.sheet.pixels { pixel /= 2 }
  }

  for _ in 0..3 {
    expect_plain_verdict(sample.sheet, any_decided(edit rng, sample.sheet.image().bounds()))
  }
}

test "a tiny sheet gets the plain version's verdict with any decisions" (seed: u32) {
  var rng = random.new(seed), sheet = Canvas(rng.between(1, 40), rng.between(1, 40))
  share = rng.float().powi(6)
  for edit pixel in sheet.pixels {
    pixel = if rng.chance(share) { u8(rng.below(256)) } else { 200 }
  }

  for _ in 0..20 {
    expect_plain_verdict(sheet, any_decided(edit rng, sheet.image().bounds()))
  }
}

test "a sheet that's cut and read in several pieces gets the plain version's verdict" {
  var rng = random.new(each(0..12))
  sheet = enlarged(ordinary_sample(edit rng).sheet, 3)
  var ignored = any_ignored(edit rng, sheet.image().bounds())
  if rng.chance(0.3) { (ignored.left, ignored.right) = (0, 0) }
  expect_plain_verdict(sheet, Decided { ignored })
}

test "a gap and a speck go by the size of what isn't ignored" {
  var sheet = Canvas(750, 750)
  sheet.paint(Rect(300, 300, 3, 1))
  ignored = Ignored { left: 0, top: 0, right: each(0, 1), bottom: 0 }
  expect sheet.verdict(false, decided: Decided { ignored })
    == if ignored.right == 0 { :single(:blank) } else { :doubtful(:small_marks) }
}

fn is_doubtful_or_keeps(verdict: Verdict, marks: [Rect]) -> Bool {
  verdict is :doubtful(_) or marks.all(mark => crops(verdict, 0).any(crop => crop.contains(mark)))
}

// Takes an area whose rows are counted in from the top of `sheet`, and moves it to one of the four
// edges.
fn at_edge(edge: Int, sheet: Rect, area: Rect) -> Rect {
  (along, depths) = (area.columns, area.rows)
  match edge {
    0 => area
    1 => Rect(along.start, sheet.height() - depths.end, along.size(), depths.size())
    2 => Rect(depths.start, along.start, depths.size(), along.size())
    else => Rect(sheet.width() - depths.end, along.start, depths.size(), along.size())
  }
}

test "black print on a gray band is kept, whatever the band's edge, depth and shade" (
  seed: u32,
  is_double: Bool,
) {
  var rng = random.new(seed)
  empty = shadowed_sheet(edit rng, is_double)
  bounds = empty.image().bounds()
  for edge in 0..4 {
    var sheet = copy empty
    (length, depth) = (if edge < 2 { sheet.width } else { sheet.height }, rng.between(20, 32))
    sheet.paint_behind(at_edge(edge, bounds, Rect(0, 0, length, depth)), u8(rng.between(120, 239)))
    if rng.chance(0.5) { sheet.write(Rect(42, 45, 16, 30)) }

    // The mark is two gaps clear of the black borders.
    on_band = block_in(edit rng, Rect(30, 18, 50, depth - 18), rng.between(12, 40), 2)
    mark = at_edge(edge, bounds, on_band)
    sheet.paint(mark, u8(rng.below(120)))
    verdict = sheet.verdict(is_double)
    expect is_doubtful_or_keeps(verdict, [mark])
    expect verdict == plain.judge(sheet.image(), is_double)
  }
}

// The pages meet in the middle of the sheet, and have inner margins of at least a gap.
test "print comes out on its own page, wherever a spread's columns lie" (seed: u32) {
  var rng = random.new(seed)
  for _ in 0..5 {
    var sheet = Canvas(400, 60)
    sheet.surround(sheet.image().bounds().grown(-rng.below(4)))
    print = [Rect(20, 15, 176, 30), Rect(204, 15, 176, 30)].map(room => {
      List.filled_by(rng.between(1, 5), k => {
        block_in(edit rng, room, if k == 0 { rng.between(16, 150) } else { rng.between(1, 9) }, 20)
      })
    })

    for block in print[0] + print[1] { sheet.paint(block) }
    verdict = sheet.verdict(true)
    if verdict is :doubtful(_) { continue }

    kept = crops(verdict, 0)
    for page, blocks in print { expect blocks.all(block => kept[page].contains(block)) }
  }
}

// Each of the tint and the white is more than an eighth from the other.
test "white boxes on tinted paper are kept, whichever shade is taken for the paper" (
  seed: u32,
  is_double: Bool,
) {
  var rng = random.new(seed), sheet = shadowed_sheet(edit rng, is_double)
  sheet.paint_behind(sheet.image().bounds(), u8(rng.between(130, 223)))

  var print = List<Rect>()
  rooms: List<Rect> = if is_double {
    [Rect(36, 36, 170, 66), Rect(280, 36, 180, 66)]
  } else {
    [Rect(36, 36, 46, 66)]
  }

  for room in rooms {
    boxes = List.filled_by(rng.below(8), _ => {
      block_in(edit rng, room, rng.between(3, room.width()), rng.between(1, 30))
    })

    for box in boxes { sheet.paint(box, 255) }
    heading = block_in(edit rng, room, 20, 5)
    sheet.write(heading)
    print.extend(boxes + [heading])
  }

  verdict = sheet.verdict(is_double)
  expect is_doubtful_or_keeps(verdict, print)
  expect verdict == plain.judge(sheet.image(), is_double)
}

// Makes pixels faint all over the paper, but no more than a quarter of any square that's a gap
// wide.
fn add_grain(edit rng: random.Rng, edit sheet: Canvas) {
  share = rng.float()
  for y in 0..sheet.height by 2 {
    for x in 0..sheet.width by 2 {
      if rng.chance(share) { sheet.paint_behind(Rect(x, y, 1, 1), 200) }
    }
  }
}

// Within a gap inside a frame's edge, a faint mark is shading. Grain in a frame makes it so too.
test "a faint mark on a printed page is kept, outside the frame as well as inside it" (
  seed: u32,
  is_double: Bool,
) {
  var rng = random.new(seed), page = shadowed_sheet(edit rng, is_double)
  page.write(Rect(40, 45, 30, 30))
  if is_double { page.write(Rect(300, 45, 100, 30)) }

  frames = contents_of(page.verdict(is_double)).map(content => content.frame)
  for _ in 0..20 {
    mark = clear_mark(edit rng, page, extra_size: 4)
    if frames.any(frame => meets(frame, mark) and not frame.grown(-4).contains(mark)) { continue }

    var sheet = copy page
    if not frames.any(frame => meets(frame, mark)) { add_grain(edit rng, edit sheet) }
    sheet.paint(mark, u8(rng.between(180, 209)))
    expect is_doubtful_or_keeps(sheet.verdict(is_double), [mark])
  }
}

test "grain and the faint sides of shadows put no printed page in doubt" (
  seed: u32,
  is_double: Bool,
) {
  var rng = random.new(seed), sheet = shadowed_sheet(edit rng, is_double)
  (shadows, bounds, reach) = (sheet.ink(), sheet.image().bounds(), rng.below(7))
  sheet.write(Rect(40, 45, 30, 30))
  if is_double { sheet.write(Rect(300, 45, 100, 30)) }
  was_doubtful = sheet.verdict(is_double) is :doubtful(_)

  for at in 0..sheet.pixels.size {
    pixel = Rect(at % sheet.width, at / sheet.width, 1, 1)
    is_grain = pixel.columns.start % 4 == 0 and pixel.rows.start % 2 == 0
    if is_grain or shadows.count(pixel.grown(reach).overlap(bounds)) > 0 {
      sheet.paint_behind(pixel, 200)
    }
  }

  verdict = sheet.verdict(is_double)
  expect (verdict is :doubtful(_)) == was_doubtful
  expect verdict == plain.judge(sheet.image(), is_double)
}
