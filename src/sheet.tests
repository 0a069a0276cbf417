import ./canvas { Canvas }
import ./decisions { Decided }
import ./verdict { Verdict }

// The frame of a sheet that's 120 wide is Rect(10, 10, 100, 140).
pub fn bordered(width: Int = 120) -> Canvas {
  var sheet = Canvas(width, 160)
  sheet.surround(Rect(6, 6, width - 12, 148))
  for (x, y) in [(15, 20), (60, 140), (100, 17)] { sheet.paint(Rect(x, y, 2, 1)) }
  sheet
}

fn single(sheet: Canvas) -> Verdict { sheet.verdict(false) }

pub fn double(sheet: Canvas) -> Verdict { sheet.verdict(true) }

pub fn printed(frame: Rect, print: Rect) -> Page { :printed(Content { frame, print }) }

test "finds the print among borders and specks" {
  var sheet = bordered()
  sheet.write(Rect(30, 40, 60, 77), each(0, 179))
  expect single(sheet) == :single(printed(Rect(10, 10, 100, 140), Rect(30, 40, 60, 77)))
}

test "an empty back is blank, unless no specks are allowed" {
  expect single(bordered()) == :single(:blank)
  expect bordered().verdict(false, speck: 0) == :doubtful(:small_marks)
}

test "gray paper and a two-tone scan are judged by their own white" {
  (paper, white) = each((u8(150), u8(255)), (u8(1), u8(1)))
  var sheet = Canvas(120, 160)
  sheet.paint(Rect(0, 0, 120, 160), paper)
  expect sheet.verdict(false, white: white) == :single(:blank)

  sheet.write(Rect(30, 40, 60, 77), 0)
  expect sheet.verdict(false, white: white)
    == :single(printed(Rect(0, 0, 120, 160), Rect(30, 40, 60, 77)))
}

fn with_mark(mark: Rect, shade: u8) -> Verdict {
  var sheet = bordered()
  sheet.paint(mark, shade)
  single(sheet)
}

test "what may not be blank, or may not be shadow, is doubtful" {
  expect with_mark(Rect(0, 0, 120, 160), 0) == :doubtful(:too_dark)
  expect with_mark(Rect(0, 0, 120, 60), 0) == :doubtful(:unclear_shadow)
  expect with_mark(Rect(13, 60, 40, 3), 0) == :doubtful(:print_at_edge)
  expect with_mark(Rect(60, 100, 3, 5), 0) == :doubtful(:small_marks)
  expect with_mark(Rect(40, 60, 30, 2), 205) == :doubtful(:faint_marks)
}

test "white letters on gray aren't blank" {
  var sheet = Canvas(120, 160)
  sheet.paint(Rect(0, 0, 120, 160), 150)
  sheet.write(Rect(30, 40, 60, 5), 250)
  expect single(sheet) == :doubtful(:faint_marks)
}

test "a grid of dots isn't blank" {
  var sheet = Canvas(120, 160)
  for y in 10..150 by 6 {
    for x in 10..110 by 6 { sheet.paint(Rect(x, y, 1, 1)) }
  }

  expect single(sheet) == :doubtful(:many_specks)
}

test "a page number that a dog-ear would take with it makes the sheet doubtful" {
  var sheet = bordered()
  sheet.write(Rect(45, 50, 50, 77))
  sheet.fold_corner(36)
  expect single(sheet) is :single(:printed(_))

  sheet.paint(Rect(80, 20, 2, 5))
  expect single(sheet) == :doubtful(:print_at_edge)
}

test "a mark that's larger than a speck is never lost, though the frame's edge may cut it in two" {
  var sheet = Canvas(120, 160)
  sheet.fold_corner(30)
  sheet.paint(Rect(80, each(10..45), 1, each(3, 4)))
  expect single(sheet) is :doubtful(_)
}

test "each half of a double page is judged by itself" {
  var sheet = bordered(240)
  sheet.paint(Rect(118, 0, 6, 160))
  sheet.write(Rect(140, 40, 70, 77))
  expect double(sheet) == :double(:blank, printed(Rect(124, 10, 106, 140), Rect(140, 40, 70, 77)))
}

test "a double page isn't split through print" {
  var sheet = bordered(240)
  sheet.paint(Rect(60, 30, 120, 1))
  expect double(sheet) == :doubtful(:print_at_edge)

  sheet.write(Rect(60, 40, 120, 77))
  expect double(sheet) == :doubtful(:no_fold)
}

test "a mark that lies across a clean fold isn't two specks" {
  var sheet = bordered(240)
  sheet.paint(Rect(118, 80, 4, 1))
  expect double(sheet) == :doubtful(:print_at_edge)
}

test "a page number in the columns of a skewed binding isn't lost with them" {
  var sheet = bordered(480)
  for y in 0..160 { sheet.paint(Rect(230 + y / 8, y, 2, 1)) }
  expect double(sheet) == :double(:blank, :blank)

  sheet.paint(Rect(233, 135, 2, 5))
  expect double(sheet) == :doubtful(:print_at_edge)
}

test "a faint number in the columns of a skewed binding puts a printed page in doubt" {
  var sheet = bordered(480)
  for y in 0..160 { sheet.paint(Rect(230 + y / 8, y, 2, 1)) }
  for left in [60, 300] { sheet.write(Rect(left, 40, 100, 77)) }
  expect double(sheet) is :double(:printed(_), :printed(_))

  sheet.paint(Rect(233, 135, 4, 5), 200)
  decided = each(Decided {}, Decided { left: :blank }, Decided { right: :blank })
  expect sheet.verdict(true, decided: decided) == :doubtful(:print_at_edge)
}

test "a faint mark at a clean fold is inside a frame, so it's shading" {
  var sheet = bordered(240)
  for left in [30, 150] { sheet.write(Rect(left, 40, 60, 77)) }
  before = double(sheet)
  sheet.paint(Rect(116, 80, 8, 8), 200)
  expect before is :double(:printed(_), :printed(_)) and double(sheet) == before
}

test "a mark outside the frame isn't shadow just because it touches the fold" {
  var sheet = Canvas(240, 160)
  sheet.fold_corner(30)  // This puts the middle of the frame at column 136.
  expect double(sheet) == :double(:blank, :blank)

  sheet.paint(Rect(135, 15, 1, 6))
  expect double(sheet) == :doubtful(:print_at_edge)
}

test "a binding that's broken, or stops short of the edges, is still shadow" {
  var sheet = Canvas(240, 320)
  shade = each(u8(20), 195)
  sheet.paint(Rect(118, each(0, 8), 4, each(304, 312)), shade)
  expect double(sheet) == :double(:blank, :blank)

  sheet.paint(Rect(118, 0, 4, 320), shade)
  for top in [100, 200] { sheet.paint(Rect(118, top, 4, 8), canvas.paper) }
  expect double(sheet) == :double(:blank, :blank)
}

test "white letters that are level with a dog-ear aren't blank" {
  var sheet = Canvas(120, 160)
  sheet.paint(Rect(0, 0, 120, 160), 150)
  sheet.fold_corner(30)
  sheet.write(Rect(40, 15, 60, 5), 250)
  expect single(sheet) == :doubtful(:faint_marks)
}

test "a sliver of white outside a gray sheet's border isn't a light mark" {
  var sheet = bordered()
  for edit pixel in sheet.pixels { pixel = min(pixel, 150) }
  sheet.paint(Rect(0, 0, 3, 160), 255)
  expect single(sheet) == :single(:blank)
}

const text = Rect(45, 70, 30, 14)

// Returns the print of a bordered sheet of shade 160 that has `text`, and these marks behind it.
fn print_with(marks: [(Rect, u8)]) -> Rect? {
  var sheet = Canvas(120, 160)
  sheet.paint(Rect(0, 0, 120, 160), 160)
  for (mark, shade) in marks { sheet.paint(mark, shade) }
  sheet.surround(Rect(6, 6, 108, 148))
  sheet.write(text)
  if single(sheet) is :single(:printed(content)) { content.print } else { none }
}

test "a pale mark is print if it's more than an eighth from the paper, and more than a speck" {
  (mark, shade) = (Rect(20, 30, each(2, 3), 1), u8(each(139, 140, 180, 181)))
  is_print = mark.width() == 3 and shade is 139 | 181
  expect print_with([(mark, shade)]) == if is_print { text.hull(mark) } else { text }
}

test "a pale mark is shading if it's less than a gap from any edge of the frame" {
  space = each(3, 4)
  mark = each(
    Rect(10 + space, 40, 3, 3),
    Rect(107 - space, 40, 3, 3),
    Rect(30, 10 + space, 3, 3),
    Rect(30, 147 - space, 3, 3),
  )

  expect print_with([(mark, u8(each(130, 250)))]) == if space == 4 { text.hull(mark) } else { text }
}

test "a pale mark joins shading of its own kind that's less than a gap away" {
  (shade, other) = each((u8(130), u8(250)), (u8(250), u8(130)))
  (shading, near, far) = (Rect(0, 0, 15, 160), Rect(18, 40, 9, 3), Rect(19, 40, 9, 3))
  expect print_with([(shading, shade), (near, shade)]) == text
  expect print_with([(shading, shade), (near, other)]) == text.hull(near)
  expect print_with([(shading, shade), (far, shade)]) == text.hull(far)
}

test "a pale mark joins shading that no straight cut can part it from" {
  (left, top, mark) = (Rect(0, 0, 15, 160), Rect(0, 0, 120, 15), Rect(40, 40, 9, 3))
  expect print_with([(left, 130), (top, 130), (mark, 130)]) == text
}

test "ink is faint too, so a faint pixel beside it is print, and a light one isn't" {
  edge = Rect(44, 70, 1, 1)
  expect print_with([(edge, 130)]) == text.hull(edge)
  expect print_with([(edge, 250)]) == text
}

test "dark print that joins shading is still print" {
  expect print_with([(Rect(0, 60, 50, 30), 130)]) == text
}

test "the paper is in doubt if over a third of the frame is faint and outside the print" {
  var sheet = Canvas(120, 160)
  sheet.paint(Rect(0, 0, 40, 160), 200)
  sheet.paint(Rect(50, 20, 60, 120), 200)
  sheet.write(Rect(60, 40, 40, 77))
  expect single(sheet) == :single(printed(Rect(0, 0, 120, 160), Rect(50, 20, 60, 120)))

  sheet.paint(
    each(Rect(40, 80, 1, 1), Rect(115, 80, 1, 1), Rect(80, 9, 1, 1), Rect(80, 150, 1, 1)),
    200,
  )
  expect single(sheet) == :doubtful(:unclear_paper)
}

test "a large pale mark doesn't settle the doubt about a small dark one" {
  var sheet = bordered()
  sheet.paint(Rect(60, 100, 3, 5))
  sheet.paint(Rect(30, 40, 60, 30), 200)
  expect single(sheet) == :doubtful(:small_marks)
}

// Has a gray banner that's `depth` deep, with a mark on it. A twentieth of its height is 8.
pub fn bannered(depth: Int, mark: Rect, shade: u8 = 119, width: Int = 120) -> Canvas {
  var sheet = Canvas(width, 160)
  sheet.paint(Rect(0, 0, width, depth), 160)
  sheet.paint(mark, shade)
  sheet
}

test "a deep shadow is in doubt if its black grows by more than two gaps, past the outermost one" {
  (depth, top, length, shade) = (each(8, 9), each(4, 5, 7), each(8, 9), u8(each(119, 120)))
  is_print = depth == 9 and top > 4 and length == 9 and shade == 119
  expect single(bannered(depth, Rect(40, top, length, 1), shade))
    == if is_print { :doubtful(:unclear_shadow) } else { :single(:blank) }
}

test "black that grows a little with each line of a shadow adds up" {
  var sheet = bannered(30, Rect(0, 0, 120, 6))
  for y in 10..30 { sheet.paint(Rect(40, y, y - 10, 1)) }
  expect single(sheet) == :doubtful(:unclear_shadow)
}
