import ./canvas { Canvas }
import ./geometry { Rect }

test "borders, a fold and a speck leave a half bare, and print doesn't" {
  var sheet = Canvas(240, 160)
  sheet.surround(Rect(6, 6, 228, 148))
  sheet.paint(Rect(116, 0, 8, 160))
  sheet.paint(Rect(50, 50, 2, 2))
  expect Paper.of(Scan.of(sheet.file())).may_have_blank_page(false)

  sheet.write(Rect(140, 40, 70, 77))
  found = Paper.of(Scan.of(sheet.file()))
  expect found == Paper { shade: canvas.paper, is_left_bare: true, is_right_bare: false }
  expect found.may_have_blank_page(true) and not found.may_have_blank_page(false)
}
