// Paints sheets for the tests.
import ./decisions { Decided }
import ./geometry { Rect }
import ./ink { Ink, Inks }
import ./pgm { Image, Side }
import ./plain
import ./sampling { paper_shade }
import ./scan { Scan }
import ./shades { Shades }
import ./survey { judge }
import ./verdict { Verdict }

pub const paper: u8 = 240
pub const black: u8 = 20

pub data Canvas { width: Side, height: Side, pixels: List<u8> }

pub fn Canvas.new(width: Side, height: Side) -> Canvas {
  Canvas { width, height, pixels: List.filled(width * height, paper) }
}

pub fn Canvas.paint(edit self, area: Rect, shade: u8 = black) {
  for y in area.rows.start..area.rows.end {
    @pixels[y * @width + area.columns.start..y * @width + area.columns.end].fill(shade)
  }
}

// Paints all of an area but what's black.
pub fn Canvas.paint_behind(edit self, area: Rect, shade: u8) {
  for y in area.rows.start..area.rows.end {
    for edit pixel in @pixels[y * @width + area.columns.start..y * @width + area.columns.end] {
      if pixel != black { pixel = shade }
    }
  }
}

// Fills an area with lines of letters 5 pixels high, which touch all four of its sides.
pub fn Canvas.write(edit self, area: Rect, shade: u8 = black) {
  (columns, rows) = (area.columns, area.rows)
  for top in rows.start..rows.end - 4 by 9 {
    for x in columns.start..columns.end {
      if (x + top) % 3 != 0 { @paint(Rect(x, top + (x % 5) / 4, 1, 4), shade) }
    }
  }

  @paint(Rect(columns.start, rows.start, 4, 5), shade)
  @paint(Rect(columns.end - 4, rows.end - 5, 4, 5), shade)
}

// Blackens all that's outside a sheet of paper, whose edges move `skew` pixels in every 100.
pub fn Canvas.surround(edit self, sheet: Rect, skew: Int = 0) {
  for y in 0..@height {
    for x in 0..@width {
      on_paper = Rect(x + (y - @height / 2) * skew / 100, y - (x - @width / 2) * skew / 100, 1, 1)
      if not sheet.contains(on_paper) { @pixels[y * @width + x] = black }
    }
  }
}

// Blackens the top left corner, as a dog-ear does.
pub fn Canvas.fold_corner(edit self, size: Int) {
  for y in 0..size { @paint(Rect(0, y, size - y, 1)) }
}

pub fn Canvas.image(self) -> Image {
  Image { width: @width, height: @height, white: 255, pixels: @pixels }
}

pub fn Canvas.ink(self, level: u8 = 180) -> Ink { @ink_in(:darker_than(level)) }

pub fn Canvas.ink_in(self, shades: Shades) -> Ink {
  var inks = Inks(@width, @height, [shades])
  inks.add(@image())
  inks.finish()[0]
}

pub fn Canvas.plain_ink(self, level: u8 = 180) -> plain.Ink { plain.Ink { image: @image(), level } }

pub fn Canvas.file(self, white: u8 = 255) -> List<u8> {
  concat(["P5\n{@width} {@height}\n{white}\n", @pixels])
}

pub fn Canvas.verdict(
  self,
  is_double: Bool,
  speck: u32? = none,
  white: u8 = 255,
  decided: Decided = Decided {},
) -> Verdict {
  scan = Scan.of(@file(white))
  judge(scan, paper_shade(scan, decided.area(scan.header.bounds())), is_double, speck, decided)
}
