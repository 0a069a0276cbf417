// Paints sheets for the tests.
import ./geometry { Rect }
import ./ink { Ink }
import ./pgm { Image, Side }

pub const paper: u8 = 240
pub const black: u8 = 20

pub data Canvas { width: Side, height: Side, pixels: List<u8> }

pub fn Canvas.new(width: Side, height: Side) -> Canvas {
  Canvas { width, height, pixels: List.filled(width * height, paper) }
}

pub fn Canvas.paint(edit self, area: Rect, shade: u8 = black) {
  for y in area.rows.start..area.rows.end {
    @pixels[y * @width + area.columns.start..y * @width + area.columns.end].fill(shade)
  }
}

// Fills an area with lines of letters 5 pixels high, which touch all four of its sides.
pub fn Canvas.write(edit self, area: Rect, shade: u8 = black) {
  (columns, rows) = (area.columns, area.rows)
  for top in rows.start..rows.end - 4 by 9 {
    for x in columns.start..columns.end {
      if (x + top) % 3 != 0 { @paint(Rect(x, top + (x % 5) / 4, 1, 4), shade) }
    }
  }

  @paint(Rect(columns.start, rows.start, 4, 5), shade)
  @paint(Rect(columns.end - 4, rows.end - 5, 4, 5), shade)
}

pub fn Canvas.image(self) -> Image {
  Image { width: @width, height: @height, white: 255, pixels: @pixels }
}

pub fn Canvas.ink(self, level: u8 = 180) -> Ink { Ink { image: @image(), level } }
