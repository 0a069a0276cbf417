// Paints sheets for the tests.
import ./geometry { Rect }
import ./ink { Ink }
import ./pgm { Image, Side }

pub const paper: u8 = 240
pub const black: u8 = 20

pub data Canvas { width: Side, height: Side, pixels: List<u8> }

pub fn Canvas.new(width: Side, height: Side) -> Canvas {
  Canvas { width, height, pixels: List.filled(width * height, paper) }
}

pub fn Canvas.paint(edit self, area: Rect, shade: u8 = black) {
  for y in area.rows.start..area.rows.end {
    @pixels[y * @width + area.columns.start..y * @width + area.columns.end].fill(shade)
  }
}

pub fn Canvas.image(self) -> Image {
  Image { width: @width, height: @height, white: 255, pixels: @pixels }
}

pub fn Canvas.ink(self, level: u8 = 180) -> Ink { Ink { image: @image(), level } }
