// The plain counts, which look at one pixel at a time. Claims about ink are stated in these terms,
// and none of this is built into the program.

// The dark pixels among `pixels`, which are an image's rows from the top.
pub spec data Dots { pixels: List<u8>, width: Int, level: u8 }

pub spec fn Dots.has(self, x: Int, y: Int) -> Bool {
  opaque

  0 <= x < @width and y >= 0 and @pixels.get(y * @width + x) is some(pixel) and pixel < @level
}

pub spec fn Dots.with_rows(self, more: [u8]) -> Dots { Dots { ..self, pixels: @pixels + more } }
