// Which pixels are counted.

pub type Shades = darker_than(u8) | lighter_than(u8)

pub spec fn Shades.has(self, pixel: u8) -> Bool {
  match self {
    :darker_than(level) => pixel < level
    :lighter_than(level) => pixel > level
  }
}
