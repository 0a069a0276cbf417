// Which pixels make up each kind of ink. They all go by the shade of the sheet's own paper.
import ./shades { Shades }

// Paper that's darker than half of white can't be judged.
pub fn is_too_dark(paper: u8, white: u8) -> Bool { 2 * Int(paper) < white }

// Black is darker than half of the paper's shade.
pub fn black_shades(paper: u8) -> Shades { :darker_than(paper - paper / 2) }

// Ink is more than a quarter darker than the paper.
pub fn ink_shades(paper: u8) -> Shades { :darker_than(paper - paper / 4) }

pub fn faint_shades(paper: u8) -> Shades {
  claim every pixel: u8 { result.has(pixel) == (8 * Int(pixel) < 7 * Int(paper)) }

  :darker_than(paper - paper / 8)
}

// Returns none if no pixel can be that light, which saves comparing each one.
pub fn light_shades(paper: u8) -> Shades? {
  claim every pixel: u8 {
    (result is some(shades) and shades.has(pixel)) == (8 * Int(pixel) > 9 * Int(paper))
  }

  level = Int(paper) + paper / 8
  if level < 255 { :lighter_than(u8(level)) } else { none }
}
