// The plain version, which looks at one pixel at a time and skips no work. It shares the program's
// types, but none of its logic.
import ./geometry { Rect }
import ./ink { Ink, Profile }

fn is_dark(ink: Ink, x: Int, y: Int) -> Bool {
  ink.image.pixels[y * ink.image.width + x] < ink.level
}

pub fn profile(ink: Ink, area: Rect) -> Profile {
  var rows = List.filled(area.height(), 0), columns = List.filled(area.width(), 0)
  for y in 0..rows.size {
    for x in 0..columns.size {
      if is_dark(ink, area.columns.start + x, area.rows.start + y) {
        rows[y] += 1
        columns[x] += 1
      }
    }
  }

  Profile { rows, columns }
}
