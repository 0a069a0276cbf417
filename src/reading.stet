// Reads the ink of an area of a scan, as if the rest had been cut off.
part proofs/reading

import ./dots { Dots }
import ./geometry { Rect, Span }
import ./ink { Ink, Inks }
import ./pgm { Header, Image }
import ./scan { Scan }
import ./shades { Shades }

// Returns an area's pixels, row by row, from an image that's `width` wide.
spec fn cut_out(pixels: [u8], width: Int, columns: Span, top: Int, bottom: Int) -> [u8] {
  opaque

  range_list(top, bottom).flat_map(y => cut_row(pixels, width, columns, y))
}

spec fn cut_row(pixels: [u8], width: Int, columns: Span, y: Int) -> [u8] {
  opaque

  range_list(columns.start, columns.end).map(x => pixels.get(y * width + x) else 0)
}

pub spec fn dots_in(file: [u8], header: Header, area: Rect, shades: Shades) -> Dots {
  require header.size <= file.size

  Dots {
    pixels: cut_out(
      file[header.size..],
      header.width,
      area.columns,
      area.rows.start,
      area.rows.end,
    ),
    width: area.columns.end - area.columns.start,
    shades,
  }
}

// Adds these columns of a piece. Unless they're all of it, they're first copied to `buffer`.
fn add_columns(edit inks: Inks, piece: Image, columns: Span, edit buffer: List<u8>) {
  require 0 <= columns.start < columns.end <= piece.width
  claim inks.pixels
    == old inks.pixels + cut_out(piece.pixels, piece.width, columns, 0, piece.height)
  claim inks.kinds() == (old inks).kinds() and inks.width == old inks.width

  if columns.size() == piece.width {
    proof whole_rows(piece.pixels, piece.width, piece.height)
    return inks.add(piece)
  }

  buffer.clear()
  for y in 0..piece.height {
    // The buffer has the columns of the rows above this one.
    invariant buffer == cut_out(piece.pixels, piece.width, columns, 0, y)

    proof next_row(piece.pixels, piece.width, columns, 0, y)
    buffer.extend(piece.pixels[y * piece.width + columns.start..y * piece.width + columns.end])
  }

  inks.add(Image { ..piece, width: columns.size(), pixels: buffer })
}

// Returns the ink of each kind, from one reading of the scan.
pub fn read_inks(scan: Scan, area: Rect, kinds: [Shades]) -> List<Ink> {
  require scan.header.bounds().contains(area), area.width() > 0, area.height() > 0
  claim if succeeds { result.size == kinds.size }
  claim every contents: List<u8> {
    if succeeds and scan.holds(contents) {
      every at, ink in result {
        ink.dots() == dots_in(contents, scan.header, area, kinds[at])
      }
    }
  }

  var inks = Inks(area.width(), area.height(), kinds)
  var pieces = scan.pieces(area.rows), buffer = List<u8>()
  while pieces.advance() {
    invariant every contents: List<u8> {
      if scan.holds(contents) {
        inks.pixels == cut_out(
          contents[scan.header.size..],
          scan.header.width,
          area.columns,
          area.rows.start,
          pieces.rows.end,
        )
      }
    }

    prove every contents: List<u8> {
      if scan.holds(contents) {
        cut_grows_by(
          contents[scan.header.size..],
          scan.header.width,
          area,
          pieces.rows.start,
          pieces.rows.size(),
          pieces.image().pixels,
        )
      }
    } by {
      next_piece(
        contents[scan.header.size..],
        scan.header.width,
        area,
        pieces.rows.start,
        pieces.rows.size(),
        pieces.image().pixels,
      )
    }

    add_columns(edit inks, pieces.image(), area.columns, edit buffer)
  }

  inks.finish()
}
