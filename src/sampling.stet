// Finds the paper's shade from a grid of samples, before the rest of the sheet is read.
import ./geometry { Rect, Span }
import ./scan { Scan }

const samples_across = 64

fn sampled_lines(lines: Span) -> List<Int> {
  if lines.size() <= 0 { return [] }
  List.filled_by(
    samples_across,
    k => lines.start + (2 * k + 1) * lines.size() / (2 * samples_across),
  )
}

fn shade_of(samples: [u8]) -> u8 {
  var histogram = [0; 256]
  for sample in samples { histogram[Int(sample)] += 1 }

  var lighter = 0
  for shade in reverse 1..256 {
    lighter += histogram[shade]
    if 10 * lighter >= samples.size { return u8(shade) }
  }

  0
}

// Returns the paper's shade, which a tenth of `area` reaches.
pub fn paper_shade(scan: Scan, area: Rect) -> u8 {
  var samples = List<u8>()
  columns = sampled_lines(area.columns)
  scan.each_row(sampled_lines(area.rows), row => {
    for x in columns { samples.push(row[x]) }
  })

  shade_of(samples)
}
