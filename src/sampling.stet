// Finds the paper's shade from a grid of samples, before the rest of the sheet is read.
import ./pgm { Side }
import ./scan { Scan }

const samples_across = 64

// Ink is a quarter darker than the paper.
pub fn ink_level(shade: u8) -> u8 { shade - shade / 4 }

fn sampled_lines(count: Side) -> List<Int> {
  List.filled_by(samples_across, k => (2 * k + 1) * count / (2 * samples_across))
}

fn shade_of(samples: [u8]) -> u8 {
  var histogram = [0; 256]
  for sample in samples { histogram[Int(sample)] += 1 }

  var lighter = 0
  for shade in reverse 1..256 {
    lighter += histogram[shade]
    if 10 * lighter >= samples.size { return u8(shade) }
  }

  0
}

// Returns the paper's shade, which a tenth of the sheet reaches.
pub fn paper_shade(scan: Scan) -> u8 {
  var samples = List<u8>()
  columns = sampled_lines(scan.header.width)
  scan.each_row(sampled_lines(scan.header.height), row => {
    for x in columns { samples.push(row[x]) }
  })

  shade_of(samples)
}
