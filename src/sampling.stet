// What a grid of samples tells about a sheet, before the rest of it is read.
import ./pgm { Side }
import ./scan { Scan }

const samples_across = 64

// `shade` is the paper's, which a tenth of the sheet reaches. The rest is just a guess at which
// halves of the sheet are empty. It saves time when it's right, and changes no verdict when it's
// wrong.
pub data Paper { shade: u8, is_left_bare: Bool, is_right_bare: Bool }

// Ink is a quarter darker than the paper.
pub fn ink_level(shade: u8) -> u8 { shade - shade / 4 }

fn sampled_lines(count: Side) -> List<Int> {
  List.filled_by(samples_across, k => (2 * k + 1) * count / (2 * samples_across))
}

fn shade_of(samples: [u8]) -> u8 {
  var histogram = [0; 256]
  for sample in samples { histogram[Int(sample)] += 1 }

  var lighter = 0
  for shade in reverse 1..256 {
    lighter += histogram[shade]
    if 10 * lighter >= samples.size { return u8(shade) }
  }

  0
}

// These are left out at each side of a half, since a border or a fold may lie there.
const outer_samples = 5

// So many samples may fall on specks.
const max_dark_on_bare = 2

fn is_bare(samples: [u8], first_column: Int, level: u8) -> Bool {
  (start, end) = (first_column + outer_samples, first_column + samples_across / 2 - outer_samples)
  var dark = 0
  for row in outer_samples..samples_across - outer_samples {
    dark += samples[row * samples_across..][start..end].count(sample => sample < level)
  }

  dark <= max_dark_on_bare
}

pub fn Paper.of(scan: Scan) -> Paper {
  var samples = List<u8>()
  columns = sampled_lines(scan.header.width)
  scan.each_row(sampled_lines(scan.header.height), row => {
    for x in columns { samples.push(row[x]) }
  })

  shade = shade_of(samples)
  Paper {
    shade,
    is_left_bare: is_bare(samples, 0, ink_level(shade)),
    is_right_bare: is_bare(samples, samples_across / 2, ink_level(shade)),
  }
}

pub fn Paper.may_have_blank_page(self, is_double: Bool) -> Bool {
  if is_double { @is_left_bare or @is_right_bare } else { @is_left_bare and @is_right_bare }
}
