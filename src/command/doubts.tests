// Sheets on each side of the line between sound and doubtful, and the decisions that settle them.
import server/scenarios { CommandResult, read_file_bytes }
import /src/main { crop_notes, trim, with_trim }
import ./blocks { Block, Paper, dark }

test "an empty page is blank down to half of white, and up to 100 specks" with scenarios {
  with_trim(() => {
    dots = List.filled_by(101, k => Block(10 + k % 14 * 6, 14 + k / 14 * 8, 2, 1))
    scans = [
      Paper(40, 60, shade: 63).scan([]),
      Paper(40, 60, shade: 64).scan([]),
      Paper(100, 120).scan(dots),
      Paper(100, 120).scan(dots[..100]),
    ]

    expect trim(scans) == CommandResult {
      stdout: """
        scan1.pgm\twhole\tdoubtful\t0001.pgm\tkept whole: the paper is too dark
        scan2.pgm\twhole\tblank\t-\tdropped
        scan3.pgm\twhole\tdoubtful\t0003.pgm\tkept whole: a page has too many specks to be called blank
        scan4.pgm\twhole\tblank\t-\tdropped
        0 cropped, 2 blank, 2 doubtful, 0 unreadable, 0 skipped

        """,
    }

    expect read_file_bytes("out/0001.pgm") == scans[0]
    expect read_file_bytes("out/0003.pgm") == scans[2]
  })
}

fn banner(shade: u8) -> Block { Block(0, 0, 60, 17, shade) }

const body = Block(12, 36, 36, 40)

fn chapter_title(below: [Block]) -> List<u8> {
  letters = List.filled_by(6, k => Block(12 + 7 * k, 7, 4, 6))
  Paper(60, 90).scan([banner(80)] + letters + below)
}

test "black letters on a gray banner, and a photo at the edge, aren't taken for shadow"
    with scenarios {
  with_trim(() => {
    photo: List<Block> = [
      banner(76),
      Block(4, 0, 14, 5, shade: 48),
      Block(28, 6, 26, 6, shade: 40),
      Block(8, 9, 18, 4, shade: 52),
    ]
    scans = [chapter_title([]), chapter_title([body]), Paper(60, 90).scan(photo)]
    note = "the shadow at an edge can't be told from print"
    expect trim(scans) == CommandResult {
      stdout: """
        scan1.pgm\twhole\tdoubtful\t0001.pgm\tkept whole: {note}
        scan2.pgm\twhole\tdoubtful\t0002.pgm\tkept whole: {note}
        scan3.pgm\twhole\tdoubtful\t0003.pgm\tkept whole: {note}
        0 cropped, 0 blank, 3 doubtful, 0 unreadable, 0 skipped

        """,
    }

    for at, scan in scans { expect read_file_bytes("out/000{at + 1}.pgm") == scan }
  })
}

test "a deep shadow that's black, gray or fading is still cropped off" with scenarios {
  with_trim(() => {
    fading = List.filled_by(12, x => Block(x, 0, 1, 90, shade: u8(35 + 7 * x)))
    scans = [
      Paper(60, 90).scan([banner(dark), body]),
      Paper(60, 90).scan([banner(80)]),
      Paper(60, 90).scan(fading + [Block(22, 36, 28, 40)]),
    ]

    expect trim(scans) == CommandResult {
      stdout: """
        scan2.pgm\twhole\tblank\t-\tdropped
        2 cropped, 1 blank, 0 doubtful, 0 unreadable, 0 skipped

        """,
    }

    expect crop_notes()
      == ["0001.pgm\t48x52+6+30 at 0,0 on 48x52", "0003.pgm\t40x52+16+30 at 0,0 on 40x52"]
  })
}

// A table of contents, whose page numbers are further from their titles than from the facing page.
fn contents_spread() -> List<u8> {
  var blocks: List<Block> = [Block(105, 10, 85, 39)]
  for y in 10..49 by 6 { blocks.extend([Block(10, y, 50, 3), Block(92, y, 3, 3)]) }
  Paper(200, 60).scan(blocks)
}

test "a spread isn't split beside its page numbers, but may still be split off center"
    with scenarios {
  with_trim(() => {
    scans = [
      contents_spread(),
      Paper(200, 60).scan([Block(24, 10, 80, 39), Block(116, 10, 76, 39)]),
    ]
    expect trim(scans) == CommandResult {
      stdout: """
        scan1.pgm\twhole\tdoubtful\t0001.pgm\tkept whole: it's taken for a double page, but has no clear fold
        2 cropped, 0 blank, 1 doubtful, 0 unreadable, 0 skipped

        """,
    }

    expect read_file_bytes("out/0001.pgm") == scans[0]
    expect crop_notes()
      == ["0002a.pgm\t92x51+18+4 at 0,0 on 92x51", "0002b.pgm\t88x51+110+4 at 4,0 on 92x51"]
  })
}

test "an unclear fold is settled only by fold, or by dropping both halves" with scenarios {
  with_trim(() => {
    scans = List.filled(4, contents_spread())
    lines = """
      scan1.pgm\tleft\tprint 85x39+10+10
      scan1.pgm\tright\tprint 85x39+105+10
      scan2.pgm\tleft\tprint 85x39+10+10
      scan2.pgm\tright\tblank
      scan3.pgm\tleft\tblank
      scan3.pgm\tright\tblank
      scan4.pgm\tleft\tprint 85x39+10+10
      scan4.pgm\tright\tprint 85x39+105+10
      scan4.pgm\twhole\tfold 100

      """
    note = "kept whole: it's taken for a double page, but has no clear fold"
    expect trim(scans, decisions: lines) == CommandResult {
      stdout: """
        scan1.pgm\twhole\tdoubtful\t0001.pgm\t{note}
        scan2.pgm\twhole\tdoubtful\t0002.pgm\t{note}
        scan3.pgm\tleft\tblank\t-\tdropped: as decided
        scan3.pgm\tright\tblank\t-\tdropped: as decided
        2 cropped, 2 blank, 2 doubtful, 0 unreadable, 0 skipped

        """,
    }

    expect crop_notes()
      == ["0004a.pgm\t96x51+4+4 at 0,0 on 97x51", "0004b.pgm\t96x51+100+4 at 1,0 on 97x51"]
    expect read_file_bytes("out/0001.pgm") == scans[0]
    expect read_file_bytes("out/0002.pgm") == scans[1]
  })
}

fn tinted_form(box_count: Int) -> List<u8> {
  boxes = List.filled_by(box_count, k => Block(12, 24 + 14 * k, 36, 8, shade: 126))
  Paper(60, 90, shade: 100).scan(boxes + [Block(12, 10, 36, 6)])
}

test "a tinted form isn't cropped to its heading when its boxes pass for the paper" with scenarios {
  with_trim(() => {
    scans = [tinted_form(4), tinted_form(1)]
    expect trim(scans) == CommandResult {
      stdout: """
        scan1.pgm\twhole\tdoubtful\t0001.pgm\tkept whole: the paper's shade is unclear
        1 cropped, 0 blank, 1 doubtful, 0 unreadable, 0 skipped

        """,
    }

    expect read_file_bytes("out/0001.pgm") == scans[0]
    expect crop_notes() == ["0002.pgm\t48x34+6+4 at 0,0 on 48x34"]
  })
}

// Has a heading, and then lines of dots that are each as large as a speck can be.
fn dotted_page(dot_count: Int) -> List<u8> {
  dots = List.filled_by(dot_count, k => Block(10 + k % 14 * 6, 30 + k / 14 * 8, 2, 1))
  Paper(100, 120).scan(dots + [Block(10, 10, 30, 6)])
}

test "dotted lines under a heading aren't cropped off, though 100 specks are" with scenarios {
  with_trim(() => {
    scans = [dotted_page(101), dotted_page(100)]
    expect trim(scans) == CommandResult {
      stdout: """
        scan1.pgm\twhole\tdoubtful\t0001.pgm\tkept whole: a page has too many specks outside its print
        1 cropped, 0 blank, 1 doubtful, 0 unreadable, 0 skipped

        """,
    }

    expect read_file_bytes("out/0001.pgm") == scans[0]
    expect crop_notes() == ["0002.pgm\t42x18+4+4 at 0,0 on 42x18"]
  })
}

const tall = Paper(90, 120)
const dog_ear: List<Block> = List.filled_by(14, y => Block(0, y, 14 - y, 1))
const running_head = Block(36, 8, 30, 4, shade: 98)
const tall_body = Block(24, 30, 50, 70)

test "a gray running head that's level with a dog-ear isn't cropped off" with scenarios {
  with_trim(() => {
    scans = [
      tall.scan(dog_ear + [running_head, tall_body]),
      tall.scan(dog_ear + [tall_body]),
      tall.scan(dog_ear),
      tall.scan([running_head, tall_body]),
    ]

    expect trim(scans) == CommandResult {
      stdout: """
        scan1.pgm\twhole\tdoubtful\t0001.pgm\tkept whole: there's print in or beside the border or the fold
        scan3.pgm\twhole\tblank\t-\tdropped
        2 cropped, 1 blank, 1 doubtful, 0 unreadable, 0 skipped

        """,
    }

    expect read_file_bytes("out/0001.pgm") == scans[0]
    expect crop_notes()
      == ["0002.pgm\t62x82+18+24 at 0,0 on 62x82", "0004.pgm\t62x104+18+2 at 0,0 on 62x104"]
  })
}

test "fold, blank and print settle the doubts about print that would leave its page"
    with scenarios {
  with_trim(() => {
    scans = [
      contents_spread(),
      chapter_title([]),
      tinted_form(4),
      dotted_page(101),
      tall.scan(dog_ear + [running_head, tall_body]),
    ]

    lines = """
      scan1.pgm\twhole\tfold 100
      scan2.pgm\twhole\tblank
      scan3.pgm\twhole\tprint 36x64+12+10
      scan4.pgm\twhole\tblank
      scan5.pgm\twhole\tprint 50x92+24+8

      """
    expect trim(scans, decisions: lines) == CommandResult {
      stdout: """
        scan2.pgm\twhole\tblank\t-\tdropped: as decided
        scan4.pgm\twhole\tblank\t-\tdropped: as decided
        4 cropped, 2 blank, 0 doubtful, 0 unreadable, 0 skipped

        """,
    }

    expect crop_notes() == [
      "0001a.pgm\t96x51+4+4 at 0,0 on 97x51",
      "0001b.pgm\t96x51+100+4 at 1,0 on 97x51",
      "0003.pgm\t48x76+6+4 at 0,0 on 48x76",
      "0005.pgm\t62x104+18+2 at 0,0 on 62x104",
    ]
  })
}
