// Runs with --decisions.
import server/scenarios { CommandResult, read_file_bytes, run_command, write_file }
import /src/main { crop_notes, has_made_output, refusal, trim, with_book, with_trim }
import ./blocks {
  Block, Paper, double, low_line, not_a_scan, paragraph, right_paragraph, single, smudge,
}

const faint_picture = Block(10, 10, 20, 30, shade: 100)

test "a bad line is given by its number, and nothing is created" with scenarios {
  (lines, message) = each(
    (
      "scan2.pgm\twhole\tblank\n\nscan02.pgm\twhole\tkeep\n",
      "line 3: it names no sheet of the book",
    ),
    (
      "scan1.pgm\tright\tblank\nscan1.pgm\twhole\tkeep\nscan1.pgm\twhole\tdoubtful\n",
      "line 2: it repeats what was decided earlier",
    ),
    ("*\twhole\tblank\n", "line 1: only ignore may name *"),
    ("\n.old.pgm\twhole\tkeep", "line 2: it names no sheet of the book"),
    ("notes.txt\twhole\tkeep", "line 1: it names no sheet of the book"),
  )

  with_trim(() => {
    for name in [".old.pgm", "notes.txt"] { write_file("in/{name}", single.scan([])) }
    scans = [double.scan([paragraph]), single.scan([smudge])]
    expect trim(scans, decisions: lines) == refusal("decisions.tsv: {message}")
    expect not has_made_output()
  })
}

test "a file of decisions that can't be read is refused, and nothing is created" with scenarios {
  with_book(() => {
    expect run_command("in out --decisions x") == refusal("\"x\": no such file or folder")
    expect run_command("in out --decisions bad").exit_code == 2
    expect not has_made_output()
  })
}

test "a sheet is kept whole if that was decided" with scenarios {
  with_trim(() => {
    scans = [single.scan([]), double.scan([paragraph])]
    expect trim(scans, decisions: "scan2.pgm\twhole\tkeep\nscan1.pgm\twhole\tkeep\n")
      == CommandResult {
        stdout: """
          scan1.pgm\twhole\tdoubtful\t0001.pgm\tkept whole: as decided
          scan2.pgm\twhole\tdoubtful\t0002.pgm\tkept whole: as decided
          0 cropped, 0 blank, 2 doubtful, 0 unreadable, 0 skipped

          """,
      }

    expect has_made_output()
    for at, scan in scans { expect read_file_bytes("out/000{at + 1}.pgm") == scan }
  })
}

test "pages that are decided blank are dropped and listed, unless they're unreadable"
    with scenarios {
  with_trim(() => {
    scans = [
      single.scan([smudge]),
      single.scan([]),
      single.scan([smudge]),
      double.scan([faint_picture]),
      not_a_scan(),
      single.scan([paragraph]),
    ]

    lines = """
      scan2.pgm\twhole\tkeep\r
      \r
      scan1.pgm\twhole\tblank\t0001.pgm\tonly a smudge\r
      scan4.pgm\twhole\tblank\r
      scan5.pgm\twhole\tblank\r

      """
    expect trim(scans, decisions: lines) == CommandResult {
      exit_code: 1,
      stdout: """
        scan1.pgm\twhole\tblank\t-\tdropped: as decided
        scan2.pgm\twhole\tdoubtful\t0002.pgm\tkept whole: as decided
        scan3.pgm\twhole\tdoubtful\t0003.pgm\tkept whole: a page has only small marks
        scan4.pgm\tleft\tblank\t-\tdropped: as decided
        scan4.pgm\tright\tblank\t-\tdropped: as decided
        scan5.pgm\twhole\tunreadable\t-\tit isn't a binary PGM (P5) file
        1 cropped, 3 blank, 2 doubtful, 1 unreadable, 0 skipped

        """,
    }

    expect crop_notes() == ["0006.pgm\t32x42+4+4 at 0,0 on 32x42"]
    expect read_file_bytes("out/0001.pgm") is none
  })
}

test "halves are settled one at a time, and single and fold say what the pages are" with scenarios {
  with_trim(() => {
    scans = [
      double.scan([faint_picture, right_paragraph]),
      double.scan([paragraph, Block(58, 40, 4, 4)]),
      Paper(120, 60).scan([Block(8, 10, 20, 30), Block(44, 10, 66, 30)]),
      double.scan([Block(10, 10, 60, 20)]),
      single.scan([paragraph]),
    ]

    lines = """
      scan1.pgm\tleft\tblank
      scan2.pgm\tleft\tblank
      scan3.pgm\twhole\tfold 36
      scan4.pgm\twhole\tsingle

      """
    expect trim(scans, decisions: lines) == CommandResult {
      stdout: """
        scan1.pgm\tleft\tblank\t-\tdropped: as decided
        scan2.pgm\twhole\tdoubtful\t0002.pgm\tkept whole: a page has only small marks
        5 cropped, 1 blank, 1 doubtful, 0 unreadable, 0 skipped

        """,
    }

    expect crop_notes() == [
      "0001b.pgm\t32x42+44+4 at 0,0 on 32x42",
      "0003a.pgm\t34x42+2+4 at 0,0 on 78x42",
      "0003b.pgm\t78x42+38+4 at 0,0 on 78x42",
      "0004.pgm\t72x42+4+4 at 0,0 on 72x42",
      "0005.pgm\t36x42+0+4 at 36,0 on 72x42",
    ]
  })
}

test "pairing follows a fold over --sheets, even if it doesn't fit or the scan is unreadable"
    with scenarios {
  middle = each(double.scan([]), single.scan([]), not_a_scan())
  with_trim(() => {
    (short, full) = (single.scan([low_line]), single.scan([paragraph]))
    _ = trim(
      [short, middle, short, full],
      "--sheets single",
      decisions: "scan2.pgm\twhole\tfold 40",
    )
    expect crop_notes().map(note => copy note.last_bytes(5)) == ["32x16", "32x42", "32x42"]
  })
}

const leaf = Paper(60, 80)

fn punch_holes(left: Int) -> List<Block> { [12, 38, 64].map(top => Block(left, top, 4, 4)) }

test "ignored punch holes don't widen a crop or put a back in doubt" with scenarios {
  with_trim(() => {
    scans = [
      leaf.scan(punch_holes(6) + [Block(20, 20, 20, 30)]),
      leaf.scan(punch_holes(50)),
      leaf.scan(punch_holes(6)),
      leaf.scan(punch_holes(50) + [Block(28, 60, 4, 4)]),
    ]
    lines = "scan3.pgm\twhole\tignore 0,0,16,0\n*\twhole\tignore 16,0,12,0\n"
    expect trim(scans, decisions: lines) == CommandResult {
      stdout: """
        scan2.pgm\twhole\tblank\t-\tdropped
        scan3.pgm\twhole\tdoubtful\t0003.pgm\tkept whole: a page has only small marks
        scan4.pgm\twhole\tdoubtful\t0004.pgm\tkept whole: a page has only small marks
        1 cropped, 1 blank, 2 doubtful, 0 unreadable, 0 skipped

        """,
    }

    expect crop_notes() == ["0001.pgm\t30x42+16+14 at 2,0 on 32x42"]
    expect read_file_bytes("out/0004.pgm") == scans[3]
  })
}

test "decided print gets its margins, and faces other pages as usual" with scenarios {
  with_trim(() => {
    scans = [
      Paper(40, 60, shade: 50).scan([Block(10, 10, 20, 8, shade: 120)]),
      single.scan([smudge]),
      single.scan([paragraph]),
    ]
    lines = """
      scan1.pgm\twhole\tprint 20x8+10+10
      scan1.pgm\twhole\tignore 7,0,0,0
      scan2.pgm\twhole\tprint 4x4+18+40

      """
    expect trim(scans, decisions: lines)
      == CommandResult { stdout: "3 cropped, 0 blank, 0 doubtful, 0 unreadable, 0 skipped\n" }
    expect crop_notes() == [
      "0001.pgm\t29x20+7+4 at 3,0 on 32x20",
      "0002.pgm\t32x42+4+8 at 0,0 on 32x42",
      "0003.pgm\t32x42+4+4 at 0,0 on 32x42",
    ]
  })
}

test "a sheet that a decision doesn't fit is kept whole" with scenarios {
  with_trim(() => {
    page = single.scan([paragraph])
    spread = double.scan([paragraph, right_paragraph])
    lines = """
      scan1.pgm\tleft\tblank
      scan2.pgm\twhole\tprint 20x30+10+10
      scan3.pgm\twhole\tignore 20,0,20,0
      scan3.pgm\twhole\tblank
      scan4.pgm\twhole\tfold 40
      scan5.pgm\tleft\tprint 31x30+10+10
      scan6.pgm\twhole\tprint 40x60+0+1
      scan7.pgm\twhole\tprint 40x60+0+0

      """
    misfits = [1, 2, 3, 4, 5, 6].map(n => {
      "scan{n}.pgm\twhole\tdoubtful\t000{n}.pgm\tkept whole: a decision doesn't fit it\n"
    })

    expect trim([page, spread, page, page, spread, page, page], decisions: lines) == CommandResult {
      stdout: "{misfits.join("")}1 cropped, 0 blank, 6 doubtful, 0 unreadable, 0 skipped\n",
    }

    expect crop_notes() == ["0007.pgm\t40x60+0+0 at 6,6 on 52x72"]
  })
}
