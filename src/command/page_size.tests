// Runs with --page-size.
import server/scenarios { CommandResult, read_file_bytes }
import /src/main { crop_notes, has_made_output, trim, with_trim }
import ./blocks {
  Block, Paper, double, not_a_scan, paragraph, right_paragraph, short_paragraph, single,
}

test "a title, facing pages and a lone page all get the size" with scenarios {
  with_trim(() => {
    (title, short) = (single.scan([Block(12, 26, 16, 6)]), single.scan([short_paragraph]))
    full = single.scan([paragraph])
    expect trim([title, full, short, single.scan([]), full], "--page-size 36x48") == CommandResult {
      stdout: """
        scan4.pgm\twhole\tblank\t-\tdropped
        4 cropped, 1 blank, 0 doubtful, 0 unreadable, 0 skipped

        """,
    }

    expect crop_notes() == [
      "0001.pgm\t36x48+2+5 at 0,0 on 36x48",
      "0002.pgm\t36x48+2+1 at 0,0 on 36x48",
      "0003.pgm\t36x48+2+1 at 0,0 on 36x48",
      "0005.pgm\t36x48+2+1 at 0,0 on 36x48",
    ]
  })
}

test "the left one of two facing pages loses its odd pixel at the left" with scenarios {
  with_trim(() => {
    expect trim(List.filled(3, single.scan([paragraph])), "--page-size 27x45")
      == CommandResult { stdout: "3 cropped, 0 blank, 0 doubtful, 0 unreadable, 0 skipped\n" }
    expect crop_notes() == [
      "0001.pgm\t27x45+6+3 at 0,0 on 27x45",
      "0002.pgm\t27x45+7+3 at 0,0 on 27x45",
      "0003.pgm\t27x45+6+3 at 0,0 on 27x45",
    ]
  })
}

test "halves get the size, and one that faces a blank isn't mirrored" with scenarios {
  with_trim(() => {
    scans = [double.scan([paragraph, right_paragraph]), double.scan([paragraph])]
    expect trim(scans, "--page-size 35x39") == CommandResult {
      stdout: """
        scan2.pgm\tright\tblank\t-\tdropped
        3 cropped, 1 blank, 0 doubtful, 0 unreadable, 0 skipped

        """,
    }

    expect crop_notes() == [
      "0001a.pgm\t35x39+2+5 at 0,0 on 35x39",
      "0001b.pgm\t35x39+43+5 at 0,0 on 35x39",
      "0002a.pgm\t35x39+3+5 at 0,0 on 35x39",
    ]
  })
}

test "what a page gains beyond its frame is paper, and not shadow" with scenarios {
  with_trim(() => {
    scan = Paper(50, 70).scan([Block(0, 0, 4, 70), Block(20, 20, 20, 30)])
    expect trim([scan], "--page-size 60x80")
      == CommandResult { stdout: "1 cropped, 0 blank, 0 doubtful, 0 unreadable, 0 skipped\n" }
    expect crop_notes() == ["0001.pgm\t42x70+8+0 at 8,5 on 60x80"]
    expect read_file_bytes("out/0001.pgm") == Paper(60, 80).scan([Block(20, 25, 20, 30)])
  })
}

test "a page with decided print gets the size" with scenarios {
  with_trim(() => {
    full = single.scan([paragraph])
    scans = [single.scan([Block(18, 48, 3, 4)]), full, full, not_a_scan()]
    lines = "scan1.pgm\twhole\tprint 4x4+18+48\nscan2.pgm\twhole\tblank\n"
    expect trim(scans, "--page-size 30x40", decisions: lines) == CommandResult {
      exit_code: 1,
      stdout: """
        scan2.pgm\twhole\tblank\t-\tdropped: as decided
        scan4.pgm\twhole\tunreadable\t-\tit isn't a binary PGM (P5) file
        2 cropped, 1 blank, 0 doubtful, 1 unreadable, 0 skipped

        """,
    }

    expect crop_notes()
      == ["0001.pgm\t30x30+5+30 at 0,0 on 30x40", "0003.pgm\t30x40+5+5 at 0,0 on 30x40"]
  })
}

test "print that's larger than the size is kept whole and listed, and the rest get the size"
    with scenarios {
  with_trim(() => {
    (full, short) = (single.scan([paragraph]), single.scan([short_paragraph]))
    scans = [short, full, short, double.scan([paragraph])]
    note = "kept whole: a page's print is larger than the page size"
    expect trim(scans, "--page-size 30x28") == CommandResult {
      stdout: """
        scan2.pgm\twhole\tdoubtful\t0002.pgm\t{note}
        scan4.pgm\twhole\tdoubtful\t0004.pgm\t{note}
        2 cropped, 0 blank, 2 doubtful, 0 unreadable, 0 skipped

        """,
    }

    expect crop_notes()
      == ["0001.pgm\t30x28+5+0 at 0,0 on 30x28", "0003.pgm\t30x28+5+0 at 0,0 on 30x28"]
    expect read_file_bytes("out/0002.pgm") == scans[1]
    expect read_file_bytes("out/0004.pgm") == scans[3]
  })
}

test "print that just fills the size is cropped, and a pixel more is kept whole" with scenarios {
  with_trim(() => {
    scans = [
      single.scan([Block(10, 10, 20, 29)]),
      single.scan([paragraph]),
      single.scan([short_paragraph]),
      double.scan([short_paragraph, Block(50, 10, 21, 8)]),
    ]

    note = "kept whole: a page's print is larger than the page size"
    expect trim(scans, "--page-size 20x29") == CommandResult {
      stdout: """
        scan2.pgm\twhole\tdoubtful\t0002.pgm\t{note}
        scan4.pgm\twhole\tdoubtful\t0004.pgm\t{note}
        2 cropped, 0 blank, 2 doubtful, 0 unreadable, 0 skipped

        """,
    }

    expect crop_notes() == [1, 3].map(n => "000{n}.pgm\t20x29+10+10 at 0,0 on 20x29")
    expect read_file_bytes("out/0002.pgm") == scans[1]
    expect read_file_bytes("out/0004.pgm") == scans[3]
  })
}

test "a bad size is refused by the option's name, and nothing is created" with scenarios {
  size = each("0x48", "36x65536", "36", "36X48", "-36x48", "--margin")
  with_trim(() => {
    run = trim([single.scan([paragraph])], "--page-size {size}")
    expect run.exit_code == 2 and run.stdout == "" and run.stderr.contains("--page-size")
    expect not has_made_output()
  })
}
