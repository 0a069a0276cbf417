// Which files are a book's sheets, in what order, and what becomes of damaged ones.
import server/scenarios { CommandResult, read_file_bytes, run_command, write_file }
import /src/main { bordered_double, crop_notes, refusal, report_text, trim, with_book, with_trim }
import ./blocks { Block, low_line, page_number, paragraph, short_paragraph, single }

test "sheets are numbered and paired in the order of their names, in either case" with scenarios {
  with_trim(() => {
    write_file("in/scan10.PGM", single.scan([page_number]))
    write_file("in/scan9.pgm", single.scan([short_paragraph]))
    for name in ["scan8.pgm", "scan100.pgm"] { write_file("in/{name}", single.scan([paragraph])) }
    for name in ["scan.pgm", "scan 11.pgm"] { write_file("in/{name}", single.scan([])) }
    expect run_command("--margin 6 --first-page left in out") == CommandResult {
      stdout: """
        scan 11.pgm\twhole\tblank\t-\tdropped
        scan.pgm\twhole\tblank\t-\tdropped
        scan10.PGM\twhole\tdoubtful\t0005.pgm\tkept whole: a page has only small marks
        3 cropped, 2 blank, 1 doubtful, 0 unreadable, 0 skipped

        """,
    }

    expect crop_notes() == [3, 4, 6].map(n => "000{n}.pgm\t32x42+4+4 at 0,0 on 32x42")
    expect read_file_bytes("out/0005.pgm") == read_file_bytes("in/scan10.PGM")
  })
}

test "a double page with a very long comment still stands alone" with scenarios {
  with_book(() => {
    spread = bordered_double.scan([Block(20, 20, 40, 10), Block(100, 20, 40, 10)])
    write_file("in/s2.pgm", concat(["P5#{"-".repeat(2000)}", spread[2..]]))
    expect run_command("in out --margin 5").exit_code == 0

    // So s3 is a left-hand page, and takes the height of s8.
    expect report_text().contains("0002b.pgm")
    expect report_text().contains("0003.pgm\t50x70+15+15")
  })
}

test "a damaged scan is listed, and the rest are trimmed" with scenarios {
  with_book(() => {
    totals = "1 cropped, 0 blank, 0 doubtful, 1 unreadable, 0 skipped\n"
    expect run_command("bad out") == CommandResult {
      exit_code: 1,
      stdout: "a.pgm\twhole\tunreadable\t-\tit's cut short\n{totals}",
    }

    expect read_file_bytes("out/0002.pgm") is not none
  })
}

test "each kind of damage has its note, and a second run leaves the first one's pages"
    with scenarios {
  with_trim(() => {
    sound = single.scan([paragraph])
    scans = [
      copy sound[..sound.size - 1],
      concat([sound, "x"]),
      concat(["P5\n1 1\n65535\nxx"]),
      concat(["P5\n0 1\n127\n"]),
      concat(["P5 # sheet 5", sound[2..]]),
    ]

    expect trim(scans) == CommandResult {
      exit_code: 1,
      stdout: """
        scan1.pgm\twhole\tunreadable\t-\tit's cut short
        scan2.pgm\twhole\tunreadable\t-\tthere are more bytes after its pixels
        scan3.pgm\twhole\tunreadable\t-\tit has more than 8 bits to a pixel
        scan4.pgm\twhole\tunreadable\t-\tits header is damaged
        1 cropped, 0 blank, 0 doubtful, 4 unreadable, 0 skipped

        """,
    }

    expect crop_notes() == ["0005.pgm\t32x42+4+4 at 0,0 on 32x42"]
    written = (report_text(), read_file_bytes("out/0005.pgm"))
    expect run_command("--margin 6 in out") == refusal("\"out\": the folder isn't empty")
    expect (report_text(), read_file_bytes("out/0005.pgm")) == written
  })
}

test "hidden files are skipped, whatever they hold" with scenarios {
  with_trim(() => {
    for name in ["._scan1.pgm", "._scan2.pgm", ".DS_Store"] { write_file("in/{name}", "Mac OS X") }
    write_file("in/.old.PGM", single.scan([low_line]))
    scans = [single.scan([low_line]), single.scan([page_number])]
    expect trim(scans) == CommandResult {
      stdout: """
        scan2.pgm\twhole\tdoubtful\t0002.pgm\tkept whole: a page has only small marks
        .DS_Store\twhole\tskipped\t-\tits name doesn't end in .pgm
        ._scan1.pgm\twhole\tskipped\t-\tits name starts with a dot
        ._scan2.pgm\twhole\tskipped\t-\tits name starts with a dot
        .old.PGM\twhole\tskipped\t-\tits name starts with a dot
        1 cropped, 0 blank, 1 doubtful, 0 unreadable, 4 skipped

        """,
    }

    expect report_text().lines()[1]
      == "scan1.pgm\twhole\tcropped\t0001.pgm\t32x16+4+34 at 0,0 on 32x16"
  })
}

test "a folder whose only .pgm names are hidden is refused" with scenarios {
  with_book(() => {
    write_file("hidden/._scan1.pgm", "Mac OS X")
    expect run_command("hidden out --margin 6") == refusal("there are no .pgm files to trim")
  })
}
