// Faint and light print is kept, and shading isn't.
import server/scenarios { CommandResult, read_file_bytes, run_command }
import /src/main { report_text, trim, with_trim }
import ./blocks { Block, Paper, double, low_line, single }

fn heading(shade: u8) -> Block { Block(10, 10, 20, 4, shade) }

// Trims the pages in out/ again, expects the same bytes in each pair of names, and returns the
// list.
fn trim_again(names: [(Str, Str)]) -> Text {
  run = run_command("out again --margin 6")
  expect run.exit_code == 0
  for (first, second) in names {
    page = read_file_bytes("out/{first}")
    expect page is not none and read_file_bytes("again/{second}") == page
  }

  run.stdout
}

const skipped_report = "report.tsv\twhole\tskipped\t-\tits name doesn't end in .pgm"

test "a faint heading is kept with the dark print below it" with scenarios {
  with_trim(() => {
    expect trim([single.scan([heading(104), low_line])])
      == CommandResult { stdout: "1 cropped, 0 blank, 0 doubtful, 0 unreadable, 0 skipped\n" }
    expect report_text().lines()[1..]
      == ["scan1.pgm\twhole\tcropped\t0001.pgm\t32x46+4+4 at 0,0 on 32x46"]
    expect trim_again([("0001.pgm", "0001.pgm")])
      == "{skipped_report}\n1 cropped, 0 blank, 0 doubtful, 0 unreadable, 1 skipped\n"
  })
}

test "a white title on gray is kept, and so is a faint picture on a double sheet" with scenarios {
  with_trim(() => {
    picture = Block(10, 10, 20, 20, shade: 100)
    facing_line = Block(50, 40, 20, 4)
    scans = [
      Paper(40, 60, shade: 80).scan([heading(126), low_line]),
      double.scan([picture, low_line, facing_line]),
    ]
    expect trim(scans)
      == CommandResult { stdout: "3 cropped, 0 blank, 0 doubtful, 0 unreadable, 0 skipped\n" }
    expect report_text().lines()[1..] == [
      "scan1.pgm\twhole\tcropped\t0001.pgm\t32x46+4+4 at 0,0 on 32x46",
      "scan2.pgm\tleft\tcropped\t0002a.pgm\t32x46+4+4 at 0,0 on 32x46",
      "scan2.pgm\tright\tcropped\t0002b.pgm\t32x46+44+4 at 0,0 on 32x46",
    ]

    expect trim_again([
      ("0001.pgm", "0001.pgm"),
      ("0002a.pgm", "0002.pgm"),
      ("0002b.pgm", "0003.pgm"),
    ]) == "{skipped_report}\n3 cropped, 0 blank, 0 doubtful, 0 unreadable, 1 skipped\n"
  })
}

test "shading, a faint speck and what's just an eighth darker don't widen a crop" with scenarios {
  with_trim(() => {
    shading = Block(0, 0, 3, 60, shade: 100)
    speck = Block(20, 22, 2, 1, shade: 104)
    scans = [single.scan([shading, heading(105), speck, low_line]), single.scan([heading(104)])]
    only_faint = "whole\tdoubtful\t0002.pgm\tkept whole: a page has only faint marks"
    expect trim(scans) == CommandResult {
      stdout: "scan2.pgm\t{only_faint}\n1 cropped, 0 blank, 1 doubtful, 0 unreadable, 0 skipped\n",
    }

    expect report_text().lines()[1]
      == "scan1.pgm\twhole\tcropped\t0001.pgm\t32x16+4+34 at 0,0 on 32x16"
    expect trim_again([("0001.pgm", "0001.pgm"), ("0002.pgm", "0002.pgm")]) == """
      0001.pgm\twhole\tdoubtful\t0001.pgm\tkept whole: it's taken for a double page, but has no clear fold
      0002.pgm\t{only_faint}
      {skipped_report}
      0 cropped, 0 blank, 2 doubtful, 0 unreadable, 1 skipped

      """
  })
}
