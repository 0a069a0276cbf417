// These tests run the real main on a simulated machine. Those in command/ do too, by subject, and
// share the helpers that are here.
import server/scenarios {
  CommandResult, main_host, read_file, read_file_bytes, run_command, write_file,
}
import ./command/blocks { Block, Paper, double, page_number, paragraph, right_paragraph, single }

// Runs `scene` on a machine that has the program and these files.
pub fn with_trim(files: [(Str, [u8])] = [], scene: fn()) {
  scenarios.run(main, autostart: false, files: files, scene)
}

// Saves the scans as in/scan1.pgm and so on, and trims them into out/ with a margin of 6.
pub fn trim(scans: [List<u8>], options: Str = "", decisions: Str? = none) -> CommandResult {
  for at, scan in scans { write_file("in/scan{at + 1}.pgm", scan) }

  var command = "--margin 6"
  if not options.is_empty() { command += " {options}" }
  if decisions is some(lines) {
    write_file("decisions.tsv", lines)
    command += " --decisions decisions.tsv"
  }

  run_command("{command} in out")
}

pub fn report_text() -> Text { read_file("out/report.tsv") else panic("there's no report") }

pub fn crop_notes() -> List<Text> {
  report_text().lines().filter_map(line => line.cut_text("\tcropped\t").1.map(note => copy note))
}

pub fn refusal(message: Str) -> CommandResult {
  CommandResult { exit_code: 2, stderr: "trim: {message}\n" }
}

pub fn has_made_output() -> Bool {
  var is_there = false
  main_host().edit_disk(disk => { is_there = disk.folders.has("out") })
  is_there
}

pub const bordered = Paper { width: 80, height: 100, shade: 240, white: 255, border: 3 }
pub const bordered_double = Paper { ..bordered, width: 160 }

fn dark_sheet() -> List<u8> { concat(["P5 # a cover\n1 2\n255\n", [3, 4]]) }

// A title and its empty back, a lone right-hand page, two facing pages, a double page and a cover.
pub fn with_book(scene: fn()) {
  title = bordered.scan([Block(20, 30, 40, 10)])
  empty = bordered.scan([])
  full = bordered.scan([Block(20, 20, 40, 60)])
  short = bordered.scan([Block(20, 20, 40, 10)])
  spread = bordered_double.scan([Block(78, 0, 4, 100), Block(100, 20, 40, 60)])
  cover = dark_sheet()
  files: List<(Str, [u8])> = [
    ("in/s1.pgm", title),
    ("in/s2.pgm", empty),
    ("in/s3.pgm", short),
    ("in/s8.pgm", full),
    ("in/s9.pgm", short),
    ("in/s10.PGM", spread),
    ("in/s11.pgm", cover),
    ("in/notes.txt", "hello"),
    ("bad/a.pgm", "P5\n9 9\n255\nabc"),
    ("bad/b.pgm", full),
    ("none/a.png", ""),
  ]

  with_trim(files: files, scene)
}

test "trims a book, and lists what it dropped or doubted" with scenarios {
  with_book(() => {
    expect run_command("in out --margin 5") == CommandResult {
      stdout: """
        s2.pgm\twhole\tblank\t-\tdropped
        s10.PGM\tleft\tblank\t-\tdropped
        s11.pgm\twhole\tdoubtful\t0007.pgm\tkept whole: the paper is too dark
        notes.txt\twhole\tskipped\t-\tits name doesn't end in .pgm
        5 cropped, 2 blank, 1 doubtful, 0 unreadable, 1 skipped

        """,
    }

    expect report_text().lines()[1..8] == [
      "s1.pgm\twhole\tcropped\t0001.pgm\t50x20+15+25 at 0,0 on 50x20",
      "s2.pgm\twhole\tblank\t-\tdropped",
      "s3.pgm\twhole\tcropped\t0003.pgm\t50x20+15+15 at 0,0 on 50x20",
      "s8.pgm\twhole\tcropped\t0004.pgm\t50x70+15+15 at 0,0 on 50x70",
      "s9.pgm\twhole\tcropped\t0005.pgm\t50x70+15+15 at 0,0 on 50x70",
      "s10.PGM\tleft\tblank\t-\tdropped",
      "s10.PGM\tright\tcropped\t0006b.pgm\t50x70+95+15 at 0,0 on 50x70",
    ]

    page = Paper { ..bordered, width: 50, height: 70, border: 0 }
    expect read_file_bytes("out/0005.pgm") == page.scan([Block(5, 5, 40, 10)])
    expect read_file_bytes("out/0007.pgm") == dark_sheet()
    expect read_file_bytes("out/0002.pgm") is none
    expect read_file_bytes("out/0006a.pgm") is none
  })
}

test "each option has its effect" with scenarios {
  (options, line) = each(
    ("", "0001.pgm\t66x86+7+7 at 47,37 on 160x130"),
    ("--margin 0 --first-page left", "0003.pgm\t40x60+20+20 at 0,0 on 40x60"),
    ("--sheets single", "s10.PGM\twhole\tdoubtful"),
    ("--sheets double", "s2.pgm\tright\tblank"),
    ("--speck 400", "s1.pgm\twhole\tblank"),
  )

  with_book(() => {
    expect run_command("in out {options}".trim()).exit_code == 0
    expect report_text().contains(line)
  })
}

test "--sheets double splits a tall sheet at its binding, or doubts it" with scenarios {
  with_trim(() => {
    scans = [
      Paper(100, 120).scan([Block(48, 0, 4, 120), Block(64, 20, 24, 60)]),
      Paper(100, 120).scan([Block(10, 20, 80, 30)]),
    ]

    expect trim(scans, "--sheets double") == CommandResult {
      stdout: """
        scan1.pgm\tleft\tblank\t-\tdropped
        scan2.pgm\twhole\tdoubtful\t0002.pgm\tkept whole: it's taken for a double page, but has no clear fold
        1 cropped, 1 blank, 1 doubtful, 0 unreadable, 0 skipped

        """,
    }

    expect crop_notes() == ["0001b.pgm\t36x72+58+14 at 0,0 on 36x72"]
    expect read_file_bytes("out/0002.pgm") == scans[1]
  })
}

test "--sheets single keeps a wide page in one piece, and --speck is exact" with scenarios {
  with_trim(() => {
    scans = [
      double.scan([paragraph, right_paragraph]),
      single.scan([page_number]),
      single.scan([page_number, Block(21, 40, 1, 1)]),
    ]

    expect trim(scans, "--sheets single --speck 12") == CommandResult {
      stdout: """
        scan2.pgm\twhole\tblank\t-\tdropped
        scan3.pgm\twhole\tdoubtful\t0003.pgm\tkept whole: a page has only small marks
        1 cropped, 1 blank, 1 doubtful, 0 unreadable, 0 skipped

        """,
    }

    expect crop_notes() == ["0001.pgm\t72x42+4+4 at 0,0 on 72x42"]
    expect read_file_bytes("out/0003.pgm") == scans[2]
  })
}

test "it won't start without scans, or write into a folder that has files" with scenarios {
  with_book(() => {
    expect run_command("x out") == refusal("\"x\": no such file or folder")
    expect run_command("none out") == refusal("there are no .pgm files to trim")
    expect run_command("in in") == refusal("\"in\": the folder isn't empty")
    expect run_command("in bad") == refusal("\"bad\": the folder isn't empty")
    expect run_command("in out --margin -1").exit_code == 2
  })
}
