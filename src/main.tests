// These tests run the real main on a simulated machine.
import random
import sim
import server/scenarios {
  CommandResult, check_concurrent, main_host, power_loss, read_file, read_file_bytes, run_command,
  set_disk_fault, write_file,
}
import ./blocks {
  Block, Paper, dark, double, low_line, not_a_scan, page_number, paragraph, right_paragraph,
  short_paragraph, single, smudge,
}
import ./canvas { Canvas }
import ./command/plain_book { expected_book, scan_name }
import ./deciding { any_decided, any_ignored, lines_for }
import ./decisions { Decided, Ignored }
import ./geometry { Rect }

// Runs `scene` on a machine that has the program and these files.
fn with_trim(files: [(Str, [u8])] = [], scene: fn()) {
  scenarios.run(main, autostart: false, files: files, scene)
}

// Saves the scans as in/scan1.pgm and so on, and trims them into out/ with a margin of 6.
fn trim(scans: [List<u8>], options: Str = "", decisions: Str? = none) -> CommandResult {
  for at, scan in scans { write_file("in/scan{at + 1}.pgm", scan) }

  var command = "--margin 6"
  if not options.is_empty() { command += " {options}" }
  if decisions is some(lines) {
    write_file("decisions.tsv", lines)
    command += " --decisions decisions.tsv"
  }

  run_command("{command} in out")
}

const bordered = Paper { width: 80, height: 100, shade: 240, white: 255, border: 3 }
const bordered_double = Paper { ..bordered, width: 160 }

fn dark_sheet() -> List<u8> { concat(["P5 # a cover\n1 2\n255\n", [3, 4]]) }

// A title and its empty back, a lone right-hand page, two facing pages, a double page and a cover.
fn with_book(scene: fn()) {
  title = bordered.scan([Block(20, 30, 40, 10)])
  empty = bordered.scan([])
  full = bordered.scan([Block(20, 20, 40, 60)])
  short = bordered.scan([Block(20, 20, 40, 10)])
  spread = bordered_double.scan([Block(78, 0, 4, 100), Block(100, 20, 40, 60)])
  cover = dark_sheet()
  files: List<(Str, [u8])> = [
    ("in/s1.pgm", title),
    ("in/s2.pgm", empty),
    ("in/s3.pgm", short),
    ("in/s8.pgm", full),
    ("in/s9.pgm", short),
    ("in/s10.PGM", spread),
    ("in/s11.pgm", cover),
    ("in/notes.txt", "hello"),
    ("bad/a.pgm", "P5\n9 9\n255\nabc"),
    ("bad/b.pgm", full),
    ("none/a.png", ""),
  ]

  with_trim(files: files, scene)
}

fn report_text() -> Text { read_file("out/report.tsv") else panic("there's no report") }

test "trims a book, and lists what it dropped or doubted" with scenarios {
  with_book(() => {
    expect run_command("in out --margin 5") == CommandResult {
      stdout: """
        s2.pgm\twhole\tblank\t-\tdropped
        s10.PGM\tleft\tblank\t-\tdropped
        s11.pgm\twhole\tdoubtful\t0007.pgm\tkept whole: the paper is too dark
        notes.txt\twhole\tskipped\t-\tits name doesn't end in .pgm
        5 cropped, 2 blank, 1 doubtful, 0 unreadable, 1 skipped

        """,
    }

    expect report_text().lines()[1..8] == [
      "s1.pgm\twhole\tcropped\t0001.pgm\t50x20+15+25 at 0,0 on 50x20",
      "s2.pgm\twhole\tblank\t-\tdropped",
      "s3.pgm\twhole\tcropped\t0003.pgm\t50x20+15+15 at 0,0 on 50x20",
      "s8.pgm\twhole\tcropped\t0004.pgm\t50x70+15+15 at 0,0 on 50x70",
      "s9.pgm\twhole\tcropped\t0005.pgm\t50x70+15+15 at 0,0 on 50x70",
      "s10.PGM\tleft\tblank\t-\tdropped",
      "s10.PGM\tright\tcropped\t0006b.pgm\t50x70+95+15 at 0,0 on 50x70",
    ]

    page = Paper { ..bordered, width: 50, height: 70, border: 0 }
    expect read_file_bytes("out/0005.pgm") == page.scan([Block(5, 5, 40, 10)])
    expect read_file_bytes("out/0007.pgm") == dark_sheet()
    expect read_file_bytes("out/0002.pgm") is none
    expect read_file_bytes("out/0006a.pgm") is none
  })
}

test "each option has its effect" with scenarios {
  (options, line) = each(
    ("", "0001.pgm\t66x86+7+7 at 47,37 on 160x130"),
    ("--margin 0 --first-page left", "0003.pgm\t40x60+20+20 at 0,0 on 40x60"),
    ("--sheets single", "s10.PGM\twhole\tdoubtful"),
    ("--sheets double", "s2.pgm\tright\tblank"),
    ("--speck 400", "s1.pgm\twhole\tblank"),
  )

  with_book(() => {
    expect run_command("in out {options}".trim()).exit_code == 0
    expect report_text().contains(line)
  })
}

test "a damaged scan is listed, and the rest are trimmed" with scenarios {
  with_book(() => {
    totals = "1 cropped, 0 blank, 0 doubtful, 1 unreadable, 0 skipped\n"
    expect run_command("bad out") == CommandResult {
      exit_code: 1,
      stdout: "a.pgm\twhole\tunreadable\t-\tit's cut short\n{totals}",
    }

    expect read_file_bytes("out/0002.pgm") is not none
  })
}

fn refusal(message: Str) -> CommandResult {
  CommandResult { exit_code: 2, stderr: "trim: {message}\n" }
}

test "it won't start without scans, or write into a folder that has files" with scenarios {
  with_book(() => {
    expect run_command("x out") == refusal("\"x\": no such file or folder")
    expect run_command("none out") == refusal("there are no .pgm files to trim")
    expect run_command("in in") == refusal("\"in\": the folder isn't empty")
    expect run_command("in bad") == refusal("\"bad\": the folder isn't empty")
    expect run_command("in out --margin -1").exit_code == 2
  })
}

test "a full disk ends the run with no report" with scenarios {
  with_book(() => {
    set_disk_fault(:full)
    expect run_command("in out").exit_code == 3
    expect read_file("out/report.tsv") is none
  })
}

test "the pages and the report survive a power cut" with scenarios {
  with_book(() => {
    expect run_command("in out").exit_code == 0
    names = ["0001.pgm", "0006b.pgm", "0007.pgm", "report.tsv"]
    written = names.map(name => read_file_bytes("out/{name}"))
    power_loss()
    expect written.all(file => file is not none)
    expect names.map(name => read_file_bytes("out/{name}")) == written
  })
}

test "whatever fails during a run, a report comes with all of its pages, and no scan changes"
    with scenarios {
  with_book(() => {
    names = ["0001.pgm", "0003.pgm", "0004.pgm", "0005.pgm", "0006b.pgm", "0007.pgm", "report.tsv"]
    scans = ["s1.pgm", "s2.pgm", "s3.pgm", "s8.pgm", "s9.pgm", "s10.PGM", "s11.pgm"]
    before = scans.map(name => read_file_bytes("in/{name}"))
    expect run_command("in sound --margin 5").exit_code == 0

    run = simulate(() => run_command("in out --margin 5"))
    power_loss()
    expect scans.map(name => read_file_bytes("in/{name}")) == before
    if run.exit_code == 0 {
      expect read_file("out/report.tsv") == read_file("sound/report.tsv")
    }

    report = read_file("out/report.tsv") else return
    if report.contains("unreadable") {
      // A scan that couldn't be read has no page, and the one that faces it has another size.
      expect names.all(
        name => report.contains(name) == (read_file_bytes("out/{name}") is not none)
          or name == "report.tsv"
      )
    } else {
      expect names.all(name => read_file_bytes("out/{name}") == read_file_bytes("sound/{name}"))
    }
  })
}

test "a double page with a very long comment still stands alone" with scenarios {
  with_book(() => {
    spread = bordered_double.scan([Block(20, 20, 40, 10), Block(100, 20, 40, 10)])
    write_file("in/s2.pgm", concat(["P5#{"-".repeat(2000)}", spread[2..]]))
    expect run_command("in out --margin 5").exit_code == 0

    // So s3 is a left-hand page, and takes the height of s8.
    expect report_text().contains("0002b.pgm")
    expect report_text().contains("0003.pgm\t50x70+15+15")
  })
}

// A double page lies between single ones. The last two face each other, and so get one size.
fn with_mixed_book(scene: fn()) {
  full = bordered.scan([Block(20, 20, 40, 60)])
  short = bordered.scan([Block(20, 20, 40, 10)])
  spread = bordered_double.scan([Block(20, 20, 40, 10), Block(100, 20, 40, 10)])
  files: List<(Str, [u8])> = [
    ("in/s1.pgm", short),
    ("in/s2.pgm", spread),
    ("in/s3.pgm", short),
    ("in/s4.pgm", full),
  ]
  with_trim(files: files, scene)
}

fn last_pages_match() -> Bool {
  read_file_bytes("out/0003.pgm")?.size == read_file_bytes("out/0004.pgm")?.size
}

test "a double page that's still being saved as the run starts doesn't quietly upset the pairs"
    with scenarios {
  with_mixed_book(() => {
    spread = read_file_bytes("in/s2.pgm") else panic("it's in the book")
    write_file("in/s2.pgm", "")
    operation = each(1..=160)
    (run, rewrite) = sim.pause_at_file_operation(
      operation,
      1m,
      () => run_command("in out"),
      _ => write_file("in/s2.pgm", spread),
    )

    if operation == 160 { expect rewrite is none }  // So the pauses span the whole run.
    if run.stdout.contains("s2.pgm\twhole\tunreadable") {
      expect run.exit_code == 1 and operation > 1
    } else {
      expect run.exit_code == 0 and last_pages_match()
    }
  })
}

test "whatever fails during a run, facing pages match if it says that all went well"
    with scenarios {
  with_mixed_book(() => {
    run = simulate(() => run_command("in out"))
    if run.exit_code == 0 { expect last_pages_match() }
  })
}

test "two runs at once don't mix their pages" with scenarios {
  with_book(() => check_concurrent("bad out --margin 1", "bad out --margin 2", busy: ["busy"]))
}

// Their scans are too large to be loaded whole.
const large_single = Paper(350, 400)
const large_double = Paper(420, 400)

test "a scan that's rewritten during the run is trimmed as it was before or after, never both"
    with scenarios {
  before = large_double.scan([Block(50, 50, 100, 300), Block(270, 50, 100, 300)])
  after = large_double.scan([Block(300, 20, 60, 40)])
  with_trim(files: [("in/s.pgm", before[..])], () => {
    operation = 4 * each(1..=45)
    (run, rewrite) = sim.pause_at_file_operation(
      operation,
      1m,
      () => run_command("in out --margin 0"),
      _ => write_file("in/s.pgm", after),
    )

    if operation == 180 { expect rewrite is none }  // So the pauses span the whole run.
    expect run.exit_code == 0

    pages = ["a", "b"].map(part => read_file_bytes("out/0001{part}.pgm"))
    if report_text().contains("blank") {
      expect pages == [none, Paper(60, 40, dark).scan([])]
    } else {
      expect pages == [Paper(100, 300, dark).scan([]), Paper(100, 300, dark).scan([])]
    }
  })
}

test "a doubtful scan that's rewritten during the run is kept as it was before or after"
    with scenarios {
  before = large_single.scan([Block(50, 50, 3, 3)])
  after = large_single.scan([Block(300, 380, 3, 3)])
  with_trim(files: [("in/s.pgm", before[..])], () => {
    operation = each(1..=160)
    (run, rewrite) = sim.pause_at_file_operation(
      operation,
      1m,
      () => run_command("in out"),
      _ => write_file("in/s.pgm", after),
    )

    if operation == 160 { expect rewrite is none }  // So the pauses span the whole run.
    expect run.exit_code == 0 and run.stdout.contains("1 doubtful")
    kept = read_file_bytes("out/0001.pgm")
    expect kept == before or kept == after
  })
}

// Makes a single or a double sheet. Each page has text, nothing, or a small mark that's in doubt.
fn any_sheet(edit rng: random.Rng) -> Canvas {
  page_count = if rng.chance(0.25) { 2 } else { 1 }
  var scan = Canvas(60 * page_count, 70)
  scan.surround(scan.image().bounds().grown(-rng.below(4)))
  for page in 0..page_count {
    (left, top) = (60 * page + rng.between(13, 22), rng.between(13, 30))
    match rng.below(6) {
      0 => {}
      1 => scan.paint(Rect(left, top, 2, 2))
      else =>
        scan.write(Rect(left, top, rng.between(16, 25), rng.between(5, 25)), u8(rng.below(150)))
    }
  }

  scan
}

fn any_book(edit rng: random.Rng) -> List<Canvas?> {
  var sheets = List<Canvas?>()
  for _ in 0..rng.between(1, 7) {
    sheets.push(if rng.chance(0.1) { none } else { any_sheet(edit rng) })
  }

  sheets
}

fn write_scans(folder: Str, sheets: [Canvas?]) -> List<List<u8>> {
  files = sheets.map(scan => scan?.file() else not_a_scan())
  for at, file in files { write_file("{folder}/{scan_name(at)}", file) }
  files
}

fn expect_plain_book(
  edit rng: random.Rng,
  sheets: [Canvas?],
  decided: [Decided],
  starts_on_left: Bool,
  options: Str,
  size: PageSize? = none,
) {
  (margin, speck) = (rng.below(20), u32(rng.below(6)))
  expected =
    expected_book(sheets, decided, plain_book.Options { starts_on_left, margin, speck, size })

  files = write_scans("in", sheets)
  first_page = if starts_on_left { "left" } else { "right" }
  run = run_command(
    "in out --margin {margin} --speck {speck} --first-page {first_page} {options}".trim()
  )

  expect run.exit_code == Int(sheets.any(scan => scan is none))
  expect report_text().lines()[1..].map(line => copy line.cut_last('\t').0)
    == expected.map(page => page.line)
  for page in expected {
    expect read_file_bytes("out/{page.name}") == page.file
    expect run.stdout.contains(page.line) == not page.line.contains("cropped")
  }

  for at, file in files { expect read_file_bytes("in/{scan_name(at)}") == file }
}

test "a book gets the plain version's pages and list" (seed: u32, starts_on_left: Bool)
    with scenarios {
  with_trim(() => {
    var rng = random.new(seed)
    sheets = any_book(edit rng)
    expect_plain_book(edit rng, sheets, sheets.map(_ => Decided {}), starts_on_left, "")
  })
}

fn decide_about(edit rng: random.Rng, scan: Canvas?) -> Decided {
  if rng.chance(0.3) { return Decided {} }
  any_decided(edit rng, scan?.image().bounds() else Rect(0, 0, 60, 70))
}

// Writes the lines in any order. `for_all` is what the name * gets.
fn write_decisions(edit rng: random.Rng, path: Str, decided: [Decided], for_all: Ignored? = none) {
  var lines = lines_for("*", Decided { ignored: for_all })
  for at, own in decided { lines.append(lines_for(scan_name(at), own)) }
  rng.shuffle(edit lines)
  write_file(path, lines.join(["\n", "\r\n", "\ta remark\n\n"][rng.below(3)]))
}

test "a book with decisions gets the plain version's pages and list" (
  seed: u32,
  starts_on_left: Bool,
) with scenarios {
  with_trim(() => {
    var rng = random.new(seed)
    sheets = any_book(edit rng)
    var decided = sheets.map(scan => decide_about(edit rng, scan)), for_all: Ignored? = none
    if rng.chance(0.4) { for_all = any_ignored(edit rng, Rect(0, 0, 60, 70)) }
    write_decisions(edit rng, "decisions", decided, for_all)
    for edit own in decided { own.ignored = own.ignored else for_all }
    expect_plain_book(edit rng, sheets, decided, starts_on_left, "--decisions decisions")
  })
}

// Most sizes are near that of a page's print, so that some of it fits and some doesn't.
fn any_size(edit rng: random.Rng) -> PageSize {
  (least, most) = if rng.chance(0.6) { (14, 28) } else { (1, 90) }
  PageSize { width: rng.between(least, most), height: rng.between(least, most) }
}

test "a book with a page size gets the plain version's pages and list" (
  seed: u32,
  starts_on_left: Bool,
) with scenarios {
  with_trim(() => {
    var rng = random.new(seed)
    (sheets, size) = (any_book(edit rng), any_size(edit rng))
    decided =
      sheets.map(scan => if rng.chance(0.6) { Decided {} } else { decide_about(edit rng, scan) })
    write_decisions(edit rng, "decisions", decided)
    expect_plain_book(
      edit rng,
      sheets,
      decided,
      starts_on_left,
      "--decisions decisions --page-size {size}",
      size,
    )
  })
}

// Returns the lines of a folder's report about one sheet, and the files of its pages.
fn outcome_in(folder: Str, at: Int) -> (List<Text>, List<List<u8>?>) {
  report = read_file("{folder}/report.tsv") else panic("there's no report")
  (
    report.lines().filter(line => line.starts_with("{scan_name(at)}\t")).map(line => copy line),
    ["", "a", "b"].map(part => read_file_bytes("{folder}/000{at + 1}{part}.pgm")),
  )
}

test "ignored pixels change nothing but the copy of a doubtful sheet" (seed: u32) with scenarios {
  with_trim(() => {
    var rng = random.new(seed), sheets = any_book(edit rng)
    decided = sheets.map(scan => decide_about(edit rng, scan))
    for_all = any_ignored(edit rng, Rect(0, 0, 60, 70))
    write_decisions(edit rng, "decisions", decided, for_all)
    _ = write_scans("clean", sheets)
    for at in 0..sheets.size {
      edit scan = sheets[at] else continue
      cut = decided[at].ignored else for_all
      for k in 0..scan.pixels.size {
        (x, y) = (k % scan.width, k / scan.width)
        if not (cut.left <= x < scan.width - cut.right
            and cut.top <= y < scan.height - cut.bottom) {
          scan.pixels[k] = u8(rng.below(256))
        }
      }
    }

    noisy = write_scans("noisy", sheets)
    expect run_command("clean before --margin 20 --decisions decisions")
      == run_command("noisy after --margin 20 --decisions decisions")
    for at, file in noisy {
      var expected = outcome_in("before", at)
      if expected.0[0].contains("doubtful") { expected.1[0] = file }
      expect outcome_in("after", at) == expected
    }
  })
}

test "a decision changes only its sheet and the facing page, or later pairs if it's single or fold" (
  seed: u32,
) with scenarios {
  with_trim(() => {
    var rng = random.new(seed)
    sheets = any_book(edit rng)
    _ = write_scans("in", sheets)
    var decided = sheets.map(scan => decide_about(edit rng, scan))
    named = rng.below(sheets.size)
    decided[named] = Decided {}
    write_decisions(edit rng, "without", decided)
    decided[named] = decide_about(edit rng, sheets[named])
    write_decisions(edit rng, "with", decided)
    _ = run_command("in before --margin 5 --decisions without")
    _ = run_command("in after --margin 5 --decisions with")

    // The first page is a right-hand one, and a left-hand one follows a double sheet.
    var is_left = false
    for at in 0..named {
      bounds = sheets[at]?.image().bounds() else Rect(0, 0, 1, 1)
      is_left = not is_left or deciding.is_double(decided[at], bounds)
    }

    facing = if is_left { named + 1 } else { named - 1 }
    for at in 0..sheets.size {
      if at == named or at == facing or (at > named and decided[named].split is not none) {
        continue
      }

      expect outcome_in("after", at) == outcome_in("before", at)
    }
  })
}

test "hidden files are skipped, whatever they hold" with scenarios {
  with_trim(() => {
    for name in ["._scan1.pgm", "._scan2.pgm", ".DS_Store"] { write_file("in/{name}", "Mac OS X") }
    write_file("in/.old.PGM", single.scan([low_line]))
    scans = [single.scan([low_line]), single.scan([page_number])]
    expect trim(scans) == CommandResult {
      stdout: """
        scan2.pgm\twhole\tdoubtful\t0002.pgm\tkept whole: a page has only small marks
        .DS_Store\twhole\tskipped\t-\tits name doesn't end in .pgm
        ._scan1.pgm\twhole\tskipped\t-\tits name starts with a dot
        ._scan2.pgm\twhole\tskipped\t-\tits name starts with a dot
        .old.PGM\twhole\tskipped\t-\tits name starts with a dot
        1 cropped, 0 blank, 1 doubtful, 0 unreadable, 4 skipped

        """,
    }

    expect report_text().lines()[1]
      == "scan1.pgm\twhole\tcropped\t0001.pgm\t32x16+4+34 at 0,0 on 32x16"
  })
}

test "a folder whose only .pgm names are hidden is refused" with scenarios {
  with_book(() => {
    write_file("hidden/._scan1.pgm", "Mac OS X")
    expect run_command("hidden out --margin 6") == refusal("there are no .pgm files to trim")
  })
}

test "hidden files change no page, page name or exit code" (seed: u32) with scenarios {
  with_trim(() => {
    var rng = random.new(seed), hidden = Set<Text>()
    for folder in ["bare", "mixed"] { write_file("{folder}/notes.txt", "") }
    for at in 0..rng.below(5) {
      file = if rng.chance(0.1) { not_a_scan() } else { any_sheet(edit rng).file() }
      for folder in ["bare", "mixed"] { write_file("{folder}/s.{at}.pgm", file) }
    }

    for _ in 0..rng.between(1, 4) {
      stem = ["", ".", "._s.0", ".s.1", ".9", ".z"][rng.below(6)]
      name = "{stem}{[".pgm", ".PGM", ".Pgm", ".txt"][rng.below(4)]}"
      file = if rng.chance(0.5) { rng.bytes(rng.below(9)) } else { any_sheet(edit rng).file() }
      write_file("mixed/{name}", file)
      hidden.add(name)
    }

    (bare, mixed) = (run_command("bare sound --margin 5"), run_command("mixed out --margin 5"))
    expect (mixed.exit_code, mixed.stderr) == (bare.exit_code, bare.stderr)
    expected = read_file("sound/report.tsv") else return
    report = report_text()
    expect report.lines().filter(line => not line.starts_with(".")) == expected.lines()
    for name in hidden { expect report.contains("\n{name}\twhole\tskipped\t") }
    for line in expected.lines()[1..] {
      page = line.split('\t').get(3) else panic("a line has five fields")
      expect read_file_bytes("out/{page}") == read_file_bytes("sound/{page}")
    }
  })
}

fn heading(shade: u8) -> Block { Block(10, 10, 20, 4, shade) }

// Trims the pages in out/ again, expects the same bytes in each pair of names, and returns the
// list.
fn trim_again(names: [(Str, Str)]) -> Text {
  run = run_command("out again --margin 6")
  expect run.exit_code == 0
  for (first, second) in names {
    page = read_file_bytes("out/{first}")
    expect page is not none and read_file_bytes("again/{second}") == page
  }

  run.stdout
}

const skipped_report = "report.tsv\twhole\tskipped\t-\tits name doesn't end in .pgm"

test "a faint heading is kept with the dark print below it" with scenarios {
  with_trim(() => {
    expect trim([single.scan([heading(104), low_line])])
      == CommandResult { stdout: "1 cropped, 0 blank, 0 doubtful, 0 unreadable, 0 skipped\n" }
    expect report_text().lines()[1..]
      == ["scan1.pgm\twhole\tcropped\t0001.pgm\t32x46+4+4 at 0,0 on 32x46"]
    expect trim_again([("0001.pgm", "0001.pgm")])
      == "{skipped_report}\n1 cropped, 0 blank, 0 doubtful, 0 unreadable, 1 skipped\n"
  })
}

test "a white title on gray is kept, and so is a faint picture on a double sheet" with scenarios {
  with_trim(() => {
    picture = Block(10, 10, 20, 20, shade: 100)
    facing_line = Block(50, 40, 20, 4)
    scans = [
      Paper(40, 60, shade: 80).scan([heading(126), low_line]),
      double.scan([picture, low_line, facing_line]),
    ]
    expect trim(scans)
      == CommandResult { stdout: "3 cropped, 0 blank, 0 doubtful, 0 unreadable, 0 skipped\n" }
    expect report_text().lines()[1..] == [
      "scan1.pgm\twhole\tcropped\t0001.pgm\t32x46+4+4 at 0,0 on 32x46",
      "scan2.pgm\tleft\tcropped\t0002a.pgm\t32x46+4+4 at 0,0 on 32x46",
      "scan2.pgm\tright\tcropped\t0002b.pgm\t32x46+44+4 at 0,0 on 32x46",
    ]

    expect trim_again([
      ("0001.pgm", "0001.pgm"),
      ("0002a.pgm", "0002.pgm"),
      ("0002b.pgm", "0003.pgm"),
    ]) == "{skipped_report}\n3 cropped, 0 blank, 0 doubtful, 0 unreadable, 1 skipped\n"
  })
}

test "shading, a faint speck and what's just an eighth darker don't widen a crop" with scenarios {
  with_trim(() => {
    shading = Block(0, 0, 3, 60, shade: 100)
    speck = Block(20, 22, 2, 1, shade: 104)
    scans = [single.scan([shading, heading(105), speck, low_line]), single.scan([heading(104)])]
    only_faint = "whole\tdoubtful\t0002.pgm\tkept whole: a page has only faint marks"
    expect trim(scans) == CommandResult {
      stdout: "scan2.pgm\t{only_faint}\n1 cropped, 0 blank, 1 doubtful, 0 unreadable, 0 skipped\n",
    }

    expect report_text().lines()[1]
      == "scan1.pgm\twhole\tcropped\t0001.pgm\t32x16+4+34 at 0,0 on 32x16"
    expect trim_again([("0001.pgm", "0001.pgm"), ("0002.pgm", "0002.pgm")]) == """
      0001.pgm\twhole\tdoubtful\t0001.pgm\tkept whole: it's taken for a double page, but has no clear fold
      0002.pgm\t{only_faint}
      {skipped_report}
      0 cropped, 0 blank, 2 doubtful, 0 unreadable, 1 skipped

      """
  })
}

const faint_picture = Block(10, 10, 20, 30, shade: 100)

fn has_made_output() -> Bool {
  var is_there = false
  main_host().edit_disk(disk => { is_there = disk.folders.has("out") })
  is_there
}

test "a sheet is kept whole if that was decided" with scenarios {
  with_trim(() => {
    scans = [single.scan([]), double.scan([paragraph])]
    expect trim(scans, decisions: "scan2.pgm\twhole\tkeep\nscan1.pgm\twhole\tkeep\n")
      == CommandResult {
        stdout: """
          scan1.pgm\twhole\tdoubtful\t0001.pgm\tkept whole: as decided
          scan2.pgm\twhole\tdoubtful\t0002.pgm\tkept whole: as decided
          0 cropped, 0 blank, 2 doubtful, 0 unreadable, 0 skipped

          """,
      }

    expect has_made_output()
    for at, scan in scans { expect read_file_bytes("out/000{at + 1}.pgm") == scan }
  })
}

test "a bad line is given by its number, and nothing is created" with scenarios {
  (lines, message) = each(
    (
      "scan2.pgm\twhole\tblank\n\nscan02.pgm\twhole\tkeep\n",
      "line 3: it names no sheet of the book",
    ),
    (
      "scan1.pgm\tright\tblank\nscan1.pgm\twhole\tkeep\nscan1.pgm\twhole\tdoubtful\n",
      "line 2: it repeats what was decided earlier",
    ),
    ("*\twhole\tblank\n", "line 1: only ignore may name *"),
    ("\n.old.pgm\twhole\tkeep", "line 2: it names no sheet of the book"),
    ("notes.txt\twhole\tkeep", "line 1: it names no sheet of the book"),
  )

  with_trim(() => {
    for name in [".old.pgm", "notes.txt"] { write_file("in/{name}", single.scan([])) }
    scans = [double.scan([paragraph]), single.scan([smudge])]
    expect trim(scans, decisions: lines) == refusal("decisions.tsv: {message}")
    expect not has_made_output()
  })
}

test "a file of decisions that can't be read is refused, and nothing is created" with scenarios {
  with_book(() => {
    expect run_command("in out --decisions x") == refusal("\"x\": no such file or folder")
    expect run_command("in out --decisions bad").exit_code == 2
    expect not has_made_output()
  })
}

fn crop_notes() -> List<Text> {
  report_text().lines().filter_map(line => line.cut_text("\tcropped\t").1.map(note => copy note))
}

test "pages that are decided blank are dropped and listed, unless they're unreadable"
    with scenarios {
  with_trim(() => {
    scans = [
      single.scan([smudge]),
      single.scan([]),
      single.scan([smudge]),
      double.scan([faint_picture]),
      not_a_scan(),
      single.scan([paragraph]),
    ]

    lines = """
      scan2.pgm\twhole\tkeep\r
      \r
      scan1.pgm\twhole\tblank\t0001.pgm\tonly a smudge\r
      scan4.pgm\twhole\tblank\r
      scan5.pgm\twhole\tblank\r

      """
    expect trim(scans, decisions: lines) == CommandResult {
      exit_code: 1,
      stdout: """
        scan1.pgm\twhole\tblank\t-\tdropped: as decided
        scan2.pgm\twhole\tdoubtful\t0002.pgm\tkept whole: as decided
        scan3.pgm\twhole\tdoubtful\t0003.pgm\tkept whole: a page has only small marks
        scan4.pgm\tleft\tblank\t-\tdropped: as decided
        scan4.pgm\tright\tblank\t-\tdropped: as decided
        scan5.pgm\twhole\tunreadable\t-\tit isn't a binary PGM (P5) file
        1 cropped, 3 blank, 2 doubtful, 1 unreadable, 0 skipped

        """,
    }

    expect crop_notes() == ["0006.pgm\t32x42+4+4 at 0,0 on 32x42"]
    expect read_file_bytes("out/0001.pgm") is none
  })
}

test "halves are settled one at a time, and single and fold say what the pages are" with scenarios {
  with_trim(() => {
    scans = [
      double.scan([faint_picture, right_paragraph]),
      double.scan([paragraph, Block(58, 40, 4, 4)]),
      Paper(120, 60).scan([Block(8, 10, 20, 30), Block(44, 10, 66, 30)]),
      double.scan([Block(10, 10, 60, 20)]),
      single.scan([paragraph]),
    ]

    lines = """
      scan1.pgm\tleft\tblank
      scan2.pgm\tleft\tblank
      scan3.pgm\twhole\tfold 36
      scan4.pgm\twhole\tsingle

      """
    expect trim(scans, decisions: lines) == CommandResult {
      stdout: """
        scan1.pgm\tleft\tblank\t-\tdropped: as decided
        scan2.pgm\twhole\tdoubtful\t0002.pgm\tkept whole: a page has only small marks
        5 cropped, 1 blank, 1 doubtful, 0 unreadable, 0 skipped

        """,
    }

    expect crop_notes() == [
      "0001b.pgm\t32x42+44+4 at 0,0 on 32x42",
      "0003a.pgm\t34x42+2+4 at 0,0 on 78x42",
      "0003b.pgm\t78x42+38+4 at 0,0 on 78x42",
      "0004.pgm\t72x42+4+4 at 0,0 on 72x42",
      "0005.pgm\t36x42+0+4 at 36,0 on 72x42",
    ]
  })
}

test "pairing follows a fold over --sheets, even if it doesn't fit or the scan is unreadable"
    with scenarios {
  middle = each(double.scan([]), single.scan([]), not_a_scan())
  with_trim(() => {
    (short, full) = (single.scan([low_line]), single.scan([paragraph]))
    _ = trim(
      [short, middle, short, full],
      "--sheets single",
      decisions: "scan2.pgm\twhole\tfold 40",
    )
    expect crop_notes().map(note => copy note.last_bytes(5)) == ["32x16", "32x42", "32x42"]
  })
}

const leaf = Paper(60, 80)

fn punch_holes(left: Int) -> List<Block> { [12, 38, 64].map(top => Block(left, top, 4, 4)) }

test "ignored punch holes don't widen a crop or put a back in doubt" with scenarios {
  with_trim(() => {
    scans = [
      leaf.scan(punch_holes(6) + [Block(20, 20, 20, 30)]),
      leaf.scan(punch_holes(50)),
      leaf.scan(punch_holes(6)),
      leaf.scan(punch_holes(50) + [Block(28, 60, 4, 4)]),
    ]
    lines = "scan3.pgm\twhole\tignore 0,0,16,0\n*\twhole\tignore 16,0,12,0\n"
    expect trim(scans, decisions: lines) == CommandResult {
      stdout: """
        scan2.pgm\twhole\tblank\t-\tdropped
        scan3.pgm\twhole\tdoubtful\t0003.pgm\tkept whole: a page has only small marks
        scan4.pgm\twhole\tdoubtful\t0004.pgm\tkept whole: a page has only small marks
        1 cropped, 1 blank, 2 doubtful, 0 unreadable, 0 skipped

        """,
    }

    expect crop_notes() == ["0001.pgm\t30x42+16+14 at 2,0 on 32x42"]
    expect read_file_bytes("out/0004.pgm") == scans[3]
  })
}

test "decided print gets its margins, and faces other pages as usual" with scenarios {
  with_trim(() => {
    scans = [
      Paper(40, 60, shade: 50).scan([Block(10, 10, 20, 8, shade: 120)]),
      single.scan([smudge]),
      single.scan([paragraph]),
    ]
    lines = """
      scan1.pgm\twhole\tprint 20x8+10+10
      scan1.pgm\twhole\tignore 7,0,0,0
      scan2.pgm\twhole\tprint 4x4+18+40

      """
    expect trim(scans, decisions: lines)
      == CommandResult { stdout: "3 cropped, 0 blank, 0 doubtful, 0 unreadable, 0 skipped\n" }
    expect crop_notes() == [
      "0001.pgm\t29x20+7+4 at 3,0 on 32x20",
      "0002.pgm\t32x42+4+8 at 0,0 on 32x42",
      "0003.pgm\t32x42+4+4 at 0,0 on 32x42",
    ]
  })
}

test "a sheet that a decision doesn't fit is kept whole" with scenarios {
  with_trim(() => {
    page = single.scan([paragraph])
    spread = double.scan([paragraph, right_paragraph])
    lines = """
      scan1.pgm\tleft\tblank
      scan2.pgm\twhole\tprint 20x30+10+10
      scan3.pgm\twhole\tignore 20,0,20,0
      scan3.pgm\twhole\tblank
      scan4.pgm\twhole\tfold 40
      scan5.pgm\tleft\tprint 31x30+10+10
      scan6.pgm\twhole\tprint 40x60+0+1
      scan7.pgm\twhole\tprint 40x60+0+0

      """
    misfits = [1, 2, 3, 4, 5, 6].map(n => {
      "scan{n}.pgm\twhole\tdoubtful\t000{n}.pgm\tkept whole: a decision doesn't fit it\n"
    })

    expect trim([page, spread, page, page, spread, page, page], decisions: lines) == CommandResult {
      stdout: "{misfits.join("")}1 cropped, 0 blank, 6 doubtful, 0 unreadable, 0 skipped\n",
    }

    expect crop_notes() == ["0007.pgm\t40x60+0+0 at 6,6 on 52x72"]
  })
}

test "a title, facing pages and a lone page all get the size" with scenarios {
  with_trim(() => {
    (title, short) = (single.scan([Block(12, 26, 16, 6)]), single.scan([short_paragraph]))
    full = single.scan([paragraph])
    expect trim([title, full, short, single.scan([]), full], "--page-size 36x48") == CommandResult {
      stdout: """
        scan4.pgm\twhole\tblank\t-\tdropped
        4 cropped, 1 blank, 0 doubtful, 0 unreadable, 0 skipped

        """,
    }

    expect crop_notes() == [
      "0001.pgm\t36x48+2+5 at 0,0 on 36x48",
      "0002.pgm\t36x48+2+1 at 0,0 on 36x48",
      "0003.pgm\t36x48+2+1 at 0,0 on 36x48",
      "0005.pgm\t36x48+2+1 at 0,0 on 36x48",
    ]
  })
}

test "the left one of two facing pages loses its odd pixel at the left" with scenarios {
  with_trim(() => {
    expect trim(List.filled(3, single.scan([paragraph])), "--page-size 27x45")
      == CommandResult { stdout: "3 cropped, 0 blank, 0 doubtful, 0 unreadable, 0 skipped\n" }
    expect crop_notes() == [
      "0001.pgm\t27x45+6+3 at 0,0 on 27x45",
      "0002.pgm\t27x45+7+3 at 0,0 on 27x45",
      "0003.pgm\t27x45+6+3 at 0,0 on 27x45",
    ]
  })
}

test "halves get the size, and one that faces a blank isn't mirrored" with scenarios {
  with_trim(() => {
    scans = [double.scan([paragraph, right_paragraph]), double.scan([paragraph])]
    expect trim(scans, "--page-size 35x39") == CommandResult {
      stdout: """
        scan2.pgm\tright\tblank\t-\tdropped
        3 cropped, 1 blank, 0 doubtful, 0 unreadable, 0 skipped

        """,
    }

    expect crop_notes() == [
      "0001a.pgm\t35x39+2+5 at 0,0 on 35x39",
      "0001b.pgm\t35x39+43+5 at 0,0 on 35x39",
      "0002a.pgm\t35x39+3+5 at 0,0 on 35x39",
    ]
  })
}

test "what a page gains beyond its frame is paper, and not shadow" with scenarios {
  with_trim(() => {
    scan = Paper(50, 70).scan([Block(0, 0, 4, 70), Block(20, 20, 20, 30)])
    expect trim([scan], "--page-size 60x80")
      == CommandResult { stdout: "1 cropped, 0 blank, 0 doubtful, 0 unreadable, 0 skipped\n" }
    expect crop_notes() == ["0001.pgm\t42x70+8+0 at 8,5 on 60x80"]
    expect read_file_bytes("out/0001.pgm") == Paper(60, 80).scan([Block(20, 25, 20, 30)])
  })
}

test "a page with decided print gets the size" with scenarios {
  with_trim(() => {
    full = single.scan([paragraph])
    scans = [single.scan([Block(18, 48, 3, 4)]), full, full, not_a_scan()]
    lines = "scan1.pgm\twhole\tprint 4x4+18+48\nscan2.pgm\twhole\tblank\n"
    expect trim(scans, "--page-size 30x40", decisions: lines) == CommandResult {
      exit_code: 1,
      stdout: """
        scan2.pgm\twhole\tblank\t-\tdropped: as decided
        scan4.pgm\twhole\tunreadable\t-\tit isn't a binary PGM (P5) file
        2 cropped, 1 blank, 0 doubtful, 1 unreadable, 0 skipped

        """,
    }

    expect crop_notes()
      == ["0001.pgm\t30x30+5+30 at 0,0 on 30x40", "0003.pgm\t30x40+5+5 at 0,0 on 30x40"]
  })
}

test "print that's larger than the size is kept whole and listed, and the rest get the size"
    with scenarios {
  with_trim(() => {
    (full, short) = (single.scan([paragraph]), single.scan([short_paragraph]))
    scans = [short, full, short, double.scan([paragraph])]
    note = "kept whole: a page's print is larger than the page size"
    expect trim(scans, "--page-size 30x28") == CommandResult {
      stdout: """
        scan2.pgm\twhole\tdoubtful\t0002.pgm\t{note}
        scan4.pgm\twhole\tdoubtful\t0004.pgm\t{note}
        2 cropped, 0 blank, 2 doubtful, 0 unreadable, 0 skipped

        """,
    }

    expect crop_notes()
      == ["0001.pgm\t30x28+5+0 at 0,0 on 30x28", "0003.pgm\t30x28+5+0 at 0,0 on 30x28"]
    expect read_file_bytes("out/0002.pgm") == scans[1]
    expect read_file_bytes("out/0004.pgm") == scans[3]
  })
}

test "a bad size is refused by the option's name, and nothing is created" with scenarios {
  size = each("0x48", "36x65536", "36", "36X48", "-36x48", "--margin")
  with_trim(() => {
    run = trim([single.scan([paragraph])], "--page-size {size}")
    expect run.exit_code == 2 and run.stdout == "" and run.stderr.contains("--page-size")
    expect not has_made_output()
  })
}

fn banner(shade: u8) -> Block { Block(0, 0, 60, 17, shade) }

const body = Block(12, 36, 36, 40)

fn chapter_title(below: [Block]) -> List<u8> {
  letters = List.filled_by(6, k => Block(12 + 7 * k, 7, 4, 6))
  Paper(60, 90).scan([banner(80)] + letters + below)
}

test "black letters on a gray banner, and a photo at the edge, aren't taken for shadow"
    with scenarios {
  with_trim(() => {
    photo: List<Block> = [
      banner(76),
      Block(4, 0, 14, 5, shade: 48),
      Block(28, 6, 26, 6, shade: 40),
      Block(8, 9, 18, 4, shade: 52),
    ]
    scans = [chapter_title([]), chapter_title([body]), Paper(60, 90).scan(photo)]
    note = "the shadow at an edge can't be told from print"
    expect trim(scans) == CommandResult {
      stdout: """
        scan1.pgm\twhole\tdoubtful\t0001.pgm\tkept whole: {note}
        scan2.pgm\twhole\tdoubtful\t0002.pgm\tkept whole: {note}
        scan3.pgm\twhole\tdoubtful\t0003.pgm\tkept whole: {note}
        0 cropped, 0 blank, 3 doubtful, 0 unreadable, 0 skipped

        """,
    }

    for at, scan in scans { expect read_file_bytes("out/000{at + 1}.pgm") == scan }
  })
}

test "a deep shadow that's black, gray or fading is still cropped off" with scenarios {
  with_trim(() => {
    fading = List.filled_by(12, x => Block(x, 0, 1, 90, shade: u8(35 + 7 * x)))
    scans = [
      Paper(60, 90).scan([banner(dark), body]),
      Paper(60, 90).scan([banner(80)]),
      Paper(60, 90).scan(fading + [Block(22, 36, 28, 40)]),
    ]

    expect trim(scans) == CommandResult {
      stdout: """
        scan2.pgm\twhole\tblank\t-\tdropped
        2 cropped, 1 blank, 0 doubtful, 0 unreadable, 0 skipped

        """,
    }

    expect crop_notes()
      == ["0001.pgm\t48x52+6+30 at 0,0 on 48x52", "0003.pgm\t40x52+16+30 at 0,0 on 40x52"]
  })
}

// A table of contents, whose page numbers are further from their titles than from the facing page.
fn contents_spread() -> List<u8> {
  var blocks: List<Block> = [Block(105, 10, 85, 39)]
  for y in 10..49 by 6 { blocks.extend([Block(10, y, 50, 3), Block(92, y, 3, 3)]) }
  Paper(200, 60).scan(blocks)
}

test "a spread isn't split beside its page numbers, but may still be split off center"
    with scenarios {
  with_trim(() => {
    scans = [
      contents_spread(),
      Paper(200, 60).scan([Block(24, 10, 80, 39), Block(116, 10, 76, 39)]),
    ]
    expect trim(scans) == CommandResult {
      stdout: """
        scan1.pgm\twhole\tdoubtful\t0001.pgm\tkept whole: it's taken for a double page, but has no clear fold
        2 cropped, 0 blank, 1 doubtful, 0 unreadable, 0 skipped

        """,
    }

    expect read_file_bytes("out/0001.pgm") == scans[0]
    expect crop_notes()
      == ["0002a.pgm\t92x51+18+4 at 0,0 on 92x51", "0002b.pgm\t88x51+110+4 at 4,0 on 92x51"]
  })
}

fn tinted_form(box_count: Int) -> List<u8> {
  boxes = List.filled_by(box_count, k => Block(12, 24 + 14 * k, 36, 8, shade: 126))
  Paper(60, 90, shade: 100).scan(boxes + [Block(12, 10, 36, 6)])
}

test "a tinted form isn't cropped to its heading when its boxes pass for the paper" with scenarios {
  with_trim(() => {
    scans = [tinted_form(4), tinted_form(1)]
    expect trim(scans) == CommandResult {
      stdout: """
        scan1.pgm\twhole\tdoubtful\t0001.pgm\tkept whole: the paper's shade is unclear
        1 cropped, 0 blank, 1 doubtful, 0 unreadable, 0 skipped

        """,
    }

    expect read_file_bytes("out/0001.pgm") == scans[0]
    expect crop_notes() == ["0002.pgm\t48x34+6+4 at 0,0 on 48x34"]
  })
}

// Has a heading, and then lines of dots that are each as large as a speck can be.
fn dotted_page(dot_count: Int) -> List<u8> {
  dots = List.filled_by(dot_count, k => Block(10 + k % 14 * 6, 30 + k / 14 * 8, 2, 1))
  Paper(100, 120).scan(dots + [Block(10, 10, 30, 6)])
}

test "dotted lines under a heading aren't cropped off, though 100 specks are" with scenarios {
  with_trim(() => {
    scans = [dotted_page(101), dotted_page(100)]
    expect trim(scans) == CommandResult {
      stdout: """
        scan1.pgm\twhole\tdoubtful\t0001.pgm\tkept whole: a page has too many specks outside its print
        1 cropped, 0 blank, 1 doubtful, 0 unreadable, 0 skipped

        """,
    }

    expect read_file_bytes("out/0001.pgm") == scans[0]
    expect crop_notes() == ["0002.pgm\t42x18+4+4 at 0,0 on 42x18"]
  })
}

const tall = Paper(90, 120)
const dog_ear: List<Block> = List.filled_by(14, y => Block(0, y, 14 - y, 1))
const running_head = Block(36, 8, 30, 4, shade: 98)
const tall_body = Block(24, 30, 50, 70)

test "a gray running head that's level with a dog-ear isn't cropped off" with scenarios {
  with_trim(() => {
    scans = [
      tall.scan(dog_ear + [running_head, tall_body]),
      tall.scan(dog_ear + [tall_body]),
      tall.scan(dog_ear),
      tall.scan([running_head, tall_body]),
    ]

    expect trim(scans) == CommandResult {
      stdout: """
        scan1.pgm\twhole\tdoubtful\t0001.pgm\tkept whole: there's print in or beside the border or the fold
        scan3.pgm\twhole\tblank\t-\tdropped
        2 cropped, 1 blank, 1 doubtful, 0 unreadable, 0 skipped

        """,
    }

    expect read_file_bytes("out/0001.pgm") == scans[0]
    expect crop_notes()
      == ["0002.pgm\t62x82+18+24 at 0,0 on 62x82", "0004.pgm\t62x104+18+2 at 0,0 on 62x104"]
  })
}

test "fold, blank and print settle the doubts about print that would leave its page"
    with scenarios {
  with_trim(() => {
    scans = [
      contents_spread(),
      chapter_title([]),
      tinted_form(4),
      dotted_page(101),
      tall.scan(dog_ear + [running_head, tall_body]),
    ]

    lines = """
      scan1.pgm\twhole\tfold 100
      scan2.pgm\twhole\tblank
      scan3.pgm\twhole\tprint 36x64+12+10
      scan4.pgm\twhole\tblank
      scan5.pgm\twhole\tprint 50x92+24+8

      """
    expect trim(scans, decisions: lines) == CommandResult {
      stdout: """
        scan2.pgm\twhole\tblank\t-\tdropped: as decided
        scan4.pgm\twhole\tblank\t-\tdropped: as decided
        4 cropped, 2 blank, 0 doubtful, 0 unreadable, 0 skipped

        """,
    }

    expect crop_notes() == [
      "0001a.pgm\t96x51+4+4 at 0,0 on 97x51",
      "0001b.pgm\t96x51+100+4 at 1,0 on 97x51",
      "0003.pgm\t48x76+6+4 at 0,0 on 48x76",
      "0005.pgm\t62x104+18+2 at 0,0 on 62x104",
    ]
  })
}

test "sheets are numbered and paired in the order of their names, in either case" with scenarios {
  with_trim(() => {
    write_file("in/scan10.PGM", single.scan([page_number]))
    write_file("in/scan9.pgm", single.scan([short_paragraph]))
    for name in ["scan8.pgm", "scan100.pgm"] { write_file("in/{name}", single.scan([paragraph])) }
    for name in ["scan.pgm", "scan 11.pgm"] { write_file("in/{name}", single.scan([])) }
    expect run_command("--margin 6 --first-page left in out") == CommandResult {
      stdout: """
        scan 11.pgm\twhole\tblank\t-\tdropped
        scan.pgm\twhole\tblank\t-\tdropped
        scan10.PGM\twhole\tdoubtful\t0005.pgm\tkept whole: a page has only small marks
        3 cropped, 2 blank, 1 doubtful, 0 unreadable, 0 skipped

        """,
    }

    expect crop_notes() == [3, 4, 6].map(n => "000{n}.pgm\t32x42+4+4 at 0,0 on 32x42")
    expect read_file_bytes("out/0005.pgm") == read_file_bytes("in/scan10.PGM")
  })
}

test "--sheets double splits a tall sheet at its binding, or doubts it" with scenarios {
  with_trim(() => {
    scans = [
      Paper(100, 120).scan([Block(48, 0, 4, 120), Block(64, 20, 24, 60)]),
      Paper(100, 120).scan([Block(10, 20, 80, 30)]),
    ]

    expect trim(scans, "--sheets double") == CommandResult {
      stdout: """
        scan1.pgm\tleft\tblank\t-\tdropped
        scan2.pgm\twhole\tdoubtful\t0002.pgm\tkept whole: it's taken for a double page, but has no clear fold
        1 cropped, 1 blank, 1 doubtful, 0 unreadable, 0 skipped

        """,
    }

    expect crop_notes() == ["0001b.pgm\t36x72+58+14 at 0,0 on 36x72"]
    expect read_file_bytes("out/0002.pgm") == scans[1]
  })
}

test "--sheets single keeps a wide page in one piece, and --speck is exact" with scenarios {
  with_trim(() => {
    scans = [
      double.scan([paragraph, right_paragraph]),
      single.scan([page_number]),
      single.scan([page_number, Block(21, 40, 1, 1)]),
    ]

    expect trim(scans, "--sheets single --speck 12") == CommandResult {
      stdout: """
        scan2.pgm\twhole\tblank\t-\tdropped
        scan3.pgm\twhole\tdoubtful\t0003.pgm\tkept whole: a page has only small marks
        1 cropped, 1 blank, 1 doubtful, 0 unreadable, 0 skipped

        """,
    }

    expect crop_notes() == ["0001.pgm\t72x42+4+4 at 0,0 on 72x42"]
    expect read_file_bytes("out/0003.pgm") == scans[2]
  })
}

test "an empty page is blank down to half of white, and up to 100 specks" with scenarios {
  with_trim(() => {
    dots = List.filled_by(101, k => Block(10 + k % 14 * 6, 14 + k / 14 * 8, 2, 1))
    scans = [
      Paper(40, 60, shade: 63).scan([]),
      Paper(40, 60, shade: 64).scan([]),
      Paper(100, 120).scan(dots),
      Paper(100, 120).scan(dots[..100]),
    ]

    expect trim(scans) == CommandResult {
      stdout: """
        scan1.pgm\twhole\tdoubtful\t0001.pgm\tkept whole: the paper is too dark
        scan2.pgm\twhole\tblank\t-\tdropped
        scan3.pgm\twhole\tdoubtful\t0003.pgm\tkept whole: a page has too many specks to be called blank
        scan4.pgm\twhole\tblank\t-\tdropped
        0 cropped, 2 blank, 2 doubtful, 0 unreadable, 0 skipped

        """,
    }

    expect read_file_bytes("out/0001.pgm") == scans[0]
    expect read_file_bytes("out/0003.pgm") == scans[2]
  })
}

test "each kind of damage has its note, and a second run leaves the first one's pages"
    with scenarios {
  with_trim(() => {
    sound = single.scan([paragraph])
    scans = [
      copy sound[..sound.size - 1],
      concat([sound, "x"]),
      concat(["P5\n1 1\n65535\nxx"]),
      concat(["P5\n0 1\n127\n"]),
      concat(["P5 # sheet 5", sound[2..]]),
    ]

    expect trim(scans) == CommandResult {
      exit_code: 1,
      stdout: """
        scan1.pgm\twhole\tunreadable\t-\tit's cut short
        scan2.pgm\twhole\tunreadable\t-\tthere are more bytes after its pixels
        scan3.pgm\twhole\tunreadable\t-\tit has more than 8 bits to a pixel
        scan4.pgm\twhole\tunreadable\t-\tits header is damaged
        1 cropped, 0 blank, 0 doubtful, 4 unreadable, 0 skipped

        """,
    }

    expect crop_notes() == ["0005.pgm\t32x42+4+4 at 0,0 on 32x42"]
    written = (report_text(), read_file_bytes("out/0005.pgm"))
    expect run_command("--margin 6 in out") == refusal("\"out\": the folder isn't empty")
    expect (report_text(), read_file_bytes("out/0005.pgm")) == written
  })
}

test "print that just fills the size is cropped, and a pixel more is kept whole" with scenarios {
  with_trim(() => {
    scans = [
      single.scan([Block(10, 10, 20, 29)]),
      single.scan([paragraph]),
      single.scan([short_paragraph]),
      double.scan([short_paragraph, Block(50, 10, 21, 8)]),
    ]

    note = "kept whole: a page's print is larger than the page size"
    expect trim(scans, "--page-size 20x29") == CommandResult {
      stdout: """
        scan2.pgm\twhole\tdoubtful\t0002.pgm\t{note}
        scan4.pgm\twhole\tdoubtful\t0004.pgm\t{note}
        2 cropped, 0 blank, 2 doubtful, 0 unreadable, 0 skipped

        """,
    }

    expect crop_notes() == [1, 3].map(n => "000{n}.pgm\t20x29+10+10 at 0,0 on 20x29")
    expect read_file_bytes("out/0002.pgm") == scans[1]
    expect read_file_bytes("out/0004.pgm") == scans[3]
  })
}

test "an unclear fold is settled only by fold, or by dropping both halves" with scenarios {
  with_trim(() => {
    scans = List.filled(4, contents_spread())
    lines = """
      scan1.pgm\tleft\tprint 85x39+10+10
      scan1.pgm\tright\tprint 85x39+105+10
      scan2.pgm\tleft\tprint 85x39+10+10
      scan2.pgm\tright\tblank
      scan3.pgm\tleft\tblank
      scan3.pgm\tright\tblank
      scan4.pgm\tleft\tprint 85x39+10+10
      scan4.pgm\tright\tprint 85x39+105+10
      scan4.pgm\twhole\tfold 100

      """
    note = "kept whole: it's taken for a double page, but has no clear fold"
    expect trim(scans, decisions: lines) == CommandResult {
      stdout: """
        scan1.pgm\twhole\tdoubtful\t0001.pgm\t{note}
        scan2.pgm\twhole\tdoubtful\t0002.pgm\t{note}
        scan3.pgm\tleft\tblank\t-\tdropped: as decided
        scan3.pgm\tright\tblank\t-\tdropped: as decided
        2 cropped, 2 blank, 2 doubtful, 0 unreadable, 0 skipped

        """,
    }

    expect crop_notes()
      == ["0004a.pgm\t96x51+4+4 at 0,0 on 97x51", "0004b.pgm\t96x51+100+4 at 1,0 on 97x51"]
    expect read_file_bytes("out/0001.pgm") == scans[0]
    expect read_file_bytes("out/0002.pgm") == scans[1]
  })
}
