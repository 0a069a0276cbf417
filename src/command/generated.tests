// Runs on made-up books.
import random
import server/scenarios { read_file, read_file_bytes, run_command, write_file }
import /src/canvas { Canvas }
import /src/deciding { any_decided, any_ignored, lines_for }
import /src/decisions { Decided, Ignored }
import /src/geometry { Rect }
import /src/layout { PageSize }
import /src/main { report_text, with_trim }
import ./blocks { not_a_scan }
import ./plain_book { Options, expected_book, scan_name }

// Makes a single or a double sheet. Each page has text, nothing, or a small mark that's in doubt.
fn any_sheet(edit rng: random.Rng) -> Canvas {
  page_count = if rng.chance(0.25) { 2 } else { 1 }
  var scan = Canvas(60 * page_count, 70)
  scan.surround(scan.image().bounds().grown(-rng.below(4)))
  for page in 0..page_count {
    (left, top) = (60 * page + rng.between(13, 22), rng.between(13, 30))
    match rng.below(6) {
      0 => {}
      1 => scan.paint(Rect(left, top, 2, 2))
      else =>
        scan.write(Rect(left, top, rng.between(16, 25), rng.between(5, 25)), u8(rng.below(150)))
    }
  }

  scan
}

fn any_book(edit rng: random.Rng) -> List<Canvas?> {
  var sheets = List<Canvas?>()
  for _ in 0..rng.between(1, 7) {
    sheets.push(if rng.chance(0.1) { none } else { any_sheet(edit rng) })
  }

  sheets
}

// Most sizes are near that of a page's print, so that some of it fits and some doesn't.
fn any_size(edit rng: random.Rng) -> PageSize {
  (least, most) = if rng.chance(0.6) { (14, 28) } else { (1, 90) }
  PageSize { width: rng.between(least, most), height: rng.between(least, most) }
}

fn decide_about(edit rng: random.Rng, scan: Canvas?) -> Decided {
  if rng.chance(0.3) { return Decided {} }
  any_decided(edit rng, scan?.image().bounds() else Rect(0, 0, 60, 70))
}

fn write_scans(folder: Str, sheets: [Canvas?]) -> List<List<u8>> {
  files = sheets.map(scan => scan?.file() else not_a_scan())
  for at, file in files { write_file("{folder}/{scan_name(at)}", file) }
  files
}

// Writes the lines in any order. `for_all` is what the name * gets.
fn write_decisions(edit rng: random.Rng, path: Str, decided: [Decided], for_all: Ignored? = none) {
  var lines = lines_for("*", Decided { ignored: for_all })
  for at, own in decided { lines.append(lines_for(scan_name(at), own)) }
  rng.shuffle(edit lines)
  write_file(path, lines.join(["\n", "\r\n", "\ta remark\n\n"][rng.below(3)]))
}

fn expect_plain_book(
  edit rng: random.Rng,
  sheets: [Canvas?],
  decided: [Decided],
  starts_on_left: Bool,
  options: Str,
  size: PageSize? = none,
) {
  (margin, speck) = (rng.below(20), u32(rng.below(6)))
  expected = expected_book(sheets, decided, Options { starts_on_left, margin, speck, size })

  files = write_scans("in", sheets)
  first_page = if starts_on_left { "left" } else { "right" }
  run = run_command(
    "in out --margin {margin} --speck {speck} --first-page {first_page} {options}".trim()
  )

  expect run.exit_code == Int(sheets.any(scan => scan is none))
  expect report_text().lines()[1..].map(line => copy line.cut_last('\t').0)
    == expected.map(page => page.line)
  for page in expected {
    expect read_file_bytes("out/{page.name}") == page.file
    expect run.stdout.contains(page.line) == not page.line.contains("cropped")
  }

  for at, file in files { expect read_file_bytes("in/{scan_name(at)}") == file }
}

test "a book gets the plain version's pages and list" (seed: u32, starts_on_left: Bool)
    with scenarios {
  with_trim(() => {
    var rng = random.new(seed)
    sheets = any_book(edit rng)
    expect_plain_book(edit rng, sheets, sheets.map(_ => Decided {}), starts_on_left, "")
  })
}

test "a book with decisions gets the plain version's pages and list" (
  seed: u32,
  starts_on_left: Bool,
) with scenarios {
  with_trim(() => {
    var rng = random.new(seed)
    sheets = any_book(edit rng)
    var decided = sheets.map(scan => decide_about(edit rng, scan)), for_all: Ignored? = none
    if rng.chance(0.4) { for_all = any_ignored(edit rng, Rect(0, 0, 60, 70)) }
    write_decisions(edit rng, "decisions", decided, for_all)
    for edit own in decided { own.ignored = own.ignored else for_all }
    expect_plain_book(edit rng, sheets, decided, starts_on_left, "--decisions decisions")
  })
}

test "a book with a page size gets the plain version's pages and list" (
  seed: u32,
  starts_on_left: Bool,
) with scenarios {
  with_trim(() => {
    var rng = random.new(seed)
    (sheets, size) = (any_book(edit rng), any_size(edit rng))
    decided =
      sheets.map(scan => if rng.chance(0.6) { Decided {} } else { decide_about(edit rng, scan) })
    write_decisions(edit rng, "decisions", decided)
    expect_plain_book(
      edit rng,
      sheets,
      decided,
      starts_on_left,
      "--decisions decisions --page-size {size}",
      size,
    )
  })
}

// Returns the lines of a folder's report about one sheet, and the files of its pages.
fn outcome_in(folder: Str, at: Int) -> (List<Text>, List<List<u8>?>) {
  report = read_file("{folder}/report.tsv") else panic("there's no report")
  (
    report.lines().filter(line => line.starts_with("{scan_name(at)}\t")).map(line => copy line),
    ["", "a", "b"].map(part => read_file_bytes("{folder}/000{at + 1}{part}.pgm")),
  )
}

test "ignored pixels change nothing but the copy of a doubtful sheet" (seed: u32) with scenarios {
  with_trim(() => {
    var rng = random.new(seed), sheets = any_book(edit rng)
    decided = sheets.map(scan => decide_about(edit rng, scan))
    for_all = any_ignored(edit rng, Rect(0, 0, 60, 70))
    write_decisions(edit rng, "decisions", decided, for_all)
    _ = write_scans("clean", sheets)
    for at in 0..sheets.size {
      edit scan = sheets[at] else continue
      cut = decided[at].ignored else for_all
      for k in 0..scan.pixels.size {
        (x, y) = (k % scan.width, k / scan.width)
        if not (cut.left <= x < scan.width - cut.right
            and cut.top <= y < scan.height - cut.bottom) {
          scan.pixels[k] = u8(rng.below(256))
        }
      }
    }

    noisy = write_scans("noisy", sheets)
    expect run_command("clean before --margin 20 --decisions decisions")
      == run_command("noisy after --margin 20 --decisions decisions")
    for at, file in noisy {
      var expected = outcome_in("before", at)
      if expected.0[0].contains("doubtful") { expected.1[0] = file }
      expect outcome_in("after", at) == expected
    }
  })
}

test "a decision changes only its sheet and the facing page, or later pairs if it's single or fold" (
  seed: u32,
) with scenarios {
  with_trim(() => {
    var rng = random.new(seed)
    sheets = any_book(edit rng)
    _ = write_scans("in", sheets)
    var decided = sheets.map(scan => decide_about(edit rng, scan))
    named = rng.below(sheets.size)
    decided[named] = Decided {}
    write_decisions(edit rng, "without", decided)
    decided[named] = decide_about(edit rng, sheets[named])
    write_decisions(edit rng, "with", decided)
    _ = run_command("in before --margin 5 --decisions without")
    _ = run_command("in after --margin 5 --decisions with")

    // The first page is a right-hand one, and a left-hand one follows a double sheet.
    var is_left = false
    for at in 0..named {
      bounds = sheets[at]?.image().bounds() else Rect(0, 0, 1, 1)
      is_left = not is_left or deciding.is_double(decided[at], bounds)
    }

    facing = if is_left { named + 1 } else { named - 1 }
    for at in 0..sheets.size {
      if at == named or at == facing or (at > named and decided[named].split is not none) {
        continue
      }

      expect outcome_in("after", at) == outcome_in("before", at)
    }
  })
}

test "hidden files change no page, page name or exit code" (seed: u32) with scenarios {
  with_trim(() => {
    var rng = random.new(seed), hidden = Set<Text>()
    for folder in ["bare", "mixed"] { write_file("{folder}/notes.txt", "") }
    for at in 0..rng.below(5) {
      file = if rng.chance(0.1) { not_a_scan() } else { any_sheet(edit rng).file() }
      for folder in ["bare", "mixed"] { write_file("{folder}/s.{at}.pgm", file) }
    }

    for _ in 0..rng.between(1, 4) {
      stem = ["", ".", "._s.0", ".s.1", ".9", ".z"][rng.below(6)]
      name = "{stem}{[".pgm", ".PGM", ".Pgm", ".txt"][rng.below(4)]}"
      file = if rng.chance(0.5) { rng.bytes(rng.below(9)) } else { any_sheet(edit rng).file() }
      write_file("mixed/{name}", file)
      hidden.add(name)
    }

    (bare, mixed) = (run_command("bare sound --margin 5"), run_command("mixed out --margin 5"))
    expect (mixed.exit_code, mixed.stderr) == (bare.exit_code, bare.stderr)
    expected = read_file("sound/report.tsv") else return
    report = report_text()
    expect report.lines().filter(line => not line.starts_with(".")) == expected.lines()
    for name in hidden { expect report.contains("\n{name}\twhole\tskipped\t") }
    for line in expected.lines()[1..] {
      page = line.split('\t').get(3) else panic("a line has five fields")
      expect read_file_bytes("out/{page}") == read_file_bytes("sound/{page}")
    }
  })
}
