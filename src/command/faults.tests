// Runs on a failing disk, beside another run, or while a scan is being written.
import sim
import server/scenarios {
  check_concurrent, power_loss, read_file, read_file_bytes, run_command, set_disk_fault, write_file,
}
import /src/main { bordered, bordered_double, report_text, with_book, with_trim }
import ./blocks { Block, Paper, dark }

test "a full disk ends the run with no report" with scenarios {
  with_book(() => {
    set_disk_fault(:full)
    expect run_command("in out").exit_code == 3
    expect read_file("out/report.tsv") is none
  })
}

test "the pages and the report survive a power cut" with scenarios {
  with_book(() => {
    expect run_command("in out").exit_code == 0
    names = ["0001.pgm", "0006b.pgm", "0007.pgm", "report.tsv"]
    written = names.map(name => read_file_bytes("out/{name}"))
    power_loss()
    expect written.all(file => file is not none)
    expect names.map(name => read_file_bytes("out/{name}")) == written
  })
}

test "whatever fails during a run, a report comes with all of its pages, and no scan changes"
    with scenarios {
  with_book(() => {
    names = ["0001.pgm", "0003.pgm", "0004.pgm", "0005.pgm", "0006b.pgm", "0007.pgm", "report.tsv"]
    scans = ["s1.pgm", "s2.pgm", "s3.pgm", "s8.pgm", "s9.pgm", "s10.PGM", "s11.pgm"]
    before = scans.map(name => read_file_bytes("in/{name}"))
    expect run_command("in sound --margin 5").exit_code == 0

    run = simulate(() => run_command("in out --margin 5"))
    power_loss()
    expect scans.map(name => read_file_bytes("in/{name}")) == before
    if run.exit_code == 0 {
      expect read_file("out/report.tsv") == read_file("sound/report.tsv")
    }

    report = read_file("out/report.tsv") else return
    if report.contains("unreadable") {
      // A scan that couldn't be read has no page, and the one that faces it has another size.
      expect names.all(
        name => report.contains(name) == (read_file_bytes("out/{name}") is not none)
          or name == "report.tsv"
      )
    } else {
      expect names.all(name => read_file_bytes("out/{name}") == read_file_bytes("sound/{name}"))
    }
  })
}

test "two runs at once don't mix their pages" with scenarios {
  with_book(() => check_concurrent("bad out --margin 1", "bad out --margin 2", busy: ["busy"]))
}

// A double page lies between single ones. The last two face each other, and so get one size.
fn with_mixed_book(scene: fn()) {
  full = bordered.scan([Block(20, 20, 40, 60)])
  short = bordered.scan([Block(20, 20, 40, 10)])
  spread = bordered_double.scan([Block(20, 20, 40, 10), Block(100, 20, 40, 10)])
  files: List<(Str, [u8])> = [
    ("in/s1.pgm", short),
    ("in/s2.pgm", spread),
    ("in/s3.pgm", short),
    ("in/s4.pgm", full),
  ]
  with_trim(files: files, scene)
}

fn last_pages_match() -> Bool {
  read_file_bytes("out/0003.pgm")?.size == read_file_bytes("out/0004.pgm")?.size
}

test "a double page that's still being saved as the run starts doesn't quietly upset the pairs"
    with scenarios {
  with_mixed_book(() => {
    spread = read_file_bytes("in/s2.pgm") else panic("it's in the book")
    write_file("in/s2.pgm", "")
    operation = each(1..=160)
    (run, rewrite) = sim.pause_at_file_operation(
      operation,
      1m,
      () => run_command("in out"),
      _ => write_file("in/s2.pgm", spread),
    )

    if operation == 160 { expect rewrite is none }  // So the pauses span the whole run.
    if run.stdout.contains("s2.pgm\twhole\tunreadable") {
      expect run.exit_code == 1 and operation > 1
    } else {
      expect run.exit_code == 0 and last_pages_match()
    }
  })
}

test "whatever fails during a run, facing pages match if it says that all went well"
    with scenarios {
  with_mixed_book(() => {
    run = simulate(() => run_command("in out"))
    if run.exit_code == 0 { expect last_pages_match() }
  })
}

// Their scans are too large to be loaded whole.
const large_single = Paper(350, 400)
const large_double = Paper(420, 400)

test "a scan that's rewritten during the run is trimmed as it was before or after, never both"
    with scenarios {
  before = large_double.scan([Block(50, 50, 100, 300), Block(270, 50, 100, 300)])
  after = large_double.scan([Block(300, 20, 60, 40)])
  with_trim(files: [("in/s.pgm", before[..])], () => {
    operation = 4 * each(1..=45)
    (run, rewrite) = sim.pause_at_file_operation(
      operation,
      1m,
      () => run_command("in out --margin 0"),
      _ => write_file("in/s.pgm", after),
    )

    if operation == 180 { expect rewrite is none }  // So the pauses span the whole run.
    expect run.exit_code == 0

    pages = ["a", "b"].map(part => read_file_bytes("out/0001{part}.pgm"))
    if report_text().contains("blank") {
      expect pages == [none, Paper(60, 40, dark).scan([])]
    } else {
      expect pages == [Paper(100, 300, dark).scan([]), Paper(100, 300, dark).scan([])]
    }
  })
}

test "a doubtful scan that's rewritten during the run is kept as it was before or after"
    with scenarios {
  before = large_single.scan([Block(50, 50, 3, 3)])
  after = large_single.scan([Block(300, 380, 3, 3)])
  with_trim(files: [("in/s.pgm", before[..])], () => {
    operation = each(1..=160)
    (run, rewrite) = sim.pause_at_file_operation(
      operation,
      1m,
      () => run_command("in out"),
      _ => write_file("in/s.pgm", after),
    )

    if operation == 160 { expect rewrite is none }  // So the pauses span the whole run.
    expect run.exit_code == 0 and run.stdout.contains("1 doubtful")
    kept = read_file_bytes("out/0001.pgm")
    expect kept == before or kept == after
  })
}
