// trim SCANS OUT
import cli
import file_changes
import io
import system
import ./batch { Job, Sheets, is_scan }
import ./book { Side }
import ./decisions { BadLine, Decisions }
import ./layout { PageSize }
import ./report { Entry }
import ./saving

// The claims on what's saved can't be bypassed: only save_page saves a page, through an Output.
claim never uses saving.save except [batch.save_page]
claim never uses file_changes.Writer.add except [saving.Output.write, io.save]

// Nor can the claim on which pages are removed.
claim never uses io.remove except [batch.Job.trim_opening]

// Crops the scanned pages (binary PGM files) in the folder SCANS, and writes them to OUT, which has
// to be new or empty. Lists the blank pages that it dropped and the doubtful sheets that it kept.
data Options {
  scans: cli.File,
  out: cli.File,
  margin: u16 = 60,           // the space to leave around the print
  page_size: PageSize?,       // the width and height of every cropped page, in pixels
  speck: u32?,                // the most pixels in a speck (36 on a letter page at 300 dpi)
  sheets: Sheets = :auto,     // the pages on a sheet, where auto takes a wide sheet as double
  first_page: Side = :right,  // the side of the book that the first single page is on
  decisions: cli.File?,       // a file that settles sheets, with a line for each decision
}

Options is cli.Cli {
  scans as "SCANS",
  out as "OUT",
  margin as "--margin PIXELS",
  page_size as "--page-size WxH",
  speck as "--speck PIXELS",
  sheets as "--sheets",
  first_page as "--first-page",
  decisions as "--decisions FILE"
}

type Failure = cannot_start(Text) | cannot_write(Text)

// Pages from an earlier run would mix with this one's, and the scans themselves could be replaced.
// The lock keeps out another run that also found the folder empty.
fn claim_empty_folder(folder: Path) -> io.Lock {
  claim before io.list_names(_) { io.lock returned _ }
  claim if succeeds {
    any io.list_names(listed) returned names { listed == folder and names.is_empty() }
  }

  io.make_folders(folder)
  lock = io.lock("{folder}/", 0s)
  if not io.list_names(folder).is_empty() { fail io.error(folder, :not_empty) }
  lock
}

fn report_path(job: Job) -> Path { "{job.out}/report.tsv" }

// The report comes last, so a folder that has one has all of its pages, even after a power cut.
fn write_book(job: Job, names: [Text]) -> List<Entry> {
  claim if succeeds {
    Job.trim(_, names) returned result
      and io.save(report_path(job), report.full_text(result), _) returned _
  }

  claim before io.sync_tree(_) { Job.trim returned _ }
  claim before io.save(_, _, _) { io.sync_tree(job.out) returned _ }

  entries = job.trim(names)
  io.sync_tree(job.out)
  io.save(report_path(job), report.full_text(entries))
  entries
}

fn read_decisions(file: cli.File?, scans: [Text]) -> Decisions {
  path = file?.path() else return Decisions()
  text = io.read(path) catch e { fail Failure.cannot_start("{e}") }
  Decisions.parse(text, Set.of(scans)) catch BadLine(bad) {
    fail Failure.cannot_start("{path.display()}: line {bad.number}: {bad.problem.message}")
  }
}

fn run(options: Options) -> u8 {
  // Nothing is written unless the output folder was found empty, with the lock held.
  claim before write_book(written, _) { claim_empty_folder(written.out) returned _ }
  claim never uses files except [files.read, claim_empty_folder, write_book]

  // The output folder isn't made until the decisions have been found sound.
  claim before claim_empty_folder(_) { read_decisions returned _ }

  // Every name in the scans' folder is trimmed, and the summary of that is printed.
  claim before write_book(job, names) { io.list_names(job.scans) returned names }
  claim if succeeds {
    last write_book returned entries and io.write_stdout(report.summary(entries)) returned _
  }

  names = io.list_names(options.scans.path()) catch e { fail Failure.cannot_start("{e}") }
  scans = names.filter(name => is_scan(name))
  if scans.is_empty() { fail Failure.cannot_start("there are no .pgm files to trim") }

  job = Job {
    scans: options.scans.path(),
    out: options.out.path(),
    margin: options.margin,
    page_size: options.page_size,
    speck: options.speck,
    sheets: options.sheets,
    first_page: options.first_page,
    decisions: read_decisions(options.decisions, scans),
  }

  _lock = claim_empty_folder(job.out) catch e { fail Failure.cannot_start("{e}") }
  entries = write_book(job, names) catch e { fail Failure.cannot_write("{e}") }
  io.write_stdout(report.summary(entries)) catch e { fail Failure.cannot_write("{e}") }
  if entries.any(entry => entry.result is :unreadable(_)) { 1 } else { 0 }
}

fn main() -> u8 {
  options = cli.read<Options>("trim") catch e { return cli.report(e) }
  run(options) catch failure {
    match failure {
      :cannot_start(message) => io.report(2, "trim: {system.unquoted_line(message)}")
      :cannot_write(message) => {
        io.report(3, "trim: the output is incomplete: {system.unquoted_line(message)}")
      }
    }
  }
}
