// Works out the pages and the list of a whole book by the plain version.
import /src/canvas { Canvas }
import /src/deciding
import /src/decisions { Decided }
import /src/geometry { Rect }
import /src/layout { PageSize }
import /src/plain
import /src/verdict { Page, Verdict }

// The numbers start at 8, so that a book of three sheets already has s9 before s10, though s10
// would come first by its bytes.
pub fn scan_name(at: Int) -> Text { "s{at + 8}.pgm" }

pub data Options { starts_on_left: Bool, margin: Int, speck: u32, size: PageSize? }

// What the report should say of a page, but for its note, and the file that it should have.
pub data Expected { line: Text, name: Text, file: List<u8>? }

// This doesn't use the program's Part, whose words it has to check.
table Portion | suffix: Str {
  whole       | ""
  left        | "a"
  right       | "b"
}

fn expected(at: Int, portion: Portion, result: Str, file: List<u8>? = none) -> Expected {
  name = "{(at + 1).zero_pad(4)}{portion.suffix}.pgm"
  listed = if file is none { "-" } else { name[..] }
  Expected { line: "{scan_name(at)}\t{portion.name}\t{result}\t{listed}", name, file }
}

// A readable sheet, which is at place `at` in the book.
data Leaf { at: Int, scan: read Canvas, decided: Decided }

// A page as it lies in the open book.
data Opened { page: Page, facing: Page, is_left: Bool }

fn Leaf.expected_page(self, portion: Portion, opened: Opened, options: Options) -> Expected {
  :printed(content) = opened.page else return expected(@at, portion, "blank")
  window =
    plain.window_at_size(content, opened.facing, opened.is_left, options.margin, options.size)
  image = @scan.image()
  paper = plain.with_cut(image, @decided.ignored, cut => plain.paper_of(cut))
  file = plain.page_file(image, window, content.frame, paper else panic("it has pixels"))
  expected(@at, portion, "cropped", file)
}

// `facing` and `is_left` matter only if the sheet is a single page.
fn Leaf.expected_pages(
  self,
  verdict: Verdict,
  facing: Page,
  is_left: Bool,
  options: Options,
) -> List<Expected> {
  match plain.verdict_at_size(verdict, options.size) {
    :doubtful(_) => [expected(@at, :whole, "doubtful", @scan.file())]
    :single(page) => [@expected_page(:whole, Opened { page, facing, is_left }, options)]
    :double(left, right) => [
      @expected_page(:left, Opened { page: left, facing: right, is_left: true }, options),
      @expected_page(:right, Opened { page: right, facing: left, is_left: false }, options),
    ]
  }
}

// A sheet that's none is unreadable.
pub fn expected_book(sheets: [Canvas?], decided: [Decided], options: Options) -> List<Expected> {
  is_double = List.filled_by(sheets.size, at => {
    deciding.is_double(decided[at], sheets[at]?.image().bounds() else Rect(0, 0, 1, 1))
  })

  verdicts: List<Verdict?> = List.filled_by(sheets.size, at => {
    sheets[at].map(scan => plain.judge(scan.image(), is_double[at], options.speck, decided[at]))
  })

  var book = List<Expected>(), is_left = options.starts_on_left
  for at, sheet in sheets {
    if sheet is some(scan) and verdicts[at] is some(verdict) {
      beside = verdicts.get(if is_left { at + 1 } else { at - 1 })
      facing = if beside is some(some(:single(page))) { page } else { Page.blank }
      leaf = Leaf { at, scan, decided: decided[at] }
      book.append(leaf.expected_pages(verdict, facing, is_left, options))
    } else {
      book.push(expected(at, :whole, "unreadable"))
    }

    is_left = not is_left or is_double[at]
  }

  book
}
