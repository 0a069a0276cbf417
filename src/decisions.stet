// Reads the file in which a user settles sheets. Each line has a scan's name, a part of that sheet
// and a decision, with tabs between them.
import system
import ./fold { halves }
import ./geometry { Rect, Span }
import ./verdict { Part }

type Number = Int where 0 <= it <= 2_147_483_647

// How many pixels are cut off each side of a sheet.
pub data Ignored { left: Number, top: Number, right: Number, bottom: Number }

// A sheet is one page, or it's two and the right one starts at this column.
pub type Split = single | fold(Number)

// What a page was decided to be.
pub type Choice = blank | print(Rect)

type Decision = ignore(Ignored) | split(Split) | keep | page(Choice)

// All that was decided about one sheet.
pub data Decided {
  ignored: Ignored? = none,
  split: Split? = none,
  is_kept: Bool = false,
  whole: Choice? = none,
  left: Choice? = none,
  right: Choice? = none,
}

// Returns the part of a sheet that isn't ignored. If that's nothing, a side is 0 or less.
pub fn Decided.area(self, sheet: Rect) -> Rect {
  claim every x: Int {
    (result.columns.start <= x < result.columns.end)
      == (x - sheet.columns.start >= (@ignored?.left else 0)
        and sheet.columns.end - x > (@ignored?.right else 0))
  }

  claim every y: Int {
    (result.rows.start <= y < result.rows.end)
      == (y - sheet.rows.start >= (@ignored?.top else 0)
        and sheet.rows.end - y > (@ignored?.bottom else 0))
  }

  cut = @ignored else return sheet
  Rect {
    columns: Span { start: sheet.columns.start + cut.left, end: sheet.columns.end - cut.right },
    rows: Span { start: sheet.rows.start + cut.top, end: sheet.rows.end - cut.bottom },
  }
}

// A choice for the whole sheet counts for both halves.
pub fn Decided.choice(self, part: Part) -> Choice? {
  match part {
    :whole => @whole
    :left => @left else @whole
    :right => @right else @whole
  }
}

pub fn Decided.settles_every_page(self) -> Bool {
  @choice(:left) is not none and @choice(:right) is not none
}

pub fn Decided.drops_both_halves(self) -> Bool {
  @choice(:left) is some(:blank) and @choice(:right) is some(:blank)
}

fn fits_frame(choice: Choice?, frame: Rect) -> Bool {
  if choice is some(:print(print)) { frame.contains(print) } else { true }
}

pub fn Decided.fits_halves(self, left: Rect, right: Rect) -> Bool {
  fits_frame(@left, left) and fits_frame(@right, right)
}

// A fold that has yet to be found may still leave print outside its half.
pub fn Decided.fits(self, sheet: Rect, is_double: Bool) -> Bool {
  area = @area(sheet)
  if area.width() <= 0 or area.height() <= 0 { return false }
  if not is_double {
    return @left is none and @right is none and fits_frame(@whole, area)
  }

  if @whole is some(:print(_)) { return false }

  some(:fold(x)) = @split else return @fits_halves(area, area)
  (left, right) = halves(area, Span { start: x, end: x })
  left.width() > 0 and right.width() > 0 and @fits_halves(left, right)
}

pub table Problem | message: Str {
  too_few_fields  | "it needs a name, a part and a decision, with tabs between them"
  bad_part        | "the part isn't whole, left or right"
  bad_decision    | "the decision isn't ignore L,T,R,B, single, fold X, keep, blank or print WxH+L+T"
  needs_whole     | "that decision takes only the part whole"
  unknown_name    | "it names no sheet of the book"
  needs_name      | "only ignore may name *"
  repeated        | "it repeats what was decided earlier"
}

pub data BadLine { number: Int, problem: Problem }

fn parse_number(digits: Str) -> Number? { Number.of(try digits.parse_digits(10)) }

// Reads L,T,R,B.
fn parse_ignored(text: Str) -> Ignored? {
  [left, top, right, bottom] = text.split(',').list() else return none
  Ignored {
    left: try parse_number(left),
    top: try parse_number(top),
    right: try parse_number(right),
    bottom: try parse_number(bottom),
  }
}

// Reads WxH+L+T.
fn parse_rect(text: Str) -> Rect? {
  [size, left, top] = text.split('+').list() else return none
  [across, down] = size.split('x').list() else return none
  (width, height) = (try parse_number(across), try parse_number(down))
  if width == 0 or height == 0 { return none }
  Rect(try parse_number(left), try parse_number(top), width, height)
}

fn parse_decision(field: Str) -> Decision? {
  match field.cut(' ') {
    ("ignore", some(sides)) => :ignore(try parse_ignored(sides))
    ("single", none) => :split(:single)
    ("fold", some(x)) => :split(:fold(try parse_number(x)))
    ("keep", none) => :keep
    ("blank", none) => :page(:blank)
    ("print", some(rect)) => :page(:print(try parse_rect(rect)))
    else => none
  }
}

// Whether a page of this part has its `keep` or its choice already.
fn Decided.has_settled(self, part: Part) -> Bool {
  @is_kept
    or @whole is not none
    or (part != :right and @left is not none)
    or (part != :left and @right is not none)
}

fn Decided.add(edit self, part: Part, decision: Decision) {
  if part != :whole and decision is not :page(_) { fail Problem.needs_whole }

  match decision {
    :ignore(ignored) => {
      if @ignored is not none { fail Problem.repeated }
      @ignored = ignored
    }
    :split(split) => {
      if @split is not none { fail Problem.repeated }
      @split = split
    }
    :keep => {
      if @has_settled(:whole) { fail Problem.repeated }
      @is_kept = true
    }
    :page(choice) => {
      if @has_settled(part) { fail Problem.repeated }
      match part {
        :whole => @whole = choice
        :left => @left = choice
        :right => @right = choice
      }
    }
  }
}

// No scan has this name, since it doesn't end in .pgm.
const every_sheet = "*"

// What was decided about each sheet of a book.
pub type Decisions { by_name: Map<Text, Decided> }

pub fn Decisions.new() -> Decisions { Decisions { by_name: Map() } }

pub fn Decisions.about(self, name: Str) -> Decided {
  own = @by_name.get(name) else Decided {}
  Decided { ..own, ignored: own.ignored else @by_name.get(every_sheet)?.ignored }
}

// The line is bytes, since a scan's name and the further fields may be in any encoding.
fn Decisions.add_line(edit self, line: [u8], sheets: Set<Text>) {
  // A line changes only the sheet that it names, and * only what's ignored.
  claim if succeeds {
    every other: Text {
      (before, after) = ((old self).about(other), @about(other))
      named = system.decode_file_name(line.cut('\t').0)
      named == other
        or after == before
        or (named == "*" and after == Decided { ..before, ignored: after.ignored })
    }
  }

  (name_field, some(after_name)) = line.cut('\t') else fail Problem.too_few_fields
  (part_field, some(after_part)) = after_name.cut('\t') else fail Problem.too_few_fields
  decision_field = after_part.cut('\t').0

  part = Part.from_name(part_field.utf8_lossy()) else fail Problem.bad_part
  decision = parse_decision(decision_field.utf8_lossy()) else fail Problem.bad_decision
  name = system.decode_file_name(name_field)
  if name != every_sheet and not sheets.has(name) { fail Problem.unknown_name }
  if name == every_sheet and decision is not :ignore(_) { fail Problem.needs_name }

  @by_name.get_or_insert(name, Decided {}).add(part, decision)
}

// `sheets` are the names of the book's scans. Fails with the first line that's bad.
pub fn Decisions.parse(file: [u8], sheets: Set<Text>) -> Decisions {
  var decisions = Decisions(), number = 0
  for ended in file.split('\n') {
    number += 1
    line = ended.strip_suffix("\r") else ended
    if line.is_empty() { continue }

    decisions.add_line(line, sheets) catch problem { fail BadLine { number, problem } }
  }

  decisions
}
