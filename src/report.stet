// The list of what became of every file: a line of tab-separated fields for each page.
part proofs/report

import printf
import ./geometry { Rect }
import ./layout { Placement }
import ./plan { Fate }
import ./verdict { Part }

// Why a name isn't a scan's.
pub table Skip | message: Str {
  not_pgm      | "its name doesn't end in .pgm"
  hidden       | "its name starts with a dot"
}

pub type Result = done(Fate) | unreadable(reason: Text) | not_a_scan(Skip)

// `page` is the name of the file that was written for it, if any.
pub data Entry { sheet: Text, part: Part, result: Result, page: Text? = none }

// As X11 and ImageMagick write it.
fn geometry(area: Rect) -> Text {
  "{area.width()}x{area.height()}+{area.columns.start}+{area.rows.start}"
}

fn describe(placement: Placement) -> Text {
  (crop, window) = (placement.crop, placement.window)
  (x, y) = (crop.columns.start - window.columns.start, crop.rows.start - window.rows.start)
  "{geometry(crop)} at {x},{y} on {window.width()}x{window.height()}"
}

fn Result.word(self) -> Str {
  claim (result == "blank") == (self is :done(:dropped(_)))
  claim (result == "doubtful") == (self is :done(:kept_whole(_)))

  match self {
    :done(:cropped(_)) => "cropped"
    :done(:dropped(_)) => "blank"
    :done(:kept_whole(_)) => "doubtful"
    :unreadable(_) => "unreadable"
    :not_a_scan(_) => "skipped"
  }
}

fn Result.note(self) -> Text {
  match self {
    :done(:cropped(placement)) => describe(placement)
    :done(:dropped(:judged)) => "dropped"
    :done(:dropped(:decided)) => "dropped: as decided"
    :done(:kept_whole(doubt)) => "kept whole: {doubt.message}"
    :unreadable(reason) => reason
    :not_a_scan(skip) => skip.message
  }
}

// A tab or a line break in a name could pass for another field or another sheet.
pub fn Entry.line(self) -> Text {
  claim result.ends_with("\n")
    and result.bytes.count_of('\n') == 1
    and result.bytes.count_of('\t') == 4
  claim result.starts_with(
    "{printf.replace_control_chars(@sheet)}\t{@part.name}\t{@result.word()}\t"
  )

  sheet = printf.replace_control_chars(@sheet)
  page = printf.replace_control_chars(@page else "-")
  note = printf.replace_control_chars(@result.note())
  "{sheet}\t{@part.name}\t{@result.word()}\t{page}\t{note}\n"
}

pub spec fn has_line(text: [u8], line: [u8]) -> Bool {
  opaque

  any at in 0..text.size {
    (at == 0 or text[at - 1] == '\n') and appears_at(text, line, at)
  }
}

fn lines_of(entries: [Entry]) -> Text {
  claim every entry in entries { has_line(result, entry.line()) }
  claim result.bytes.count_of('\n') == entries.size

  var text = ""
  for at, entry in entries {
    invariant text.is_empty() or text.ends_with("\n")

    line = entry.line()
    prove every done in entries[..at] { has_line(text + line, done.line()) } by {
      keeps_line([], text, line, done.line())
    }

    proof last_line(text, line)
    text.add(line)
  }

  text
}

pub fn full_text(entries: [Entry]) -> Text {
  // Below its heading, it has a line for each entry and no others.
  claim every entry in entries { has_line(result, entry.line()) }
  claim result.bytes.count_of('\n') == 1 + entries.size

  (heading, lines) = ("sheet\tpart\tresult\tpage\tnote\n", lines_of(entries))
  prove every entry in entries { has_line(heading + lines, entry.line()) } by {
    keeps_line(heading, lines, [], entry.line())
  }

  heading + lines
}

// Returns the entries that a person should look at.
fn notable(entries: [Entry]) -> List<Entry> {
  claim every entry in entries {
    if entry.result is :done(:dropped(_)) | :done(:kept_whole(_)) | :unreadable(_) {
      result.has(entry)
    }
  }

  entries.filter(entry => entry.result is not :done(:cropped(_)))
}

// Returns the lines of all but the cropped pages, and then the totals.
pub fn summary(entries: [Entry]) -> Text {
  claim every entry in entries {
    if entry.result is :done(:dropped(_)) | :done(:kept_whole(_)) | :unreadable(_) {
      has_line(result, entry.line())
    }
  }

  totals = ["cropped", "blank", "doubtful", "unreadable", "skipped"].map(word => {
    "{entries.count(entry => entry.result.word() == word)} {word}"
  })

  (listed, ending) = (notable(entries), totals.join(", ") + "\n")
  lines = lines_of(listed)
  prove every entry in listed { has_line(lines + ending, entry.line()) }

  lines + ending
}
