// The list of what became of every file: a line of tab-separated fields for each page.
import printf
import ./geometry { Rect }
import ./layout { Placement }
import ./plan { Fate, Part }

pub type Result = done(Fate) | unreadable(reason: Text) | not_a_scan

// `page` is the name of the file that was written for it, if any.
pub data Entry { sheet: Text, part: Part, result: Result, page: Text? = none }

// As X11 and ImageMagick write it.
fn geometry(area: Rect) -> Text {
  "{area.width()}x{area.height()}+{area.columns.start}+{area.rows.start}"
}

fn describe(placement: Placement) -> Text {
  (crop, window) = (placement.crop, placement.window)
  (x, y) = (crop.columns.start - window.columns.start, crop.rows.start - window.rows.start)
  "{geometry(crop)} at {x},{y} on {window.width()}x{window.height()}"
}

fn Result.word(self) -> Str {
  match self {
    :done(:cropped(_)) => "cropped"
    :done(:dropped) => "blank"
    :done(:kept_whole(_)) => "doubtful"
    :unreadable(_) => "unreadable"
    :not_a_scan => "skipped"
  }
}

fn Result.note(self) -> Text {
  match self {
    :done(:cropped(placement)) => describe(placement)
    :done(:dropped) => "dropped"
    :done(:kept_whole(doubt)) => "kept whole: {doubt.message}"
    :unreadable(reason) => reason
    :not_a_scan => "its name doesn't end in .pgm"
  }
}

// A tab or a line break in a name could pass for another field or another sheet.
fn Entry.line(self) -> Text {
  fields: List<Text> = [@sheet, @part.name, @result.word(), @page else "-", @result.note()]
  fields.map(field => printf.replace_control_chars(field)).join("\t") + "\n"
}

pub fn full_text(entries: [Entry]) -> Text {
  "sheet\tpart\tresult\tpage\tnote\n" + entries.map(entry => entry.line()).join("")
}

// Returns the entries that a person should look at.
fn notable(entries: [Entry]) -> List<Entry> {
  claim every entry in entries {
    if entry.result is :done(:dropped) | :done(:kept_whole(_)) | :unreadable(_) {
      result.has(entry)
    }
  }

  entries.filter(entry => entry.result is not :done(:cropped(_)))
}

// Returns the lines of all but the cropped pages, and then the totals.
pub fn summary(entries: [Entry]) -> Text {
  totals = ["cropped", "blank", "doubtful", "unreadable", "skipped"].map(word => {
    "{entries.count(entry => entry.result.word() == word)} {word}"
  })

  notable(entries).map(entry => entry.line()).join("") + totals.join(", ") + "\n"
}
