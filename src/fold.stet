// Finds the fold of a double page, in the middle fifth of its frame. It's the shadow of the binding
// if there's one, and otherwise the middle of the widest stretch of clean columns. But if
// another stretch is nearer to the middle, the widest may lie between two columns of one page.
import ./geometry { Rect, Span }
import ./ink { Gap, Ink }

// Returns the stretches of columns with more ink than `floor`. The first count is that of column
// `origin`.
fn inked_runs(counts: [Int], origin: Int, floor: Int) -> List<Span> {
  claim every run in result { origin <= run.start < run.end <= origin + counts.size }

  var runs = List<Span>()
  for at, count in counts {
    if count <= floor { continue }

    column = origin + at
    if runs.last() is some(last) and last.end == column {
      runs[runs.size - 1].end = column + 1
    } else {
      runs.push(Span { start: column, end: column + 1 })
    }
  }

  runs
}

// Returns the part of a run of columns from the first to the last that has half of its peak.
fn core_of(run: Span, counts: [Int]) -> Span {
  peak = counts.max() else panic("a run has a column")
  first = counts.find_where(count => 2 * count >= peak) else panic("the peak is among them")
  last = counts.find_last_where(count => 2 * count >= peak) else panic("the peak is among them")
  Span { start: run.start + first, end: run.start + last + 1 }
}

// Print stops at the margins, while the binding runs from the top of the frame to the bottom. This
// asks about rows, because a thin binding on a skewed sheet fills no one column.
fn runs_top_to_bottom(ink: Ink, strip: Rect) -> Bool {
  16 * ink.runs(strip, 1).rows.sum(run => run.size()) >= 15 * strip.height()
}

fn clean_stretches(middle: Span, runs: [Span]) -> List<Span> {
  claim if middle.start <= middle.end
      and every run in runs { middle.start <= run.start < run.end <= middle.end } {
    every stretch in result { middle.contains(stretch) }
  }

  var stretches = List<Span>(), start = middle.start
  for run in runs {
    stretches.push(Span { start, end: run.start })
    start = run.end
  }

  stretches.push(Span { start, end: middle.end })
  stretches
}

// Returns how near `stretch` comes to the middle of `columns`, in half pixels.
fn distance_from_middle(stretch: Span, columns: Span) -> Int {
  middle = columns.start + columns.end
  max(max(2 * stretch.start - middle, middle - 2 * stretch.end), 0)
}

// Returns the columns that belong to neither page, which may be an empty span. The soft sides of a
// binding's shadow stay with the pages, which trim them as they do any border.
pub fn find_fold(ink: Ink, frame: Rect, gap: Gap) -> Span? {
  claim if result is some(fold) and frame.width() > 0 {
    frame.columns.contains(fold) and fold.start <= fold.end
  }

  middle = frame.columns.grown(-(frame.width() * 2 / 5))
  counts = ink.profile(Rect { ..frame, columns: middle }).columns

  // A column with no more than a speck's worth of ink counts as clean.
  runs = inked_runs(counts, middle.start, gap / 2)
  for run in runs {
    if not middle.contains(run.grown(1)) or run.size() > frame.width() / 16 { continue }
    core = core_of(run, counts[run.start - middle.start..run.end - middle.start])
    if runs_top_to_bottom(ink, Rect { ..frame, columns: core }) { return core }
  }

  stretches = clean_stretches(middle, runs).filter(stretch => stretch.size() >= 2 * gap)
  widest = try stretches.min_by(stretch => -stretch.size())
  distance = distance_from_middle(widest, frame.columns)
  if stretches.any(other => distance_from_middle(other, frame.columns) < distance) { return none }

  center = widest.start + widest.size() / 2
  Span { start: center, end: center }
}

pub fn halves(sheet: Rect, fold: Span) -> (Rect, Rect) {
  (
    Rect { ..sheet, columns: Span { start: sheet.columns.start, end: fold.start } },
    Rect { ..sheet, columns: Span { start: fold.end, end: sheet.columns.end } },
  )
}

// The area that a page takes up on its sheet, and the fold beside it if it's half of a double one.
pub data Region { area: Rect, fold: Span? = none }

// Returns the columns within a gap of the fold. A mark that lies across the fold has ink there,
// even if the fold has no columns.
pub fn Region.gutter(self, gap: Gap) -> Span? { @fold?.grown(gap) }

pub fn Region.with_fold(self) -> Rect { widened(@area, @fold) }

pub fn Region.with_gutter(self, gap: Gap) -> Rect { widened(@area, @gutter(gap)) }

fn widened(area: Rect, columns: Span?) -> Rect {
  Rect { ..area, columns: area.columns.hull(columns else area.columns) }
}
