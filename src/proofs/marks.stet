// Why cutting an area along its clean lines loses no print.
part of marks

spec fn is_in_order(area: Rect) -> Bool {
  area.columns.start <= area.columns.end and area.rows.start <= area.rows.end
}

proof fn total_of_part(dots: Dots, area: Rect, part: Rect) {
  require area.contains(part), is_in_order(part)
  claim dots.total(area)
    == dots.total(part)
      + dots.in_box(area.columns.start, area.columns.end, area.rows.start, part.rows.start)
      + dots.in_box(area.columns.start, area.columns.end, part.rows.end, area.rows.end)
      + dots.in_box(area.columns.start, part.columns.start, part.rows.start, part.rows.end)
      + dots.in_box(part.columns.end, area.columns.end, part.rows.start, part.rows.end)

  (left, right, top, bottom) =
    (area.columns.start, area.columns.end, part.rows.start, part.rows.end)
  box_splits_across(dots, left, part.columns.start, right, top, bottom)
  box_splits_across(dots, part.columns.start, part.columns.end, right, top, bottom)
}

proof fn too_little_ink(dots: Dots, area: Rect, scale: Scale) {
  require dots.total(area) <= scale.speck
  claim has_no_print(dots, area, scale)

  prove every mark: Rect {
    if area.contains(mark) { not is_print(dots, mark, scale) }
  } by {
    total_of_part(dots, area, mark)
  }
}

// A line has the same ink in any area that has all of that ink.
proof fn ink_carries_over(dots: Dots, from: Rect, to: Rect, axis: Axis, line: Int) {
  require Lines { dots, area: from, axis }.has_ink(line), has_ink_of(to, dots, from)
  claim Lines { dots, area: to, axis }.has_ink(line)

  if axis == :rows {
    clean_row(dots, line, from.columns.start, from.columns.end)
  } else {
    clean_column(dots, line, from.rows.start, from.rows.end)
  }
}

spec fn has_ink_of(box: Rect, dots: Dots, area: Rect) -> Bool {
  every y in area.rows.start..area.rows.end {
    every x in area.columns.start..area.columns.end {
      if dots.has(x, y) {
        box.columns.start <= x < box.columns.end and box.rows.start <= y < box.rows.end
      }
    }
  }
}

proof fn stays_unbroken(dots: Dots, from: Rect, to: Rect, axis: Axis, run: Span, gap: Int) {
  require Lines { dots, area: from, axis }.is_unbroken(run, gap), has_ink_of(to, dots, from)
  claim Lines { dots, area: to, axis }.is_unbroken(run, gap)

  (before, after) = (Lines { dots, area: from, axis }, Lines { dots, area: to, axis })
  prove every line in run.start..run.end {
    if before.has_ink(line) { after.has_ink(line) }
  } by {
    ink_carries_over(dots, from, to, axis, line)
  }
}

proof fn lies_in_one_run(lines: Lines, runs: [Span], gap: Gap, span: Span) {
  require lines.have_runs(runs, gap), lines.is_unbroken(span, gap)
  claim any run in runs { run.contains(span) }

  if runs.find_where(run => run.start <= span.start < run.end) is some(at) {
    run = runs[at]

    prove lines.are_clean(run.end, run.end + gap)
  }
}

spec fn are_cuts(dots: Dots, area: Rect, gap: Gap, rows: [Span], columns: [Span]) -> Bool {
  Lines { dots, area, axis: :rows }.have_runs(rows, gap)
    and Lines { dots, area, axis: :columns }.have_runs(columns, gap)
}

proof fn cuts_miss_print(dots: Dots, area: Rect, scale: Scale, rows: [Span], columns: [Span]) {
  require are_cuts(dots, area, scale.gap, rows, columns)
  claim every run in rows { area.rows.contains(run) }
  claim every run in columns {
    area.columns.contains(run)
      and columns[0].start <= run.start
      and run.end <= columns[columns.size - 1].end
  }

  claim every mark: Rect {
    if area.contains(mark) and is_print(dots, mark, scale) {
      (any run in rows { run.contains(mark.rows) })
        and any run in columns { run.contains(mark.columns) }
    }
  } by {
    stays_unbroken(dots, mark, area, :rows, mark.rows, scale.gap)
    lies_in_one_run(Lines { dots, area, axis: :rows }, rows, scale.gap, mark.rows)
    lies_in_one_run(Lines { dots, area, axis: :columns }, columns, scale.gap, mark.columns)
  }
}

proof fn uncut_ink_is_print(dots: Dots, area: Rect, scale: Scale, rows: [Span], columns: [Span]) {
  require are_cuts(dots, area, scale.gap, rows, columns), dots.total(area) > scale.speck
  claim if rows.size == 1 and columns.size == 1 {
    is_print(dots, Rect { columns: columns[0], rows: rows[0] }, scale)
  }

  if rows.size == 1 and columns.size == 1 {
    mark = Rect { columns: columns[0], rows: rows[0] }
    prove every y in area.rows.start..area.rows.end {
      every x in area.columns.start..area.columns.end {
        if dots.has(x, y) {
          mark.columns.start <= x < mark.columns.end and mark.rows.start <= y < mark.rows.end
        }
      }
    } by {
      clean_row(dots, y, area.columns.start, area.columns.end)
      clean_column(dots, x, area.rows.start, area.rows.end)
    }

    stays_unbroken(dots, area, mark, :rows, mark.rows, scale.gap)
    stays_unbroken(dots, area, mark, :columns, mark.columns, scale.gap)
    total_of_part(dots, area, mark)
    clean_box(dots, area.columns.start, area.columns.end, area.rows.start, mark.rows.start)
    clean_box(dots, area.columns.start, area.columns.end, mark.rows.end, area.rows.end)
    clean_box(dots, area.columns.start, mark.columns.start, mark.rows.start, mark.rows.end)
    clean_box(dots, mark.columns.end, area.columns.end, mark.rows.start, mark.rows.end)
  }
}

spec fn meet(a: Rect, b: Rect) -> Bool {
  max(a.columns.start, b.columns.start) < min(a.columns.end, b.columns.end)
    and max(a.rows.start, b.rows.start) < min(a.rows.end, b.rows.end)
}

// No mark in the area lies across an edge of `part`.
spec fn is_cut_out(part: Rect, dots: Dots, area: Rect, scale: Scale) -> Bool {
  opaque

  every mark: Rect {
    if area.contains(mark) and is_print(dots, mark, scale) and meet(mark, part) {
      part.contains(mark)
    }
  }
}

proof fn pieces_are_cut_out(
  dots: Dots,
  area: Rect,
  part: Rect,
  scale: Scale,
  rows: [Span],
  columns: [Span],
) {
  require is_cut_out(part, dots, area, scale), are_cuts(dots, part, scale.gap, rows, columns)
  claim every down in rows {
    every across in columns {
      is_cut_out(Rect { columns: across, rows: down }, dots, area, scale)
    }
  }

  claim if columns.size > 0 {
    every down in rows {
      is_cut_out(
        Rect { columns: columns[0].hull(columns[columns.size - 1]), rows: down },
        dots,
        area,
        scale,
      )
    }
  }

  cuts_miss_print(dots, part, scale, rows, columns)
}

proof fn whole_mark(dots: Dots, area: Rect, inner: Rect, mark: Rect, scale: Scale) {
  require area.contains(mark), is_print(dots, mark, scale), is_cut_out(mark, dots, area, scale)
  claim stays_in(inner, mark, dots, area, scale) == inner.contains(mark)
}
