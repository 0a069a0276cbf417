// How the plain counts add up.
part of dots

pub proof fn row_splits(dots: Dots, y: Int, left: Int, middle: Int, right: Int) {
  require left <= middle <= right
  claim dots.in_row(y, left, right) == dots.in_row(y, left, middle) + dots.in_row(y, middle, right)
}

pub proof fn box_splits_down(
  dots: Dots,
  left: Int,
  right: Int,
  top: Int,
  middle: Int,
  bottom: Int,
) {
  require top <= middle <= bottom
  claim dots.in_box(left, right, top, bottom)
    == dots.in_box(left, right, top, middle) + dots.in_box(left, right, middle, bottom)
}

pub proof fn box_splits_across(
  dots: Dots,
  left: Int,
  middle: Int,
  right: Int,
  top: Int,
  bottom: Int,
) {
  require left <= middle <= right
  decreases bottom - top
  claim dots.in_box(left, right, top, bottom)
    == dots.in_box(left, middle, top, bottom) + dots.in_box(middle, right, top, bottom)

  if top < bottom {
    box_splits_across(dots, left, middle, right, top, bottom - 1)
    row_splits(dots, bottom - 1, left, middle, right)
  }
}

pub proof fn strips_add_up(dots: Dots, outer: Rect, inner: Rect) {
  require outer.contains(inner), inner.width() > 0, inner.height() > 0

  spec strips = outer.strips_around(inner)
  claim dots.total(outer)
    == dots.total(inner)
      + dots.total(strips[0])
      + dots.total(strips[1])
      + dots.total(strips[2])
      + dots.total(strips[3])

  (left, right) = (outer.columns.start, outer.columns.end)
  (top, bottom) = (inner.rows.start, inner.rows.end)

  // Cut off the strips above and below, and then those at the sides of what's between them.
  box_splits_down(dots, left, right, outer.rows.start, top, outer.rows.end)
  box_splits_down(dots, left, right, top, bottom, outer.rows.end)
  box_splits_across(dots, left, inner.columns.start, right, top, bottom)
  box_splits_across(dots, inner.columns.start, inner.columns.end, right, top, bottom)
}

pub proof fn empty_box(dots: Dots, left: Int, right: Int, top: Int, bottom: Int) {
  about dots.in_box(left, right, top, bottom)
  claim if right <= left or bottom <= top { dots.in_box(left, right, top, bottom) == 0 }
}

pub proof fn clean_row(dots: Dots, y: Int, left: Int, right: Int) {
  claim (dots.in_row(y, left, right) == 0) == every x in left..right { not dots.has(x, y) }

  prove every x in left..right { range_list(left, right)[x - left] == x }
}

pub proof fn clean_box(dots: Dots, left: Int, right: Int, top: Int, bottom: Int) {
  decreases bottom - top
  claim if dots.is_clean(left, right, top, bottom) { dots.in_box(left, right, top, bottom) == 0 }

  if top < bottom { clean_box(dots, left, right, top, bottom - 1) }
}

pub proof fn clean_column(dots: Dots, x: Int, top: Int, bottom: Int) {
  claim (dots.in_column(x, top, bottom) == 0) == every y in top..bottom { not dots.has(x, y) }

  prove every y in top..bottom { range_list(top, bottom)[y - top] == y }
}

pub proof fn empty_row(dots: Dots, y: Int, left: Int, right: Int) {
  about dots.in_row(y, left, right)
  claim if right <= left { dots.in_row(y, left, right) == 0 }
}
