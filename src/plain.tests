// The plain version, which looks at one pixel at a time and skips no work. It shares the program's
// types, but none of its logic.
import ./decisions { Choice, Decided, Ignored }
import ./geometry { Rect, Span }
import ./ink { Profile }
import ./layout { PageSize }
import ./marks { Print, Scale }
import ./pgm { Image }
import ./verdict { Content, Doubt, Page, Verdict }

// An image's ink is the pixels that are darker than `level`.
pub data Ink { image: Image, level: u8 }

fn is_dark(ink: Ink, x: Int, y: Int) -> Bool {
  ink.image.pixels[y * ink.image.width + x] < ink.level
}

pub fn profile(ink: Ink, area: Rect) -> Profile {
  var rows = List.filled(area.height(), 0), columns = List.filled(area.width(), 0)
  for y in 0..rows.size {
    for x in 0..columns.size {
      if is_dark(ink, area.columns.start + x, area.rows.start + y) {
        rows[y] += 1
        columns[x] += 1
      }
    }
  }

  Profile { rows, columns }
}

fn total(ink: Ink, area: Rect) -> Int { profile(ink, area).rows.sum() }

// Groups the lines that have ink, wherever fewer than `gap` clean ones lie between them.
pub fn groups(counts: [Int], origin: Int, gap: Int) -> List<Span> {
  inked = List.filled_by(counts.size, i => i).filter(i => counts[i] > 0)
  var found = List<Span>(), first = 0
  for k, line in inked {
    if k + 1 == inked.size or inked[k + 1] - line > gap {
      found.push(Span { start: origin + inked[first], end: origin + line + 1 })
      first = k + 1
    }
  }

  found
}

// Returns every mark, specks too.
fn all_marks(ink: Ink, area: Rect, gap: Int) -> List<Rect> {
  counts = profile(ink, area)
  rows = groups(counts.rows, area.rows.start, gap)
  columns = groups(counts.columns, area.columns.start, gap)
  if rows.size > 1 {
    return rows.flat_map(part => all_marks(ink, Rect { ..area, rows: part }, gap))
  }

  if columns.size > 1 {
    return columns.flat_map(part => all_marks(ink, Rect { ..area, columns: part }, gap))
  }

  if rows.is_empty() { [] } else { [Rect { columns: columns[0], rows: rows[0] }] }
}

pub fn print_marks(ink: Ink, area: Rect, scale: Scale) -> List<Rect> {
  all_marks(ink, area, scale.gap).filter(mark => total(ink, mark) > scale.speck)
}

pub fn print(ink: Ink, area: Rect, scale: Scale) -> Print? {
  found = print_marks(ink, area, scale)
  left = try found.map(mark => mark.columns.start).min()
  right = try found.map(mark => mark.columns.end).max()
  top = try found.map(mark => mark.rows.start).min()
  bottom = try found.map(mark => mark.rows.end).max()
  Print {
    box: Rect(left, top, right - left, bottom - top),
    has_large_mark: found.any(
      mark => mark.width() >= 4 * scale.gap or mark.height() >= 4 * scale.gap
    ),
  }
}

fn shadow_depth(counts: [Int], length: Int, gap: Int) -> Int? {
  darkest = try counts.first_items(gap).max()
  first = if 4 * darkest >= 3 * length { try counts.find(darkest) } else { 0 }
  for depth in first..=counts.size / 4 {
    count = counts[depth]
    if counts[first..depth].any(outer => count > outer + 2 * gap) { return none }

    is_falling = counts[depth..].first_items(gap + 1).any(inner => count - inner > gap / 2)
    if 4 * count < 3 * length and not is_falling {
      return if depth == 0 { 0 } else { depth + gap }
    }
  }

  none
}

pub fn frame(ink: Ink, area: Rect, gap: Int) -> Rect? {
  counts = profile(ink, area)
  left = try shadow_depth(counts.columns, area.height(), gap)
  right = try shadow_depth(counts.columns.reversed(), area.height(), gap)
  top = try shadow_depth(counts.rows, area.width(), gap)
  bottom = try shadow_depth(counts.rows.reversed(), area.width(), gap)
  (width, height) = (area.width() - left - right, area.height() - top - bottom)
  if width <= 0 or height <= 0 { return none }
  Rect(area.columns.start + left, area.rows.start + top, width, height)
}

// Compares each line of a deep shadow with every line outside it, but for the outermost gap.
fn hides_print(image: Image, paper: u8, area: Rect, inside: Rect, gap: Int) -> Bool {
  counts = profile(Ink { image, level: u8(Int(paper).ceil_div(2)) }, area)
  sides = [
    (counts.columns, inside.columns.start - area.columns.start - gap),
    (counts.columns.reversed(), area.columns.end - inside.columns.end - gap),
    (counts.rows, inside.rows.start - area.rows.start - gap),
    (counts.rows.reversed(), area.rows.end - inside.rows.end - gap),
  ]

  for (lines, depth) in sides {
    for inner in gap..depth {
      has_grown = lines[gap..inner].any(outer => lines[inner] - outer > 2 * gap)
      if has_grown and depth > lines.size / 20 { return true }
    }
  }

  false
}

// Adds up the ink of a group of cells, and of all the cells that ink joins to it.
fn joined_ink(group: [(Int, Int)], amounts: Map<(Int, Int), Int>) -> Int {
  var joined = Set.of(group), size = 0
  while size != joined.size {
    size = joined.size
    for (x, y) in joined.keys() {
      near = List.filled_by(9, k => (x + k % 3 - 1, y + k / 3 - 1))
      joined.extend(near.filter(cell => amounts.has(cell)))
    }
  }

  joined.keys().sum(cell => amounts[cell])
}

// Returns how many of the pixels that `is_wanted` picks are in each cell that has any.
fn per_cell(image: Image, gap: Int, is_wanted: fn(Int, Int) -> Bool) -> Map<(Int, Int), Int> {
  var amounts = Map<(Int, Int), Int>()
  for y in 0..image.height {
    for x in 0..image.width {
      if is_wanted(x, y) { amounts.increment((x / gap, y / gap)) }
    }
  }

  amounts
}

fn is_in_gutter(gutter: Span?, x: Int) -> Bool {
  gutter is some(columns) and columns.start <= x < columns.end
}

// Returns the cells with ink that's in the gutter, or in the area and outside its frame.
fn cells_outside(ink: Ink, area: Rect, inside: Rect, gutter: Span?, gap: Int) -> List<(Int, Int)> {
  per_cell(ink.image, gap, (x, y) => {
    pixel = Rect(x, y, 1, 1)
    is_dark(ink, x, y)
      and (is_in_gutter(gutter, x) or (area.contains(pixel) and not inside.contains(pixel)))
  }).keys()
}

// Gives a label to each cell, and lets neighbors take the lower one until nothing changes. Returns
// the groups that aren't shadow.
fn strays(cells: [(Int, Int)], image: Image, gutter: Span?, gap: Int) -> List<List<(Int, Int)>> {
  in_gutter = per_cell(image, gap, (x, _) => is_in_gutter(gutter, x))
  at_edge = per_cell(image, gap, (x, y) => not image.bounds().contains(Rect(x, y, 1, 1).grown(gap)))
  var labels = Map.of(cells, cell => (cell, cell)), is_settled = false
  while not is_settled {
    is_settled = true
    for (x, y) in cells {
      for k in 0..9 {
        if labels.get((x + k % 3 - 1, y + k / 3 - 1)) is some(label) and label < labels[(x, y)] {
          labels[(x, y)] = label
          is_settled = false
        }
      }
    }
  }

  firsts = cells.filter(cell => labels[cell] == cell)
  firsts.map(label => cells.filter(cell => labels[cell] == label)).filter(group => {
    along_fold = group.filter(cell => in_gutter.has(cell)).group_by(cell => cell.1).size
    is_binding = 4 * along_fold * gap >= image.height
    not is_binding and not group.any(cell => at_edge.has(cell))
  })
}

pub fn has_stray_print(ink: Ink, area: Rect, inside: Rect, gutter: Span?, scale: Scale) -> Bool {
  amounts = per_cell(ink.image, scale.gap, (x, y) => is_dark(ink, x, y))
  cells = cells_outside(ink, area, inside, gutter, scale.gap)
  strays(cells, ink.image, gutter, scale.gap).any(group => joined_ink(group, amounts) > scale.speck)
}

pub fn has_faint_stray_print(
  ink: Ink,
  faint: Ink,
  area: Rect,
  inside: Rect,
  gutter: Span?,
  scale: Scale,
) -> Bool {
  (image, gap) = (ink.image, scale.gap)
  amounts = per_cell(image, gap, (x, y) => is_dark(faint, x, y))
  var cells = Set.of(cells_outside(ink, area, inside, gutter, gap))
  cells.extend(
    cells_outside(faint, area, inside, gutter, gap).filter(cell => amounts[cell] > gap * gap / 4)
  )

  fold_columns = gutter.map(columns => Span { start: columns.start + gap, end: columns.end - gap })
  unframed = cells_outside(faint, area, inside, fold_columns, gap)
  strays(cells.keys(), image, gutter, gap).any(group => {
    stands_out = group.filter(cell => unframed.has(cell)).any(((x, y)) => {
      near = List.filled_by(25, k => (x + k % 5 - 2, y + k / 5 - 2))
      whole = near.filter(((i, j)) => 0 <= i < image.width / gap and 0 <= j < image.height / gap)
      whole.any(other => amounts[(x, y)] - (amounts.get(other) else 0) > gap * gap / 4)
    })

    stands_out and joined_ink(group, amounts) > scale.speck
  })
}

pub fn fold(ink: Ink, inside: Rect, gap: Int) -> Span? {
  side = inside.width() * 2 / 5
  (start, end) = (inside.columns.start + side, inside.columns.end - side)
  counts = profile(ink, Rect { ..inside, columns: Span { start, end } }).columns
  for run in groups(counts.map(count => Int(count > gap / 2)), start, 1) {
    columns = List.filled_by(run.size(), i => run.start + i)
    tall = columns.filter(x => columns.all(other => 2 * counts[x - start] >= counts[other - start]))
    core = Span { start: tall[0], end: tall[tall.size - 1] + 1 }
    clean_rows = profile(ink, Rect { ..inside, columns: core }).rows.count(count => count == 0)
    is_narrow = start < run.start and run.end < end and 16 * run.size() <= inside.width()
    if is_narrow and 16 * clean_rows <= inside.height() { return core }
  }

  clean = groups(counts.map(count => Int(count <= gap / 2)), start, 1)
  var widest = Span { start, end: start }
  for run in clean {
    if run.size() > widest.size() { widest = run }
  }

  // Widens the frame's middle by half a pixel at a time, until it touches the widest stretch.
  var low = inside.columns.start + inside.columns.end, high = low
  while high < 2 * widest.start or 2 * widest.end < low {
    if clean.any(run => run.size() >= 2 * gap and 2 * run.start <= high and low <= 2 * run.end) {
      return none
    }

    (low, high) = (low - 1, high + 1)
  }

  center = (widest.start + widest.end) / 2
  if widest.size() >= 2 * gap { Span { start: center, end: center } } else { none }
}

fn is_light(pixel: u8, paper: u8) -> Bool { 8 * Int(pixel) > 9 * Int(paper) }

// Blackens the light pixels, whitens the rest, and takes that for ink.
fn light_marks(image: Image, paper: u8, area: Rect, scale: Scale) -> List<Rect> {
  pixels = image.pixels.map(pixel => if is_light(pixel, paper) { u8(0) } else { u8(255) })
  print_marks(Ink { image: Image { ..image, pixels }, level: 128 }, area, scale)
}

fn page(image: Image, paper: u8, area: Rect, gutter: Span?, scale: Scale) -> Page {
  ink = Ink { image, level: u8((3 * Int(paper)).ceil_div(4)) }
  faint = Ink { image, level: u8((7 * Int(paper)).ceil_div(8)) }
  inside = frame(ink, area, scale.gap) else fail Doubt.unclear_shadow
  if has_stray_print(ink, area, inside, gutter, scale) { fail Doubt.print_at_edge }
  if hides_print(image, paper, area, inside, scale.gap) { fail Doubt.unclear_shadow }
  if print(ink, inside, scale) is some(found) {
    if not inside.grown(-scale.gap).contains(found.box) { fail Doubt.print_at_edge }
    if not found.has_large_mark { fail Doubt.small_marks }
    if has_faint_stray_print(ink, faint, area, inside, gutter, scale) { fail Doubt.print_at_edge }

    var box = found.box
    for mark in print_marks(faint, inside, scale) + light_marks(image, paper, inside, scale) {
      if inside.contains(mark.grown(scale.gap)) { box = box.hull(mark) }
    }

    if total(faint, inside) - total(faint, box) > inside.width() * inside.height() / 3 {
      fail Doubt.unclear_paper
    }

    if total(ink, inside) - total(ink, box) > 100 * scale.speck { fail Doubt.lost_specks }
    return :printed(Content { frame: inside, print: box })
  }

  clear = frame(faint, area, scale.gap) else fail Doubt.faint_marks
  (columns, gap) = (area.columns.hull(gutter else area.columns), scale.gap)
  (left, right) = (max(columns.start, gap), min(columns.end, image.width - gap))
  var light = 0
  for y in min(clear.rows.start, gap)..max(clear.rows.end, image.height - gap) {
    for x in min(clear.columns.start, left)..max(clear.columns.end, right) {
      if is_light(image.pixels[y * image.width + x], paper) { light += 1 }
    }
  }

  has_marks =
    has_stray_print(faint, area, clear, gutter, scale) or print(faint, clear, scale) is not none
  if has_marks or light > scale.speck { fail Doubt.faint_marks }
  if total(faint, clear) > 100 * scale.speck { fail Doubt.many_specks }
  :blank
}

pub fn paper_of(image: Image) -> u8 {
  samples = List.filled_by(4096, k => {
    (x, y) = ((k % 64 * 2 + 1) * image.width / 128, (k / 64 * 2 + 1) * image.height / 128)
    image.pixels[y * image.width + x]
  })

  samples.sorted()[4096 - 410]
}

fn shifted(area: Rect, x: Int, y: Int) -> Rect {
  Rect(area.columns.start + x, area.rows.start + y, area.width(), area.height())
}

// Returns the page as it was decided, if it was.
fn settled(choice: Choice?, inside: Rect) -> Page? {
  :print(box) = try choice else return :decided_blank
  if not inside.contains(box) { fail Doubt.misfit }
  :printed(Content { frame: inside, print: box })
}

// `image` is what's left of a scan once `x` columns and `y` rows are cut off its left and top.
fn pages(image: Image, x: Int, y: Int, is_double: Bool, speck: u32?, decided: Decided) -> Verdict {
  (width, height) = (Int(image.width), Int(image.height))
  (on_left, on_right) = (decided.whole else decided.left, decided.whole else decided.right)
  var split: Span? = none
  if decided.split is some(:fold(column)) {
    if column - x < 1 or column - x > width - 1 { fail Doubt.misfit }
    split = Span { start: column - x, end: column - x }
  }

  if is_double and decided.whole is some(:print(_)) { fail Doubt.misfit }
  if not is_double and (decided.left else decided.right) is not none { fail Doubt.misfit }
  (left_end, right_start) = (split?.start else width, split?.end else 0)
  only = settled(on_left, Rect(x, y, left_end, height))
  _ = settled(on_right, Rect(x + right_start, y, width - right_start, height))

  if decided.is_kept { fail Doubt.as_decided }
  if not is_double and only is some(found) { return :single(found) }
  if on_left == :blank and on_right == :blank { return :double(:decided_blank, :decided_blank) }

  paper = paper_of(image)
  if 2 * Int(paper) < image.white and (on_left is none or on_right is none) { fail Doubt.too_dark }

  gap = max(4, min(height, if is_double { width / 2 } else { width }) / 150)
  var scale = Scale { gap, speck: gap * gap / 8 }
  if speck is some(chosen) { scale.speck = chosen }
  if not is_double {
    return :single(shifted_page(page(image, paper, image.bounds(), none, scale), x, y))
  }

  if split is none {
    ink = Ink { image, level: u8((3 * Int(paper)).ceil_div(4)) }
    split = fold(ink, frame(ink, image.bounds(), gap) else fail Doubt.unclear_shadow, gap)
  }

  Span { start, end } = split else fail Doubt.no_fold
  gutter = Span { start: start - gap, end: end + gap }
  (left, right) = (Rect(0, 0, start, height), Rect(end, 0, width - end, height))
  known = (settled(on_left, shifted(left, x, y)), settled(on_right, shifted(right, x, y)))
  :double(
    known.0 else shifted_page(page(image, paper, left, gutter, scale), x, y),
    known.1 else shifted_page(page(image, paper, right, gutter, scale), x, y),
  )
}

fn shifted_page(found: Page, x: Int, y: Int) -> Page {
  :printed(content) = found else return found
  :printed(Content { frame: shifted(content.frame, x, y), print: shifted(content.print, x, y) })
}

// Copies what isn't ignored to an image of its own, and passes that to `f`.
pub fn with_cut<T: Owned>(image: Image, ignored: Ignored?, f: fn(Image) -> T) -> T? {
  cut = ignored else return f(image)
  (width, height) = (image.width - cut.left - cut.right, image.height - cut.top - cut.bottom)
  if width < 1 or height < 1 { return none }
  pixels = List.filled_by(width * height, at => {
    image.pixels[(cut.top + at / width) * image.width + cut.left + at % width]
  })

  f(Image { width, height, white: image.white, pixels })
}

pub fn judge(
  image: Image,
  is_double: Bool,
  speck: u32? = none,
  decided: Decided = Decided {},
) -> Verdict {
  (x, y) = (decided.ignored?.left else 0, decided.ignored?.top else 0)
  with_cut(image, decided.ignored, cut => {
    pages(cut, x, y, is_double, speck, decided) catch doubt { Verdict.doubtful(doubt) }
  }) else :doubtful(:misfit)
}

// Moves a stretch as long as `other` from where `other` lies until it covers `own`.
fn cover(own: Span, other: Span) -> Span {
  if own.size() >= other.size() { return own }
  var moved = other
  while not moved.contains(own) {
    step = if own.start < moved.start { -1 } else { 1 }
    moved = Span { start: moved.start + step, end: moved.end + step }
  }

  moved
}

// Lays the facing page's print over this page, as when the book is closed, and goes around both.
pub fn window(content: Content, facing: Page, is_left: Bool, margin: Int) -> Rect {
  :printed(other) = facing else return content.print.grown(margin)
  mirror = if is_left {
    content.frame.columns.start + other.frame.columns.end
  } else {
    content.frame.columns.end + other.frame.columns.start
  }

  top = content.frame.rows.start + other.print.rows.start - other.frame.rows.start
  laid = Rect(mirror - other.print.columns.end, top, other.print.width(), other.print.height())
  block = Rect {
    columns: cover(content.print.columns, laid.columns),
    rows: cover(content.print.rows, laid.rows),
  }

  block.grown(margin)
}

pub fn crop(content: Content, facing: Page, is_left: Bool, margin: Int) -> Rect {
  window(content, facing, is_left, margin).overlap(content.frame)
}

// A sheet is doubtful if no page of this size could hold the print of one of its pages.
pub fn verdict_at_size(verdict: Verdict, size: PageSize?) -> Verdict {
  wanted = size else return verdict
  found: List<Page> = match verdict {
    :doubtful(_) => []
    :single(only) => [only]
    :double(left, right) => [left, right]
  }

  for one in found {
    :printed(Content { print: box, .. }) = one else continue
    if not Rect(box.columns.start, box.rows.start, wanted.width, wanted.height).contains(box) {
      return :doubtful(:too_large)
    }
  }

  verdict
}

// Gains or loses a line at a time, at each end in turn.
fn stretched(span: Span, size: Int, begins_at_start: Bool) -> Span {
  var now = span, is_at_start = begins_at_start
  while now.size() != size {
    step = if now.size() < size { 1 } else { -1 }
    if is_at_start { now.start -= step } else { now.end += step }
    is_at_start = not is_at_start
  }

  now
}

pub fn window_at_size(
  content: Content,
  facing: Page,
  is_left: Bool,
  margin: Int,
  size: PageSize?,
) -> Rect {
  natural = window(content, facing, is_left, margin)
  wanted = size else return natural
  sized = Rect {
    columns: stretched(natural.columns, wanted.width, is_left and facing is :printed(_)),
    rows: stretched(natural.rows, wanted.height, false),
  }

  if sized.contains(content.print) or facing is not :printed(_) { return sized }
  window_at_size(content, :blank, is_left, margin, size)
}

// Returns the file of a page that shows `area` of the image, with paper for all outside `inside`.
pub fn page_file(image: Image, area: Rect, inside: Rect, paper: u8) -> List<u8> {
  var file = concat(["P5\n{area.width()} {area.height()}\n{image.white}\n"])
  for y in area.rows.start..area.rows.end {
    for x in area.columns.start..area.columns.end {
      is_kept = inside.contains(Rect(x, y, 1, 1))
      file.push(if is_kept { image.pixels[y * image.width + x] } else { paper })
    }
  }

  file
}
