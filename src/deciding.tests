// Makes up decisions for the tests.
import random
import ./decisions { Choice, Decided, Ignored }
import ./geometry { Rect }

pub fn any_ignored(edit rng: random.Rng, sheet: Rect) -> Ignored {
  most = if rng.chance(0.1) { sheet.width() } else { 14 }
  Ignored {
    left: rng.below(most),
    top: rng.below(most),
    right: rng.below(most),
    bottom: rng.below(most),
  }
}

// Print is mostly near the middle of `page`, and sometimes anywhere in it or past its edge.
fn any_choice(edit rng: random.Rng, page: Rect) -> Choice? {
  if rng.chance(0.5) { return none }
  if rng.chance(0.4) { return :blank }

  room = if rng.chance(0.8) { page.grown(-min(page.width(), page.height()) / 4) } else { page }
  :print(
    Rect(
      room.columns.start + rng.below(room.width()),
      room.rows.start + rng.below(room.height()),
      rng.between(1, 12),
      rng.between(1, 12),
    )
  )
}

// Returns what a sound file could say about a sheet. Most of it fits.
pub fn any_decided(edit rng: random.Rng, sheet: Rect) -> Decided {
  var decided = Decided {}
  (width, height) = (sheet.width(), sheet.height())
  if rng.chance(0.5) { decided.ignored = any_ignored(edit rng, sheet) }
  match rng.below(10) {
    0 => decided.split = :single
    1 => decided.split = :fold(rng.below(width + 2))
    2 => decided.split = :fold(max(width / 2 + rng.between(-4, 4), 0))
    else => {}
  }

  if rng.chance(0.1) {
    decided.is_kept = true
  } else if rng.chance(if is_double(decided, sheet) { 0.8 } else { 0.1 }) {
    half = width.ceil_div(2)
    decided.left = any_choice(edit rng, Rect(0, 0, half, height))
    decided.right = any_choice(edit rng, Rect(width - half, 0, half, height))
  } else {
    decided.whole = any_choice(edit rng, sheet)
  }

  decided
}

pub fn is_double(decided: Decided, sheet: Rect) -> Bool {
  if decided.split is some(split) { split != :single } else { sheet.width() > sheet.height() }
}

fn choice_text(choice: Choice) -> Text {
  :print(box) = choice else return "blank"
  "print {box.width()}x{box.height()}+{box.columns.start}+{box.rows.start}"
}

// Returns the lines that say this about `name`.
pub fn lines_for(name: Str, decided: Decided) -> List<Text> {
  var lines = List<Text>()
  if decided.ignored is some(cut) {
    lines.push("whole\tignore {cut.left},{cut.top},{cut.right},{cut.bottom}")
  }

  if decided.split is some(:single) { lines.push("whole\tsingle") }
  if decided.split is some(:fold(x)) { lines.push("whole\tfold {x}") }
  if decided.is_kept { lines.push("whole\tkeep") }
  if decided.whole is some(choice) { lines.push("whole\t{choice_text(choice)}") }
  if decided.left is some(choice) { lines.push("left\t{choice_text(choice)}") }
  if decided.right is some(choice) { lines.push("right\t{choice_text(choice)}") }
  lines.map(line => "{name}\t{line}")
}
