import ./canvas { Canvas }
import ./decisions { Ignored }
import ./sheet { bannered, bordered, double, printed }

// Has paper that's too dark to judge.
fn dark(width: Int = 120) -> Canvas {
  var sheet = Canvas(width, 160)
  sheet.paint(Rect(0, 0, width, 160), 100)
  sheet
}

// Has print right across its middle.
fn foldless() -> Canvas {
  var sheet = bordered(240)
  sheet.write(Rect(60, 40, 120, 77))
  sheet
}

test "a page that's decided blank raises no doubt, even on dark paper" {
  sheet = each(dark(), foldless())
  expect sheet.verdict(false, decided: Decided { whole: :blank }) == :single(:decided_blank)
}

test "dropping both halves needs no fold" {
  (sheet, decided) = (
    each(dark(240), foldless()),
    each(Decided { whole: :blank }, Decided { left: :blank, right: :blank }),
  )

  expect sheet.verdict(true, decided: decided) == :double(:decided_blank, :decided_blank)
}

test "a doubt about an unsettled half, or about the fold, still keeps the sheet whole" {
  var sheet = bordered(240)
  sheet.paint(Rect(60, 100, 3, 5))
  expect sheet.verdict(true, decided: Decided { left: :blank }) == :double(:decided_blank, :blank)

  decided = Decided { right: :blank }
  expect sheet.verdict(true, decided: decided) == :doubtful(:small_marks)
  expect foldless().verdict(true, decided: decided) == :doubtful(:no_fold)
  expect dark(240).verdict(true, decided: decided) == :doubtful(:too_dark)
}

test "print on a settled half's banner raises no doubt, though the fold has to be found" {
  sheet = bannered(30, Rect(40, 10, 30, 5), width: 240)
  expect double(sheet) == :doubtful(:unclear_shadow)
  expect sheet.verdict(true, decided: Decided { left: :blank }) == :double(:decided_blank, :blank)
}

test "a decision about half of a single sheet doesn't fit" {
  decided = each(
    Decided { left: :blank },
    Decided { right: :blank },
    Decided { left: :blank, right: :blank },
  )
  expect each(bordered(), dark()).verdict(false, decided: decided) == :doubtful(:misfit)
}

test "a decided fold is judged as one that was found there" {
  var sheet = bordered(240)
  sheet.write(Rect(140, 40, 70, 77))
  :double(_, :printed(right)) = double(sheet) else panic("it has print and a clean fold")
  expect sheet.verdict(true, decided: Decided { split: :fold(right.frame.columns.start) })
    == double(sheet)
  expect sheet.verdict(true, decided: Decided { split: :fold(137) }) == :doubtful(:print_at_edge)
}

test "a decided fold isn't looked for, so a settled half's shadow raises no doubt" {
  var sheet = bordered(240)
  sheet.paint(Rect(0, 0, 100, 160))
  expect sheet.verdict(true, decided: Decided { left: :blank }) == :doubtful(:unclear_shadow)
  expect sheet.verdict(true, decided: Decided { left: :blank, split: :fold(120) })
    == :double(:decided_blank, :blank)
}

test "a fold fits if it leaves a column on each side, whatever else is decided" {
  x = each(0, 1, 239, 240, 2_147_483_647)
  decided = Decided {
    ..each(Decided {}, Decided { is_kept: true }, Decided { whole: :blank }),
    split: :fold(x),
  }

  expect (bordered(240).verdict(true, decided: decided) == :doubtful(:misfit)) == (x is not 1 | 239)
}

test "decided print raises no doubt, and has all of its sheet for a frame" {
  (sheet, print) =
    (each(bordered(240), dark(240), foldless()), each(Rect(0, 0, 240, 160), Rect(239, 159, 1, 1)))
  expect sheet.verdict(false, decided: Decided { whole: :print(print) })
    == :single(printed(Rect(0, 0, 240, 160), print))
}

test "a half's frame ends at the fold, which is found even on dark paper" {
  var sheet = each(bordered(240), dark(240))
  sheet.paint(Rect(118, 0, 6, 160))
  (left, right) = (Rect(0, 0, 118, 160), Rect(124, 0, 116, 160))
  expect sheet.verdict(true, decided: Decided { left: :print(left), right: :print(right) })
    == :double(printed(left, left), printed(right, right))

  decided = each(
    Decided { left: :print(Rect(118, 9, 1, 1)), right: :blank },
    Decided { left: :blank, right: :print(Rect(123, 9, 1, 1)) },
  )

  expect sheet.verdict(true, decided: decided) == :doubtful(:misfit)
}

test "settled halves with print still need their fold" {
  decided = Decided { left: :print(Rect(20, 20, 9, 9)), right: :blank }
  expect foldless().verdict(true, decided: decided) == :doubtful(:no_fold)
  expect foldless().verdict(true, decided: Decided { ..decided, split: :fold(29) })
    == :double(printed(Rect(0, 0, 29, 160), Rect(20, 20, 9, 9)), :decided_blank)
}

test "print that doesn't fit comes before a doubt about the other half" {
  var sheet = bordered(240)
  sheet.paint(Rect(60, 100, 3, 5))
  expect sheet.verdict(true, decided: Decided { right: :print(Rect(90, 20, 90, 9)) })
    == :doubtful(:misfit)
}

test "print that no fold could make fit comes before any other doubt" {
  decided = each(
    Decided { whole: :print(Rect(20, 20, 9, 9)) },
    Decided { right: :print(Rect(200, 20, 9, 141)) },
    Decided { left: :print(Rect(20, 20, 9, 9)), split: :fold(28) },
  )

  expect each(foldless(), dark(240)).verdict(true, decided: decided) == :doubtful(:misfit)
}

test "ignoring every pixel doesn't fit, and nor does a fold or print among ignored ones" {
  sides = Ignored { left: 30, top: 5, right: 30, bottom: 5 }
  decided = each(
    Decided { ignored: Ignored { ..sides, right: 210 }, is_kept: true },
    Decided { ignored: Ignored { ..sides, top: 2_147_483_647, bottom: 2_147_483_647 } },
    Decided { ignored: sides, split: :fold(30) },
    Decided { ignored: sides, split: :fold(210) },
    Decided { ignored: sides, left: :print(Rect(29, 20, 9, 9)) },
  )

  expect bordered(240).verdict(true, decided: decided) == :doubtful(:misfit)
}

test "a gap and a speck go by the size of what isn't ignored" {
  var sheet = Canvas(750, 750)
  sheet.paint(Rect(300, 300, 3, 1))
  ignored = Ignored { left: 0, top: 0, right: each(0, 1), bottom: 0 }
  expect sheet.verdict(false, decided: Decided { ignored })
    == if ignored.right == 0 { :single(:blank) } else { :doubtful(:small_marks) }
}
