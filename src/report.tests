import ./layout { place_alone }
import ./verdict { Content }

fn sample() -> List<Entry> {
  placed = place_alone(Content { frame: Rect(10, 10, 80, 80), print: Rect(15, 30, 40, 20) }, 8)
  [
    Entry { sheet: "a.pgm", part: :left, result: :done(:dropped(:judged)) },
    Entry { sheet: "a.pgm", part: :right, result: :done(:cropped(placed)), page: "0001b.pgm" },
    Entry { sheet: "b.pgm", part: :whole, result: :done(:kept_whole(:too_dark)), page: "0002.pgm" },
    Entry { sheet: "c\t\n.pgm", part: :whole, result: :unreadable("it's cut short") },
  ]
}

const blank = "a.pgm\tleft\tblank\t-\tdropped\n"
const cropped = "a.pgm\tright\tcropped\t0001b.pgm\t53x36+10+22 at 3,0 on 56x36\n"
const doubtful = "b.pgm\twhole\tdoubtful\t0002.pgm\tkept whole: the paper is too dark\n"
const unreadable = "c\u{fffd}\u{fffd}.pgm\twhole\tunreadable\t-\tit's cut short\n"

test "the report has every page" {
  expect full_text(sample())
    == "sheet\tpart\tresult\tpage\tnote\n{blank}{cropped}{doubtful}{unreadable}"
}

test "the summary has all but the cropped pages" {
  expect summary(sample())
    == "{blank}{doubtful}{unreadable}1 cropped, 1 blank, 1 doubtful, 1 unreadable, 0 skipped\n"
}
