// The order of the sheets, and which of them face each other.
import ./geometry { Span }

const digits = ascii_set("0123456789")

// Each number becomes its length and then its digits, so that scan9 comes before scan10.
fn order_key(name: [u8]) -> List<u8> {
  var key = List<u8>(), at = 0
  while at < name.size {
    if not name[at].is_digit() {
      key.push(name[at])
      at += 1
      continue
    }

    end = name.skip(at, digits)
    number = name[name.skip(at, "0")..end]
    key.extend(number.size.zero_pad(3))
    key.extend(number)
    at = end
  }

  key
}

pub fn in_reading_order(names: [Text]) -> List<Text> {
  claim is_permutation(result, names)

  names.sorted_by(name => order_key(name))
}

pub type Side = left | right

// The side that the sheet at `at` would be on as a single page. Sides take turns, and a left-hand
// page follows a double one.
spec fn side_at(is_double: [Bool], first_page: Side, at: Int) -> Side {
  require at <= is_double.size

  if at <= 0 { return first_page }
  if is_double[at - 1] or side_at(is_double, first_page, at - 1) == :right { :left } else { :right }
}

// The sheet at `at` and the next are single pages that face each other.
spec fn faces_next(is_double: [Bool], first_page: Side, at: Int) -> Bool {
  0 <= at < is_double.size - 1
    and not is_double[at]
    and not is_double[at + 1]
    and side_at(is_double, first_page, at) == :left
}

// Groups the sheets into openings, each of which is what a reader sees at once: a double page, two
// single pages that face each other, or a single page with no partner. Blank sheets count too,
// since an empty back is still a left-hand page.
pub fn openings(is_double: [Bool], first_page: Side) -> List<Span> {
  // Every sheet is in exactly one opening.
  claim if result.is_empty() {
    is_double.is_empty()
  } else {
    result[0].start == 0 and result[result.size - 1].end == is_double.size
  }

  claim every k in 1..result.size { result[k - 1].end == result[k].start }
  claim every opening in result { opening.start < opening.end <= opening.start + 2 }

  // Two sheets share an opening if they face each other, and only then.
  claim every opening in result {
    (opening.end == opening.start + 2) == faces_next(is_double, first_page, opening.start)
      and not faces_next(is_double, first_page, opening.end - 1)
  }

  var found = List<Span>(), start = 0
  while start < is_double.size {
    is_left_page = not is_double[start] and (start > 0 or first_page == :left)
    has_partner = is_left_page and start + 1 < is_double.size and not is_double[start + 1]
    end = if has_partner { start + 2 } else { start + 1 }
    found.push(Span { start, end })
    start = end
  }

  found
}
