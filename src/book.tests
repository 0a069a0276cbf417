test "numbers in names are ordered by value" {
  expect in_reading_order(["b1", "a10", "a9", "a00", "a", "a9-10", "a9-2", "a011"])
    == ["a", "a00", "a9", "a9-2", "a9-10", "a10", "a011", "b1"]
}

// In `sheets`, s is a single page and D is a double one.
fn grouped(sheets: Str, first_page: Side) -> Text {
  found = openings(sheets.bytes.map(sheet => sheet == 'D'), first_page)
  found.map(opening => sheets[opening.start..opening.end]).join(" ")
}

test "single pages pair up from the first left-hand page" {
  expect grouped("", :right) == ""
  expect grouped("ssssss", :right) == "s ss ss s"
  expect grouped("sssss", :left) == "ss ss s"
}

test "a double page stands alone, and a left-hand page follows it" {
  expect grouped("ssDssDD", :right) == "s s D ss D D"
  expect grouped("Dss", :right) == "D ss"
}
