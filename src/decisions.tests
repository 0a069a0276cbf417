fn parsed(file: [u8]) -> Decisions { Decisions.parse(file, Set.of(["a.pgm", "b c.pgm"])) }

fn first_bad(file: [u8]) -> (Int, Problem)? {
  _ = parsed(file) catch bad { return (bad.number, bad.problem) }
  none
}

test "a line decides only the sheet that it names" {
  decisions = parsed("b c.pgm\twhole\tkeep")
  expect decisions.about("b c.pgm") == Decided { is_kept: true }
  expect decisions.about("a.pgm") == Decided {}
}

test "empty lines, CRLF and further fields in any encoding change nothing" {
  ending =
    each(concat(["\n"]), concat(["\r\n\r\n"]), concat(["\t"]), concat(["\t1\t", [0xe9], "\n"]))
  expect parsed(concat(["\n\r\na.pgm\twhole\tkeep", ending])) == parsed("a.pgm\twhole\tkeep")
  expect parsed("") == Decisions()
}

test "a line of another form is bad" {
  (line, problem) = each(
    (" ", Problem.too_few_fields),
    ("a.pgm\twhole", Problem.too_few_fields),
    ("a.pgm whole keep", Problem.too_few_fields),
    ("\t\t", Problem.bad_part),
    ("a.pgm\tWhole\tkeep", Problem.bad_part),
    ("a.pgm\twhole\t\tkeep", Problem.bad_decision),
    ("a.pgm\twhole\tkeep ", Problem.bad_decision),
    ("a.pgm\twhole\tkeep\r\r", Problem.bad_decision),
    ("a.pgm\twhole\tdoubtful", Problem.bad_decision),
    ("a.pgm\tleft\tkeep", Problem.needs_whole),
    ("*\tleft\tignore 1,2,3,4", Problem.needs_whole),
    ("*\twhole\tsingle", Problem.needs_name),
    ("*\twhole\tkeep", Problem.needs_name),
    ("a.pgm\tleft\tsingle", Problem.needs_whole),
    ("a.pgm\tright\tfold 5", Problem.needs_whole),
  )

  expect first_bad(line) == (1, problem)
}

test "a name has to be exactly a sheet's" {
  name = each("", "A.pgm", "a", " a.pgm", "./a.pgm", "*.pgm", "\u{feff}a.pgm")
  expect first_bad("{name}\twhole\tkeep") == (1, :unknown_name)
  expect first_bad(concat([[0xff], "a.pgm\twhole\tkeep"])) == (1, :unknown_name)
}

test "a name that isn't UTF-8 is matched by its bytes" {
  name = concat(["caf", [0xe9], ".pgm"])
  listed = system.decode_file_name(name)
  expect Decisions.parse(concat([name, "\twhole\tkeep"]), Set.of([listed])).about(listed).is_kept
}

test "the first bad line is given, counting the empty ones" {
  expect first_bad("\na.pgm\twhole\tkeep\r\n\r\na.pgm\twhole\tkeep\nnonsense") == (4, :repeated)
}

test "a page is settled only once, and the whole sheet counts for both halves" {
  choice = each("blank", "print 1x1+0+0")
  lines = ["whole\tkeep", "whole\t{choice}", "left\tblank", "right\t{choice}"]
  (first, second) = (each(0..4), each(0..4))
  is_each_half = first + second == 5
  expect first_bad("a.pgm\t{lines[first]}\na.pgm\t{lines[second]}")
    == if is_each_half { none } else { (2, :repeated) }
  expect first_bad("a.pgm\t{lines[first]}\nb c.pgm\t{lines[second]}") is none
}

test "a number is digits, up to 2147483647" {
  expect parse_decision("fold 0") == :split(:fold(0))
  expect parse_decision("fold {"0".repeat(each(0, 30))}2147483647") == :split(:fold(2_147_483_647))
  expect parse_number(
    each("", "2147483648", "18446744073709551617", "-0", "+1", "1_0", "1.0", " 1", "٣")
  ) is none
  expect parse_decision(each("fold", "fold ", "fold  1", "fold 1 ", "fold1", "single 1")) is none
}

test "a sheet gets one single or fold, besides what settles its pages" {
  (first, second) = (each("single", "fold 5"), each("single", "fold 5"))
  expect first_bad("a.pgm\twhole\t{first}\na.pgm\twhole\tkeep\na.pgm\twhole\t{second}")
    == (3, :repeated)
}

test "print is a rectangle of at least one pixel" {
  expect parse_decision("print 1x2+3+4") == :page(:print(Rect(3, 4, 1, 2)))
  most = 2_147_483_647
  expect parse_rect("{most}x{most}+{most}+{most}") == Rect(most, most, most, most)
  expect parse_rect(
    each(
      "",
      "0x1+0+0",
      "1x0+0+0",
      "1x1",
      "1x1+0",
      "1x1+0+0+0",
      "1x1x1+0+0",
      "1X1+0+0",
      "1x1-1+0",
      "1+1x0+0",
      "1x1++0",
      "1x1+0+2147483648",
    )
  ) is none
}

test "ignore has four numbers" {
  expect parse_decision("ignore 1,2,3,4")
    == :ignore(Ignored { left: 1, top: 2, right: 3, bottom: 4 })
  expect parse_ignored(each("", "1,2,3", "1,2,3,4,", "1,2,3,4,5", "1,,3,4", "1, 2,3,4", "1,2,3,-4"))
    is none
}

test "* covers each sheet that has no ignore of its own, in either order" {
  lines = ["*\twhole\tignore 1,2,3,4", "a.pgm\twhole\tignore 0,0,0,0", "b c.pgm\twhole\tkeep"]
  decisions = parsed(each(lines.join("\n"), lines.reversed().join("\n")))
  sheet = Rect(0, 0, 10, 20)
  expect decisions.about("a.pgm").area(sheet) == sheet
  expect decisions.about("b c.pgm").area(sheet) == Rect(1, 2, 6, 14)
  expect decisions.about("b c.pgm").is_kept
}

test "a name gets one ignore, and so does *" {
  line = "{each("*", "a.pgm")}\twhole\tignore 1,2,3,4\n"
  expect first_bad(line + line) == (2, :repeated)
}

test "no file makes it panic" (file: List<u8>) { _ = first_bad(file) }
