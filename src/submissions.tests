// Otherwise a rewritten or removed entry might not differ from the one that was in its place.
test "no two submissions are the same, whether true or falsified" {
  submissions = each(Submissions.made_up(1000), Submissions.real(List.filled(1000, "The same")))
  texts = List.filled_by(1000, index => submissions.entry(index))
    + List.filled_by(1000, index => submissions.falsified(index))
  expect Set.of(texts).size == 2000
}

test "a real submission gets a reference, and is falsified by an amendment" {
  submissions = Submissions.real(["Keep Elm Park whole", "S9: Move the line east"])
  expect submissions.count() == 2
  expect submissions.entry(0) == "S1: Keep Elm Park whole"
  expect submissions.falsified(1) == "S2: S9: Move the line east (amended)"
}

fn parsed(file: Str) -> List<Text> {
  :real(texts) = Submissions.parse(file) else panic("they were made up")
  texts
}

test "padding, empty lines and a byte order mark at the start are ignored" {
  expect parsed("\u{feff} a\r\n\r\n \t\r \n\r\tb \t c\r\r\na") == ["a", "b \t c", "a"]
  expect parsed("\u{feff}\na\r") == ["a"]
}

test "nothing else is ignored" {
  expect parsed("\u{feff}\u{feff}a\n\u{feff}b\n\u{a0}\u{200b}\nc\u{2028}d\u{200f}")
    == ["\u{feff}a", "\u{feff}b", "\u{a0}\u{200b}", "c\u{2028}d\u{200f}"]
}

test "a line that looks empty may have carriage returns at its ends, but not inside" {
  expect parsed("a\n\u{a0}\r\r\n\r\u{feff}\nb\n\u{a0}\r") == ["a", "b"]
  expect Submissions.parse("a\n\u{a0}\n\u{a0}\r\u{a0}") fails :control_character(3)
}

test "a file with no submissions is refused" {
  expect Submissions.parse(each("", "\u{feff}", "\n", " \t\r\n\r\n")) fails :no_submissions
}

test "the first line with a control character is named, counting empty lines too" {
  control = each("\u{0}", "\u{b}", "\u{c}", "\u{1b}", "\u{1f}", "\u{7f}", "\u{85}", "\u{9f}")
  line = each("{control}", "{control}b", "b\t{control}", "b{control}c", "b\rc")
  expect Submissions.parse("\u{feff}a\r\n\n{line}\n\u{7}") fails :control_character(3)
}

table Piece        | text: Str  | is_blank: Bool {
  space            | " "        | true
  tab              | "\t"       | true
  no_break_space   | "\u{a0}"   | true
  byte_order_mark  | "\u{feff}" | true
  accented         | "à"        | false  // Its last byte is the same as a no-break space's.
  zero_width_space | "\u{200b}" | false
  narrow_space     | "\u{202f}" | false
}

test "a line is a submission exactly when it has something that isn't blank" (
  lines: List<List<Piece>>,
  is_from_windows: Bool,
) {
  ending = if is_from_windows { "\r\n" } else { "\n" }
  var file = "First", expected: List<Text> = ["First"]
  for pieces in lines {
    line = pieces.map(piece => piece.text).join("")
    file.add("{ending}{line}")
    if not pieces.all(piece => piece.is_blank) { expected.push(line.trim_chars(ascii_set(" \t"))) }
  }

  expect parsed(file) == expected and parsed("{file}{ending}") == expected
}
