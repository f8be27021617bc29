// What can be typed in a name, and what a reader takes it for.
table Glyph     | typed: Str         | read_as: Str {
  small         | "e"                | "e"
  capital       | "E"                | "e"
  accented      | "é"                | "é"
  big_accented  | "É"                | "é"
  in_two_parts  | "e\u{301}"         | "é"
  split_accent  | "e\u{200b}\u{301}" | "é"
  hyphen        | "-"                | "-"
  space         | " "                | " "
  tab           | "\t"               | " "
  new_line      | "\n"               | " "
  no_break      | "\u{a0}"           | " "
  figure_space  | "\u{2007}"         | " "
  thin_no_break | "\u{202f}"         | " "
  soft_hyphen   | "\u{ad}"           | ""
  no_width      | "\u{200b}"         | ""
  non_joiner    | "\u{200c}"         | ""
  joiner        | "\u{200d}"         | ""
  word_joiner   | "\u{2060}"         | ""
  order_mark    | "\u{feff}"         | ""
}

fn as_typed(glyphs: [Glyph]) -> Text { glyphs.map(it => Text(it.typed)).join("") }

fn as_read(glyphs: [Glyph]) -> Text {
  glyphs.map(it => Text(it.read_as)).join("").words().list().join(" ")
}

test "two names read alike just when a reader takes them for the same words" (
  one: List<Glyph>,
  other: List<Glyph>,
) {
  expect read_alike(as_typed(one), as_read(one))
  expect read_alike(as_typed(one), as_typed(other)) == (as_read(one) == as_read(other))
}

test "whatever is inside a name counts just if it's seen" {
  for one in Glyph.all {
    for other in Glyph.all {
      expect read_alike("a{one.typed}z", "a{other.typed}z") == (one.read_as == other.read_as)
    }
  }
}

test "a name needs a letter or a digit, whatever else it has" (glyphs: List<Glyph>) {
  expect has_letter_or_digit(as_typed(glyphs)) == glyphs.any(it => it.read_as is "e" | "é")
}

test "any alphabet will do" {
  for name in ["Ö", "7", "Ф", "λ", "ش", "٧", "牧", "목", "क", "𐐀"] {
    expect has_letter_or_digit(name)
  }
}

test "marks, symbols and whatever shows as nothing won't" {
  marks = [
    "\u{301}",
    "\u{200e}",
    "\u{202e}",
    "\u{fe0f}",
    "\u{e0041}",
    "\u{0}",
    "\u{2800}",
    "🧀",
    "?",
  ]
  hangul_fillers = ["\u{115f}", "\u{1160}", "\u{3164}", "\u{ffa0}"]
  for name in marks[..] + hangul_fillers { expect not has_letter_or_digit(name) }
}
