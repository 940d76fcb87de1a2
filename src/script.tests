import ./fixtures { LineEnd, Piece, small_font, text_of, tokens_of }

fn inn_message(index: Int, pieces: [Piece]) -> Message {
  Message { id: "inn.{index}", bank: 0, slot: 0, start: 0, tokens: tokens_of(pieces), paired: [] }
}

fn read_inn(text: Str) -> List<Text?> {
  read_translations(text, [inn_message(0, [:medium]), inn_message(1, [:tilde])], small_font())
}

test "a fresh export reads back with nothing translated" (first: List<Piece>, second: List<Piece>) {
  messages = [inn_message(0, first), inn_message(1, second)]
  expect read_translations(write(messages, small_font()), messages, small_font()) == [none, none]
}

test "an original with spaces at its ends is still recognized" {
  messages = [inn_message(0, [:space, :medium, :space])]
  expect read_translations(write(messages, small_font()), messages, small_font()) == [none]
}

test "an original whose accent is a letter of its own is still recognized" {
  var font = small_font()
  expect font.add(0x81, '\u{303}', 0)
  messages = [Message { ..inn_message(0, []), tokens: [:letter('a'), :letter(0x81)] }]
  expect read_translations(write(messages, font), messages, font) == [none]
}

test "a translation goes to its heading's message, in any order" {
  expect read_inn("[inn.1]\n> m\n[inn.0]\n>i") == ["i", "m"]
  expect read_inn("[inn.1]\n> m") == [none, "m"]
}

test "a translation may take several lines, from any editor" {
  expect read_inn("[inn.1]\r\n< n\u{303} \r\n> a\r\n# A note\r\n>\r\n  > m \r\n") == [none, "a m"]
}

test "a script that could misplace a translation is refused" {
  (text, expected) = each(
    ("> a", "line 1: expected a heading, such as [shop.0]"),
    ("[inn.2]", "line 1: the map has no message inn.2"),
    ("[inn.0]\n[inn.0]", "line 2: inn.0 is here twice"),
    ("[inn.0]\n< m", "line 2: this isn't what inn.0 says in this game"),
    ("[inn.0]\n> a\nm", "line 3: expected a [heading], or a line that starts with <, > or #"),
    ("[inn.0]\n[inn.1\n> a", "line 2: expected a [heading], or a line that starts with <, > or #"),
  )
  expect ({ "read {read_inn(text).size}" } catch BadScript(bad) { "{bad}" }) == expected
}

table Line | written: Str {
  empty    | ""
  comment  | "# A note"
  heading  | "[inn.1]"
  quote    | "< a"
  words    | "> a m"
  no_words | ">"
}

fn meaning(text: Str) -> Text {
  read_inn(text).map(translation => translation else "none").join("|") catch BadScript(bad) {
    "{bad}"
  }
}

test "a script means the same whichever line ends it has" (
  first_end: LineEnd,
  drawn: List<(Line, LineEnd)>,
) {
  var lines: List<(Text, LineEnd)> = [("[inn.0]", first_end)]
  for (line, end) in drawn { lines.push((line.written, end)) }
  expect meaning(text_of(lines)) == meaning(lines.map(line => line.0).join("\n"))
}
