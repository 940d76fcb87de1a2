import random
import ./fixtures {
  LineEnd, Piece, messages_of, small_font, text_of, tokens_of, unplaced, with_selectors,
}

fn read_inn(text: Str) -> List<Text?> {
  read_translations(text, messages_of(["a", "ñ"]), small_font())
}

test "a fresh export reads back with nothing translated" (first: List<Piece>, second: List<Piece>) {
  messages = unplaced([tokens_of(first), tokens_of(second)])
  expect read_translations(write(messages, small_font()), messages, small_font()) == [none, none]
}

test "an original with spaces at its ends is still recognized" {
  messages = messages_of([" a "])
  expect read_translations(write(messages, small_font()), messages, small_font()) == [none]
}

test "an original whose accent is a letter of its own is still recognized" {
  var font = small_font()
  expect font.add(0x81, '\u{303}', 0)
  messages = unplaced([[:letter('a'), :letter(0x81)]])
  expect read_translations(write(messages, font), messages, font) == [none]
}

test "a translation goes to its heading's message, in any order" {
  expect read_inn("[inn.1]\n> m\n[inn.0]\n>i") == ["i", "m"]
  expect read_inn("[inn.1]\n> m") == [none, "m"]
}

test "a translation may take several lines, from any editor" {
  expect read_inn("[inn.1]\r\n< n\u{303} \r\n> a\r\n# A note\r\n>\r\n  > m \r\n") == [none, "a m"]
}

test "a script that could misplace a translation is refused" {
  (text, expected) = each(
    ("> a", "line 1: expected a heading, such as [shop.0]"),
    ("a", "line 1: expected a heading, such as [shop.0]"),
    ("[inn.2]", "line 1: the map has no message inn.2"),
    ("[inn.0]\n[inn.0]", "line 2: inn.0 is here twice"),
    ("[inn.0]\n< m", "line 2: this isn't what inn.0 says in this game"),
    ("[inn.0]\n> a\nm", "line 3: expected a [heading], or a line that starts with <, > or #"),
    ("[inn.0]\n[inn.1\n> a", "line 2: expected a [heading], or a line that starts with <, > or #"),
  )
  expect ({ "read {read_inn(text).size}" } catch BadScript(bad) { "{bad}" }) == expected
}

table DrawnLine | written: Str {
  empty         | ""
  comment       | "# A note"
  heading       | "[inn.1]"
  quote         | "< a"
  words         | "> a m"
  no_words      | ">"
}

fn meaning(text: Str) -> Text {
  read_inn(text).map(translation => translation else "none").join("|") catch BadScript(bad) {
    "{bad}"
  }
}

test "a script means the same whichever line ends it has" (
  first_end: LineEnd,
  drawn: List<(DrawnLine, LineEnd)>,
) {
  var lines: List<(Text, LineEnd)> = [("[inn.0]", first_end)]
  for (line, end) in drawn { lines.push((line.written, end)) }
  expect meaning(text_of(lines)) == meaning(lines.map(line => line.0).join("\n"))
}

// The lines of a section that follow its heading and its quote.
table Filling | lines: List<Text>  | translation: Text? {
  nothing     | []                 | none
  waiting     | [">"]              | none
  translated  | ["> a"]            | "a"
  continued   | ["> a", "", "> m"] | "a m"
}

// The section's message says "a" or "ñ". A blank line and a comment may stand before its quote.
data DrawnSection {
  has_heading: Bool,
  says_a: Bool,
  has_note: Bool,
  has_quote: Bool,
  filling: Filling,
}

test "each translation goes to its own message, or a lost heading is reported" (
  drawn: List<DrawnSection>,
) {
  messages = messages_of(drawn.map(section => if section.says_a { "a"[..] } else { "ñ"[..] }))
  var lines = List<Text>(), wanted = List<Text?>()
  var is_begun = false, orphan: Int? = none
  for index, section in drawn {
    wanted.push(section.filling.translation)

    // A heading's loss can show only between a line of one section and the quote of the next.
    is_lost = not section.has_heading and is_begun and section.has_quote
    if not is_lost { lines.push("[inn.{index}]") }
    if section.has_note { lines.extend(["", "# A note"]) }
    if section.has_quote {
      lines.push(if section.says_a { "< a" } else { "< ñ" })
    }

    if is_lost and orphan is none { orphan = lines.size }
    lines.extend(section.filling.lines)
    is_begun = section.has_quote or section.filling is not :nothing
  }

  found = read_translations(lines.join("\n"), messages, small_font()) catch bad {
    expect bad.line == orphan and bad.reason == "expected a heading before this < line"
    return
  }

  expect orphan is none and found == wanted
}

test "selectors change nothing in a quote or a translation" (drawn: List<Piece>, seed: u32) {
  var rng = random.new(seed)
  for pieces in [drawn, []] {
    messages = unplaced([tokens_of(pieces)])
    shown = " {notation.show(messages[0].tokens, small_font())} "
    marked = "[inn.0]\n<{with_selectors(edit rng, shown)}\n>{with_selectors(edit rng, shown)}"
    expect read_translations(marked, messages, small_font())
      == read_translations("[inn.0]\n>{shown}", messages, small_font())
  }
}
