// Helpers that several modules' tests share.
import random
import ./encoding { Token }
import ./extract { Message }
import ./font { Font }
import ./notation
import ./rewording { Reworded }

pub fn small_font() -> Font {
  var font = Font.new()
  font.space_width = 2
  font.player_count = 2
  font.name_width = 9
  expect font.add('i', 'i', 1) and font.add('a', 'a', 3) and font.add('m', 'm', 5)
  expect font.add('{', '{', 2) and font.add('}', '}', 2) and font.add(0x80, 'ñ', 3)
  font
}

// The tokens of `small_font`, for generated messages.
pub table Piece | token: Token {
  narrow        | :letter('i')
  medium        | :letter('a')
  wide          | :letter('m')
  open_brace    | :letter('{')
  close_brace   | :letter('}')
  tilde         | :letter(0x80)
  space         | :space
  line          | :line
  box           | :box
  no_pause      | :pause(0)
  pause         | :pause(30)
  hero          | :name(0)
  friend        | :name(1)
}

pub fn tokens_of(pieces: [Piece]) -> List<Token> { pieces.map(piece => piece.token) }

// Messages that were all at one place, and haven't been paired.
pub fn unplaced(texts: [List<Token>], start: Size = 0) -> List<Message> {
  List.filled_by(texts.size, index => Message {
    id: "inn.{index}",
    bank: 0,
    slot: 2 * index,
    start,
    tokens: texts[index],
    paired: texts[index],
  })
}

// The same, from texts in `small_font`.
pub fn messages_of(texts: [Str], start: Size = 0) -> List<Message> {
  unplaced(texts.map(text => notation.parse(text, small_font())), start)
}

pub fn unchanged(messages: [Message]) -> List<Reworded> {
  var reworded = List<Reworded>()
  for message in messages {
    reworded.push(Reworded { original: message, tokens: message.tokens })
  }

  reworded
}

pub table LineEnd | chars: Str {
  lf              | "\n"
  crlf            | "\r\n"
  cr              | "\r"
}

// The text of these lines, each with its own line end. An empty line can't end in LF just after a
// CR, since the two would be one CRLF, so that line gets a space.
pub fn text_of(lines: [(Text, LineEnd)]) -> Text {
  var text = ""
  for (line, end) in lines {
    text.add(line)
    if end is :lf and text.ends_with("\r") { text.add(" ") }
    text.add(end.chars)
  }

  text
}

// A game whose two pairs, with the bytes of the digits 0 and 1, draw "th" and "e ".
pub const inn_game: Str =
  "\u{10}\0\u{1e}\0$\0the HEADER01cat\u{3}0 is on 01mat\00en rest\0.........END"

pub const inn_map = """
  box 200 2
  space 3
  letters 0x61 5 abcdefghijklmnopqrstuvwxyz
  bank inn 0..57 0
  table inn 0 3
  pairs 0x30 6 2
  text 16..54
  """

// The text with U+FE0E or U+FE0F in some of the places before, between and after its characters.
pub fn with_selectors(edit rng: random.Rng, text: Str) -> Text {
  selectors = ["", "", "\u{fe0e}", "\u{fe0f}"]
  var marked = copy selectors[rng.below(4)]
  for char in text.chars { marked.add("{char}{selectors[rng.below(4)]}") }
  marked
}
