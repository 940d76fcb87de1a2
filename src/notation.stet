// Messages as translators read and write them: `Hello, {name 0}!{pause 30}{line}Come in.`
import unicode
import ./encoding { Token }
import ./font { Font }

pub type Mistake = unclosed_code | unknown_code(Text) | unknown_player(u8) | not_in_font(Char)

pub Mistake is Shown {
  fn text(self) -> Text {
    match self {
      :unclosed_code => `a { has no } to close it`
      :unknown_code(code) => "\{{code}} isn't a control code"
      :unknown_player(player) => "the game has no \{name {player}}"
      :not_in_font(char) => "the font has no '{char}' (U+{Int(char).hex(4).upper_ascii()})"
    }
  }
}

pub fn show_token(token: Token, font: Font) -> Text {
  match token {
    :letter(letter) => match font.char(letter) {
      some('{') => `{{`
      some(char) => "{char}"
      none => "\{letter 0x{letter.hex(2).upper_ascii()}}"  // This only appears in an error.
    }
    :space => " "
    :line => `{line}`
    :box => `{box}`
    :pause(frames) => "\{pause {frames}}"
    :name(player) => "\{name {player}}"
  }
}

pub fn show(tokens: [Token], font: Font) -> Text {
  var text = ""
  for token in tokens { text.add(show_token(token, font)) }
  text
}

// Reads what's between a code's braces.
fn parse_code(code: Str) -> Token? {
  match code.words().list() {
    ["line"] => :line
    ["box"] => :box
    ["pause", frames] => :pause(try u8.of(try frames.parse_digits(10)))
    ["name", player] => :name(try u8.of(try player.parse_digits(10)))
    else => none
  }
}

// Spells one character as a person sees it. An editor may save ñ whole or as an n and a combining
// tilde, and a font may have it either way. The whole letter is best.
fn spell(grapheme: Str, font: Font) -> List<Token> {
  composed = unicode.nfc(grapheme)
  spelling = [composed, "{grapheme}", unicode.nfd(grapheme)].first_where(
    chars => chars.chars.all(char => font.letter(char) is not none)
  )
  var tokens = List<Token>()
  for char in (spelling else composed).chars {
    tokens.push(:letter(font.letter(char) else fail Mistake.not_in_font(char)))
  }

  tokens
}

const ends_letters = ascii_set(" \t\{")

pub fn parse(text: Str, font: Font) -> List<Token> {
  var tokens = List<Token>(), rest = text
  while not rest.is_empty() {
    if rest[0] is ' ' | '\t' {
      tokens.push(:space)
      rest = rest[1..]
    } else if rest.strip_prefix(`{{`) is some(after) {
      tokens.append(spell(`{`, font))
      rest = after
    } else if rest.strip_prefix(`{`) is some(opened) {
      (code, some(after)) = opened.cut('}') else fail Mistake.unclosed_code
      token = parse_code(code) else fail Mistake.unknown_code(code)
      if token is :name(player) and not font.can_draw(token) { fail Mistake.unknown_player(player) }
      tokens.push(token)
      rest = after
    } else {
      end = rest.bytes.find_in(ends_letters) else rest.size
      for grapheme in unicode.graphemes(rest[..end]) { tokens.append(spell(grapheme, font)) }
      rest = rest[end..]
    }
  }

  tokens
}
