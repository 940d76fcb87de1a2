// Messages as translators read and write them: `Hello, {name 0}!{pause 30}{line}Come in.`
import unicode
import ./encoding { Token }
import ./font { Font }

pub type Mistake = unclosed_code | unknown_code(Text) | unknown_player(u8) | not_in_font(Char)

pub Mistake is Shown {
  fn text(self) -> Text {
    match self {
      :unclosed_code => `a { has no } to close it`
      :unknown_code(code) => "\{{code}} isn't a control code"
      :unknown_player(player) => "the game has no \{name {player}}"
      :not_in_font(char) => "the font has no '{char}' (U+{Int(char).hex(4).upper_ascii()})"
    }
  }
}

pub fn show_token(token: Token, font: Font) -> Text {
  match token {
    :letter(letter) => match font.char(letter) {
      some('{') => `{{`
      some(char) => "{char}"
      none => "\{letter 0x{letter.hex(2).upper_ascii()}}"  // This only appears in an error.
    }
    :space => " "
    :line => `{line}`
    :box => `{box}`
    :pause(frames) => "\{pause {frames}}"
    :name(player) => "\{name {player}}"
  }
}

pub fn show(tokens: [Token], font: Font) -> Text {
  var text = ""
  for token in tokens { text.add(show_token(token, font)) }
  text
}

// Reads what's between a code's braces.
fn parse_code(code: Str) -> Token? {
  match code.words().list() {
    ["line"] => :line
    ["box"] => :box
    ["pause", frames] => :pause(try u8.of(try frames.parse_digits(10)))
    ["name", player] => :name(try u8.of(try player.parse_digits(10)))
    else => none
  }
}

pub fn parse(text: Str, font: Font) -> List<Token> {
  composed = unicode.nfc(text)  // Some editors save ñ as an n and a combining tilde.
  var tokens = List<Token>(), rest: Str = composed
  while rest.next_char() is some(char) {
    if char == ' ' or char == '\t' {
      tokens.push(:space)
    } else if char == '{' and not rest.starts_with(`{`) {
      (code, some(after)) = rest.cut('}') else fail Mistake.unclosed_code
      token = parse_code(code) else fail Mistake.unknown_code(code)
      if token is :name(player) and not font.can_draw(token) { fail Mistake.unknown_player(player) }
      tokens.push(token)
      rest = after
    } else {
      if char == '{' { rest = rest.trim_prefix(`{`) }
      tokens.push(:letter(font.letter(char) else fail Mistake.not_in_font(char)))
    }
  }

  tokens
}
