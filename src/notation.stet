// Messages as translators read and write them: `Hello, {name 0}!{pause 30}{line}Come in.`
import unicode
import ./encoding { Token }
import ./font { Font }
import ./hex
import ./spelling

pub type Mistake = unclosed_code | unknown_code(Text) | unknown_player(u8) | not_in_font(Char)

pub Mistake is Shown {
  fn text(self) -> Text {
    match self {
      :unclosed_code => `a { has no } to close it`
      :unknown_code(code) => "\{{code}} isn't a control code"
      :unknown_player(player) => "the game has no \{name {player}}"
      :not_in_font(char) => "the font has no '{char}' (U+{Int(char).hex(4).upper_ascii()})"
    }
  }
}

// One thing that was written. What can't be read stands for no token.
pub type Item = token(Token) | mistake(Mistake)

pub spec fn is_drawable(item: Item, font: Font) -> Bool {
  if item is :token(token) { font.can_draw(token) }
}

pub fn tokens_in(items: [Item]) -> List<Token> {
  items.filter_map(item => if item is :token(token) { token } else { none })
}

pub fn mistakes_in(items: [Item]) -> List<Mistake> {
  items.filter_map(item => if item is :mistake(mistake) { mistake } else { none })
}

pub fn show_token(token: Token, font: Font) -> Text {
  match token {
    :letter(letter) => match font.char(letter) {
      some('{') => `{{`
      some(char) => "{char}"
      none => "\{letter {hex.byte(letter)}}"  // This only appears in an error.
    }
    :space => " "
    :line => `{line}`
    :box => `{box}`
    :pause(frames) => "\{pause {frames}}"
    :name(player) => "\{name {player}}"
  }
}

pub fn show(tokens: [Token], font: Font) -> Text {
  var text = ""
  for token in tokens { text.add(show_token(token, font)) }
  text
}

// Reads what's between a code's braces.
fn parse_code(code: Str) -> Token? {
  match code.words().list() {
    ["line"] => :line
    ["box"] => :box
    ["pause", frames] => :pause(try u8.of(try frames.parse_digits(10)))
    ["name", player] => :name(try u8.of(try player.parse_digits(10)))
    else => none
  }
}

fn scan_code(code: Str, font: Font) -> Item {
  claim is_drawable(result, font)

  token = parse_code(code) else return :mistake(:unknown_code(code))
  if token is :name(player) and not font.can_draw(token) {
    return :mistake(:unknown_player(player))
  }

  :token(token)
}

fn spell(grapheme: Str, font: Font) -> List<Item> {
  claim every item in result { is_drawable(item, font) }

  spelling.spell(grapheme, font).chars.map(char => scan_char(char, font))
}

fn scan_char(char: Char, font: Font) -> Item {
  claim is_drawable(result, font)

  letter = font.letter(char) else return :mistake(:not_in_font(char))
  :token(:letter(letter))
}

const ends_letters = ascii_set(" \t\{")

// Reads on past each mistake, except a { that's never closed.
pub fn scan(text: Str, font: Font) -> List<Item> {
  claim every item in result { is_drawable(item, font) }

  var items = List<Item>(), rest = text
  while not rest.is_empty() {
    if rest[0] is ' ' | '\t' {
      items.push(:token(:space))
      rest = rest[1..]
    } else if rest.strip_prefix(`{{`) is some(after) {
      items.append(spell(`{`, font))
      rest = after
    } else if rest.strip_prefix(`{`) is some(opened) {
      (code, some(after)) = opened.cut('}') else return items + [:mistake(:unclosed_code)]
      items.push(scan_code(code, font))
      rest = after
    } else {
      end = rest.bytes.find_in(ends_letters) else rest.size
      for grapheme in unicode.graphemes(rest[..end]) { items.append(spell(grapheme, font)) }
      rest = rest[end..]
    }
  }

  items
}

// Reads text that has to have no mistake.
pub fn parse(text: Str, font: Font) -> List<Token> {
  items = scan(text, font)
  if mistakes_in(items).first() is some(mistake) { fail mistake }
  tokens_in(items)
}
