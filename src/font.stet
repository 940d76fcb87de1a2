// What the game can draw, and how many pixels wide it is.
import unicode
import ./encoding { Letter, Token }

pub type Width = Int where 0 <= it <= 0xFFFF

// A name code's argument is one byte.
pub type PlayerCount = Int where 0 <= it <= 256

pub type Font {
  pub space_width: Width = 0,
  pub player_count: PlayerCount = 0,
  pub name_width: Width = 0,  // the widest name that a player can enter
  letter_widths: [Width; 256] = [0; 256],
  chars: Map<Letter, Char> = Map(),
  letters: Map<Char, Letter> = Map(),
  chars_by_part: Map<Char, List<Char>> = Map(),
}
  // A letter that's exported as a character is inserted as the same byte, and the other way around.
  claim every letter, char in @chars { @letters.get(char) == letter }
  claim every char, letter in @letters { @chars.get(letter) == char }

pub fn Font.new() -> Font { Font {} }

// Returns false if the font already has the byte or the character.
pub fn Font.add(edit self, letter: Letter, char: Char, width: Width) -> Bool {
  claim result == ((old self).char(letter) is none and (old self).letter(char) is none)
  claim if result { @letter(char) == letter and @width(:letter(letter)) == width }
  claim every token: Token {
    (result and token == :letter(letter)) or @width(token) == (old self).width(token)
  }

  if @chars.has(letter) or @letters.has(char) { return false }
  @chars[letter] = char
  @letters[char] = letter
  @letter_widths[letter] = width
  for part in unicode.nfd("{char}").chars { @chars_by_part.get_or_insert(part, []).push(char) }
  true
}

pub fn Font.char(self, letter: Letter) -> Char? { @chars.get(letter) }

pub fn Font.letter(self, char: Char) -> Letter? { @letters.get(char) }

// The font's characters that have this part when they're taken apart, as ü has u and a diaeresis.
pub fn Font.chars_with(self, part: Char) -> List<Char> { @chars_by_part.get(part) else [] }

pub fn Font.can_draw(self, token: Token) -> Bool {
  match token {
    :letter(letter) => @chars.has(letter)
    :name(player) => player < @player_count
    :space | :line | :box | :pause(_) => true
  }
}

pub spec fn Font.draws_all(self, tokens: [Token]) -> Bool {
  every token in tokens { @can_draw(token) }
}

pub fn Font.width(self, token: Token) -> Width {
  match token {
    :letter(letter) => @letter_widths[letter]
    :space => @space_width
    :name(_) => @name_width
    :line | :box | :pause(_) => 0
  }
}
