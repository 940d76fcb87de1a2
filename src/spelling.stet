// Finds the characters of a font that draw a letter. An editor may save ñ whole or as an n and a
// combining tilde, and a font may have it either way. A letter with more accents has more ways.
import unicode
import ./font { Font }

fn is_in_font(text: Str, font: Font) -> Bool {
  text.chars.all(char => font.letter(char) is not none)
}

// The whole letter is best.
fn usual_spelling(text: Str, font: Font) -> Text? {
  for chars in [unicode.nfc(text), "{text}", unicode.nfd(text)] {
    if is_in_font(chars, font) { return chars }
  }

  none
}

// Returns the parts that are left once the character is drawn, or none if it can't come first.
fn parts_after(char: Char, parts: Str) -> Text? {
  own = unicode.nfd("{char}")
  if parts.strip_prefix(own) is some(rest) { return rest }

  var rest = copy parts
  for part in own.chars {
    (before, after) = rest.cut_text("{part}")
    rest = before + try after
  }

  // An accent may only pass those that sit on another side of the letter.
  if unicode.nfd(own + rest) == parts { rest } else { none }
}

// Trying accents in every order would take exponential time. So only the characters that start with
// the first part are tried, unless one of them may have to wait for another accent.
fn next_chars(parts: Str, font: Font) -> List<Char> {
  first = parts.chars.first() else return []
  leading = font.chars_with(first).filter(char => unicode.nfd("{char}").starts_with("{first}"))
  if leading.all(char => parts_after(char, parts) is not none) { return leading }
  Set.of(parts.char_list()).keys().flat_map(part => font.chars_with(part))
}

// Searches all that Unicode counts as the same text, for a spelling with the fewest characters.
fn shortest_spelling(text: Str, font: Font) -> Text? {
  parts = unicode.nfd(text)
  if parts.chars.any(part => font.chars_with(part).is_empty()) { return none }

  // What has been drawn, by the parts that it leaves.
  var ways: Map<Text, Text> = Map.of_pairs([(parts, "")])
  for _ in 0..=parts.size {  // Each character draws at least one part.
    if ways.get("") is some(drawn) { return drawn }

    var longer = Map<Text, Text>()
    for rest, drawn in ways {
      for char in next_chars(rest, font) {
        if parts_after(char, rest) is some(left) { longer[left] = "{drawn}{char}" }
      }
    }

    ways = longer
  }

  none
}

// Unicode has no one character for some letters, such as ệ with an acute. This spells each piece of
// such a letter by itself, and leaves a piece as it is if the font can't draw it. It doesn't call
// `spell` for that, since the proofs would have to assume that the recursion returns.
fn spell_pieces(grapheme: Str, font: Font) -> Text {
  pieces = unicode.nfc(grapheme)
  if pieces.char_count() == 1 { return pieces }  // `spell` tries the whole letter itself.

  var spelled = ""
  for char in pieces.chars {
    piece = "{char}"
    spelled.add(usual_spelling(piece, font) else shortest_spelling(piece, font) else piece)
  }

  spelled
}

// Spells one character as a person sees it. A font may have several spellings of it, so the order
// of these three steps decides which bytes are saved. If it has none, the result is the second
// step's, in which only the pieces that can't be drawn are left to blame.
pub fn spell(grapheme: Str, font: Font) -> Text {
  if usual_spelling(grapheme, font) is some(chars) { return chars }

  by_pieces = spell_pieces(grapheme, font)
  if is_in_font(by_pieces, font) { return by_pieces }

  shortest_spelling(grapheme, font) else by_pieces
}
