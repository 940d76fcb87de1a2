import ./encoding
import ./fixtures { Piece, small_font, tokens_of }

test "codes are written in braces" {
  tokens: List<Token> = [:letter(0x80), :space, :name(1), :pause(30), :line, :letter('{'), :box]
  expect show(tokens, small_font()) == `ñ {name 1}{pause 30}{line}{{{box}`
}

test "what's shown reads back" (pieces: List<Piece>) {
  tokens = tokens_of(pieces)
  expect parse(show(tokens, small_font()), small_font()) == tokens
}

// Letters, accents, and what Unicode makes of some of them together.
table Glyph      | char: Char {
  n              | 'n'
  u              | 'u'
  brace          | '{'
  tilde          | '\u{303}'
  diaeresis      | '\u{308}'
  acute          | '\u{301}'
  cedilla        | '\u{327}'
  n_tilde        | 'ñ'
  u_diaeresis    | 'ü'
  never_composed | '\u{958}'
}

type Part = glyph(Glyph) | space | pause

test "in any font, what's shown reads back as the same text" (parts: List<Part>) {
  var font = Font.new(), tokens = List<Token>()
  for part in parts {
    tokens.push(match part {
      :glyph(glyph) => {
        letter = encoding.Letter(0x80 + Int(glyph))
        _ = font.add(letter, glyph.char, 1)
        :letter(letter)
      }
      :space => :space
      :pause => :pause(1)
    })
  }

  shown = show(tokens, font)
  expect unicode.nfc(show(parse(shown, font), font)) == unicode.nfc(shown)
}

test "a tab is a space" { expect parse("\t", small_font()) == [:space] }

test "each mistake is named" {
  (text, expected) = each(
    (`a{line`, `a { has no } to close it`),
    (`{wait}`, `{wait} isn't a control code`),
    (`{pause}`, `{pause} isn't a control code`),
    (`{pause 3 0}`, `{pause 3 0} isn't a control code`),
    (`{pause 256}`, `{pause 256} isn't a control code`),
    (`{name 2}`, `the game has no {name 2}`),
    ("aç", "the font has no 'ç' (U+00E7)"),
  )
  expect (show(parse(text, small_font()), small_font()) catch mistake { "{mistake}" }) == expected
}

test "every mistake is found, up to a brace that's never closed" {
  expect mistakes_in(scan(`z{wait}a {name 2}x{line y {`, small_font())) == [
    :not_in_font('z'),
    :unknown_code("wait"),
    :unknown_player(2),
    :not_in_font('x'),
    :unclosed_code,
  ]
}
