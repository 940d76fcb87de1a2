import random
import ./encoding
import ./fixtures { small_font }
import ./notation { mistakes_in, parse, scan, show, show_token }

fn font_of(chars: [Char]) -> Font {
  var font = Font.new()
  for index, char in chars { expect font.add(encoding.Letter(0x80 + index), char, 1) }
  font
}

test "a combining tilde makes the same letter" {
  expect parse("n\u{303}", small_font()) == [:letter(0x80)]
}

test "a font with a tilde of its own can draw an ñ, however it's saved" {
  var font = Font.new()
  expect font.add('n', 'n', 5) and font.add(0x80, '\u{303}', 0)
  expect parse(each("n\u{303}", "ñ"), font) == [:letter('n'), :letter(0x80)]
}

test "a font's whole ñ is preferred to its n and its tilde" {
  var font = small_font()
  expect font.add('n', 'n', 5) and font.add(0x81, '\u{303}', 0)
  expect parse(each("n\u{303}", "ñ"), font) == [:letter(0x80)]
}

test "of several spellings, the composed one is first, then the one written, then the parts" {
  (chars, written, expected) = each(
    ("uüǘ\u{308}\u{301}", "ü\u{301}", "ǘ"),
    ("uü\u{308}\u{301}", "ü\u{301}", "ü\u{301}"),
    ("uü\u{308}\u{301}", "ǘ", "u\u{308}\u{301}"),
  )
  font = font_of(chars.char_list())
  expect show(parse(written, font), font) == expected
}

test "a letter is spelled a piece at a time before a shorter spelling is looked for" {
  font = font_of("êế\u{301}\u{323}".char_list())
  expect spell("ệ\u{301}", font) == "ê\u{323}\u{301}"
  expect shortest_spelling("ệ\u{301}", font) == "ế\u{323}"
}

test "of a letter and its accents, just those that can't be drawn are mistakes" {
  var font = Font.new()
  expect font.add('n', 'n', 5) and font.add(0x80, each('\u{303}', 'ñ'), 0)
  expect mistakes_in(scan(each("n\u{303}", "ñ") + "\u{301}\u{308}", font))
    == [:not_in_font('\u{301}'), :not_in_font('\u{308}')]
}

// Each is a letter and accents that combine with it in several ways, and then what they can make.
const families: List<(Text, Text)> = [
  ("u\u{308}\u{301}\u{323}", "üúụǘ\u{344}"),
  ("e\u{302}\u{301}\u{323}", "êéẹếệ"),
  ("α\u{313}\u{301}\u{345}", "ἀ\u{3ac}ᾳἄᾀᾴᾄ"),
  ("ש\u{5bc}\u{5c1}", "\u{fb2a}\u{fb2c}\u{fb49}"),
  ("\u{fb2}\u{f71}\u{f72}\u{f80}", "\u{f73}\u{f76}\u{f81}"),
]

// Every text of up to `size` of these characters.
fn texts_of(chars: [Char], size: Int) -> List<Text> {
  if size == 0 { return [""] }
  texts_of(chars, size - 1).flat_map(rest => chars.map(char => "{char}{rest}")) + [""]
}

test "a letter is accepted just when the font has some spelling of it" (seed: u32) {
  var rng = random.new(seed)
  (parts, wholes) = families[rng.below(families.size)]
  chars = (parts + wholes).char_list().filter(_ => rng.chance(0.6))
  font = font_of(chars)
  drawable = Set.of(texts_of(chars, 4).map(text => unicode.nfd(text)))
  for accents in texts_of(parts.char_list()[1..], 3) {
    letter = "{parts.char_list()[0]}{accents}"
    for written in [letter, unicode.nfc(letter), unicode.nfd(letter)] {
      items = scan(written, font)
      expect mistakes_in(items).is_empty() == drawable.has(unicode.nfd(letter))

      // Nothing is lost or changed, and nothing that the font can draw is blamed.
      var read = ""
      for item in items {
        if item is :token(token) { read.add(show_token(token, font)) }
        if item is :mistake(:not_in_font(char)) {
          expect not drawable.has(unicode.nfd("{char}"))
          read.push_char(char)
        }
      }

      expect unicode.nfd(read) == unicode.nfd(letter)
    }
  }
}

test "the order of many kinds of accent isn't searched" {
  points = List.filled_by(14, at => Char.of(u32(0x5b0 + at)) else panic("these are Hebrew's"))
  font = font_of(points + ['e', 'ê', '\u{301}', '\u{323}'])
  heap = points.map(point => "{point}").join("").repeat(3)
  expect parse("ệ{heap}", font).size == 44
  expect mistakes_in(scan("e{heap}\u{301}\u{302}", font)) == [:not_in_font('\u{302}')]
}
