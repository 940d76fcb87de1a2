import random
import ./fixtures { LineEnd, text_of, with_selectors }

const small_map = """
  # A comment
  box 20 2
  space 2
  names 2 9
  letters 0x80 3 ñ#
  bank town 0x10..0x40 0x8000
    table inn 4 3
    spare 0x20..0x28
    spare 0x30..0x40
    text 0x10..0x20

  """

test "a map gives the box, the font and the banks" {
  map = parse(small_map, 0x100)
  expect map.box == TextBox { width: 20, lines: 2 }
  expect map.font.letter('#') == 0x81 and map.font.width(:letter(0x81)) == 3
  expect map.font.width(:space) == 2 and map.font.width(:name(1)) == 9
  expect map.banks.size == 1 and map.banks[0].base == 0x8000
  expect map.banks[0].pointer_tables
    == [PointerTable { name: "inn", region: Region { start: 4, end: 10 } }]
}

test "a letter with a combining accent takes one byte" {
  font = parse(small_map + "letters 0x90 4 u\u{308}z", 0x100).font
  expect font.letter('ü') == 0x90 and font.letter('z') == 0x91
}

test "there can be a player for each value of a byte" {
  expect parse(small_map.replace("names 2", "names 256"), 0x100).font.can_draw(:name(255))
  expect complaint(small_map.replace("names 2", "names 257")) == "line 4: 257 isn't from 0 to 256"
}

test "regions that touch make one room" {
  expect parse(small_map, 0x100).banks[0].rooms()
    == [Region { start: 0x10, end: 0x28 }, Region { start: 0x30, end: 0x40 }]
}

fn complaint(text: Str) -> Text? {
  _ = parse(text, 0x100) catch bad { return "{bad}" }
  none
}

test "a map's line that's wrong is refused" {
  (line, expected) = each(
    ("box 20 2", "line 11: box is declared twice"),
    ("space 2", "line 11: space is declared twice"),
    ("names 2 9", "line 11: names is declared twice"),
    ("bank town 0x50..0x60 0", "line 11: bank town is declared twice"),
    (
      "spar 1..2",
      "line 11: expected box, space, names, letters, bank, table, pairs, text or spare",
    ),
    ("table inn 0x50 1", "line 11: table inn is declared twice"),
    ("table shop 0x50", "line 11: expected table NAME START COUNT"),
    ("table shop 0xFE 2", "line 11: this runs past the end of the game, at 0x0100"),
    ("table shop 0x50 -1", "line 11: -1 isn't a number"),
    ("table shop 0x50 0", "line 11: 0 isn't from 1 to 256"),
    ("spare 0x3F..0x41", "line 11: 0x003F..0x0041 isn't inside bank town"),
    ("spare 0x2A..0x29", "line 11: a region has to end after it starts"),
    ("spare 0x2A", "line 11: expected START..END, but found 0x2A"),
    ("letters 0x81 3 x", "line 11: 'x' or its byte is in the font already"),
    ("letters 0x90 3 ñ", "line 11: 'ñ' or its byte is in the font already"),
    ("letters 0xFF 3 xy", "line 11: these letters run past byte 0xFF"),
    ("letters 3 3 x", "line 11: 3 isn't from 33 to 255"),
    ("bank cave 0x80..0x91 0xFFF0", "line 11: 16-bit pointers can't reach the end of this bank"),
    ("bank cave 0x3F..0x50 0", "the banks 0x0010..0x0040 and 0x003F..0x0050 overlap"),
    ("table shop 0x27 1", "the regions 0x0020..0x0028 and 0x0027..0x0029 overlap"),
  )
  expect complaint(small_map + line) == expected
}

test "a map that lacks something is refused" {
  expect complaint("") == "there's no box line"
  expect complaint("box 1 1") == "there's no space line"
  expect complaint("box 1 1\nspace 1") == "there's no bank"
  expect complaint("text 0..1") == "line 1: a region has to come after its bank"
  expect complaint("table t 0 1") == "line 1: a table has to come after its bank"
}

test "a huge number is refused wherever it stands" {
  huge = each("0x7FFFFFFFFFFFFFFF", "0xFFFFFFFFFFFFFFFF", "99999999999999999999")
  (a, b) = each((huge, "0x50"), ("0x50", huge), (huge, huge))
  line = each(
    "table t {a} {b}",
    "bank b {a}..{b} {a}",
    "text {a}..{b}",
    "letters {a} {b} x",
    "pairs 0x90 {a} {b}",
  )
  expect complaint(small_map + line) is some(text) and text.starts_with("line 11: ")
}

// A bank of about 12 bytes, whose parts nearly touch and nearly reach each limit.
fn borderline_bank(edit rng: random.Rng, name: Str, start: Size) -> Bank {
  slips = List.filled_by(8, _ => if rng.chance(0.2) { rng.below(3) - 1 } else { 0 })
  table_start = start + 4 + slips[0]
  Bank {
    name,
    span: Region { start: start + slips[1], end: start + 12 + slips[2] },
    base: u16(0x10000 - 12 + slips[3]),
    pointer_tables: [
      PointerTable { name, region: Region { start: table_start, end: table_start + 4 } },
    ],
    regions: [
      Region { start: start + 8 + slips[4], end: start + 12 + slips[5] },
      Region { start: start + slips[6], end: start + 4 + slips[7] },
    ],
  }
}

// Judges the banks a byte at a time.
fn is_sound_by_hand(banks: [Bank], game_size: Size) -> Bool {
  for offset in 0..2 * game_size {
    var bank_count = 0, use_count = 0
    for bank in banks {
      in_regions = bank.regions.count(region => region.has(offset))
      use_count += in_regions + bank.pointer_tables.count(each => each.region.has(offset))
      if bank.span.has(offset) {
        if offset >= game_size or offset - bank.span.start + bank.base > 0xFFFF { return false }
        bank_count += 1
      } else if in_regions > 0 {
        return false
      }
    }

    if bank_count > 1 or use_count > 1 { return false }
  }

  true
}

test "a sound map is read exactly, and one that's a byte out is refused" (seed: u32) {
  var rng = random.new(seed), text = "box 1 1\nspace 1\n"
  banks = [borderline_bank(edit rng, "high", 13), borderline_bank(edit rng, "low", 1)]
  for bank in banks {
    text.add("bank {bank.name} {bank.span} {bank.base}\n")
    text.add("table {bank.name} {bank.pointer_tables[0].region.start} 2\n")
    text.add("spare {bank.regions[0]}\ntext {bank.regions[1]}\n")
  }

  if is_sound_by_hand(banks, 25) {
    expect parse(text, 25).banks == banks
  } else {
    expect parse(text, 25) fails BadMap { .. }
  }
}

test "accents that are letters of their own get their bytes in the order written" {
  font = parse(small_map + "letters 0x90 0 \u{303}\u{327}\u{308}", 0x100).font
  expect [0x90, 0x91, 0x92].map(byte => font.char(Letter(byte)))
    == ['\u{303}', '\u{327}', '\u{308}']
}

test "a letter that Unicode prefers to take apart still takes one byte" {
  font = parse(small_map + "letters 0x90 4 \u{958}z", 0x100).font
  expect font.letter('\u{958}') == 0x90 and font.letter('z') == 0x91
}

// No accent here makes one character with another row's letter.
table Glyph      | written: Str      | char: Char {
  plain          | "q"               | 'q'
  composed       | "ñ"               | 'ñ'
  decomposed     | "u\u{308}"        | 'ü'
  two_accents    | "e\u{302}\u{323}" | '\u{1ec7}'
  other_name     | "\u{2126}"        | '\u{3a9}'
  never_composed | "\u{958}"         | '\u{958}'
  tilde          | "\u{303}"         | '\u{303}'
  cedilla        | "\u{327}"         | '\u{327}'
  diaeresis      | "\u{308}"         | '\u{308}'
}

test "each letter on a line gets the next byte, whatever its neighbors" (drawn: List<Glyph>) {
  glyphs = Set.of(drawn).keys()
  line = "letters 0x21 1 {glyphs.map(glyph => glyph.written).join("")}!"
  font = parse(small_map.replace("ñ#", "#") + line, 0x100).font
  for index, glyph in glyphs { expect font.char(Letter(0x21 + index)) == glyph.char }
  expect font.letter('!') == Letter(0x21 + glyphs.size)
}

test "a map means the same whichever line ends it has" (ends: [LineEnd; 12]) {
  var lines = List<(Text, LineEnd)>()
  for index, line in "\n{small_map}\n".lines() { lines.push((line, ends[index])) }
  expect parse(text_of(lines), 0x100) == parse(small_map, 0x100)
  expect complaint(text_of(lines) + "space 2") == "line 13: space is declared twice"
}

test "a bank's pairs may be anywhere in the file, and other banks may use the same bytes" {
  map = parse(small_map + "pairs 0x82 0x50 3\nbank cave 0x50..0x60 0\npairs 0x82 0x28 4", 0x100)
  expect map.banks.map(bank => bank.pair_table) == [
    PairTable { first: 0x82, region: Region { start: 0x50, end: 0x56 } },
    PairTable { first: 0x82, region: Region { start: 0x28, end: 0x30 } },
  ]
}

test "a pair table may reach each limit" {
  line = each("pairs 0x21 0x40 95", "pairs 0xFF 0xFE 1", "pairs 0xF0 0x40 16", "pairs 0x90 0 2")
  expect complaint(small_map + line) is none
}

test "a pairs line that's wrong is refused" {
  (lines, expected) = each(
    ("pairs 0x90 0x50", "line 11: expected pairs FIRST_BYTE START COUNT"),
    ("pairs 0x90 0x50 1\npairs 0xA0 0x60 1", "line 12: bank town has pairs already"),
    ("pairs 0x90 0x50 0", "line 11: 0 isn't from 1 to 112"),
    ("pairs 0x20 0x50 1", "line 11: 0x20 isn't from 33 to 255"),
    ("pairs 0x100 0x50 1", "line 11: 0x100 isn't from 33 to 255"),
    ("pairs 0xF0 0x50 17", "line 11: 17 isn't from 1 to 16"),
    ("pairs 0x7F 0x50 2", "0x80 is both 'ñ' and a pair of bank town"),
    ("pairs 0x81 0x50 2", "0x81 is both '#' and a pair of bank town"),
    ("pairs 0xFE 0x50 2\nletters 0xFF 3 x", "0xFF is both 'x' and a pair of bank town"),
    (
      "pairs 0x90 0x50 2\nbank cave 0x60..0x70 0\nletters 0x90 3 x",
      "0x90 is both 'x' and a pair of bank town",
    ),
    ("pairs 0x90 0xFD 2", "line 11: this runs past the end of the game, at 0x0100"),
    ("pairs 0x90 9 1", "the regions 0x0004..0x000A and 0x0009..0x000B overlap"),
    ("pairs 0x90 0x2F 1", "the regions 0x002F..0x0031 and 0x0030..0x0040 overlap"),
    (
      "pairs 0x90 0x50 2\nbank cave 0x60..0x70 0\npairs 0xA0 0x53 1",
      "the regions 0x0050..0x0054 and 0x0053..0x0055 overlap",
    ),
  )
  expect complaint(small_map + lines) == expected
  expect complaint("pairs 0x90 0 1") == "line 1: pairs have to come after their bank"
}

// The town's pairs, and then two more banks with these lines.
fn with_more_banks(cave: Str, dock: Str) -> Text {
  small_map + "pairs 0x90 0x50 2\nbank cave 0x60..0x70 0\n{cave}\nbank dock 0x70..0x80 0\n{dock}"
}

test "banks may name the same pairs, wherever they are and however it's written" {
  cave = each("", "pairs 0x90 0x50 2", "pairs 0x90 0x54 2")
  map = parse(with_more_banks(cave, "pairs 144 80 0x02"), 0x100)
  expect map.banks[0].pair_table is not none and map.banks[2].pair_table == map.banks[0].pair_table
}

test "a pair table that's named twice may overlap nothing else" {
  (line, other) = each(
    ("pairs 0x91 0x50 2", "0x0050..0x0054"),
    ("pairs 0x90 0x50 1", "0x0050..0x0052"),
    ("pairs 0x90 0x50 3", "0x0050..0x0056"),
    ("pairs 0x90 0x51 2", "0x0051..0x0055"),
    ("pairs 0x91 0x52 1", "0x0052..0x0054"),
    ("table dock 0x50 2", "0x0050..0x0054"),
    ("pairs 0x90 0x50 2\ntable dock 0x50 2", "0x0050..0x0054"),
    ("bank well 0x50..0x60 0\npairs 0x90 0x50 2\nspare 0x50..0x54", "0x0050..0x0054"),
  )
  expect complaint(with_more_banks("pairs 0x90 0x50 2", line))
    == "the regions 0x0050..0x0054 and {other} overlap"
}

test "one bank can't name its pairs twice" {
  expect complaint(small_map + "pairs 0x90 0x50 2\npairs 0x90 0x50 2")
    == "line 12: bank town has pairs already"
}

// What a person sees as one symbol, and its character if it has just one.
table Symbol  | written: Str             | char: Char? {
  plain       | "q"                      | 'q'
  digit       | "7"                      | '7'
  decomposed  | "u\u{308}"               | 'ü'
  heart       | "❤"                      | '❤'
  star        | "★"                      | '★'
  waving      | "👋"                     | '👋'
  flag        | "🇪🇸"                     | none
  keycap      | "1\u{20e3}"              | none
  hash_keycap | "#\u{20e3}"              | none
  skin_tone   | "👍🏽"                     | none
  joined      | "❤\u{200d}🔥"            | none
  family      | "👩\u{200d}👩\u{200d}👧" | none
  tagged      | "🏴\u{e0067}\u{e0062}\u{e0077}\u{e006c}\u{e0073}\u{e007f}" | none
}

test "each symbol that a line shows gets the next byte, or the line is refused" (
  drawn: List<Symbol>,
  seed: u32,
) {
  var rng = random.new(seed)
  for symbols in [
    Set.of(drawn).keys(),
    Set.of(drawn).keys().filter(each => each.char is not none),
  ] {
    shown = symbols.map(symbol => symbol.written).join("")
    text = small_map + "letters 0x90 1 {with_selectors(edit rng, shown)}!"
    if symbols.first_where(symbol => symbol.char is none) is some(emoji) {
      expect complaint(text)
        == "line 11: '{emoji.written}' is an emoji of several characters, so it can't be a letter"
    } else {
      font = parse(text, 0x100).font
      for index, symbol in symbols { expect font.char(Letter(0x90 + index)) == symbol.char }
      expect font.letter('!') == Letter(0x90 + symbols.size)
    }
  }
}

test "characters that make no emoji together each take a byte" {
  chars = each("a🇪", "a🏽", "🏻🏽", "a\u{20e3}", "❤\u{301}", "\u{915}\u{200d}").char_list()
  font = parse(small_map + "letters 0x90 1 {chars[0]}{chars[1]}", 0x100).font
  expect font.letter(chars[0]) == 0x90 and font.letter(chars[1]) == 0x91
}

test "a letters line with only U+FE0F is refused" {
  expect complaint(small_map + "letters 0x90 1 \u{fe0f}")
    == "line 11: expected letters FIRST_BYTE WIDTH CHARACTERS"
}
