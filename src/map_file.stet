// Reads a map file, whose format is in README.md, and refuses one that contradicts itself.
import unicode
import ./encoding { Letter, first_letter, last_letter }
import ./font { Font }
import ./game_map {
  Bank, GameMap, PairTable, Region, PointerTable, TextBox, are_apart, entry_size, pointer_size,
}
import ./hex
import ./text_file

// A mistake that isn't on one line has no line number.
pub data BadMap { line: Int? = none, reason: Text }

pub BadMap is Shown {
  fn text(self) -> Text {
    if @line is some(line) { "line {line}: {@reason}" } else { @reason }
  }
}

// The map so far.
type Draft {
  game_size: Size,
  box: TextBox? = none,
  font: Font = Font.new(),
  banks: List<Bank> = [],
  declared: Set<Text> = Set(),  // what may appear only once, such as "box" or "bank town"
}
  claim every bank in @banks { bank.is_sound(@game_size) }

fn refuse(reason: Str) -> never { fail BadMap { reason } }

fn parse_number(word: Str, low: Int, high: Int) -> Int {
  claim if succeeds { low <= result <= high }

  parsed = if word.strip_prefix("0x") is some(digits) {
    digits.parse_digits(16)
  } else {
    word.parse_digits(10)
  }

  number = parsed else refuse("{word} isn't a number")
  if not (low <= number <= high) { refuse("{word} isn't from {low} to {high}") }
  Int(number)
}

fn Draft.declare_once(edit self, what: Str) {
  if @declared.has(what) { refuse("{what} is declared twice") }
  @declared.add(what)
}

fn Draft.region(self, start: Int, end: Int) -> Region {
  require start >= 0

  if end <= start { refuse("a region has to end after it starts") }
  if end > @game_size {
    refuse("this runs past the end of the game, at {hex.address(@game_size)}")
  }

  Region { start, end }
}

fn Draft.parse_region(self, word: Str) -> Region {
  (start, some(end)) = word.cut_text("..") else refuse("expected START..END, but found {word}")
  @region(parse_number(start, 0, Int.max_value()), parse_number(end, 0, Int.max_value()))
}

fn as_one_char(text: Str) -> Char? {
  [char] = unicode.nfc(text).char_list() else return none
  char
}

// Some editors save ñ as an n and a combining tilde, so what makes one character is one letter.
// Normalizing the whole list would also reorder accents and take some letters apart.
fn split_letters(chars: Str) -> List<Char> {
  var letters = List<Char>()
  for char in chars.chars {
    if letters.last() is some(last) and as_one_char("{last}{char}") is some(accented) {
      letters[letters.size - 1] = accented
    } else {
      letters.push(as_one_char("{char}") else char)
    }
  }

  letters
}

// The first and last code of each range.
const pictographs: List<Int> =
  unicode.property_ranges("Extended_Pictographic") else panic("Unicode has this property")

fn is_pictograph(char: Char) -> Bool {
  pictographs.chunks(2).any(range => range[0] <= Int(char) <= range[1])
}

// An emoji of several characters starts as a keycap, as a flag, or as a pictograph with a skin
// tone, a joiner or a tag.
fn starts_emoji(first: Char, second: Char) -> Bool {
  match second {
    '\u{20e3}' => first is '0'..='9' | '#' | '*'
    '\u{1f1e6}'..='\u{1f1ff}' => first is '\u{1f1e6}'..='\u{1f1ff}'
    '\u{1f3fb}'..='\u{1f3ff}' | '\u{200d}' | '\u{e0020}'..='\u{e007f}' => is_pictograph(first)
    else => false
  }
}

// It would look like one letter and take several bytes.
fn refuse_long_emoji(letters: Str) {
  for grapheme in unicode.graphemes(letters) {
    chars = grapheme.char_list()
    for at in 1..chars.size {
      if starts_emoji(chars[at - 1], chars[at]) {
        refuse("'{grapheme}' is an emoji of several characters, so it can't be a letter")
      }
    }
  }
}

fn Draft.add_letters(edit self, first_byte: Str, width: Str, written: Str) {
  first = parse_number(first_byte, first_letter, last_letter)
  chars = text_file.without_selectors(written)
  if chars.is_empty() { refuse("expected {usage("letters")}") }
  refuse_long_emoji(chars)
  for index, char in split_letters(chars) {
    letter = Letter.of(first + index) else refuse("these letters run past byte 0xFF")
    if not @font.add(letter, char, parse_number(width, 0, 0xFFFF)) {
      refuse("'{char}' or its byte is in the font already")
    }
  }
}

fn Draft.add_bank(edit self, name: Str, range: Str, first_pointer: Str) {
  @declare_once("bank {name}")
  span = @parse_region(range)
  base = parse_number(first_pointer, 0, 0xFFFF)
  if base + span.size() > 0x10000 { refuse("16-bit pointers can't reach the end of this bank") }
  @banks.push(Bank { name, span, base: u16(base) })
}

fn Draft.add_pointer_table(edit self, name: Str, offset: Str, count: Str) {
  @declare_once("table {name}")
  start = parse_number(offset, 0, @game_size)
  region = @region(start, start + parse_number(count, 1, @game_size) * pointer_size)
  edit bank = @banks.last() else refuse("a table has to come after its bank")
  bank.pointer_tables.push(PointerTable { name, region })
}

fn Draft.add_pair_table(edit self, first_byte: Str, offset: Str, count: Str) {
  first = parse_number(first_byte, first_letter, last_letter)
  start = parse_number(offset, 0, @game_size)
  entry_count = parse_number(count, 1, last_letter - first + 1)
  region = @region(start, start + entry_count * entry_size)
  edit bank = @banks.last() else refuse("pairs have to come after their bank")
  if bank.pair_table is not none { refuse("bank {bank.name} has pairs already") }
  bank.pair_table = PairTable { first: Letter(first), region }
}

fn Draft.add_region(edit self, range: Str) {
  region = @parse_region(range)
  edit bank = @banks.last() else refuse("a region has to come after its bank")
  if region.start < bank.span.start or region.end > bank.span.end {
    refuse("{region} isn't inside bank {bank.name}")
  }

  bank.regions.push(region)
}

table usage(keyword: Str) -> Str {
  "box"     => "box WIDTH LINES"
  "space"   => "space WIDTH"
  "names"   => "names COUNT WIDTH"
  "letters" => "letters FIRST_BYTE WIDTH CHARACTERS"
  "bank"    => "bank NAME START..END FIRST_POINTER"
  "table"   => "table NAME START COUNT"
  "pairs"   => "pairs FIRST_BYTE START COUNT"
  "text"    => "text START..END"
  "spare"   => "spare START..END"
  else      => "box, space, names, letters, bank, table, pairs, text or spare"
}

fn Draft.add_line(edit self, words: [Str]) {
  claim @game_size == old @game_size

  match words {
    [] => {}
    [first, ..] if first.starts_with("#") => {}
    ["box", width, lines] => {
      @declare_once("box")
      @box = TextBox {
        width: parse_number(width, 1, 0xFFFF),
        lines: parse_number(lines, 1, 0xFFFF),
      }
    }
    ["space", width] => {
      @declare_once("space")
      @font.space_width = parse_number(width, 0, 0xFFFF)
    }
    ["names", count, width] => {
      @declare_once("names")
      @font.player_count = parse_number(count, 0, 256)
      @font.name_width = parse_number(width, 0, 0xFFFF)
    }
    ["letters", first_byte, width, chars] => @add_letters(first_byte, width, chars)
    ["bank", name, range, first_pointer] => @add_bank(name, range, first_pointer)
    ["table", name, offset, count] => @add_pointer_table(name, offset, count)
    ["pairs", first_byte, offset, count] => @add_pair_table(first_byte, offset, count)
    ["text" | "spare", range] => @add_region(range)
    [keyword, ..] => refuse("expected {usage(keyword)}")
  }
}

fn refuse_overlaps(what: Str, regions: [Region]) {
  claim if succeeds { are_apart(regions) }
  claim if are_apart(regions) and regions.all(region => region.size() > 0) { succeeds }

  sorted = regions.sorted_by(region => region.start)
  for at in 1..sorted.size {
    // Comparing neighbors is enough, since each region then ends before all the later ones start.
    invariant every i in 0..min(at, sorted.size) {
      every j in 0..i { sorted[j].end <= sorted[i].start }
    }

    if sorted[at].start < sorted[at - 1].end {
      refuse("the {what} {sorted[at - 1]} and {sorted[at]} overlap")
    }
  }
}

fn refuse_pairs_in_font(bank: Bank, font: Font) {
  claim succeeds == bank.suits(font)

  pair_table = bank.pair_table else return
  for byte in first_letter..last_letter + 1 {
    if pair_table.has(u8(byte)) and font.char(Letter(byte)) is some(char) {
      refuse("{hex.byte(u8(byte))} is both '{char}' and a pair of bank {bank.name}")
    }
  }
}

fn declared_regions(banks: [Bank]) -> List<Region> {
  claim result == game_map.declared(banks)

  var regions = List<Region>(), named = Set<PairTable?>()
  for at, bank in banks {
    invariant regions == game_map.declared(banks[..at])
    invariant every pair_table: PairTable? {
      named.has(pair_table) == any earlier in banks[..at] { earlier.pair_table == pair_table }
    }

    regions += bank.regions + bank.pointer_tables.map(each => each.region)
    if named.add(bank.pair_table) { regions += bank.pair_regions() }
  }

  regions
}

pub fn parse(text: Str, game_size: Size) -> GameMap {
  claim if succeeds { result.is_sound(game_size) }

  var draft = Draft { game_size }
  for index, line in text_file.lines(text) {
    draft.add_line(line.words().list()) catch bad { fail BadMap { ..bad, line: index + 1 } }
  }

  box = draft.box else refuse("there's no box line")
  if not draft.declared.has("space") { refuse("there's no space line") }
  if draft.banks.is_empty() { refuse("there's no bank") }
  for bank in draft.banks { refuse_pairs_in_font(bank, draft.font) }
  refuse_overlaps("banks", draft.banks.map(bank => bank.span))
  refuse_overlaps("regions", declared_regions(draft.banks))
  GameMap { box, font: draft.font, banks: draft.banks }
}
