import random
import ./map_file
import ./sample
import ./script
import ./notation

fn sample_with(script_text: Str) -> List<u8> {
  game = sample.game()
  map = map_file.parse(sample.map_text, game.size)
  messages = extract.messages(game, map)
  insert(game, map, messages, script.read_translations(script_text, messages, map.font)).bytes
}

fn said(game: [u8], id: Str) -> Text? {
  map = map_file.parse(sample.map_text, game.size)
  messages = extract.messages(game, map)
  notation.show((try messages.first_where(message => message.id == id)).tokens, map.font)
}

test "an empty script changes nothing" { expect sample_with("") == sample.game() }

test "a bank with no translations is left alone" {
  expect sample_with("[keeper.1]\n> Kaixo")[0x100..0x400] == sample.game()[0x100..0x400]
}

test "a message and its old tail are translated apart" {
  whole = sample_with("[elder.1]\n> Agur, \{name 1}.")
  expect said(whole, "elder.1") == `Agur, {name 1}.` and said(whole, "elder.2") == "Good luck!"

  tail = sample_with("[elder.2]\n> Zorte on!")
  expect said(tail, "elder.1") == `Take {name 1} with you.{line}Good luck!`
  expect said(tail, "elder.2") == "Zorte on!"
}

test "two pointers to one message are translated apart" {
  patched = sample_with("[shop.3]\n> Ez.")
  expect said(patched, "shop.2") == "You can't afford it." and said(patched, "shop.3") == "Ez."
}

test "a message with no translation isn't rewrapped, even if it's too wide" {
  map = map_file.parse(sample.map_text.replace("box 132 3", "box 20 1"), sample.game().size)
  messages = extract.messages(sample.game(), map)
  translations = script.read_translations("[shop.3]\n> Ez.", messages, map.font)
  expect said(insert(sample.game(), map, messages, translations).bytes, "shop.2")
    == "You can't afford it."
}

test "a refused translation isn't counted in its bank's bytes" {
  long = "[keeper.1]\n> {"su ".repeat(48)}\n[keeper.2]\n> \{name 0} {"ba ".repeat(25)}\n"
  expect sample_with(long) fails Shortfalls { list: [:no_room("lighthouse", _)] }
  expect sample_with(long + "[keeper.0]\n> Nor?") fails Shortfalls {
    list: [:refused("keeper.0", _)],
  }
}

test "a pointer table between another bank's rooms is left alone" {
  map_text = """
    box 99 1
    space 1
    letters 0x61 1 ab
    bank low 0..10 0
    table low 0 1
    text 2..4
    spare 6..10
    bank high 10..12 0x700
    table high 4 1
    text 10..12
    """
  game: List<u8> = [2, 0, 'a', 0, 0, 7, 9, 9, 9, 9, 'b', 0]
  map = map_file.parse(map_text, game.size)
  messages = extract.messages(game, map)
  expect insert(game, map, messages, ["aba", none]).bytes
    == [6, 0, 'a', 0, 0, 7, 'a', 'b', 'a', 0, 'b', 0]
  expect insert(game, map, messages, ["abab", none]) fails Shortfalls { .. }
}

// All that it takes to follow a pointer by hand, without the map or the code that's being tested.
data Pointer {
  slot: Int,
  bank_start: Int,
  bank_end: Int,
  base: Int,
  pair_table: Int,  // where the entries of the digits 0 to 2 are
}

fn Pointer.stored(self, game: [u8]) -> List<u8> {
  value = Int(game[@slot]) + 256 * Int(game[@slot + 1])
  (text, rest) = game[@bank_start..@bank_end][value - @base..].cut(0)
  expect rest is not none
  text
}

fn Pointer.said(self, game: [u8]) -> List<u8> {
  @stored(game).flat_map(byte => if byte is '0'..='2' {
    copy game[@pair_table + 2 * (byte - '0')..][..2]
  } else {
    [byte]
  })
}

// Each bank has four pointers, 16 bytes of text, and two spare regions.
const two_banks = """
  box 999 1
  space 1
  letters 0x61 1 ab
  bank low 16..64 0x100
  table low 0 4
  text 20..36
  spare 36..40
  spare 52..64
  bank high 64..112 0x100
  table high 8 4
  text 68..84
  spare 84..88
  spare 100..112
  """

// As `two_banks`, but each bank's three pairs lie between the other's rooms.
const with_pairs =
  two_banks.replace("text 20..36", "text 20..36\npairs 0x30 90 3") + "\npairs 0x30 42 3"

// One of the eight pointers of `two_banks` or `with_pairs`.
fn nth_pointer(index: Int) -> Pointer {
  (bank_start, bank_end, pair_table) = if index < 4 { (16, 64, 90) } else { (64, 112, 42) }
  Pointer { slot: 2 * index, bank_start, bank_end, base: 0x100, pair_table }
}

fn random_word(edit rng: random.Rng, size: Size) -> Text {
  List.filled_by(size, _ => if rng.chance(0.7) { "a" } else { "b" }).join("")
}

test "pointers that land anywhere in a message each get their own translation" (seed: u32) {
  var rng = random.new(seed), game = rng.bytes(120)
  for start in [20, 28, 68, 76] {
    game[start..start + 8].copy_from(concat([random_word(edit rng, 7), "\0"]))
  }

  for index in 0..8 {
    game[2 * index..2 * index + 2].copy_from([u8(4 + rng.below(16)), 1])
  }

  translations: List<Text?> = List.filled_by(8, _ => if rng.chance(0.7) {
    random_word(edit rng, 1 + rng.below(12))
  } else {
    none
  })

  expected = List.filled_by(8, index => if translations[index] is some(text) {
    copy text.bytes
  } else {
    nth_pointer(index).stored(game)
  })

  map = map_file.parse(two_banks, game.size)
  patched = insert(game, map, extract.messages(game, map), translations) catch Shortfalls(found) {
    expect found.list.size == expected.chunks(4).list().count(texts => not fits_by_hand(texts))
    return
  }

  for index in 0..8 {
    expect nth_pointer(index).stored(patched.bytes) == expected[index]
  }

  for (start, end) in [(16, 20), (40, 52), (64, 68), (88, 100), (112, 120)] {
    expect patched.bytes[start..end] == game[start..end]
  }
}

// Tries each way to divide the texts that aren't tails between rooms of 20 and 12 bytes.
fn fits_by_hand(texts: [List<u8>]) -> Bool {
  whole = Set.of(texts)
    .keys()
    .filter(text => not texts.any(other => other != text and other.ends_with(text)))
  for choice in 0..16 {
    var used = [0, 0]
    for at, text in whole { used[(choice >> at) & 1] += text.size + 1 }
    if used[0] <= 20 and used[1] <= 12 { return true }
  }

  false
}

test "whatever happens to the pairs, each message says what it should" (seed: u32) {
  var rng = random.new(seed), game = rng.bytes(120)
  for start in [20, 28, 68, 76] {
    for at in start..start + 7 { game[at] = "ab01"[rng.below(4)] }
    game[start + 7] = 0
  }

  // The third entries are left as noise.
  for start in [42, 90] { game[start..start + 4].copy_from(random_word(edit rng, 4)) }
  for index in 0..8 {
    game[2 * index..2 * index + 2].copy_from([u8(4 + rng.below(16)), 1])
  }

  translations: List<Text?> = List.filled_by(8, index => match rng.below(6) {
    0 => random_word(edit rng, 1 + rng.below(12))
    1 => nth_pointer(index).said(game).utf8_lossy()
    else => none
  })

  map = map_file.parse(with_pairs, game.size)
  patched = insert(game, map, extract.messages(game, map), translations).bytes catch Shortfalls(_) {
    return
  }

  var allowed = List<(Int, Int)>()
  for (first, pair_table_start, rooms) in [
    (0, 90, [(20, 40), (52, 64)]),
    (4, 42, [(68, 88), (100, 112)]),
  ] {
    var is_changed = false
    for index in first..first + 4 {
      original = nth_pointer(index).said(game)
      wanted = if translations[index] is some(text) { copy text.bytes } else { copy original }
      expect nth_pointer(index).said(patched) == wanted
      if wanted != original { is_changed = true }
    }

    if not is_changed { continue }
    allowed.extend([(2 * first, 2 * first + 8), rooms[0], rooms[1]])
    for index in first..first + 4 {
      for byte in nth_pointer(index).stored(patched).filter(byte => byte is '0'..='2') {
        at = pair_table_start + 2 * Int(byte - '0')
        allowed.push((at, at + 2))
      }
    }
  }

  // Only changed banks, and the entries that they use, are touched.
  for at, byte in game {
    expect patched[at] == byte or allowed.any(((start, end)) => start <= at < end)
  }
}

// Where each bank finds its three pairs. Two pair tables are shared, by banks that aren't
// neighbors, and the last bank has its own.
const pair_table_starts = [0, 6, 0, 6, 0, 12]
const bank_count = 6

// A bank takes 32 bytes: two pointers, and then its text.
fn start_of(bank: Int) -> Int { 32 * (bank + 1) }

fn pointer_in(bank: Int, index: Int) -> Pointer {
  Pointer {
    slot: start_of(bank) + 2 * index,
    bank_start: start_of(bank),
    bank_end: start_of(bank + 1),
    base: 0,
    pair_table: pair_table_starts[bank],
  }
}

fn drawn_from(edit rng: random.Rng, bytes: [u8], size: Size) -> List<u8> {
  List.filled_by(size, _ => bytes[rng.below(bytes.size)])
}

// The bytes that a text needs with its bank's old pairs, and no tail shared.
fn size_with_old_pairs(game: [u8], bank: Int, text: [u8]) -> Int {
  entries = game[pair_table_starts[bank]..][..6].chunks(2).list()
  var size = 1, at = 0
  while at < text.size {
    at += if entries.any(entry => text[at..].starts_with(entry)) { 2 } else { 1 }
    size += 1
  }

  size
}

test "banks that share pair tables each say what they should, or are short" (seed: u32) {
  var rng = random.new(seed), game = rng.bytes(start_of(bank_count))
  game[..18].copy_from(drawn_from(edit rng, "abc", 18))
  var map_text = "box 999 1\nspace 1\nletters 0x61 1 abc\n"
  var translations = List<Text?>(), wanted = List<List<u8>>(), rooms = List<Int>()
  var changed = List<Int>(), fit_before = List<Int>()
  for bank in 0..bank_count {
    (start, is_translated) = (start_of(bank), rng.chance(0.7))
    game[start..start + 4].copy_from([4, 0, u8(4 + rng.below(5)), 0])
    game[start + 4..start + 9].copy_from(concat([drawn_from(edit rng, "abc012", 4), "\0"]))
    var old_size = 0
    for index in 0..2 {
      original = pointer_in(bank, index).said(game)
      is_new = is_translated and rng.chance(0.7)
      text = if is_new { drawn_from(edit rng, "abc", 1 + rng.below(10)) } else { copy original }
      if text != original { changed.push_unique(bank) }
      old_size += size_with_old_pairs(game, bank, text)
      translations.push(if is_new { text.utf8_lossy() } else { none })
      wanted.push(text)
    }

    // Many banks only just fit with the old pairs, or only just don't.
    room = max(5, old_size + [-1, 0, 0, 1, 3][rng.below(5)])
    rooms.push(room)
    if room >= old_size { fit_before.push(bank) }
    map_text.add("bank {bank} {start}..{start + 32} 0\ntable {bank} {start} 2\n")
    map_text.add("pairs 0x30 {pair_table_starts[bank]} 3\ntext {start + 4}..{start + 4 + room}\n")
  }

  map = map_file.parse(map_text, game.size)
  patched = insert(game, map, extract.messages(game, map), translations) catch Shortfalls(found) {
    may_be_short = changed.filter(bank => not fit_before.has(bank)).map(bank => "{bank}")
    short = found.list.map(each => if each is :no_room(name, _) { copy name } else { "refused" })
    expect short == may_be_short.filter(name => short.has(name))
    return
  }

  expect patched.usages.map(usage => usage.bank) == changed.map(bank => "{bank}")
  var may_change = Set<Int>(), held = Set<Int>()
  for bank in 0..bank_count {
    if changed.has(bank) {
      for at in 0..4 + rooms[bank] { may_change.add(start_of(bank) + at) }
    }

    for index in 0..2 {
      expect pointer_in(bank, index).said(patched.bytes) == wanted[2 * bank + index]
      for byte in pointer_in(bank, index).stored(patched.bytes).filter(byte => byte is '0'..='2') {
        at = pair_table_starts[bank] + 2 * Int(byte - '0')
        if changed.has(bank) { may_change.extend([at, at + 1]) } else { held.extend([at, at + 1]) }
      }
    }
  }

  for at, byte in game {
    expect patched.bytes[at] == byte or (may_change.has(at) and not held.has(at))
  }
}

test "a bank with no pointer table keeps its bytes and its entries, and no others" (seed: u32) {
  // Two pair tables of four pairs, then the inn, and then three menus of noise.
  var rng = random.new(seed), game = drawn_from(edit rng, "ab0\0\u{3}\u{7}z", 100)
  game[16..20].copy_from([2, 0, 'a', 0])
  var held = Set<u8>()
  var banks: List<Text> = ["bank inn 16..40 0\ntable inn 16 1\npairs 0x30 0 4\ntext 18..40\n"]
  for start in [40, 60, 80] {
    game[start..start + 8].copy_from(drawn_from(edit rng, "aaa0123\0\u{3}\u{7}", 8))
    pairs = ["pairs 0x30 0 4", "pairs 0x30 8 4", ""][rng.below(3)]
    regions = "text {start + 1}..{start + 4}\nspare {start + 5}..{start + 7}"
    banks.push("bank {start} {start}..{start + 20} 0\n{pairs}\n{regions}\n")
    if pairs == "pairs 0x30 0 4" { held.extend([1, 2, 3, 5, 6].map(at => game[start + at])) }
  }

  rng.shuffle(edit banks)
  map = map_file.parse("box 999 1\nspace 1\nletters 0x61 1 abcdefgh\n" + banks.join(""), game.size)
  patched = insert(game, map, extract.messages(game, map), ["cd cd ef ef gh gh hc"]).bytes
  expect patched[8..16] == game[8..16] and patched[40..] == game[40..]

  // No old entry is of any use to the translation, which could use four new ones.
  for entry in 0..4 {
    expect (patched[2 * entry..][..2] == game[2 * entry..][..2]) == held.has(u8('0' + entry))
  }
}

// Codes whose numbers are also an end, a code, a letter or a pair, among letters and pairs.
const odd_pieces: List<Text> = [
  "a",
  "0",
  "1",
  "\u{3}\0",
  "\u{3}\u{4}",
  "\u{3}a",
  "\u{3}0",
  "\u{4}\u{3}",
]

fn odd_message(edit rng: random.Rng) -> Text {
  List.filled_by(3, _ => odd_pieces[rng.below(odd_pieces.size)]).join("") + "b\0"
}

// Two pairs, four pointers, and then two messages with no byte to spare.
fn odd_game(edit rng: random.Rng, has_pairs: Bool) -> (List<u8>, GameMap) {
  first = odd_message(edit rng)
  text = first + odd_message(edit rng)
  pointers = [0, first.size, rng.below(text.size), rng.below(text.size)]
  game = concat([drawn_from(edit rng, "ab", 4), pointers.flat_map(at => [u8(at), 0]), text])
  digits = if has_pairs { "pairs 0x30 0 2" } else { "letters 0x30 1 01" }
  bank = "bank inn 12..{game.size} 0\ntable inn 4 4\ntext 12..{game.size}\n{digits}"
  (game, map_file.parse("box 999 1\nspace 1\nnames 256 1\nletters 0x61 1 ab\n{bank}", game.size))
}

// The edited game shows that the translations fit, with every pointer and entry as it was.
test "what can be reworded in place isn't called short, wherever the pointers land" (seed: u32) {
  var rng = random.new(seed)
  for round in 0..40 {
    (game, map) = odd_game(edit rng, has_pairs: round % 2 == 0)
    messages = extract.messages(game, map)
    at = 12 + rng.below(game.size - 12)
    if game[at] < '0' { continue }

    var edited = copy game
    edited[at] = "ab01\0"[rng.below(5)]
    wanted = extract.messages(edited, map).map(message => message.tokens)
    translations: List<Text?> = List.filled_by(4, index => {
      if wanted[index] != messages[index].tokens {
        notation.show(wanted[index], map.font)
      } else {
        none
      }
    })

    patched = insert(game, map, messages, translations) catch Shortfalls(found) {
      // The edit may have lost a code.
      expect found.list.all(
        each => each is :refused(_, _) | :no_room(_, Shortage { is_certain: false, .. })
      )
      continue
    }

    expect extract.messages(patched.bytes, map).map(message => message.tokens) == wanted
  }
}

test "a search is certain unless a pointer in that bank lands on a code's number" {
  (pointer, digits) = (each(0..9), each("pairs 0x30 0 1", "letters 0x30 1 0"))
  game = concat(["ab\0\0", [u8(pointer), 0], "\0\0", "0\u{3}a0\u{4}\u{1}b\0\0", "a\0"])
  map_text = """
    box 999 1
    space 1
    names 2 1
    letters 0x61 1 ab
    bank inn 8..17 0
    table inn 2 2
    text 8..17
    {digits}
    bank dock 17..19 0
    table dock 6 1
    text 17..19
    """
  map = map_file.parse(map_text, game.size)
  long = "\{pause 97}\{name 1}{"ab".repeat(20)}"
  _ = insert(game, map, extract.messages(game, map), [long, none, "ab"]) catch Shortfalls(found) {
    expect found.list.map(each => each is :no_room(_, shortage) and shortage.is_certain)
      == [pointer != 2 and pointer != 5, true]
    return
  }

  panic("neither bank has room")
}
