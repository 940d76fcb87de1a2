import random
import ./map_file
import ./sample
import ./script

fn sample_with(script_text: Str) -> List<u8> {
  game = sample.game()
  map = map_file.parse(sample.map_text, game.size)
  messages = extract.messages(game, map)
  insert(game, map, messages, script.read_translations(script_text, messages, map.font)).bytes
}

fn said(game: [u8], id: Str) -> Text? {
  map = map_file.parse(sample.map_text, game.size)
  messages = extract.messages(game, map)
  notation.show((try messages.first_where(message => message.id == id)).tokens, map.font)
}

test "an empty script changes nothing" { expect sample_with("") == sample.game() }

test "a bank with no translations is left alone" {
  expect sample_with("[keeper.1]\n> Kaixo")[0x100..0x400] == sample.game()[0x100..0x400]
}

test "a message and its old tail are translated apart" {
  whole = sample_with("[elder.1]\n> Agur, \{name 1}.")
  expect said(whole, "elder.1") == `Agur, {name 1}.` and said(whole, "elder.2") == "Good luck!"

  tail = sample_with("[elder.2]\n> Zorte on!")
  expect said(tail, "elder.1") == `Take {name 1} with you.{line}Good luck!`
  expect said(tail, "elder.2") == "Zorte on!"
}

test "two pointers to one message are translated apart" {
  patched = sample_with("[shop.3]\n> Ez.")
  expect said(patched, "shop.2") == "You can't afford it." and said(patched, "shop.3") == "Ez."
}

test "a message with no translation isn't rewrapped, even if it's too wide" {
  map = map_file.parse(sample.map_text.replace("box 132 3", "box 20 1"), sample.game().size)
  messages = extract.messages(sample.game(), map)
  translations = script.read_translations("[shop.3]\n> Ez.", messages, map.font)
  expect said(insert(sample.game(), map, messages, translations).bytes, "shop.2")
    == "You can't afford it."
}

test "a refused translation isn't counted in its bank's bytes" {
  long = "[keeper.1]\n> {"su ".repeat(48)}\n[keeper.2]\n> \{name 0} {"ba ".repeat(25)}\n"
  expect sample_with(long) fails Shortfalls { list: [:no_room("lighthouse", _)] }
  expect sample_with(long + "[keeper.0]\n> Nor?") fails Shortfalls {
    list: [:refused("keeper.0", _)],
  }
}

test "a table between another bank's rooms is left alone" {
  map_text = """
    box 99 1
    space 1
    letters 0x61 1 ab
    bank low 0..10 0
    table low 0 1
    text 2..4
    spare 6..10
    bank high 10..12 0x700
    table high 4 1
    text 10..12
    """
  game: List<u8> = [2, 0, 'a', 0, 0, 7, 9, 9, 9, 9, 'b', 0]
  map = map_file.parse(map_text, game.size)
  messages = extract.messages(game, map)
  expect insert(game, map, messages, ["aba", none]).bytes
    == [6, 0, 'a', 0, 0, 7, 'a', 'b', 'a', 0, 'b', 0]
  expect insert(game, map, messages, ["abab", none]) fails Shortfalls { .. }
}

// Each bank has four pointers, 16 bytes of text, and two spare regions.
const two_banks = """
  box 999 1
  space 1
  letters 0x61 1 ab
  bank low 16..64 0x100
  table low 0 4
  text 20..36
  spare 36..40
  spare 52..64
  bank high 64..112 0x100
  table high 8 4
  text 68..84
  spare 84..88
  spare 100..112
  """

// Follows a pointer by hand.
fn follow(game: [u8], index: Int) -> List<u8> {
  bank = if index < 4 { game[16..64] } else { game[64..112] }
  (text, rest) = bank[Int(game[2 * index]) + 256 * Int(game[2 * index + 1]) - 0x100..].cut(0)
  expect rest is not none
  text
}

fn random_word(edit rng: random.Rng, size: Size) -> Text {
  List.filled_by(size, _ => if rng.chance(0.7) { "a" } else { "b" }).join("")
}

test "pointers that land anywhere in a message each get their own translation" (seed: u32) {
  var rng = random.new(seed), game = rng.bytes(120)
  for start in [20, 28, 68, 76] {
    game[start..start + 8].copy_from(concat([random_word(edit rng, 7), "\0"]))
  }

  for index in 0..8 {
    game[2 * index..2 * index + 2].copy_from([u8(4 + rng.below(16)), 1])
  }

  translations: List<Text?> = List.filled_by(8, _ => if rng.chance(0.7) {
    random_word(edit rng, 1 + rng.below(12))
  } else {
    none
  })

  expected = List.filled_by(8, index => if translations[index] is some(text) {
    copy text.bytes
  } else {
    follow(game, index)
  })

  map = map_file.parse(two_banks, game.size)
  patched = insert(game, map, extract.messages(game, map), translations) catch Shortfalls(found) {
    expect found.list.size == expected.chunks(4).list().count(texts => not fits_by_hand(texts))
    return
  }

  for index in 0..8 { expect follow(patched.bytes, index) == expected[index] }
  for (start, end) in [(16, 20), (40, 52), (64, 68), (88, 100), (112, 120)] {
    expect patched.bytes[start..end] == game[start..end]
  }
}

// Tries each way to divide the texts that aren't tails between rooms of 20 and 12 bytes.
fn fits_by_hand(texts: [List<u8>]) -> Bool {
  whole = Set.of(texts)
    .keys()
    .filter(text => not texts.any(other => other != text and other.ends_with(text)))
  for choice in 0..16 {
    var used = [0, 0]
    for at, text in whole { used[(choice >> at) & 1] += text.size + 1 }
    if used[0] <= 20 and used[1] <= 12 { return true }
  }

  false
}

// As `two_banks`, but each bank's three pairs lie between the other's rooms.
const with_pairs =
  two_banks.replace("text 20..36", "text 20..36\npairs 0x30 90 3") + "\npairs 0x30 42 3"

// Follows a pointer by hand, and spells out its pairs.
fn follow_with_pairs(game: [u8], index: Int) -> List<u8> {
  entries = if index < 4 { game[90..96] } else { game[42..48] }
  follow(game, index).flat_map(byte => if byte is '0'..='2' {
    copy entries[2 * (byte - '0')..][..2]
  } else {
    [byte]
  })
}

test "whatever happens to the pairs, each message says what it should" (seed: u32) {
  var rng = random.new(seed), game = rng.bytes(120)
  for start in [20, 28, 68, 76] {
    for at in start..start + 7 { game[at] = "ab01"[rng.below(4)] }
    game[start + 7] = 0
  }

  // The third entries are left as noise.
  for start in [42, 90] { game[start..start + 4].copy_from(random_word(edit rng, 4)) }
  for index in 0..8 {
    game[2 * index..2 * index + 2].copy_from([u8(4 + rng.below(16)), 1])
  }

  translations: List<Text?> = List.filled_by(8, index => match rng.below(6) {
    0 => random_word(edit rng, 1 + rng.below(12))
    1 => follow_with_pairs(game, index).utf8_lossy()
    else => none
  })

  map = map_file.parse(with_pairs, game.size)
  patched = insert(game, map, extract.messages(game, map), translations).bytes catch Shortfalls(_) {
    return
  }

  var allowed = List<(Int, Int)>()
  for (first, table_start, rooms) in [
    (0, 90, [(20, 40), (52, 64)]),
    (4, 42, [(68, 88), (100, 112)]),
  ] {
    var is_changed = false
    for index in first..first + 4 {
      original = follow_with_pairs(game, index)
      wanted = if translations[index] is some(text) { copy text.bytes } else { copy original }
      expect follow_with_pairs(patched, index) == wanted
      if wanted != original { is_changed = true }
    }

    if not is_changed { continue }
    allowed.extend([(2 * first, 2 * first + 8), rooms[0], rooms[1]])
    for index in first..first + 4 {
      for byte in follow(patched, index).filter(byte => byte is '0'..='2') {
        at = table_start + 2 * Int(byte - '0')
        allowed.push((at, at + 2))
      }
    }
  }

  // Only changed banks, and the entries that they use, are touched.
  for at, byte in game {
    expect patched[at] == byte or allowed.any(((start, end)) => start <= at < end)
  }
}
