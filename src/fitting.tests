import random
import ./encoding { Token }
import ./fixtures { small_font, unchanged, unplaced }
import ./notation
import ./patch { Fit }

// Rooms of these sizes, which don't touch.
fn rooms_of(sizes: [Size]) -> List<Region> {
  List.filled_by(sizes.size, at => Region { start: 100 * at, end: 100 * at + sizes[at] })
}

fn set_of(bytes: [u8]) -> ByteSet {
  var found = no_bytes
  for byte in bytes { found[byte] = true }
  found
}

fn messages_of(texts: [Str]) -> List<Message> {
  unplaced(texts.map(text => notation.parse(text, small_font())))
}

fn fit_alone(messages: [Message], pairs: Pairs, is_held: ByteSet, rooms: [Region]) -> Fit {
  refill = fit([Contents { messages: unchanged(messages), rooms }], pairs, is_held)
  match refill.outcomes[0] {
    :with_new(placed) | :with_old(placed) => Fit { layout: placed, pairs: refill.pairs }
    :short(shortage) => fail shortage
  }
}

// Pairs have the bytes of the digits.
fn fitted(texts: [Str], entries: Str, room_sizes: [Size], held: Str = "") -> Fit {
  pairs = Pairs { first: '0', entries: entries.bytes }
  fit_alone(messages_of(texts), pairs, set_of(held), rooms_of(room_sizes))
}

test "new entries are chosen even if the old ones would do" {
  found = fitted(["amamam"], "ma", [99])
  expect found.pairs.entries == "am" and found.layout.needed == 4
}

test "copies and tails count once when entries are chosen" {
  expect fitted(["iamam", "imi", "imi", "imi", "mi", "am"], "??", [99]).pairs.entries == "am"
}

test "an entry that no message uses keeps its old bytes" {
  expect fitted(["amam"], "ii\0\u{1}mm", [99]).pairs.entries == "am\0\u{1}mm"
}

test "so does one that was chosen, and then lost its places to later ones" {
  expect fitted(["iama", "mammmm"], "??", [99]).pairs.entries == "am"
  expect fitted(["iama", "mammmm"], "????????", [99]).pairs.entries == "??mmmaia"
}

test "a held entry stays in its place, and new ones go around it" {
  expect fitted(["amam", "ii"], "mimimi", [99], held: "1").pairs.entries == "ammiii"
  expect fitted(["amam", "ii"], "mimimi", [99], held: "012").pairs.entries == "mimimi"
}

test "a held entry is used, and isn't chosen again" {
  found = fitted(["amamam", "ii"], "mmam", [99], held: "1")
  expect found.pairs.entries == "iiam" and found.layout.needed == 6
}

test "the old entries are kept if only they fit" {
  // Choosing ii saves the most, but only in the message that has room to spare.
  expect fitted(["iiiiii", "amam"], "am", [7, 3]).pairs.entries == "am"
  expect fitted(["iiiiii", "amam"], "am", [7, 4]).pairs.entries == "ii"
}

test "a shortage gives the sizes of the pairing that came closest" {
  // The first choice is ai, and no second pair adds to what that saves.
  expect fitted(["aaiaia"], "aaia", [3]) fails Shortage { needed: 4, is_certain: true, .. }
  expect fitted(["iiiiii"], "am", [3]) fails Shortage { needed: 4, is_certain: true, .. }
}

test "a tail goes in the message where it splits none of the old pairs" {
  expect fitted(["amam", "amimam", "mam"], "am", [8]).layout.messages.map(each => each.start)
    == [0, 3, 5]
}

test "a tail is stored apart if sharing it would make its host too long" {
  found = fitted(["amam", "mam"], "am", [3, 3])
  expect found.layout.messages.map(message => message.start) == [0, 100]
  expect fitted(["amam", "mam"], "am", [4, 3]).layout.needed == 4
}

// Messages of amam and a number, each with a tail that splits its first pair.
fn with_split_tails(count: Size) -> List<Text> {
  indexes(count).flat_map(number => ["amam\{pause {number}}", "mam\{pause {number}}"])
}

test "a search with too many ways to share tails says that it gave up" {
  expect fitted(with_split_tails(6).map(text => text[..]), "am", [35]) fails Shortage {
    needed: 36,
    is_certain: true,
    ..,
  }

  many = with_split_tails(7)
  expect fitted(many.map(text => text[..]), "am", [41]) fails Shortage {
    needed: 42,
    is_certain: false,
    ..,
  }

  expect fitted(many.map(text => text[..]), "am", [34]) fails Shortage {
    needed: 42,
    is_certain: true,
    ..,
  }
}

test "messages that haven't changed fit as they did, however many tails there are" {
  // The tail mam splits a pair in its usual host, and ii isn't the end of iii paired by itself.
  pairs = Pairs { first: '0', entries: "amii".bytes }
  (i, m, am, ii) = (Token.letter('i'), Token.letter('m'), Token.letter('0'), Token.letter('1'))
  texts: List<List<Token>> = [[am, am], [am, i, m, am], [m, am], [i, ii], [ii]]
  was_stored = indexes(20).flat_map(number => texts.map(text => text + [:pause(u8(number))]))
  messages = unplaced(was_stored)
    .map(message => Message { ..message, tokens: pairs.spell_out(message.paired) })
  expect fit_alone(messages, pairs, no_bytes, rooms_of([20 * 17])).layout.needed == 20 * 17
}

// Every way to store the text with these entries, or without them.
fn spellings(text: [u8], entries: [u8]) -> List<List<u8>> {
  if text.is_empty() { return [[0]] }
  var found = spellings(text[1..], entries).map(rest => concat([text[..1], rest]))
  for index, entry in entries.chunks(2).list() {
    if text.strip_prefix(entry) is some(after) {
      found.append(spellings(after, entries).map(rest => concat([[u8('0' + index)], rest])))
    }
  }

  found
}

// Tries each spelling of each text, and each way to divide those that aren't tails between two
// rooms.
fn fits_by_hand(texts: [Text], entries: [u8], sizes: [Size], spelled: [List<u8>] = []) -> Bool {
  if texts.first() is some(text) {
    return spellings(text, entries)
      .any(bytes => fits_by_hand(texts[1..], entries, sizes, spelled + [bytes]))
  }

  whole = Set.of(spelled)
    .keys()
    .filter(one => not spelled.any(other => other != one and other.ends_with(one)))
  for choice in 0..1 << whole.size {
    var used = [0, 0]
    for at, bytes in whole { used[(choice >> at) & 1] += bytes.size }
    if used[0] <= sizes[0] and used[1] <= sizes[1] { return true }
  }

  false
}

test "what would fit with no pairs or the old ones fits, and says the same" (seed: u32) {
  var rng = random.new(seed), texts = List<Text>()
  for _ in 0..4 {
    start = List.filled_by(rng.below(4), _ => if rng.chance(0.5) { "a" } else { "m" }).join("")
    ending = rng.choice(texts) else "am"
    texts.push(start + ending.last_bytes(rng.below(4)))
  }

  entries =
    List.filled_by(2 + 2 * rng.below(2), _ => if rng.chance(0.5) { u8('a') } else { u8('m') })
  spare: Size = rng.below(5)
  for size in 1..=28 {
    sizes = [Size(size), spare]
    found = fitted(
      texts.map(text => text[..]),
      entries.utf8_lossy(),
      sizes,
    ) catch Shortage(shortage) {
      expect shortage.is_certain and not fits_by_hand(texts, entries, sizes)
      continue
    }

    for index, message in found.layout.messages {
      expect notation.show(found.pairs.spell_out(message.paired), small_font()) == texts[index]
    }

    return
  }

  panic("four texts of up to six letters fit in 28 bytes")
}

// Each bank has one message and one room. Returns the table, and what each bank needs.
fn fitted_together(banks: [(Str, Int)], entries: Str) -> Text {
  originals = messages_of(banks.map(((text, _)) => text))
  messages = unchanged(originals)
  contents = indexes(banks.size)
    .map(at => Contents { messages: messages[at..at + 1], rooms: rooms_of([Size(banks[at].1)]) })
  refill = fit(contents, Pairs { first: '0', entries: entries.bytes }, no_bytes)
  needs = refill.outcomes.map(outcome => match outcome {
    :with_new(placed) => "new {placed.needed}"
    :with_old(placed) => "old {placed.needed}"
    :short(shortage) => "short {shortage.needed}"
  })

  "{refill.pairs.entries.utf8_lossy()}: {needs.join(", ")}"
}

test "entries are chosen for the banks together, though neither would choose them alone" {
  expect fitted_together([("aaaaaa mi mi", 99), ("iiiiii mi mi", 99)], "??") == " m: new 11, new 11"
}

test "no pair is counted across two banks, and banks share no tails" {
  expect fitted_together([("a", 99), ("m", 99)], "??") == "??: new 2, new 2"
  expect fitted_together([("iiii", 99), ("am", 99), ("am", 99), ("am", 99)], "??")
    == "am: new 5, new 2, new 2, new 2"
}

test "a bank that needs old entries keeps them, and the others get the rest" {
  expect fitted_together([("iiiiii aaaa", 9), ("mm", 2)], "mm??") == "mmii: new 9, old 2"
}

test "the whole table is kept if the second choice doesn't suit a bank either" {
  expect fitted_together([("iiiiiiii", 9), ("amam", 3), ("mm", 2)], "mmam")
    == "mmam: new 9, old 3, old 2"
}

test "a bank that fits with the old entries isn't the one that's short" {
  expect fitted_together([("iiiiii", 4), ("am", 2)], "am") == "am: short 7, old 2"
}

test "a bank that's short leaves the others their new entries" {
  expect fitted_together([("iiiiii", 3), ("amam", 3)], "mmmm") == "mmam: short 4, new 3"
}
