import ./extract { Message }
import ./fixtures { messages_of, unchanged }
import ./game_map { Region }
import ./packing { indexes }
import ./patch { Fit }

// Rooms of these sizes, which don't touch.
pub fn rooms_of(sizes: [Size]) -> List<Region> {
  List.filled_by(sizes.size, at => Region { start: 100 * at, end: 100 * at + sizes[at] })
}

fn set_of(bytes: [u8]) -> ByteSet {
  var found = no_bytes
  for byte in bytes { found[byte] = true }
  found
}

pub fn fit_alone(messages: [Message], pairs: Pairs, is_held: ByteSet, rooms: [Region]) -> Fit {
  refill = refill_for([Contents { messages: unchanged(messages), rooms }], pairs, is_held)
  match refill.outcomes[0] {
    :unpaired(placed) | :with_new(placed) | :with_old(placed) => Fit {
      layout: placed,
      pairs: refill.pairs,
    }
    :short(shortage) => fail shortage
  }
}

// Pairs have the bytes of the digits.
pub fn fitted(texts: [Str], entries: Str, room_sizes: [Size], held: Str = "") -> Fit {
  pairs = Pairs { first: '0', entries: entries.bytes }
  fit_alone(messages_of(texts), pairs, set_of(held), rooms_of(room_sizes))
}

test "new entries are chosen even if the old ones would do" {
  found = fitted(["amamam"], "ma", [99])
  expect found.pairs.entries == "am" and found.layout.needed == 4
}

test "copies and tails count once when entries are chosen" {
  expect fitted(["iamam", "imi", "imi", "imi", "mi", "am"], "??", [99]).pairs.entries == "am"
}

test "an entry that no message uses keeps its old bytes" {
  expect fitted(["amam"], "ii\0\u{1}mm", [99]).pairs.entries == "am\0\u{1}mm"
}

test "an entry keeps its old bytes if its new pair loses every use to later ones" {
  expect fitted(["iama", "mammmm"], "??", [99]).pairs.entries == "am"
  expect fitted(["iama", "mammmm"], "????????", [99]).pairs.entries == "??mmmaia"
}

test "a held entry stays in its place, and new ones go around it" {
  expect fitted(["amam", "ii"], "mimimi", [99], held: "1").pairs.entries == "ammiii"
  expect fitted(["amam", "ii"], "mimimi", [99], held: "012").pairs.entries == "mimimi"
}

test "a held entry is used, and isn't chosen again" {
  found = fitted(["amamam", "ii"], "mmam", [99], held: "1")
  expect found.pairs.entries == "iiam" and found.layout.needed == 6
}

test "the old entries are kept if only they fit" {
  // Choosing ii saves the most, but only in the message that has room to spare.
  expect fitted(["iiiiii", "amam"], "am", [7, 3]).pairs.entries == "am"
  expect fitted(["iiiiii", "amam"], "am", [7, 4]).pairs.entries == "ii"
}

// Each bank has one message and one room. Returns the entries, and what each bank needs.
fn fitted_together(banks: [(Str, Int)], entries: Str) -> Text {
  originals = messages_of(banks.map(((text, _)) => text))
  messages = unchanged(originals)
  contents = indexes(banks.size)
    .map(at => Contents { messages: messages[at..at + 1], rooms: rooms_of([Size(banks[at].1)]) })
  refill = refill_for(contents, Pairs { first: '0', entries: entries.bytes }, no_bytes)
  needs = refill.outcomes.map(outcome => match outcome {
    :unpaired(placed) => "unpaired {placed.needed}"
    :with_new(placed) => "new {placed.needed}"
    :with_old(placed) => "old {placed.needed}"
    :short(shortage) => "short {shortage.needed}"
  })

  "{refill.pairs.entries.utf8_lossy()}: {needs.join(", ")}"
}

test "entries are chosen for the banks together, though neither would choose them alone" {
  expect fitted_together([("aaaaaa mi mi", 99), ("iiiiii mi mi", 99)], "??") == " m: new 11, new 11"
}

test "no pair is counted across two banks, and banks share no tails" {
  expect fitted_together([("a", 99), ("m", 99)], "??") == "??: new 2, new 2"
  expect fitted_together([("iiii", 99), ("am", 99), ("am", 99), ("am", 99)], "??")
    == "am: new 5, new 2, new 2, new 2"
}

test "a bank that needs old entries keeps them, and the others get the rest" {
  expect fitted_together([("iiiiii aaaa", 9), ("mm", 2)], "mm??") == "mmii: new 9, old 2"
}

test "the whole pair table is kept if the second choice doesn't suit a bank either" {
  expect fitted_together([("iiiiiiii", 9), ("amam", 3), ("mm", 2)], "mmam")
    == "mmam: new 9, old 3, old 2"
}

test "a bank that fits with the old entries isn't the one that's short" {
  expect fitted_together([("iiiiii", 4), ("am", 2)], "am") == "am: short 7, old 2"
}

test "a bank that's short leaves the others their new entries" {
  expect fitted_together([("iiiiii", 3), ("amam", 3)], "mmmm") == "mmam: short 4, new 3"
}

test "banks with no pair table are placed unpaired, or are short" {
  expect fitted_together([("amam", 5), ("amam", 4)], "") == ": unpaired 5, short 5"
}
