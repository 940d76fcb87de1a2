import ./fixtures { small_font, unplaced }
import ./notation

// Rooms of these sizes, which don't touch.
fn rooms_of(sizes: [Size]) -> List<Region> {
  List.filled_by(sizes.size, at => Region { start: 100 * at, end: 100 * at + sizes[at] })
}

// Pairs have the bytes of the digits.
fn fitted(texts: [Str], entries: Str, room_sizes: [Size]) -> Fit {
  messages = unplaced(texts.map(text => notation.parse(text, small_font())))
  fit(messages, Pairs { first: '0', entries: entries.bytes }, rooms_of(room_sizes))
}

test "new entries are chosen even if the old ones would do" {
  found = fitted(["amamam"], "ma", [99])
  expect found.pairs.entries == "am" and found.layout.needed == 4
}

test "copies and tails count once when entries are chosen" {
  expect fitted(["iamam", "imi", "imi", "imi", "mi", "am"], "??", [99]).pairs.entries == "am"
}

test "an entry that no message uses keeps its old bytes" {
  expect fitted(["amam"], "ii\0\u{1}mm", [99]).pairs.entries == "am\0\u{1}mm"
}

test "so does one that was chosen, and then lost its places to later ones" {
  expect fitted(["iama", "mammmm"], "??", [99]).pairs.entries == "am"
  expect fitted(["iama", "mammmm"], "????????", [99]).pairs.entries == "??mmmaia"
}

test "the old entries are kept if only they fit" {
  // Choosing ii saves the most, but only in the message that has room to spare.
  expect fitted(["iiiiii", "amam"], "am", [7, 3]).pairs.entries == "am"
  expect fitted(["iiiiii", "amam"], "am", [7, 4]).pairs.entries == "ii"
}

test "a shortage gives the sizes of the pairing that came closest" {
  // The first choice is ai, and no second pair adds to what that saves.
  expect fitted(["aaiaia"], "aaia", [3]) fails Shortage { needed: 4, is_certain: true, .. }
  expect fitted(["iiiiii"], "am", [3]) fails Shortage { needed: 4, is_certain: true, .. }
}
