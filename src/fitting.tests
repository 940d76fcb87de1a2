import random
import ./encoding { Token }
import ./fixtures { small_font, unplaced }
import ./notation
import ./pairing { no_bytes }
import ./refilling { fit_alone, fitted, rooms_of }

test "a shortage gives the sizes of the pairing that came closest" {
  // The first choice is ai, and no second pair adds to what that saves.
  expect fitted(["aaiaia"], "aaia", [3]) fails Shortage { needed: 4, is_certain: true, .. }
  expect fitted(["iiiiii"], "am", [3]) fails Shortage { needed: 4, is_certain: true, .. }
}

test "a tail goes in the message where it splits none of the old pairs" {
  expect fitted(["amam", "amimam", "mam"], "am", [8]).layout.messages.map(each => each.start)
    == [0, 3, 5]
}

test "a tail is stored apart if sharing it would make its host too long" {
  found = fitted(["amam", "mam"], "am", [3, 3])
  expect found.layout.messages.map(message => message.start) == [0, 100]
  expect fitted(["amam", "mam"], "am", [4, 3]).layout.needed == 4
}

// Messages of amam and a number, each with a tail that splits its first pair.
fn with_split_tails(count: Size) -> List<Text> {
  indexes(count).flat_map(number => ["amam\{pause {number}}", "mam\{pause {number}}"])
}

test "a search with too many ways to share tails says that it gave up" {
  expect fitted(with_split_tails(6).map(text => text[..]), "am", [35]) fails Shortage {
    needed: 36,
    is_certain: true,
    ..,
  }

  many = with_split_tails(7)
  expect fitted(many.map(text => text[..]), "am", [41]) fails Shortage {
    needed: 42,
    is_certain: false,
    ..,
  }

  expect fitted(many.map(text => text[..]), "am", [34]) fails Shortage {
    needed: 42,
    is_certain: true,
    ..,
  }
}

test "messages that haven't changed fit as they did, however many tails there are" {
  // The tail mam splits a pair in its usual host, and ii isn't the end of iii paired by itself.
  pairs = Pairs { first: '0', entries: "amii".bytes }
  (i, m, am, ii) = (Token.letter('i'), Token.letter('m'), Token.letter('0'), Token.letter('1'))
  texts: List<List<Token>> = [[am, am], [am, i, m, am], [m, am], [i, ii], [ii]]
  was_stored = indexes(20).flat_map(number => texts.map(text => text + [:pause(u8(number))]))
  messages = unplaced(was_stored)
    .map(message => Message { ..message, tokens: pairs.spell_out(message.paired) })
  expect fit_alone(messages, pairs, no_bytes, rooms_of([20 * 17])).layout.needed == 20 * 17
}

// Every way to store the text with these entries, or without them.
fn spellings(text: [u8], entries: [u8]) -> List<List<u8>> {
  if text.is_empty() { return [[0]] }
  var found = spellings(text[1..], entries).map(rest => concat([text[..1], rest]))
  for index, entry in entries.chunks(2).list() {
    if text.strip_prefix(entry) is some(after) {
      found.append(spellings(after, entries).map(rest => concat([[u8('0' + index)], rest])))
    }
  }

  found
}

// Tries each spelling of each text, and each way to divide those that aren't tails between two
// rooms.
fn fits_by_hand(texts: [Text], entries: [u8], sizes: [Size], spelled: [List<u8>] = []) -> Bool {
  if texts.first() is some(text) {
    return spellings(text, entries)
      .any(bytes => fits_by_hand(texts[1..], entries, sizes, spelled + [bytes]))
  }

  whole = Set.of(spelled)
    .keys()
    .filter(one => not spelled.any(other => other != one and other.ends_with(one)))
  for choice in 0..1 << whole.size {
    var used = [0, 0]
    for at, bytes in whole { used[(choice >> at) & 1] += bytes.size }
    if used[0] <= sizes[0] and used[1] <= sizes[1] { return true }
  }

  false
}

test "what would fit with no pairs or the old ones fits, and says the same" (seed: u32) {
  var rng = random.new(seed), texts = List<Text>()
  for _ in 0..4 {
    start = List.filled_by(rng.below(4), _ => if rng.chance(0.5) { "a" } else { "m" }).join("")
    ending = rng.choice(texts) else "am"
    texts.push(start + ending.last_bytes(rng.below(4)))
  }

  entries =
    List.filled_by(2 + 2 * rng.below(2), _ => if rng.chance(0.5) { u8('a') } else { u8('m') })
  spare: Size = rng.below(5)
  for size in 1..=28 {
    sizes = [Size(size), spare]
    found = fitted(
      texts.map(text => text[..]),
      entries.utf8_lossy(),
      sizes,
    ) catch Shortage(shortage) {
      expect shortage.is_certain and not fits_by_hand(texts, entries, sizes)
      continue
    }

    for index, message in found.layout.messages {
      expect notation.show(found.pairs.spell_out(message.paired), small_font()) == texts[index]
    }

    return
  }

  panic("four texts of up to six letters fit in 28 bytes")
}
