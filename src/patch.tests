import ./fixtures { unplaced }
import ./map_file

const blank_game: List<u8> = List.filled(12, u8(9))

fn tiny_map() -> GameMap {
  map_file.parse(
    "box 9 1\nspace 1\nbank b 4..12 0xFFF8\ntable t 1 1\ntext 6..8\nspare 8..9\nspare 10..12",
    12,
  )
}

fn written(message: Message) -> List<u8> {
  fit = Fit {
    layout: layout.Layout { messages: [message], needed: 3, available: 5 },
    pairs: Pairs {},
  }

  apply(blank_game, tiny_map(), Map.of_pairs([(Size(0), fit)]))
}

fn hi_at(start: Size) -> Message {
  Message { ..unplaced([[:letter('h'), :letter('i')]], start)[0], slot: 1 }
}

fn reads_back(message: Message, game: [u8], bank: Bank) -> Bool {
  is_in_game(Reworded { original: message, tokens: message.tokens }, game, bank)
}

test "a message and its pointer are written, and nothing else" {
  patched = written(hi_at(6))
  expect patched == [9, 0xFA, 0xFF, 9, 9, 9, 'h', 'i', 0, 9, 9, 9]
  expect reads_back(hi_at(6), patched, tiny_map().banks[0])
}

test "the last pointer reaches a bank's last byte" {
  patched = written(Message { ..hi_at(11), tokens: [], paired: [] })
  expect patched == [9, 0xFF, 0xFF, 9, 9, 9, 9, 9, 9, 9, 9, 0]
}

test "a wrong pointer, letter or end code is noticed" {
  var patched = written(hi_at(6))
  patched[each(1, 2, 6, 7, 8)] ^= 1
  expect not reads_back(hi_at(6), patched, tiny_map().banks[0])
}

test "a message that starts or ends outside its bank doesn't count" {
  bank = tiny_map().banks[0]
  expect not reads_back(hi_at(3), [9, 0xF7, 0xFF, 'h', 'i', 0, 9, 9, 9, 9, 9, 9], bank)
  expect not reads_back(hi_at(10), [9, 0xFE, 0xFF, 9, 9, 9, 9, 9, 9, 9, 'h', 'i', 0], bank)
}
