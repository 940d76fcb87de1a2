import ./fixtures { inn_game, inn_map }
import ./map_file
import ./sample

fn sample_map() -> GameMap { map_file.parse(sample.map_text, sample.game().size) }

test "each pointer has one message, in the map's order" {
  found = messages(sample.game(), sample_map())
  expect found.map(message => message.slot)
    == [0x100, 0x102, 0x104, 0x106, 0x108, 0x10A, 0x10C, 0x40, 0x42, 0x44]
  expect found.map(message => message.id).join(" ")
    == "elder.0 elder.1 elder.2 shop.0 shop.1 shop.2 shop.3 keeper.0 keeper.1 keeper.2"
}

test "a pointer into the middle of a message has a message of its own" {
  map = sample_map()
  found = messages(sample.game(), map)
  expect found[1].id == "elder.1" and found[2].id == "elder.2"
  expect notation.show(found[1].tokens, map.font) == `Take {name 1} with you.{line}Good luck!`
  expect notation.show(found[2].tokens, map.font) == "Good luck!"
  expect found[2].start == found[1].start + 18
}

fn complaint(game: [u8]) -> Text? {
  _ = messages(game, sample_map()) catch BadPointer(bad) { return "{bad}" }
  none
}

test "a game that doesn't match its map is refused" {
  (offset, byte, expected) = each(
    (0x101, 0, "elder.0 (pointer 0x0020): it points outside its bank's text and spare regions"),
    (0x100, 0, "elder.0 (pointer 0x8000): it points outside its bank's text and spare regions"),
    (0x101, 0x83, "elder.0 (pointer 0x8320): it points outside its bank's text and spare regions"),
    (0x100, 0xF0, "elder.0 (pointer 0x80F0): its message has no end before 0x0200"),
    (0x120, 9, "elder.0 (pointer 0x8020): its message has the unknown control code 9"),
    (0x120, 0x90, `elder.0 (pointer 0x8020): its message has {letter 0x90}, which the map lacks`),
    (0x12A, 2, `elder.0 (pointer 0x8020): its message has {name 2}, which the map lacks`),
  )
  var game = sample.game()
  game[offset] = u8(byte)
  expect complaint(game) == expected
}

test "a damaged game is refused, or read exactly" (position: u16, byte: u8) {
  var game = sample.game()
  game[0x100 + Int(position) % 0x100] = byte
  found = messages(game, sample_map()) catch BadPointer(_) { return }
  expect found.size == 10
  for message in found {
    expect game[message.start..].starts_with(encoding.encode(message.tokens))
  }
}

fn said_at_inn(game: [u8], map_text: Str = inn_map) -> List<Text> {
  map = map_file.parse(map_text, game.size)
  messages(game, map).map(message => notation.show(message.tokens, map.font))
}

test "pairs are spelled out, but not the number of a pause" {
  expect said_at_inn(inn_game) == [`the cat{pause 48} is on the mat`, "the mat", "then rest"]
}

test "an entry that a message uses has to hold letters of the font or spaces" {
  var game = copy inn_game.bytes
  game[each(8, 9)] = each(0, 1, 2, 3, 4, 0x1F, '0', '1', 'A', 0xFF)
  expect said_at_inn(game) fails BadPointer {
    id: "inn.0",
    reason: "its message has the pair 0x31, whose entry isn't two letters or spaces",
    ..,
  }
}

test "an entry that no message uses may hold anything" (entry: [u8; 2]) {
  var game = copy inn_game.bytes
  game[10..12].copy_from(entry)
  expect said_at_inn(game, inn_map.replace("0x30 6 2", "0x30 6 3")) == said_at_inn(inn_game)
}

test "the bytes on each side of the pairs aren't pairs" {
  var game = copy inn_game.bytes
  game[36] = each(0x2F, 0x32)
  expect said_at_inn(game) fails BadPointer { id: "inn.2", .. }
}

test "each bank has its own pairs" {
  game = "\0\0\0\0abba0\00\0"
  map_text = """
    box 9 1
    space 1
    letters 0x61 1 ab
    bank one 8..10 0
    table one 0 1
    text 8..10
    pairs 0x30 4 1
    bank two 10..12 0
    table two 2 1
    text 10..12
    """
  expect said_at_inn(game, map_text + "\npairs 0x30 6 1") == ["ab", "ba"]
  expect said_at_inn(game, map_text) fails BadPointer { id: "two.0", .. }
}
