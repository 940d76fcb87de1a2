// Follows each of a game's pointers to its message.
import ./encoding { Token, stored }
import ./font { Font }
import ./game_map { GameMap, Region, Table, hex, pointer_size }
import ./notation

// What one pointer reaches. Two pointers into the same bytes make two messages.
pub data Message {
  id: Text,     // its table and its place there, such as shop.2
  bank: Size,   // its bank's place in the map
  slot: Size,   // where its pointer is in the file
  start: Size,  // where its first byte is in the file
  tokens: List<Token>,
}

// The game isn't as its map describes it.
pub data BadPointer { id: Text, pointer: u16, reason: Text }

pub BadPointer is Shown {
  fn text(self) -> Text { "{@id} (pointer {hex(@pointer)}): {@reason}" }
}

data Unreadable { reason: Text }

fn read_message(game: [u8], rooms: [Region], start: Int, font: Font) -> List<Token> {
  claim if succeeds { appears_at(game, stored(result), start) }

  room = rooms.first_where(room => room.has(start))
    else fail Unreadable { reason: "it points outside its bank's text and spare regions" }
  tokens = encoding.decode(game[start..room.end]) catch damage {
    fail Unreadable {
      reason: match damage {
        :no_end => "its message has no end before {hex(room.end)}"
        :unknown_code(code) => "its message has the unknown control code {code}"
      },
    }
  }

  if tokens.first_where(token => not font.can_draw(token)) is some(token) {
    fail Unreadable {
      reason: "its message has {notation.show_token(token, font)}, which the map lacks",
    }
  }

  tokens
}

// The message is just what its pointer leads to.
spec fn is_faithful(message: Message, game: [u8], map: GameMap) -> Bool {
  bank = map.banks.get(message.bank) else return false
  pointer = game.le16(message.slot) else return false
  appears_at(game, stored(message.tokens), bank.span.start + pointer - bank.base)
}

spec fn has_pointers(found: [Message], bank_index: Int, pointers: Table, count: Int) -> Bool {
  every index in 0..count {
    any message in found {
      message.bank == bank_index and message.slot == pointers.region.start + 2 * index
    }
  }
}

spec fn has_tables(found: [Message], bank_index: Int, tables: [Table]) -> Bool {
  every pointers in tables {
    has_pointers(found, bank_index, pointers, (pointers.region.end - pointers.region.start) / 2)
  }
}

fn table_messages(
  game: [u8],
  map: GameMap,
  bank_index: Size,
  rooms: [Region],
  pointers: Table,
) -> List<Message> {
  claim if succeeds {
    has_pointers(result, bank_index, pointers, pointers.region.size() / 2)
  }

  claim if succeeds {
    every message in result { is_faithful(message, game, map) }
  }

  var found = List<Message>()
  for index in 0..pointers.region.size() / pointer_size {
    id = "{pointers.name}.{index}"
    slot = pointers.region.start + index * pointer_size
    pointer = game.le16(slot) else panic("a map's tables are inside its game")
    start = map.banks[bank_index].offset_of(pointer)
    tokens = read_message(game, rooms, start, map.font) catch unreadable {
      fail BadPointer { id, pointer, reason: unreadable.reason }
    }

    found.push(Message { id, bank: bank_index, slot, start, tokens })
  }

  found
}

// Returns a message for each pointer, in the map's order.
pub fn messages(game: [u8], map: GameMap) -> List<Message> {
  // No pointer is overlooked, and each is read as the game would read it.
  claim if succeeds {
    every bank_index, bank in map.banks { has_tables(result, bank_index, bank.tables) }
  }

  claim if succeeds {
    every message in result { is_faithful(message, game, map) }
  }

  var found = List<Message>()
  for bank_index, bank in map.banks {
    rooms = bank.rooms()
    for pointers in bank.tables {
      invariant every done in 0..bank_index { has_tables(found, done, map.banks[done].tables) }
      invariant every message in found { is_faithful(message, game, map) }

      found.append(table_messages(game, map, bank_index, rooms, pointers))
    }
  }

  found
}
