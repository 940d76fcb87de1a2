// Follows each of a game's pointers to its message.
import ./encoding { Token }
import ./font { Font }
import ./game_map { GameMap, Region, hex, pointer_size }
import ./notation

// What one pointer reaches. Two pointers into the same bytes make two messages.
pub data Message {
  id: Text,     // its table and its place there, such as shop.2
  bank: Size,   // its bank's place in the map
  slot: Size,   // where its pointer is in the file
  start: Size,  // where its first byte is in the file
  tokens: List<Token>,
}

// The game isn't as its map describes it.
pub data BadPointer { id: Text, pointer: u16, reason: Text }

pub BadPointer is Shown {
  fn text(self) -> Text { "{@id} (pointer {hex(@pointer)}): {@reason}" }
}

data Unreadable { reason: Text }

fn read_message(game: [u8], rooms: [Region], start: Int, font: Font) -> List<Token> {
  room = rooms.first_where(room => room.has(start))
    else fail Unreadable { reason: "it points outside its bank's text and spare regions" }
  tokens = encoding.decode(game[start..room.end]) catch damage {
    fail Unreadable {
      reason: match damage {
        :no_end => "its message has no end before {hex(room.end)}"
        :unknown_code(code) => "its message has the unknown control code {code}"
      },
    }
  }

  if tokens.first_where(token => not font.can_draw(token)) is some(token) {
    fail Unreadable {
      reason: "its message has {notation.show_token(token, font)}, which the map lacks",
    }
  }

  tokens
}

// Returns a message for each pointer, in the map's order.
pub fn messages(game: [u8], map: GameMap) -> List<Message> {
  var found = List<Message>()
  for bank_index, bank in map.banks {
    rooms = bank.rooms()
    for pointers in bank.tables {
      for index in 0..pointers.region.size() / pointer_size {
        id = "{pointers.name}.{index}"
        slot = pointers.region.start + index * pointer_size
        pointer = game.le16(slot) else panic("a map's tables are inside its game")
        start = bank.offset_of(pointer)
        tokens = read_message(game, rooms, start, map.font) catch unreadable {
          fail BadPointer { id, pointer, reason: unreadable.reason }
        }

        found.push(Message { id, bank: bank_index, slot, start, tokens })
      }
    }
  }

  found
}
