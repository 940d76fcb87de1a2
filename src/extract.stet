// Follows each of a game's pointers to its message.
import ./encoding { Token, stored }
import ./font { Font }
import ./game_map { Bank, GameMap, Region, PointerTable, pointer_size }
import ./hex
import ./notation
import ./pairs { Pairs, as_shown }

// What one pointer reaches. Two pointers into the same bytes make two messages.
pub data Message {
  id: Text,             // its pointer table and its place there, such as shop.2
  bank: Size,           // its bank's place in the map
  slot: Size,           // where its pointer is in the file
  start: Size,          // where its first byte is in the file
  tokens: List<Token>,  // what it says
  paired: List<Token>,  // what's stored, where a pair is one letter
}

// The game isn't as its map describes it.
pub data BadPointer { id: Text, pointer: u16, reason: Text }

pub BadPointer is Shown {
  fn text(self) -> Text { "{@id} (pointer {hex.address(@pointer)}): {@reason}" }
}

data Unreadable { reason: Text }

fn read_stored(game: [u8], rooms: [Region], start: Int) -> List<Token> {
  proved require every room in rooms { room.end <= game.size }
  claim never panics
  claim if succeeds { appears_at(game, stored(result), start) }
  claim if succeeds {
    any room in rooms {
      room.start <= start and start + stored(result).size <= room.end
    }
  }

  room = rooms.first_where(room => room.has(start))
    else fail Unreadable { reason: "it points outside its bank's text and spare regions" }
  encoding.decode(game[start..room.end]) catch damage {
    fail Unreadable {
      reason: match damage {
        :no_end => "its message has no end before {hex.address(room.end)}"
        :unknown_code(code) => "its message has the unknown control code {code}"
      },
    }
  }
}

// Returns what's stored, and what that says.
fn read_message(
  game: [u8],
  bank: Bank,
  rooms: [Region],
  start: Int,
  font: Font,
) -> (List<Token>, List<Token>) {
  proved require bank.is_sound(game.size), every room in rooms { room.end <= game.size }
  claim if succeeds {
    result.1 == as_shown(result.0, game, bank) and font.draws_all(result.1)
  }

  (paired, pairs) = (read_stored(game, rooms, start), Pairs.read(game, bank))
  tokens = pairs.spell_out(paired)
  if tokens.all(token => font.can_draw(token)) { return (paired, tokens) }

  culprit = paired.first_where(each => pairs.spell_out([each]).any(part => not font.can_draw(part)))
    else panic("each token is spelled out from a stored one")
  if culprit is :letter(byte) and bank.pair_table is some(pair_table) and pair_table.has(byte) {
    fail Unreadable {
      reason: "its message has the pair {hex.byte(byte)}, whose entry isn't two letters or spaces",
    }
  }

  fail Unreadable {
    reason: "its message has {notation.show_token(culprit, font)}, which the map lacks",
  }
}

pub spec fn Message.has_pointer_in(self, bank: Bank) -> Bool {
  any pointers in bank.pointer_tables {
    pointers.region.start <= @slot and @slot + 2 <= pointers.region.end
  }
}

// The message's pointer is in one of the bank's pointer tables, and all of its bytes are in the
// bank's text and spare regions.
pub spec fn Message.belongs_in(self, bank: Bank) -> Bool {
  @has_pointer_in(bank)
    and every offset in @start..@start + stored(@paired).size { bank.has_text_at(offset) }
}

// The message is just what its pointer leads to.
pub spec fn Message.is_stored(self, game: [u8], bank: Bank) -> Bool {
  pointer = game.le16(@slot) else return false
  @start == bank.span.start + pointer - bank.base and appears_at(game, stored(@paired), @start)
}

// What's stored shows its tokens, with the pairs that the game has.
pub spec fn Message.is_shown(self, game: [u8], bank: Bank) -> Bool {
  @is_stored(game, bank) and as_shown(@paired, game, bank) == @tokens
}

pub spec fn is_faithful(message: Message, game: [u8], map: GameMap) -> Bool {
  bank = map.banks.get(message.bank) else return false
  message.belongs_in(bank) and message.is_shown(game, bank)
}

pub spec fn Message.has_pointer_apart_from(self, other: Message) -> Bool {
  @slot + 2 <= other.slot or other.slot + 2 <= @slot
}

// No two of them share a byte of a pointer.
pub spec fn have_own_pointers(found: [Message]) -> Bool {
  every i, one in found {
    every j, other in found { i == j or one.has_pointer_apart_from(other) }
  }
}

// There's just one message for each pointer in the map, and it's what the game has there.
pub spec fn is_dialogue(found: [Message], game: [u8], map: GameMap) -> Bool {
  (every bank_index, bank in map.banks { has_all_pointers(found, bank_index, bank.pointer_tables) })
    and (every message in found {
      is_faithful(message, game, map) and map.font.draws_all(message.tokens)
    })
    and have_own_pointers(found)
}

pub spec fn Message.is_for_pointer(self, pointers: PointerTable, index: Int) -> Bool {
  @slot == pointers.region.start + 2 * index and @id == "{pointers.name}.{index}"
}

spec fn has_pointers(
  found: [Message],
  bank_index: Int,
  pointers: PointerTable,
  count: Int,
) -> Bool {
  every index in 0..count {
    any message in found {
      message.bank == bank_index and message.is_for_pointer(pointers, index)
    }
  }
}

spec fn has_all_pointers(
  found: [Message],
  bank_index: Int,
  pointer_tables: [PointerTable],
) -> Bool {
  every pointers in pointer_tables {
    has_pointers(found, bank_index, pointers, (pointers.region.end - pointers.region.start) / 2)
  }
}

fn follow_pointers(
  game: [u8],
  map: GameMap,
  bank_index: Size,
  rooms: [Region],
  pointers: PointerTable,
) -> List<Message> {
  proved require bank_index < map.banks.size and map.banks[bank_index].pointer_tables.has(pointers)
  proved require map.banks[bank_index].is_sound(game.size)
  proved require pointers.region.end <= game.size, every room in rooms { room.end <= game.size }
  proved require every room in rooms {
    every offset in room.start..room.end { map.banks[bank_index].has_text_at(offset) }
  }

  claim if succeeds {
    result.size == pointers.region.size() / 2 and every index, message in result {
      message.bank == bank_index and message.is_for_pointer(pointers, index)
    }
  }

  claim if succeeds {
    has_pointers(result, bank_index, pointers, pointers.region.size() / 2)
  }

  claim if succeeds {
    every message in result {
      is_faithful(message, game, map) and map.font.draws_all(message.tokens)
    }
  }

  claim never panics

  var found = List<Message>()
  for index in 0..pointers.region.size() / pointer_size {
    invariant found.size == index

    id = "{pointers.name}.{index}"
    slot = pointers.region.start + index * pointer_size
    pointer = game.le16(slot) else panic("a map's tables are inside its game")
    start = map.banks[bank_index].offset_of(pointer)
    (paired, tokens) = read_message(
      game,
      map.banks[bank_index],
      rooms,
      start,
      map.font,
    ) catch unreadable {
      fail BadPointer { id, pointer, reason: unreadable.reason }
    }

    found.push(Message { id, bank: bank_index, slot, start, tokens, paired })
  }

  found
}

// Returns a message for each pointer, in the map's order.
pub fn messages(game: [u8], map: GameMap) -> List<Message> {
  proved require map.is_sound(game.size)

  // No pointer is overlooked or repeated, and each is read as the game would read it.
  claim if succeeds { is_dialogue(result, game, map) }
  claim never panics

  proof game_map.each_byte_has_one_use(map, game.size)
  var found = List<Message>()
  for bank_index, bank in map.banks {
    invariant every message in found {
      is_faithful(message, game, map)
        and map.font.draws_all(message.tokens)
        and message.bank < bank_index
    }

    invariant have_own_pointers(found)

    prove every message in found {
      map.banks[message.bank].owns(message.slot) and map.banks[message.bank].owns(message.slot + 1)
    }

    rooms = bank.rooms()
    for at, pointers in bank.pointer_tables {
      invariant every done in 0..bank_index {
        has_all_pointers(found, done, map.banks[done].pointer_tables)
      }

      invariant has_all_pointers(found, bank_index, bank.pointer_tables[..at])

      invariant every message in found {
        every later in at..bank.pointer_tables.size {
          not bank.pointer_tables[later].region.has(message.slot)
            and not bank.pointer_tables[later].region.has(message.slot + 1)
        }
      }

      found.append(follow_pointers(game, map, bank_index, rooms, pointers))
    }
  }

  found
}
