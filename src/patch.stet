// Writes messages and their pointers into a copy of the game.
import ./encoding { stored }
import ./extract { Message }
import ./game_map { Bank, GameMap, Region }

// The byte is in one of the map's text, spare or pointer regions.
spec fn is_declared(map: GameMap, offset: Int) -> Bool {
  any bank in map.banks {
    (any region in bank.regions { region.start <= offset < region.end })
      or (any pointers in bank.tables { pointers.region.start <= offset < pointers.region.end })
  }
}

pub spec fn changes_only_declared(game: [u8], patched: [u8], map: GameMap) -> Bool {
  patched.size == game.size
    and every offset in 0..game.size { patched[offset] == game[offset] or is_declared(map, offset) }
}

// The pointer at `slot` leads to all of these bytes, and they're inside the bank.
pub spec fn reaches(game: [u8], bank: Bank, slot: Int, bytes: [u8]) -> Bool {
  pointer = game.le16(slot) else return false
  start = bank.span.start + pointer - bank.base
  bank.span.start <= start
    and start + bytes.size <= bank.span.end
    and appears_at(game, bytes, start)
}

// Follows the message's pointer, to see whether the game would show these tokens.
pub fn is_in_game(message: Message, game: [u8], bank: Bank) -> Bool {
  claim result == reaches(game, bank, message.slot, stored(message.tokens))

  pointer = game.le16(message.slot) else return false
  (start, bytes) = (bank.offset_of(pointer), encoding.encode(message.tokens))
  end = start + bytes.size
  bank.span.start <= start and end <= bank.span.end and game.slice(start, end) == bytes
}

fn write_within(edit game: List<u8>, allowed: [Region], start: Size, bytes: [u8]) {
  claim game.size == old game.size
  claim every offset in 0..game.size {
    game[offset] == (old game)[offset] or any region in allowed { region.has(offset) }
  }

  end = start + bytes.size
  if not allowed.any(region => region.start <= start and end <= region.end) {
    panic("the layout strayed from the declared regions")
  }

  game[start..end].copy_from(bytes)
}

pub fn apply(game: [u8], map: GameMap, placed: [Message]) -> List<u8> {
  claim changes_only_declared(game, result, map)

  var patched = copy game
  for bank_index, messages in placed.group_by(message => message.bank) {
    bank = map.banks[bank_index]
    (rooms, tables) = (bank.rooms(), bank.tables.map(pointers => pointers.region))
    for message in messages {
      write_within(edit patched, rooms, message.start, encoding.encode(message.tokens))
      write_within(edit patched, tables, message.slot, bank.pointer_to(message.start).le_bytes())
    }
  }

  patched
}
