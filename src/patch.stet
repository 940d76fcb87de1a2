// Writes messages and their pointers into a copy of the game.
part proofs/patch

import ./encoding { Token, stored }
import ./extract { Message }
import ./game_map { Bank, GameMap, Region }
import ./layout { can_coexist }
import ./pairs { Pairs, as_shown }

// The byte is in one of the map's text, spare or pointer regions.
spec fn is_declared(map: GameMap, offset: Int) -> Bool {
  any bank in map.banks {
    (any region in bank.regions { region.start <= offset < region.end })
      or (any pointers in bank.tables { pointers.region.start <= offset < pointers.region.end })
  }
}

pub spec fn changes_only_declared(game: [u8], patched: [u8], map: GameMap) -> Bool {
  patched.size == game.size
    and every offset in 0..game.size { patched[offset] == game[offset] or is_declared(map, offset) }
}

// The pointer at `slot` leads to all of these bytes, and they're inside the bank.
pub spec fn reaches(game: [u8], bank: Bank, slot: Int, bytes: [u8]) -> Bool {
  pointer = game.le16(slot) else return false
  start = bank.span.start + pointer - bank.base
  bank.span.start <= start
    and start + bytes.size <= bank.span.end
    and appears_at(game, bytes, start)
}

// The pointer at `slot` leads to a whole message, which shows these tokens with the game's own
// pairs.
pub spec fn says(game: [u8], bank: Bank, slot: Int, tokens: [Token]) -> Bool {
  any paired: List<Token> {
    reaches(game, bank, slot, stored(paired)) and as_shown(paired, game, bank) == tokens
  }
}

// Follows the message's pointer, to see whether the game would show its tokens.
pub fn is_in_game(message: Message, game: [u8], bank: Bank) -> Bool {
  proved require bank.is_sound(game.size)
  claim result == says(game, bank, message.slot, message.tokens)

  pointer = game.le16(message.slot) else return false
  start = bank.offset_of(pointer)
  if not bank.span.has(start) { return false }
  paired = encoding.decode(game[start..bank.span.end]) catch _ { return false }
  Pairs.read(game, bank).spell_out(paired) == message.tokens
}

fn write_within(edit game: List<u8>, allowed: [Region], start: Size, bytes: [u8]) {
  proved require start + bytes.size <= game.size
  proved require any region in allowed {
    region.start <= start and start + bytes.size <= region.end
  }

  claim never panics
  claim game.size == old game.size and appears_at(game, bytes, start)
  claim every offset in 0..game.size {
    game[offset] == (old game)[offset] or start <= offset < start + bytes.size
  }

  end = start + bytes.size
  if not allowed.any(region => region.start <= start and end <= region.end) {
    panic("the layout strayed from the declared regions")
  }

  game[start..end].copy_from(bytes)
}

// Writing one of these, with its pointer, can't undo the other.
pub spec fn are_compatible(one: Message, other: Message) -> Bool {
  can_coexist(one, other)
    and ((one.slot == other.slot and one.start == other.start)
      or one.slot + 2 <= other.slot
      or other.slot + 2 <= one.slot)
}

pub spec fn can_be_written(placed: [Message], map: GameMap) -> Bool {
  (every message in placed {
    map.banks.get(message.bank) is some(bank) and message.belongs_in(bank)
  })
    and every one in placed {
      every other in placed { one.bank != other.bank or are_compatible(one, other) }
    }
}

pub spec fn leaves_alone(game: [u8], patched: [u8], bank: Bank) -> Bool {
  patched.size == game.size
    and every offset in 0..game.size { patched[offset] == game[offset] or not bank.owns(offset) }
}

fn write_bank(edit game: List<u8>, bank: Bank, messages: [Message]) {
  proved require bank.is_sound(game.size), bank.has_no_overlaps()
  proved require every message in messages { message.belongs_in(bank) }
  proved require every one in messages {
    every other in messages { are_compatible(one, other) }
  }

  claim never panics
  claim game.size == old game.size
  claim every offset in 0..game.size { game[offset] == (old game)[offset] or bank.owns(offset) }
  claim every message in messages { message.is_stored(game, bank) }

  (rooms, tables) = (bank.rooms(), bank.tables.map(pointers => pointers.region))
  for at, message in messages {
    invariant game.size == old game.size
    invariant every offset in 0..game.size {
      game[offset] == (old game)[offset] or bank.owns(offset)
    }

    invariant every done in messages[..at] { done.is_stored(game, bank) }

    spec before = game
    proof lies_in_one_room(message, bank, rooms)
    prove bank.has_text_at(message.start)
      and bank.has_table_at(message.slot)
      and bank.has_table_at(message.slot + 1)
    write_within(edit game, rooms, message.start, encoding.encode(message.paired))
    write_within(edit game, tables, message.slot, bank.pointer_to(message.start).le_bytes())
    prove message.is_stored(game, bank)
    prove every done in messages[..at] { done.is_stored(game, bank) } by {
      survives_writing(done, message, before, game, bank)
    }
  }
}

pub fn apply(game: [u8], map: GameMap, placed: [Message]) -> List<u8> {
  proved require map.is_sound(game.size), can_be_written(placed, map)
  claim never panics
  claim changes_only_declared(game, result, map)
  claim every message in placed { message.is_stored(result, map.banks[message.bank]) }
  claim every bank_index, bank in map.banks {
    leaves_alone(game, result, bank) or any message in placed { message.bank == bank_index }
  }

  proof game_map.each_byte_has_one_use(map, game.size)
  var patched = copy game
  groups = placed.group_by(message => message.bank)
  for bank_index, messages in groups {
    invariant changes_only_declared(game, patched, map)
    invariant every message in placed {
      _rest.has(message.bank) or message.is_stored(patched, map.banks[message.bank])
    }

    invariant every index, bank in map.banks {
      leaves_alone(game, patched, bank) or any message in placed { message.bank == index }
    }

    spec before = patched
    prove placed.has(messages[0]) and messages[0].bank == bank_index
    write_bank(edit patched, map.banks[bank_index], messages)
    prove every index, bank in map.banks {
      index == bank_index or leaves_alone(before, patched, bank)
    }

    prove every message in placed {
      if message.bank != bank_index and message.is_stored(before, map.banks[message.bank]) {
        message.is_stored(patched, map.banks[message.bank])
      }
    } by {
      stays_stored(message, before, patched, map.banks[message.bank])
    }
  }

  patched
}
