// Writes messages, their pointers and their pairs into a copy of the game.
part proofs/patch

import ./encoding { Token, stored }
import ./extract { Message }
import ./game_map { Bank, GameMap, Region }
import ./layout { Layout, can_coexist }
import ./pairs { Pairs, as_shown, entries_in, spelled_out }
import ./rewording { Reworded }

// All that's to be written for one bank.
pub data Fit { layout: Layout, pairs: Pairs }

// The byte is in one of the map's text, spare, pointer or pair regions.
spec fn is_declared(map: GameMap, offset: Int) -> Bool {
  any bank in map.banks {
    (any region in bank.regions { region.start <= offset < region.end })
      or (any pointers in bank.pointer_tables {
        pointers.region.start <= offset < pointers.region.end
      })
      or (bank.pair_table is some(pair_table)
        and pair_table.region.start <= offset < pair_table.region.end)
  }
}

pub spec fn changes_only_declared(game: [u8], patched: [u8], map: GameMap) -> Bool {
  patched.size == game.size
    and every offset in 0..game.size { patched[offset] == game[offset] or is_declared(map, offset) }
}

// The pointer at `slot` leads to all of these bytes, and they're inside the bank.
pub spec fn reaches(game: [u8], bank: Bank, slot: Int, bytes: [u8]) -> Bool {
  pointer = game.le16(slot) else return false
  start = bank.span.start + pointer - bank.base
  bank.span.start <= start
    and start + bytes.size <= bank.span.end
    and appears_at(game, bytes, start)
}

// The pointer at `slot` leads to a whole message, which shows these tokens with the game's own
// pairs.
pub spec fn says(game: [u8], bank: Bank, slot: Int, tokens: [Token]) -> Bool {
  any paired: List<Token> {
    reaches(game, bank, slot, stored(paired)) and as_shown(paired, game, bank) == tokens
  }
}

// Follows the message's pointer, to see whether the game would show its tokens.
pub fn is_in_game(message: Reworded, game: [u8], bank: Bank) -> Bool {
  proved require bank.is_sound(game.size)
  claim result == says(game, bank, message.original.slot, message.tokens)

  pointer = game.le16(message.original.slot) else return false
  start = bank.offset_of(pointer)
  if not bank.span.has(start) { return false }
  paired = encoding.decode(game[start..bank.span.end]) catch _ { return false }
  Pairs.read(game, bank).spell_out(paired) == message.tokens
}

fn write_within(edit game: List<u8>, allowed: [Region], start: Size, bytes: [u8]) {
  proved require start + bytes.size <= game.size
  proved require any region in allowed {
    region.start <= start and start + bytes.size <= region.end
  }

  claim never panics
  claim game.size == old game.size and appears_at(game, bytes, start)
  claim every offset in 0..game.size {
    game[offset] == (old game)[offset] or start <= offset < start + bytes.size
  }

  end = start + bytes.size
  if not allowed.any(region => region.start <= start and end <= region.end) {
    panic("the layout strayed from the declared regions")
  }

  game[start..end].copy_from(bytes)
}

// Writing one of these, with its pointer, can't undo the other.
pub spec fn are_compatible(one: Message, other: Message) -> Bool {
  can_coexist(one, other)
    and ((one.slot == other.slot and one.start == other.start)
      or one.slot + 2 <= other.slot
      or other.slot + 2 <= one.slot)
}

pub spec fn can_be_written(fit: Fit, bank: Bank) -> Bool {
  fit.pairs.is_for(bank)
    and (every message in fit.layout.messages {
      message.belongs_in(bank)
        and spelled_out(message.paired, fit.pairs.first, fit.pairs.entries) == message.tokens
    })
    and every one in fit.layout.messages {
      every other in fit.layout.messages { are_compatible(one, other) }
    }
}

// Banks that name one pair table would all fill it alike.
pub spec fn fill_alike(fits: Map<Size, Fit>, map: GameMap) -> Bool {
  every i, one in fits {
    every j, other in fits {
      if map.have_one_pair_table(i, j) { one.pairs.entries == other.pairs.entries }
    }
  }
}

pub spec fn can_all_be_written(fits: Map<Size, Fit>, map: GameMap) -> Bool {
  fill_alike(fits, map) and every bank_index, fit in fits {
    map.banks.get(bank_index) is some(bank) and can_be_written(fit, bank)
  }
}

// The bank's text and pointers are as they were.
pub spec fn leaves_alone(game: [u8], patched: [u8], bank: Bank) -> Bool {
  patched.size == game.size and every offset in 0..game.size {
    patched[offset] == game[offset] or not (bank.has_text_at(offset) or bank.has_pointer_at(offset))
  }
}

// Each pair table holds what it did, or what was chosen for a bank that names it.
pub spec fn has_chosen_entries(
  game: [u8],
  patched: [u8],
  fits: Map<Size, Fit>,
  map: GameMap,
) -> Bool {
  every bank_index, bank in map.banks {
    entries_in(patched, bank) == entries_in(game, bank) or any index, fit in fits {
      map.have_one_pair_table(index, bank_index) and entries_in(patched, bank) == fit.pairs.entries
    }
  }
}

fn write_messages(edit game: List<u8>, bank: Bank, messages: [Message]) {
  proved require bank.is_sound(game.size), bank.has_no_overlaps()
  proved require every message in messages { message.belongs_in(bank) }
  proved require every one in messages {
    every other in messages { are_compatible(one, other) }
  }

  claim never panics
  claim game.size == old game.size
  claim every offset in 0..game.size {
    game[offset] == (old game)[offset] or bank.has_text_at(offset) or bank.has_pointer_at(offset)
  }

  claim every message in messages { message.is_stored(game, bank) }

  (rooms, pointer_regions) = (bank.rooms(), bank.pointer_tables.map(pointers => pointers.region))
  for at, message in messages {
    // No write undoes an earlier one.
    invariant every done in messages[..at] { done.is_stored(game, bank) }

    spec before = game
    proof lies_in_one_room(message, bank, rooms)
    prove bank.has_text_at(message.start)
      and bank.has_pointer_at(message.slot)
      and bank.has_pointer_at(message.slot + 1)
    write_within(edit game, rooms, message.start, encoding.encode(message.paired))
    write_within(
      edit game,
      pointer_regions,
      message.slot,
      bank.pointer_to(message.start).le_bytes(),
    )
    prove message.is_stored(game, bank)
    prove every done in messages[..at] { done.is_stored(game, bank) } by {
      survives_writing(done, message, before, game, bank)
    }
  }
}

fn write_bank(edit game: List<u8>, bank: Bank, fit: Fit) {
  proved require bank.is_sound(game.size), bank.has_no_overlaps(), can_be_written(fit, bank)
  claim never panics
  claim game.size == old game.size
  claim every offset in 0..game.size { game[offset] == (old game)[offset] or bank.owns(offset) }
  claim every message in fit.layout.messages { message.is_stored(game, bank) }

  // Messages and pointers are never written in the pair table.
  claim entries_in(game, bank) == fit.pairs.entries

  if bank.pair_table is some(pair_table) {
    write_within(edit game, [pair_table.region], pair_table.region.start, fit.pairs.entries)
  }

  write_messages(edit game, bank, fit.layout.messages)
}

// Each fit is listed by its bank's place in the map.
pub fn apply(game: [u8], map: GameMap, fits: Map<Size, Fit>) -> List<u8> {
  proved require map.is_sound(game.size), can_all_be_written(fits, map)
  claim never panics
  claim changes_only_declared(game, result, map)
  claim every bank_index, fit in fits {
    every message in fit.layout.messages { message.is_shown(result, map.banks[bank_index]) }
  }

  claim every bank_index, bank in map.banks {
    leaves_alone(game, result, bank) or fits.has(bank_index)
  }

  claim has_chosen_entries(game, result, fits, map)

  proof game_map.each_byte_has_one_use(map, game.size)
  var patched = copy game
  for bank_index, fit in fits {
    invariant every index, done in fits {
      _rest.has(index)
        or (entries_in(patched, map.banks[index]) == done.pairs.entries
          and every message in done.layout.messages {
            message.is_stored(patched, map.banks[index])
          })
    }

    spec before = patched
    write_bank(edit patched, map.banks[bank_index], fit)
    prove every index, bank in map.banks {
      index == bank_index or leaves_alone(before, patched, bank)
    }

    prove every index, bank in map.banks {
      entries_in(patched, bank)
        == if map.have_one_pair_table(bank_index, index) {
          fit.pairs.entries
        } else {
          entries_in(before, bank)
        }
    }

    prove every index, done in fits {
      every message in done.layout.messages {
        if index != bank_index and message.is_stored(before, map.banks[index]) {
          message.is_stored(patched, map.banks[index])
        }
      }
    } by {
      stays_stored(message, before, patched, map.banks[index])
    }
  }

  patched
}
