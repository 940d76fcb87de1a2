// What's known of a reworded message at each stage of its way into the game.
part of insert

spec fn starts_in_its_bank(message: Reworded, map: GameMap) -> Bool {
  map.banks.get(message.original.bank) is some(bank)
    and bank.has_text_at(message.original.start)
    and message.original.has_pointer_in(bank)
}

// The message has a new place, or else it's in the game already, nothing in its bank moves, and no
// other bank's new entries change what it shows.
spec fn is_provided_for(message: Reworded, fits: Map<Size, Fit>, game: [u8], map: GameMap) -> Bool {
  fit = fits.get(message.original.bank)
    else return not message.is_changed() and every index, other in fits {
      if map.have_one_pair_table(index, message.original.bank) {
        shows_as_before(message, other.pairs, game, map)
      }
    }

  any moved in fit.layout.messages {
    moved.slot == message.original.slot and moved.tokens == message.tokens
  }
}

spec fn shows_as_before(message: Reworded, pairs: Pairs, game: [u8], map: GameMap) -> Bool {
  map.banks.get(message.original.bank) is some(bank)
    and spelled_out(message.original.paired, pairs.first, pairs.entries)
      == as_shown(message.original.paired, game, bank)
}

spec fn has_bytes_of(bytes: ByteSet, game: [u8], bank: Bank) -> Bool {
  every offset in 0..game.size { bytes[game[offset]] or not bank.has_text_at(offset) }
}

// The fit isn't a menu's, and keeps the entries of each menu that shares its pairs.
spec fn spares_menus(index: Int, fit: Fit, game: [u8], map: GameMap) -> Bool {
  map.banks.get(index) is some(fitted)
    and not fitted.pointer_tables.is_empty()
    and every bank in map.banks {
      if bank.pointer_tables.is_empty() and bank.pair_table == fitted.pair_table {
        keeps_entries(fit.pairs.entries, game, bank)
      }
    }
}

// Each bank's messages are listed under its place in the map.
spec fn are_by_bank(by_bank: Map<Size, List<Reworded>>, map: GameMap) -> Bool {
  every index, messages in by_bank {
    index < map.banks.size and every message in messages {
      message.original.bank == index
        and starts_in_its_bank(message, map)
        and map.font.draws_all(message.tokens)
    }
  }
}

spec fn all_have_own_pointers(by_bank: Map<Size, List<Reworded>>) -> Bool {
  every _, messages in by_bank { have_own_pointers(messages) }
}

proof fn bank_has_own_pointers(messages: [Reworded], bank_index: Size) {
  require have_own_pointers(messages)
  claim have_own_pointers(messages.filter(message => message.original.bank == bank_index))

  if messages.last() is some(last) {
    earlier = messages[..messages.size - 1]
    bank_has_own_pointers(earlier, bank_index)
  }
}

proof fn reached_after_writing(
  message: Reworded,
  fits: Map<Size, Fit>,
  game: [u8],
  patched: [u8],
  map: GameMap,
) {
  require map.is_sound(game.size),
    can_all_be_written(fits, map),
    is_provided_for(message, fits, game, map),
    extract.is_faithful(message.original, game, map)
  require every bank_index, fit in fits {
    every moved in fit.layout.messages { moved.is_shown(patched, map.banks[bank_index]) }
  }

  require every bank_index, bank in map.banks {
    patch.leaves_alone(game, patched, bank) or fits.has(bank_index)
  }

  require patch.has_chosen_entries(game, patched, fits, map)
  claim is_reached(message, patched, map)

  if fits.get(message.original.bank) is some(fit) {
    if fit.layout.messages.first_where(
      each => each.slot == message.original.slot and each.tokens == message.tokens
    ) is some(moved) {
      faithful_is_reached(Message { ..moved, bank: message.original.bank }, patched, map, game.size)
    }
  } else {
    bank = map.banks[message.original.bank]
    faithful_is_reached(message.original, game, map, game.size)
    patch.stays_stored(message.original, game, patched, bank)
    prove as_shown(message.original.paired, patched, bank)
      == as_shown(message.original.paired, game, bank)
  }
}

proof fn faithful_is_reached(message: Message, game: [u8], map: GameMap, game_size: Int) {
  require map.is_sound(game_size), extract.is_faithful(message, game, map)
  claim says(game, map.banks[message.bank], message.slot, message.tokens)

  bank = map.banks[message.bank]
  prove bank.has_text_at(message.start)
    and bank.has_text_at(message.start + stored(message.paired).size - 1)
}

// No letter of the font has a pair's byte.
proof fn bank_is_plain(messages: [Reworded], pairs: Pairs, bank: Bank, font: Font) {
  require bank.suits(font), pairs.is_for(bank)
  require every message in messages { font.draws_all(message.tokens) }
  claim pairing.are_plain(messages, pairs)
}

spec fn places_all(fit: Fit, messages: [Reworded]) -> Bool {
  every message in messages {
    any moved in fit.layout.messages {
      moved.slot == message.original.slot and moved.tokens == message.tokens
    }
  }
}

proof fn fit_can_be_written(fit: Fit, messages: [Reworded], bank: Bank, rooms: [Region]) {
  require fitting.is_fit(fit.layout.messages, messages, fit.pairs, rooms), fit.pairs.is_for(bank)
  require every message in messages { message.original.has_pointer_in(bank) }
  require every room in rooms {
    every offset in room.start..room.end { bank.has_text_at(offset) }
  }

  claim if have_own_pointers(messages) { can_be_written(fit, bank) }
  claim places_all(fit, messages)
}

spec fn is_union(all: Map<Size, Fit>, earlier: Map<Size, Fit>, more: Map<Size, Fit>) -> Bool {
  every index: Size {
    all.get(index) == if more.has(index) { more.get(index) } else { earlier.get(index) }
  }
}

// What's chosen for one pair table's banks has no bearing on another's.
proof fn pair_tables_combine(
  earlier: Map<Size, Fit>,
  more: Map<Size, Fit>,
  all: Map<Size, Fit>,
  pair_table: PairTable?,
  messages: [Reworded],
  game: [u8],
  map: GameMap,
) {
  require is_union(all, earlier, more),
    every message in messages { message.original.bank < map.banks.size }
  require every index, _ in earlier {
    index < map.banks.size and map.banks[index].pair_table != pair_table
  }

  require every index, _ in more {
    index < map.banks.size and map.banks[index].pair_table == pair_table
  }

  claim every index, _ in all { earlier.has(index) or more.has(index) }
  claim if can_all_be_written(earlier, map) and can_all_be_written(more, map) {
    can_all_be_written(all, map)
  }

  claim every message in messages {
    if is_provided_for(
      message,
      if map.banks[message.original.bank].pair_table == pair_table { more } else { earlier },
      game,
      map,
    ) {
      is_provided_for(message, all, game, map)
    }
  }
}
