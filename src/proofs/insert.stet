// What's known of a reworded message at each stage of its way into the game.
part of insert

// The message has a new place, or else it's in the game already, nothing in its bank moves, and no
// other bank's new entries change what it shows.
spec fn is_provided_for(message: Reworded, fits: Map<Size, Fit>, game: [u8], map: GameMap) -> Bool {
  fit = fits.get(message.original.bank)
    else return not message.is_changed() and every index, other in fits {
      if map.have_one_pair_table(index, message.original.bank) {
        shows_as_before(message, other.pairs, game, map)
      }
    }

  any moved in fit.layout.messages {
    moved.slot == message.original.slot and moved.tokens == message.tokens
  }
}

spec fn shows_as_before(message: Reworded, pairs: Pairs, game: [u8], map: GameMap) -> Bool {
  map.banks.get(message.original.bank) is some(bank)
    and spelled_out(message.original.paired, pairs.first, pairs.entries)
      == as_shown(message.original.paired, game, bank)
}

// The fit isn't a menu's, and keeps the entries of each menu that shares its pairs.
spec fn spares_menus(index: Int, fit: Fit, game: [u8], map: GameMap) -> Bool {
  map.banks.get(index) is some(fitted)
    and not fitted.pointer_tables.is_empty()
    and every bank in map.banks {
      if bank.pointer_tables.is_empty() and bank.pair_table == fitted.pair_table {
        keeps_entries(fit.pairs.entries, game, bank)
      }
    }
}

proof fn held_entries_spare_menus(fits: Map<Size, Fit>, held: Held, game: [u8], map: GameMap) {
  require map.is_sound(game.size), held.covers_menus(game, map.banks)
  require every index, fit in fits { spares_held(index, fit, held, game, map) }
  claim every index, fit in fits { spares_menus(index, fit, game, map) }
}

proof fn held_entries_provide(
  message: Reworded,
  fits: Map<Size, Fit>,
  held: Held,
  game: [u8],
  map: GameMap,
) {
  require map.is_sound(game.size), is_planned(message, fits)
  require fits.has(message.original.bank) or held.covers(message.original, map)
  require every index, fit in fits { spares_held(index, fit, held, game, map) }
  claim is_provided_for(message, fits, game, map)

  if not fits.has(message.original.bank) {
    bank = map.banks[message.original.bank]
    (old_pairs, is_held) = (Pairs.read(game, bank), held.bytes(bank.pair_table))
    prove every index, fit in fits {
      if map.have_one_pair_table(index, message.original.bank) {
        shows_as_before(message, fit.pairs, game, map)
      }
    } by {
      pairing.only_used_entries_matter([message.original], fit.pairs, old_pairs, is_held)
    }
  }
}

proof fn reached_after_writing(
  message: Reworded,
  fits: Map<Size, Fit>,
  game: [u8],
  patched: [u8],
  map: GameMap,
) {
  require map.is_sound(game.size),
    can_all_be_written(fits, map),
    is_provided_for(message, fits, game, map),
    extract.is_faithful(message.original, game, map)
  require every bank_index, fit in fits {
    every moved in fit.layout.messages { moved.is_shown(patched, map.banks[bank_index]) }
  }

  require every bank_index, bank in map.banks {
    patch.leaves_alone(game, patched, bank) or fits.has(bank_index)
  }

  require patch.has_chosen_entries(game, patched, fits, map)
  claim is_reached(message, patched, map)

  if fits.get(message.original.bank) is some(fit) {
    if fit.layout.messages.first_where(
      each => each.slot == message.original.slot and each.tokens == message.tokens
    ) is some(moved) {
      faithful_is_reached(Message { ..moved, bank: message.original.bank }, patched, map, game.size)
    }
  } else {
    bank = map.banks[message.original.bank]
    faithful_is_reached(message.original, game, map, game.size)
    patch.stays_stored(message.original, game, patched, bank)
    prove as_shown(message.original.paired, patched, bank)
      == as_shown(message.original.paired, game, bank)
  }
}

proof fn faithful_is_reached(message: Message, game: [u8], map: GameMap, game_size: Int) {
  require map.is_sound(game_size), extract.is_faithful(message, game, map)
  claim says(game, map.banks[message.bank], message.slot, message.tokens)

  bank = map.banks[message.bank]
  prove bank.has_text_at(message.start)
    and bank.has_text_at(message.start + stored(message.paired).size - 1)
}

proof fn pointers_are_right(
  game: [u8],
  patched: [u8],
  map: GameMap,
  messages: [Message],
  translations: [Text?],
  reworded: [Reworded],
) {
  require map.is_sound(game.size), is_dialogue(messages, game, map)
  require translations.size == messages.size, are_wordings(reworded, messages, translations, map)
  require every message in reworded {
    is_reached(message, patched, map) and map.font.draws_all(message.tokens)
  }

  claim has_every_pointer_right(game, patched, map, messages, translations)

  prove every message in messages {
    says(game, map.banks[message.bank], message.slot, message.tokens)
  } by {
    faithful_is_reached(message, game, map, game.size)
  }

  // What each pointer now says is the reworded message at the same place.
  prove every at, message in messages {
    says(patched, map.banks[message.bank], message.slot, reworded[at].tokens)
      and is_wording(reworded[at].tokens, message.tokens, translations[at], map)
      and map.font.draws_all(reworded[at].tokens)
  }
}
