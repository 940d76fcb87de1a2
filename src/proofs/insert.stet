// What's known of a reworded message at each stage of its way into the game.
part of insert

spec fn starts_in_its_bank(message: Message, map: GameMap) -> Bool {
  map.banks.get(message.bank) is some(bank)
    and bank.has_text_at(message.start)
    and message.has_pointer_in(bank)
}

// The message has a new place, or else it's in the game already and nothing in its bank moves.
spec fn is_provided_for(message: Message, fits: Map<Size, Fit>, game: [u8], map: GameMap) -> Bool {
  fit = fits.get(message.bank) else return is_reached(message, game, map)
  any moved in fit.layout.messages {
    moved.slot == message.slot and moved.tokens == message.tokens
  }
}

spec fn is_faithful_if_reached(message: Message, game: [u8], map: GameMap) -> Bool {
  not is_reached(message, game, map) or extract.is_faithful(message, game, map)
}

// If the game already shows the new wording, then that's the original's.
proof fn unchanged_if_reached(original: Message, message: Message, game: [u8], map: GameMap) {
  require extract.is_faithful(original, game, map),
    message == Message { ..original, tokens: message.tokens }
  claim is_faithful_if_reached(message, game, map)

  if is_reached(message, game, map) {
    bank = map.banks[message.bank]
    prove every paired: List<Token> {
      if patch.reaches(game, bank, message.slot, stored(paired)) { paired == original.paired }
    } by {
      encoding.reads_one_way(game[original.start..], original.paired, paired)
    }
  }
}

proof fn bank_has_own_pointers(messages: [Message], bank_index: Size) {
  require have_own_pointers(messages)
  claim have_own_pointers(messages.filter(message => message.bank == bank_index))

  if messages.last() is some(last) {
    earlier = messages[..messages.size - 1]
    bank_has_own_pointers(earlier, bank_index)
  }
}

proof fn reached_after_writing(
  message: Message,
  fits: Map<Size, Fit>,
  game: [u8],
  patched: [u8],
  map: GameMap,
) {
  require map.is_sound(game.size),
    can_all_be_written(fits, map),
    is_provided_for(message, fits, game, map),
    is_faithful_if_reached(message, game, map)
  require every bank_index, fit in fits {
    every moved in fit.layout.messages { moved.is_shown(patched, map.banks[bank_index]) }
  }

  require every bank_index, bank in map.banks {
    patch.leaves_alone(game, patched, bank) or fits.has(bank_index)
  }

  claim is_reached(message, patched, map)

  if fits.get(message.bank) is some(fit) {
    if fit.layout.messages.first_where(
      each => each.slot == message.slot and each.tokens == message.tokens
    ) is some(moved) {
      faithful_is_reached(Message { ..moved, bank: message.bank }, patched, map, game.size)
    }
  } else {
    patch.stays_shown(message, game, patched, map.banks[message.bank])
  }
}

proof fn faithful_is_reached(message: Message, game: [u8], map: GameMap, game_size: Int) {
  require map.is_sound(game_size), extract.is_faithful(message, game, map)
  claim is_reached(message, game, map)

  bank = map.banks[message.bank]
  prove bank.has_text_at(message.start)
    and bank.has_text_at(message.start + stored(message.paired).size - 1)
}

// No letter of the font has a pair's byte.
proof fn drawable_is_plain(tokens: [Token], pairs: Pairs, bank: Bank, font: Font) {
  require font.draws_all(tokens), bank.suits(font), pairs.is_for(bank)
  claim pairs.is_plain(tokens)
}
