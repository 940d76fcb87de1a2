// What's known of a reworded message at each stage of its way into the game.
part of insert

spec fn starts_in_its_bank(message: Message, map: GameMap) -> Bool {
  map.banks.get(message.bank) is some(bank)
    and bank.has_text_at(message.start)
    and message.has_pointer_in(bank)
}

spec fn is_same_but_for_start(one: Message, other: Message) -> Bool {
  one.bank == other.bank and one.slot == other.slot and one.tokens == other.tokens
}

// The message has a new place, or else it's in the game already and nothing in its bank moves.
spec fn is_provided_for(message: Message, placed: [Message], game: [u8], map: GameMap) -> Bool {
  (any moved in placed { is_same_but_for_start(moved, message) })
    or (is_reached(message, game, map) and every moved in placed { moved.bank != message.bank })
}

spec fn is_faithful_if_reached(message: Message, game: [u8], map: GameMap) -> Bool {
  not is_reached(message, game, map) or extract.is_faithful(message, game, map)
}

// If the game already shows the new wording, then that's the original's.
proof fn unchanged_if_reached(original: Message, message: Message, game: [u8], map: GameMap) {
  require extract.is_faithful(original, game, map),
    message == Message { ..original, tokens: message.tokens }
  claim is_faithful_if_reached(message, game, map)

  if is_reached(message, game, map) {
    encoding.reads_one_way(game[original.start..], original.tokens, message.tokens)
  }
}

proof fn bank_has_own_pointers(messages: [Message], bank_index: Size) {
  require have_own_pointers(messages)
  claim have_own_pointers(messages.filter(message => message.bank == bank_index))

  if messages.last() is some(last) {
    earlier = messages[..messages.size - 1]
    bank_has_own_pointers(earlier, bank_index)
  }
}

proof fn reached_after_writing(
  message: Message,
  placed: [Message],
  game: [u8],
  patched: [u8],
  map: GameMap,
) {
  require map.is_sound(game.size),
    is_provided_for(message, placed, game, map),
    is_faithful_if_reached(message, game, map)
  require every moved in placed { extract.is_faithful(moved, patched, map) }
  require every bank_index, bank in map.banks {
    patch.leaves_alone(game, patched, bank) or any moved in placed { moved.bank == bank_index }
  }

  claim is_reached(message, patched, map)

  if placed.first_where(each => is_same_but_for_start(each, message)) is some(moved) {
    faithful_is_reached(moved, patched, map, game.size)
  }
}

proof fn faithful_is_reached(message: Message, game: [u8], map: GameMap, game_size: Int) {
  require map.is_sound(game_size), extract.is_faithful(message, game, map)
  claim is_reached(message, game, map)

  bank = map.banks[message.bank]
  prove bank.has_text_at(message.start)
    and bank.has_text_at(message.start + stored(message.tokens).size - 1)
}
