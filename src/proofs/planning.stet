// Why what's chosen for each pair table's banks can all be written into one game.
part of planning

// Each bank's messages are listed under its place in the map.
spec fn are_by_bank(by_bank: Map<Size, List<Reworded>>, map: GameMap) -> Bool {
  every index, messages in by_bank {
    index < map.banks.size
      and not map.banks[index].pointer_tables.is_empty()
      and every message in messages {
        message.original.bank == index
          and starts_in_its_bank(message, map)
          and map.font.draws_all(message.tokens)
      }
  }
}

spec fn Plan.has(self, index: Size) -> Bool { @fits.has(index) or @shortages.has(index) }

// The fit of the refill's bank at this position, unless it's short.
spec fn fit_in(refill: Refill, at: Int) -> Fit? {
  match try refill.outcomes.get(at) {
    :unpaired(placed) | :with_new(placed) | :with_old(placed) => Fit {
      layout: placed,
      pairs: refill.pairs,
    }
    :short(_) => none
  }
}

spec fn places_all(fit: Fit, messages: [Reworded]) -> Bool {
  every message in messages {
    any moved in fit.layout.messages {
      moved.slot == message.original.slot and moved.tokens == message.tokens
    }
  }
}

spec fn suits_bank(
  index: Size,
  fit: Fit,
  by_bank: Map<Size, List<Reworded>>,
  map: GameMap,
) -> Bool {
  by_bank.get(index) is some(messages)
    and map.banks.get(index) is some(bank)
    and places_all(fit, messages)
    and if have_own_pointers(messages) { can_be_written(fit, bank) }
}

proof fn bank_has_own_pointers(messages: [Reworded], bank_index: Size) {
  require have_own_pointers(messages)
  claim have_own_pointers(messages.filter(message => message.original.bank == bank_index))

  if messages.last() is some(last) {
    earlier = messages[..messages.size - 1]
    bank_has_own_pointers(earlier, bank_index)
  }
}

// No letter of the font has a pair's byte.
proof fn bank_is_plain(messages: [Reworded], pairs: Pairs, bank: Bank, font: Font) {
  require bank.suits(font), pairs.is_for(bank)
  require every message in messages { font.draws_all(message.tokens) }
  claim pairing.are_plain(messages, pairs)
}

proof fn fit_can_be_written(fit: Fit, messages: [Reworded], bank: Bank, rooms: [Region]) {
  require fitting.is_fit(fit.layout.messages, messages, fit.pairs, rooms), fit.pairs.is_for(bank)
  require every message in messages { message.original.has_pointer_in(bank) }
  require every room in rooms {
    every offset in room.start..room.end { bank.has_text_at(offset) }
  }

  claim if have_own_pointers(messages) { can_be_written(fit, bank) }
  claim places_all(fit, messages)
}
