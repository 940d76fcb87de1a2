// Decides what to write for each bank that changes. Those that name one pair table go together.
part proofs/planning

import ./fitting { Contents }
import ./font { Font }
import ./game_map { Bank, GameMap, PairTable, Region }
import ./holding { Held }
import ./layout { Shortage }
import ./pairing
import ./pairs { Pairs, entries_in, first_pair }
import ./patch { Fit, can_all_be_written, can_be_written, fill_alike }
import ./refilling { Refill }
import ./rewording { Reworded, have_own_pointers }

// Each bank that changes has a fit or a shortage, under its place in the map.
pub data Plan { fits: Map<Size, Fit> = Map(), shortages: Map<Size, Shortage> = Map() }

pub spec fn starts_in_its_bank(message: Reworded, map: GameMap) -> Bool {
  map.banks.get(message.original.bank) is some(bank)
    and bank.has_text_at(message.original.start)
    and message.original.has_pointer_in(bank)
}

// The message has a new place, or else it hasn't changed, and nothing in its bank moves.
pub spec fn is_planned(message: Reworded, fits: Map<Size, Fit>) -> Bool {
  fit = fits.get(message.original.bank) else return not message.is_changed()
  any moved in fit.layout.messages {
    moved.slot == message.original.slot and moved.tokens == message.tokens
  }
}

// The fit isn't a menu's, and it leaves each held entry as the game has it.
pub spec fn spares_held(index: Int, fit: Fit, held: Held, game: [u8], map: GameMap) -> Bool {
  map.banks.get(index) is some(bank)
    and not bank.pointer_tables.is_empty()
    and fit.pairs.is_for(bank)
    and every at, byte in entries_in(game, bank) {
      fit.pairs.entries.get(at) == byte
        or held.bytes(bank.pair_table).get(first_pair(bank) + at / 2) != true
    }
}

// A bank that already says what it should is left out, so that it stays exactly as it is.
pub fn plan_changes(game: [u8], map: GameMap, reworded: [Reworded], held: Held) -> Plan {
  proved require map.is_sound(game.size),
    every message in reworded {
      starts_in_its_bank(message, map) and map.font.draws_all(message.tokens)
    }

  claim if have_own_pointers(reworded) { can_all_be_written(result.fits, map) }
  claim every index, fit in result.fits { spares_held(index, fit, held, game, map) }
  claim every index, _ in result.shortages { index < map.banks.size }
  claim if result.shortages.is_empty() {
    every message in reworded { is_planned(message, result.fits) }
  }

  // A total would have to pass 2^63 bytes to overflow.
  claim never panics except [prelude.Slice.sum]

  proof game_map.each_byte_has_one_use(map, game.size)
  by_bank = group_by_bank(reworded)
  prove are_by_bank(by_bank, map)
  changed = by_bank.keys().filter(index => by_bank[index].any(message => message.is_changed()))
  prove every message in reworded {
    changed.has(message.original.bank) or not message.is_changed()
  }

  groups = group_by_pair_table(changed, map)
  var plan = Plan {}
  for pair_table, members in groups {
    invariant every index, _ in plan.shortages { index < map.banks.size }
    invariant every index, _ in plan.fits {
      index < map.banks.size and not _rest.has(map.banks[index].pair_table)
    }

    invariant fill_alike(plan.fits, map)
    invariant every index, fit in plan.fits {
      suits_bank(index, fit, by_bank, map) and spares_held(index, fit, held, game, map)
    }

    invariant every index in changed { _rest.has(map.banks[index].pair_table) or plan.has(index) }

    prove every index in members {
      by_bank.has(index) and map.banks[index].pair_table == pair_table
    }

    banks =
      members.map(index => Contents { messages: by_bank[index], rooms: map.banks[index].rooms() })
    old_pairs = Pairs.read(game, map.banks[members[0]])
    prove every index in members { pairing.are_plain(by_bank[index], old_pairs) } by {
      bank_is_plain(by_bank[index], old_pairs, map.banks[index], map.font)
    }

    refill = refilling.refill_for(banks, old_pairs, held.bytes(pair_table))
    prove every at, index in members {
      if fit_in(refill, at) is some(fit) { suits_bank(index, fit, by_bank, map) }
    } by {
      if fit_in(refill, at) is some(fit) {
        fit_can_be_written(fit, by_bank[index], map.banks[index], banks[at].rooms)
      }
    }

    prove every at, index in members {
      if fit_in(refill, at) is some(fit) { spares_held(index, fit, held, game, map) }
    }

    plan.record(members, refill)
  }

  plan
}

fn group_by_bank(reworded: [Reworded]) -> Map<Size, List<Reworded>> {
  claim every message in reworded {
    result.get(message.original.bank) is some(messages) and messages.has(message)
  }

  claim every index, messages in result {
    messages.size > 0
      and every message in messages { reworded.has(message) and message.original.bank == index }
  }

  claim every _, messages in result {
    if have_own_pointers(reworded) { have_own_pointers(messages) }
  }

  claim never panics

  by_bank = reworded.group_by(message => message.original.bank)
  prove every index, messages in by_bank {
    if have_own_pointers(reworded) { have_own_pointers(messages) }
  } by {
    bank_has_own_pointers(reworded, index)
  }

  by_bank
}

// The banks that name no pair table make one group too.
fn group_by_pair_table(indexes: [Size], map: GameMap) -> Map<PairTable?, List<Size>> {
  proved require every index in indexes { index < map.banks.size }
  claim every index in indexes {
    result.get(map.banks[index].pair_table) is some(members) and members.has(index)
  }

  claim every pair_table, members in result {
    every index in members {
      indexes.has(index) and map.banks[index].pair_table == pair_table
    }
  }

  claim every _, members in result { members.size > 0 }
  claim never panics

  var groups = Map<PairTable?, List<Size>>()
  for index in indexes {
    groups.get_or_insert(map.banks[index].pair_table, []).push(index)
  }

  groups
}

// The refill has an outcome for each of the members, in their order.
fn Plan.record(edit self, members: [Size], take refill: Refill) {
  proved require refill.outcomes.size == members.size
  claim every index: Size { @has(index) == ((old self).has(index) or members.has(index)) }
  claim every index, fit in @fits {
    (old @fits).get(index) == fit
      or any at, member in members { member == index and fit_in(old refill, at) == fit }
  }

  claim never panics

  Refill { pairs, outcomes } = take refill
  for at, outcome in take outcomes {
    invariant every index: Size {
      @has(index) == ((old self).has(index) or members[..at].has(index))
    }

    match take outcome {
      :unpaired(placed) | :with_new(placed) | :with_old(placed) => @fits[members[at]] = Fit {
        layout: placed,
        pairs,
      }
      :short(shortage) => @shortages[members[at]] = shortage
    }
  }
}
