// Fits a script's translations into the game, or finds all that's in the way.
part proofs/insert

import ./encoding { Token, stored }
import ./extract { Message, is_dialogue }
import ./game_map { Bank, GameMap }
import ./holding { Held }
import ./layout { Shortage }
import ./pairing
import ./pairs { Pairs, as_shown, entries_in, first_pair, spelled_out }
import ./patch { Fit, can_all_be_written, changes_only_declared, says }
import ./planning { Plan, is_planned, spares_held }
import ./rewording { Reworded, are_wordings, is_wording }
import ./translate { Refusal }

pub type Shortfall = refused(id: Text, Refusal) | no_room(bank: Text, Shortage)

pub data Shortfalls { list: List<Shortfall> }

// How full a bank is, once it has been rewritten.
pub data Usage { bank: Text, needed: Int, available: Int }

pub data Patched { bytes: List<u8>, usages: List<Usage> }

// Each pointer in the map leads, within its bank, to the whole wording of the message that it led
// to before. That message has the pointer's name, and the translation at its place in the list.
pub spec fn has_every_pointer_right(
  game: [u8],
  patched: [u8],
  map: GameMap,
  messages: [Message],
  translations: [Text?],
) -> Bool {
  translations.size == messages.size and every bank in map.banks {
    every pointers in bank.pointer_tables {
      every index in 0..(pointers.region.end - pointers.region.start) / 2 {
        any at, message in messages {
          message.is_for_pointer(pointers, index)
            and says(game, bank, message.slot, message.tokens)
            and any said: List<Token> {
              says(patched, bank, message.slot, said)
                and is_wording(said, message.tokens, translations[at], map)
                and map.font.draws_all(said)
            }
        }
      }
    }
  }
}

// Each byte of the bank's text and spare regions has the entry that it had, if it's a pair's.
spec fn keeps_entries(entries: [u8], game: [u8], bank: Bank) -> Bool {
  every offset in 0..game.size {
    every at, byte in entries_in(game, bank) {
      if bank.has_text_at(offset) and first_pair(bank) + at / 2 == game[offset] {
        entries.get(at) == byte
      }
    }
  }
}

// A menu is a bank with no pointer table. It says the same wherever the game starts to read it.
pub spec fn keeps_menus(game: [u8], patched: [u8], map: GameMap) -> Bool {
  every bank in map.banks {
    if bank.pointer_tables.is_empty() {
      patch.leaves_alone(game, patched, bank)
        and keeps_entries(entries_in(patched, bank), game, bank)
    }
  }
}

// Returns the patched game. There's one translation, or none, for each message.
pub fn insert(game: [u8], map: GameMap, messages: [Message], translations: [Text?]) -> Patched {
  require translations.size == messages.size
  proved require map.is_sound(game.size), is_dialogue(messages, game, map)

  // Bytes outside the declared regions never change.
  claim if succeeds { changes_only_declared(game, result.bytes, map) }

  // No translation was refused, and each pointer reaches its own complete message within its bank.
  claim if succeeds {
    has_every_pointer_right(game, result.bytes, map, messages, translations)
  }

  claim if succeeds { keeps_menus(game, result.bytes, map) }
  claim if fails Shortfalls { list } { not list.is_empty() }

  reworded = rewording.reword_all(messages, translations, map)
  held = holding.find_held(game, map, messages, reworded.changing_banks)
  plan = planning.plan_changes(game, map, reworded.accepted, held)
  shortfalls = list_shortfalls(reworded.refused, plan, map)
  if not shortfalls.is_empty() { fail Shortfalls { list: shortfalls } }

  prove every message in reworded.accepted { is_provided_for(message, plan.fits, game, map) } by {
    held_entries_provide(message, plan.fits, held, game, map)
  }

  proof held_entries_spare_menus(plan.fits, held, game, map)
  bytes = write_and_read_back(game, map, reworded.accepted, plan.fits)
  proof pointers_are_right(game, bytes, map, messages, translations, reworded.accepted)
  Patched { bytes, usages: list_usages(plan, map) }
}

// The refused messages come first, and then the banks that are short, in the map's order.
fn list_shortfalls(refused: [(Text, Refusal)], plan: Plan, map: GameMap) -> List<Shortfall> {
  proved require every index, _ in plan.shortages { index < map.banks.size }
  claim result.size == refused.size + plan.shortages.size
  claim never panics

  short_banks = plan.shortages.keys().sorted()
  refused.map(((id, refusal)) => Shortfall.refused(id, refusal))
    + short_banks.map(index => Shortfall.no_room(map.banks[index].name, plan.shortages[index]))
}

fn list_usages(plan: Plan, map: GameMap) -> List<Usage> {
  plan.fits.keys().sorted().map(index => Usage {
    bank: map.banks[index].name,
    needed: plan.fits[index].layout.needed,
    available: plan.fits[index].layout.available,
  })
}

spec fn is_reached(message: Reworded, game: [u8], map: GameMap) -> Bool {
  map.banks.get(message.original.bank) is some(bank)
    and says(game, bank, message.original.slot, message.tokens)
}

fn write_and_read_back(
  game: [u8],
  map: GameMap,
  reworded: [Reworded],
  fits: Map<Size, Fit>,
) -> List<u8> {
  proved require map.is_sound(game.size), can_all_be_written(fits, map)
  proved require every message in reworded {
    is_provided_for(message, fits, game, map) and extract.is_faithful(message.original, game, map)
  }

  claim changes_only_declared(game, result, map)
  claim if every index, fit in fits { spares_menus(index, fit, game, map) } {
    keeps_menus(game, result, map)
  }

  claim every message in reworded { is_reached(message, result, map) }

  // The last check never fails, so the claims above don't rest on it.
  claim never panics

  patched = patch.apply(game, map, fits)
  prove every message in reworded { is_reached(message, patched, map) } by {
    reached_after_writing(message, fits, game, patched, map)
  }

  if not reworded.all(
    message => patch.is_in_game(message, patched, map.banks[message.original.bank])
  ) {
    panic("a pointer in the patched game doesn't reach its message")
  }

  patched
}
