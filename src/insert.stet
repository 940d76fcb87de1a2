// Fits a script's translations into the game, or finds all that's in the way.
part proofs/insert

import ./encoding { Token, stored }
import ./extract { Message, have_own_pointers, is_dialogue }
import ./fitting { Contents, Fit, Refill }
import ./font { Font }
import ./game_map { Bank, GameMap }
import ./layout { Shortage }
import ./notation
import ./pairing
import ./pairs { Pairs }
import ./patch { can_all_be_written, can_be_written, changes_only_declared, says }
import ./translate { Refusal, keeps_codes }
import ./wrap { is_wrapping }

pub type Shortfall = refused(id: Text, Refusal) | no_room(bank: Text, Shortage)

pub data Shortfalls { list: List<Shortfall> }

// How full a bank is, once it has been rewritten.
pub data Usage { bank: Text, needed: Int, available: Int }

pub data Patched { bytes: List<u8>, usages: List<Usage> }

// What's said is the translation, wrapped and with the original's codes. If there's no translation,
// it's the original.
spec fn is_wording(said: [Token], original: [Token], translation: Text?, map: GameMap) -> Bool {
  text = translation else return said == original
  items = notation.scan(text, map.font)
  (every item in items { item is :token(_) })
    and is_wrapping(notation.tokens_in(items), said, map.font, map.box)
    and keeps_codes(original, said)
}

// Each pointer in the map leads, within its bank, to the whole wording of the message that it led
// to before. That message has the pointer's name, and the translation at its place in the list.
pub spec fn has_every_pointer_right(
  game: [u8],
  patched: [u8],
  map: GameMap,
  messages: [Message],
  translations: [Text?],
) -> Bool {
  translations.size == messages.size and every bank in map.banks {
    every pointers in bank.tables {
      every index in 0..(pointers.region.end - pointers.region.start) / 2 {
        any at, message in messages {
          message.is_entry(pointers, index)
            and says(game, bank, message.slot, message.tokens)
            and any said: List<Token> {
              says(patched, bank, message.slot, said)
                and is_wording(said, message.tokens, translations[at], map)
                and map.font.draws_all(said)
            }
        }
      }
    }
  }
}

// What the patched game should say.
fn wording(message: Message, translation: Text?, map: GameMap) -> List<Token> {
  claim if succeeds { is_wording(result, message.tokens, translation, map) }
  claim if succeeds and map.font.draws_all(message.tokens) { map.font.draws_all(result) }

  text = translation else return message.tokens
  translate.translate(message.tokens, text, map.font, map.box)
}

// Returns the patched game. There's one translation, or none, for each message.
pub fn insert(game: [u8], map: GameMap, messages: [Message], translations: [Text?]) -> Patched {
  require translations.size == messages.size
  proved require map.is_sound(game.size), is_dialogue(messages, game, map)

  // Bytes outside the declared regions never change.
  claim if succeeds { changes_only_declared(game, result.bytes, map) }

  // No translation was refused, and each pointer reaches its own complete message within its bank.
  claim if succeeds {
    has_every_pointer_right(game, result.bytes, map, messages, translations)
  }

  claim if fails Shortfalls { list } { not list.is_empty() }

  var shortfalls = List<Shortfall>(), reworded = List<Message>(), refused_banks = Set<Size>()
  for at, message in messages {
    invariant if shortfalls.is_empty() {
      reworded.size == at and every i, each in reworded {
        each == Message { ..messages[i], tokens: each.tokens }
          and is_wording(each.tokens, messages[i].tokens, translations[i], map)
      }
    }

    invariant every each in reworded { map.font.draws_all(each.tokens) }

    tokens = wording(message, translations[at], map) catch refusal {
      shortfalls.push(:refused(message.id, refusal))
      refused_banks.add(message.bank)
      continue
    }

    reworded.push(Message { ..message, tokens })
  }

  fits = fit_changed_banks(game, map, reworded, refused_banks, edit shortfalls)
  if not shortfalls.is_empty() { fail Shortfalls { list: shortfalls } }

  prove every at, message in reworded { is_faithful_if_reached(message, game, map) } by {
    unchanged_if_reached(messages[at], message, game, map)
  }

  prove every message in messages { is_reached(message, game, map) } by {
    faithful_is_reached(message, game, map, game.size)
  }

  usages = fits.keys().sorted().map(bank_index => Usage {
    bank: map.banks[bank_index].name,
    needed: fits[bank_index].layout.needed,
    available: fits[bank_index].layout.available,
  })

  Patched { bytes: write_and_read_back(game, map, reworded, fits), usages }
}

spec fn is_reached(message: Message, game: [u8], map: GameMap) -> Bool {
  map.banks.get(message.bank) is some(bank) and says(game, bank, message.slot, message.tokens)
}

fn write_and_read_back(
  game: [u8],
  map: GameMap,
  reworded: [Message],
  fits: Map<Size, Fit>,
) -> List<u8> {
  proved require map.is_sound(game.size), can_all_be_written(fits, map)
  proved require every message in reworded {
    is_provided_for(message, fits, game, map) and is_faithful_if_reached(message, game, map)
  }

  claim changes_only_declared(game, result, map)
  claim every message in reworded { is_reached(message, result, map) }

  // The last check never fails, so the claims above don't rest on it.
  claim never panics

  patched = patch.apply(game, map, fits)
  prove every message in reworded { is_reached(message, patched, map) } by {
    reached_after_writing(message, fits, game, patched, map)
  }

  if not reworded.all(message => patch.is_in_game(message, patched, map.banks[message.bank])) {
    panic("a pointer in the patched game doesn't reach its message")
  }

  patched
}

// Lists the banks that are short in the map's order, though those with one table are fitted
// together.
fn fit_changed_banks(
  game: [u8],
  map: GameMap,
  reworded: [Message],
  refused_banks: Set<Size>,
  edit shortfalls: List<Shortfall>,
) -> Map<Size, Fit> {
  proved require map.is_sound(game.size),
    every message in reworded {
      starts_in_its_bank(message, map) and map.font.draws_all(message.tokens)
    }

  claim shortfalls.size >= old shortfalls.size
  claim if have_own_pointers(reworded) { can_all_be_written(result, map) }
  claim if shortfalls.is_empty() {
    every message in reworded { is_provided_for(message, result, game, map) }
  }

  // A total would have to pass 2^63 bytes to overflow.
  claim never panics except [prelude.Slice.sum]

  var fits = Map<Size, Fit>(), shortages = Map<Size, Shortage>()
  by_bank = reworded.group_by(message => message.bank)
  for _, members in by_bank.keys().group_by(index => map.banks[index].pairs) {
    fit_table(game, map, by_bank, members, refused_banks, edit fits, edit shortages)
  }

  for index, bank in map.banks {
    if shortages.get(index) is some(shortage) { shortfalls.push(:no_room(bank.name, shortage)) }
  }

  fits
}

// The members are all the banks that name one table of pairs, or all that name none. One that
// already says what it should is left exactly as it is, and so are the entries that it uses.
fn fit_table(
  game: [u8],
  map: GameMap,
  by_bank: Map<Size, List<Message>>,
  members: [Size],
  refused_banks: Set<Size>,
  edit fits: Map<Size, Fit>,
  edit shortages: Map<Size, Shortage>,
) {
  var changed = List<Size>(), is_held = pairing.no_bytes
  for index in members {
    if not by_bank[index].all(message => patch.is_in_game(message, game, map.banks[index])) {
      changed.push(index)
    } else if not refused_banks.has(index) {
      // A bank with a refused translation will change once that's mended, and free its entries.
      pairing.add_stored(edit is_held, by_bank[index])
    }
  }

  first = changed.first() else return
  banks =
    changed.map(index => Contents { messages: by_bank[index], rooms: map.banks[index].rooms() })
  Refill { pairs, outcomes } = fitting.fit(banks, Pairs.read(game, map.banks[first]), is_held)
  for at, outcome in take outcomes {
    match take outcome {
      :with_new(placed) | :with_old(placed) => fits[changed[at]] = Fit { layout: placed, pairs }
      :short(shortage) => shortages[changed[at]] = shortage
    }
  }
}
