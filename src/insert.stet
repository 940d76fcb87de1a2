// Fits a script's translations into the game, or finds all that's in the way.
part proofs/insert

import ./encoding { Token, stored }
import ./extract { Message, is_dialogue }
import ./fitting { Contents, Fit, Refill }
import ./font { Font }
import ./game_map { Bank, GameMap, PairTable, Region }
import ./layout { Shortage }
import ./pairing { ByteSet }
import ./pairs { Pairs, as_shown, entries_in, first_pair, spelled_out }
import ./patch { can_all_be_written, can_be_written, changes_only_declared, says }
import ./rewording { Reworded, have_own_pointers, is_wording, wording }
import ./translate { Refusal }

pub type Shortfall = refused(id: Text, Refusal) | no_room(bank: Text, Shortage)

pub data Shortfalls { list: List<Shortfall> }

// How full a bank is, once it has been rewritten.
pub data Usage { bank: Text, needed: Int, available: Int }

pub data Patched { bytes: List<u8>, usages: List<Usage> }

// Each pointer in the map leads, within its bank, to the whole wording of the message that it led
// to before. That message has the pointer's name, and the translation at its place in the list.
pub spec fn has_every_pointer_right(
  game: [u8],
  patched: [u8],
  map: GameMap,
  messages: [Message],
  translations: [Text?],
) -> Bool {
  translations.size == messages.size and every bank in map.banks {
    every pointers in bank.pointer_tables {
      every index in 0..(pointers.region.end - pointers.region.start) / 2 {
        any at, message in messages {
          message.is_for_pointer(pointers, index)
            and says(game, bank, message.slot, message.tokens)
            and any said: List<Token> {
              says(patched, bank, message.slot, said)
                and is_wording(said, message.tokens, translations[at], map)
                and map.font.draws_all(said)
            }
        }
      }
    }
  }
}

// Each byte of the bank's text and spare regions has the entry that it had, if it's a pair's.
spec fn keeps_entries(entries: [u8], game: [u8], bank: Bank) -> Bool {
  every offset in 0..game.size {
    every at, byte in entries_in(game, bank) {
      if bank.has_text_at(offset) and first_pair(bank) + at / 2 == game[offset] {
        entries.get(at) == byte
      }
    }
  }
}

// A menu is a bank with no pointer table. It says the same wherever the game starts to read it.
pub spec fn keeps_menus(game: [u8], patched: [u8], map: GameMap) -> Bool {
  every bank in map.banks {
    if bank.pointer_tables.is_empty() {
      patch.leaves_alone(game, patched, bank)
        and keeps_entries(entries_in(patched, bank), game, bank)
    }
  }
}

// Returns the patched game. There's one translation, or none, for each message.
pub fn insert(game: [u8], map: GameMap, messages: [Message], translations: [Text?]) -> Patched {
  require translations.size == messages.size
  proved require map.is_sound(game.size), is_dialogue(messages, game, map)

  // Bytes outside the declared regions never change.
  claim if succeeds { changes_only_declared(game, result.bytes, map) }

  // No translation was refused, and each pointer reaches its own complete message within its bank.
  claim if succeeds {
    has_every_pointer_right(game, result.bytes, map, messages, translations)
  }

  claim if succeeds { keeps_menus(game, result.bytes, map) }
  claim if fails Shortfalls { list } { not list.is_empty() }

  var shortfalls = List<Shortfall>(), reworded = List<Reworded>(), refused_banks = Set<Size>()
  for at, message in messages {
    invariant if shortfalls.is_empty() {
      reworded.size == at and every i, each in reworded {
        each.original == messages[i]
          and is_wording(each.tokens, messages[i].tokens, translations[i], map)
      }
    }

    invariant refused_banks.is_empty() or not shortfalls.is_empty()
    invariant every each in reworded { map.font.draws_all(each.tokens) }

    tokens = wording(message, translations[at], map) catch refusal {
      shortfalls.push(:refused(message.id, refusal))
      refused_banks.add(message.bank)
      continue
    }

    reworded.push(Reworded { original: message, tokens })
  }

  fits = fit_changed_banks(game, map, reworded, refused_banks, edit shortfalls)
  if not shortfalls.is_empty() { fail Shortfalls { list: shortfalls } }

  usages = fits.keys().sorted().map(bank_index => Usage {
    bank: map.banks[bank_index].name,
    needed: fits[bank_index].layout.needed,
    available: fits[bank_index].layout.available,
  })

  Patched { bytes: write_and_read_back(game, map, reworded, fits), usages }
}

spec fn is_reached(message: Reworded, game: [u8], map: GameMap) -> Bool {
  map.banks.get(message.original.bank) is some(bank)
    and says(game, bank, message.original.slot, message.tokens)
}

fn write_and_read_back(
  game: [u8],
  map: GameMap,
  reworded: [Reworded],
  fits: Map<Size, Fit>,
) -> List<u8> {
  proved require map.is_sound(game.size), can_all_be_written(fits, map)
  proved require every message in reworded {
    is_provided_for(message, fits, game, map) and extract.is_faithful(message.original, game, map)
  }

  claim changes_only_declared(game, result, map)
  claim if every index, fit in fits { spares_menus(index, fit, game, map) } {
    keeps_menus(game, result, map)
  }

  claim every message in reworded { is_reached(message, result, map) }

  // The last check never fails, so the claims above don't rest on it.
  claim never panics

  patched = patch.apply(game, map, fits)
  prove every message in reworded { is_reached(message, patched, map) } by {
    reached_after_writing(message, fits, game, patched, map)
  }

  if not reworded.all(
    message => patch.is_in_game(message, patched, map.banks[message.original.bank])
  ) {
    panic("a pointer in the patched game doesn't reach its message")
  }

  patched
}

// Lists the banks that are short in the map's order, though those with one pair table are fitted
// together.
fn fit_changed_banks(
  game: [u8],
  map: GameMap,
  reworded: [Reworded],
  refused_banks: Set<Size>,
  edit shortfalls: List<Shortfall>,
) -> Map<Size, Fit> {
  proved require map.is_sound(game.size),
    every message in reworded {
      starts_in_its_bank(message, map) and map.font.draws_all(message.tokens)
    }

  claim shortfalls.size >= old shortfalls.size
  claim if have_own_pointers(reworded) { can_all_be_written(result, map) }
  claim every index, fit in result { spares_menus(index, fit, game, map) }
  claim if shortfalls.is_empty() and refused_banks.is_empty() {
    every message in reworded { is_provided_for(message, result, game, map) }
  }

  // A total would have to pass 2^63 bytes to overflow.
  claim never panics except [prelude.Slice.sum]

  var fits = Map<Size, Fit>(), shortages = Map<Size, Shortage>()
  by_bank = reworded.group_by(message => message.original.bank)
  prove every index, messages in by_bank {
    reworded.has(messages[0]) and messages[0].original.bank == index
  }

  prove are_by_bank(by_bank, map)
  prove every index, messages in by_bank {
    if have_own_pointers(reworded) { have_own_pointers(messages) }
  } by {
    bank_has_own_pointers(reworded, index)
  }

  prove every message in reworded {
    by_bank.has(message.original.bank) and by_bank[message.original.bank].has(message)
  }

  by_pair_table = group_by_pair_table(by_bank.keys(), map)
  menu_bytes = bytes_in_menus(game, map)
  for pair_table, members in by_pair_table {
    invariant every index, _ in shortages { index < map.banks.size }
    invariant every index, _ in fits {
      index < map.banks.size and not _rest.has(map.banks[index].pair_table)
    }

    invariant if have_own_pointers(reworded) { can_all_be_written(fits, map) }
    invariant every index, fit in fits { spares_menus(index, fit, game, map) }
    invariant if shortages.is_empty() and refused_banks.is_empty() {
      every message in reworded {
        _rest.has(map.banks[message.original.bank].pair_table)
          or is_provided_for(message, fits, game, map)
      }
    }

    prove every index in members {
      by_bank.has(index) and map.banks[index].pair_table == pair_table
    }

    prove every message in reworded {
      if map.banks[message.original.bank].pair_table == pair_table {
        members.has(message.original.bank)
      }
    }

    is_in_menu = menu_bytes.get(pair_table) else pairing.no_bytes
    more = fit_pair_table(game, map, by_bank, members, refused_banks, is_in_menu, edit shortages)
    prove every index in members { not map.banks[index].pointer_tables.is_empty() } by {
      prove starts_in_its_bank(by_bank[index][0], map)
    }

    prove every bank in map.banks {
      if bank.pointer_tables.is_empty() and bank.pair_table == pair_table {
        has_bytes_of(is_in_menu, game, bank)
      }
    }

    prove every index, fit in more { spares_menus(index, fit, game, map) }
    prove if shortages.is_empty() and refused_banks.is_empty() {
      every message in reworded {
        if map.banks[message.original.bank].pair_table == pair_table {
          is_provided_for(message, more, game, map)
        }
      }
    }

    spec (before, added) = (fits, more)
    add_all(edit fits, more)
    proof pair_tables_combine(before, added, fits, pair_table, reworded, game, map)
  }

  for at, index in shortages.keys().sorted() {
    invariant shortfalls.size == old shortfalls.size + at

    shortfalls.push(:no_room(map.banks[index].name, shortages[index]))
  }

  fits
}

// With no pointers to say where its messages start, any of a bank's bytes may be drawn as a pair.
fn bytes_in_menus(game: [u8], map: GameMap) -> Map<PairTable?, ByteSet> {
  proved require map.is_sound(game.size)
  claim every bank in map.banks {
    if bank.pointer_tables.is_empty() {
      result.get(bank.pair_table) is some(bytes) and has_bytes_of(bytes, game, bank)
    }
  }

  claim never panics

  var by_pair_table = Map<PairTable?, ByteSet>()
  for bank in map.banks {
    if bank.pointer_tables.is_empty() {
      add_bytes(edit by_pair_table.get_or_insert(bank.pair_table, pairing.no_bytes), game, bank)
    }
  }

  by_pair_table
}

fn add_bytes(edit bytes: ByteSet, game: [u8], bank: Bank) {
  proved require bank.is_sound(game.size)
  claim pairing.has_all(bytes, old bytes) and has_bytes_of(bytes, game, bank)
  claim never panics

  for region in bank.regions {
    for offset in region.start..region.end { bytes[game[offset]] = true }
  }
}

fn group_by_pair_table(indexes: [Size], map: GameMap) -> Map<PairTable?, List<Size>> {
  proved require every index in indexes { index < map.banks.size }
  claim every index in indexes {
    result.get(map.banks[index].pair_table) is some(members) and members.has(index)
  }

  claim every pair_table, members in result {
    every index in members {
      indexes.has(index) and map.banks[index].pair_table == pair_table
    }
  }

  claim never panics

  var groups = Map<PairTable?, List<Size>>()
  for index in indexes {
    groups.get_or_insert(map.banks[index].pair_table, []).push(index)
  }

  groups
}

fn add_all(edit fits: Map<Size, Fit>, take more: Map<Size, Fit>) {
  claim is_union(fits, old fits, old more)
  claim never panics

  entries = more.into_list()
  spec listed = entries
  for at, (index, fit) in take entries {
    invariant every (key, done) in listed[..at] { fits.get(key) == done }
    invariant every key: Size { (old more).has(key) or fits.get(key) == (old fits).get(key) }

    fits[index] = fit
  }
}

// The members are all the banks with messages that name one pair table, or all that name none.
// One that already says what it should is left exactly as it is, and so are the entries that it
// or a menu uses.
fn fit_pair_table(
  game: [u8],
  map: GameMap,
  by_bank: Map<Size, List<Reworded>>,
  members: [Size],
  refused_banks: Set<Size>,
  is_in_menu: ByteSet,
  edit shortages: Map<Size, Shortage>,
) -> Map<Size, Fit> {
  proved require map.is_sound(game.size), are_by_bank(by_bank, map)
  proved require every index in members {
    by_bank.has(index) and map.have_one_pair_table(index, members[0])
  }

  claim shortages.size >= old shortages.size
  claim every index, _ in shortages { (old shortages).has(index) or members.has(index) }
  claim every index, _ in result { members.has(index) }
  claim every index, fit in result {
    every bank in map.banks {
      if bank.pair_table == map.banks[index].pair_table and has_bytes_of(is_in_menu, game, bank) {
        keeps_entries(fit.pairs.entries, game, bank)
      }
    }
  }

  claim if all_have_own_pointers(by_bank) { can_all_be_written(result, map) }
  claim if shortages.is_empty() and refused_banks.is_empty() {
    every index in members {
      every message in by_bank[index] { is_provided_for(message, result, game, map) }
    }
  }

  claim never panics except [prelude.Slice.sum]

  proof game_map.each_byte_has_one_use(map, game.size)
  var changed = List<Size>(), is_held = is_in_menu
  for at, index in members {
    invariant pairing.has_all(is_held, is_in_menu)
    invariant every each in changed { members.has(each) }
    invariant every done in members[..at] {
      changed.has(done)
        or refused_banks.has(done)
        or (pairing.has_stored(is_held, by_bank[done].map(each => each.original))
          and every message in by_bank[done] { is_reached(message, game, map) })
    }

    if by_bank[index].any(message => message.is_changed()) {
      changed.push(index)
    } else if not refused_banks.has(index) {
      // A bank with a refused translation will change once that's mended, and free its entries.
      for message in by_bank[index] { pairing.add_letters(edit is_held, message.original.paired) }
    }
  }

  first = changed.first() else return Map()
  old_pairs = Pairs.read(game, map.banks[first])
  fits = fit_together(map, by_bank, changed, old_pairs, is_held, edit shortages)
  prove every index in members {
    every _, fit in fits {
      if pairing.has_stored(is_held, by_bank[index].map(each => each.original)) {
        pairing.show_alike(by_bank[index].map(each => each.original), fit.pairs, old_pairs)
      }
    }
  } by {
    pairing.only_used_entries_matter(
      by_bank[index].map(each => each.original),
      fit.pairs,
      old_pairs,
      is_held,
    )
  }

  fits
}

// Returns a fit for each of the changed banks that isn't short. They all have the same entries.
fn fit_together(
  map: GameMap,
  by_bank: Map<Size, List<Reworded>>,
  changed: [Size],
  old_pairs: Pairs,
  is_held: ByteSet,
  edit shortages: Map<Size, Shortage>,
) -> Map<Size, Fit> {
  proved require are_by_bank(by_bank, map)
  proved require every index in changed {
    by_bank.has(index)
      and old_pairs.is_for(map.banks[index])
      and map.banks[index].suits(map.font)
      and game_map.are_apart(map.banks[index].regions)
      and every region in map.banks[index].regions { region.start < region.end }
  }

  claim shortages.size >= old shortages.size
  claim every index, _ in shortages { (old shortages).has(index) or changed.has(index) }
  claim every index in changed { result.has(index) or shortages.has(index) }
  claim every index, fit in result {
    changed.has(index)
      and places_all(fit, by_bank[index])
      and pairing.agree_on(fit.pairs, old_pairs, is_held)
  }

  claim if all_have_own_pointers(by_bank) { can_all_be_written(result, map) }
  claim never panics except [prelude.Slice.sum]

  banks =
    changed.map(index => Contents { messages: by_bank[index], rooms: map.banks[index].rooms() })
  prove every index in changed { pairing.are_plain(by_bank[index], old_pairs) } by {
    bank_is_plain(by_bank[index], old_pairs, map.banks[index], map.font)
  }

  Refill { pairs, outcomes } = fitting.fit(banks, old_pairs, is_held)
  var fits = Map<Size, Fit>()
  for at, outcome in take outcomes {
    invariant shortages.size >= old shortages.size
    invariant every index, _ in shortages { (old shortages).has(index) or changed.has(index) }
    invariant every index in changed[..at] { fits.has(index) or shortages.has(index) }
    invariant every index, fit in fits {
      changed.has(index)
        and fit.pairs == pairs
        and places_all(fit, by_bank[index])
        and if all_have_own_pointers(by_bank) { can_be_written(fit, map.banks[index]) }
    }

    index = changed[at]
    match take outcome {
      :with_new(placed) | :with_old(placed) => {
        fit = Fit { layout: placed, pairs }
        proof fit_can_be_written(fit, by_bank[index], map.banks[index], banks[at].rooms)
        fits[index] = fit
      }
      :short(shortage) => shortages[index] = shortage
    }
  }

  fits
}
