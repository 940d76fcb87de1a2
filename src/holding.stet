// Finds the entries that can't be refilled, because a bank that stays as it is draws with them.
import ./extract { Message }
import ./game_map { Bank, GameMap, PairTable }
import ./pairing { ByteSet, no_bytes }

pub data Held { by_pair_table: Map<PairTable?, ByteSet> = Map() }

// The bytes whose entries have to stay as they are.
pub fn Held.bytes(self, pair_table: PairTable?) -> ByteSet {
  @by_pair_table.get(pair_table) else no_bytes
}

spec fn has_bytes_of(bytes: ByteSet, game: [u8], bank: Bank) -> Bool {
  every offset in 0..game.size { bytes[game[offset]] or not bank.has_text_at(offset) }
}

pub spec fn Held.covers_menus(self, game: [u8], banks: [Bank]) -> Bool {
  every bank in banks {
    if bank.pointer_tables.is_empty() { has_bytes_of(@bytes(bank.pair_table), game, bank) }
  }
}

pub spec fn Held.covers(self, message: Message, map: GameMap) -> Bool {
  map.banks.get(message.bank) is some(bank) and every byte in 0..256 {
    @bytes(bank.pair_table)[byte] or not pairing.is_letter_in(byte, message.paired)
  }
}

// With no pointers to say where its messages start, any of a menu's bytes may be drawn as a pair.
fn add_menu(edit bytes: ByteSet, game: [u8], menu: Bank) {
  proved require menu.is_sound(game.size)
  claim pairing.has_all(bytes, old bytes) and has_bytes_of(bytes, game, menu)
  claim never panics

  for region in menu.regions {
    for offset in region.start..region.end { bytes[game[offset]] = true }
  }
}

// Entries are held by each menu, which is a bank with no pointer table, and by the messages of each
// bank that isn't changing.
pub fn find_held(game: [u8], map: GameMap, messages: [Message], changing_banks: Set<Size>) -> Held {
  proved require map.is_sound(game.size),
    every message in messages { message.bank < map.banks.size }
  claim result.covers_menus(game, map.banks)
  claim every message in messages {
    changing_banks.has(message.bank) or result.covers(message, map)
  }

  claim never panics

  var held = Held {}
  for at, bank in map.banks {
    invariant held.covers_menus(game, map.banks[..at])

    if bank.pointer_tables.is_empty() {
      add_menu(edit held.by_pair_table.get_or_insert(bank.pair_table, no_bytes), game, bank)
    }
  }

  for at, message in messages {
    invariant held.covers_menus(game, map.banks)
    invariant every done in messages[..at] {
      changing_banks.has(done.bank) or held.covers(done, map)
    }

    if not changing_banks.has(message.bank) {
      edit bytes = held.by_pair_table.get_or_insert(map.banks[message.bank].pair_table, no_bytes)
      pairing.add_letters(edit bytes, message.paired)
    }
  }

  held
}
