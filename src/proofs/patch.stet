// Why a message fits where it's written, and is still there after the other writes.
part of patch

proof fn lies_in_one_room(message: Message, bank: Bank, rooms: [Region]) {
  require message.belongs_in(bank), game_map.are_in_order(rooms)
  require every offset: Int {
    if bank.has_text_at(offset) {
      any room in rooms { room.has(offset) }
    }
  }

  claim layout.lies_in(message, rooms)

  prove every room in rooms { not bank.has_text_at(room.end) }
}

proof fn survives_writing(
  earlier: Message,
  written: Message,
  game: [u8],
  patched: [u8],
  bank: Bank,
) {
  require bank.has_no_overlaps(), earlier.belongs_in(bank), written.belongs_in(bank)
  require are_compatible(earlier, written),
    earlier.is_stored(game, bank),
    written.is_stored(patched, bank)
  require patched.size == game.size,
    every offset in 0..game.size {
      patched[offset] == game[offset]
        or written.slot <= offset < written.slot + 2
        or written.start <= offset < written.start + stored(written.paired).size
    }

  claim earlier.is_stored(patched, bank)

  prove bank.has_pointer_at(written.slot) and bank.has_pointer_at(written.slot + 1)
  prove bank.has_pointer_at(earlier.slot) and bank.has_pointer_at(earlier.slot + 1)
}

pub proof fn stays_stored(message: Message, game: [u8], patched: [u8], bank: Bank) {
  require message.belongs_in(bank), message.is_stored(game, bank), leaves_alone(game, patched, bank)
  claim message.is_stored(patched, bank)
}
