// What follows from a map's being sound.
part of game_map

proof fn halves_are_apart(front: [Region], back: [Region]) {
  require are_apart(front + back)
  claim are_apart(front) and are_apart(back)
  claim every one in front {
    every other in back { one.is_apart_from(other) }
  }
}

proof fn declared_is_owned(bank: Bank) {
  claim every offset: Int {
    if bank.owns(offset) {
      any region in bank.declared() { region.has(offset) }
    }
  }
}

proof fn banks_are_apart(banks: [Bank]) {
  require are_apart(banks.flat_map(bank => bank.declared()))
  claim every bank in banks { bank.has_no_overlaps() }
  claim share_no_bytes(banks)

  if banks.last() is some(last) {
    earlier = banks[..banks.size - 1]
    prove banks == earlier + [last]
    halves_are_apart(earlier.flat_map(bank => bank.declared()), last.declared())
    banks_are_apart(earlier)
    declared_is_owned(last)
    prove every bank in earlier {
      every offset: Int { not (bank.owns(offset) and last.owns(offset)) }
    } by {
      declared_is_owned(bank)
    }
  }
}

pub proof fn each_byte_has_one_use(map: GameMap, game_size: Int) {
  require map.is_sound(game_size)
  claim every bank in map.banks { bank.has_no_overlaps() }
  claim share_no_bytes(map.banks)

  banks_are_apart(map.banks)
}
