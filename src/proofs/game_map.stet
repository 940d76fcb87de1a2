// What follows from a map's being sound.
part of game_map

proof fn halves_are_apart(front: [Region], back: [Region]) {
  require are_apart(front + back)
  claim are_apart(front) and are_apart(back)
  claim every one in front {
    every other in back { one.is_apart_from(other) }
  }
}

proof fn owned_is_declared(banks: [Bank]) {
  claim every bank in banks {
    every offset: Int {
      if bank.owns(offset) {
        any region in declared(banks) { region.has(offset) }
      }
    }
  }

  if banks.size > 0 { owned_is_declared(banks[..banks.size - 1]) }
}

proof fn banks_are_apart(banks: [Bank]) {
  require are_apart(declared(banks))
  claim every bank in banks { bank.has_no_overlaps() }
  claim share_only_pairs(banks)

  if banks.last() is some(last) {
    earlier = banks[..banks.size - 1]
    is_repeat = any bank in earlier { bank.pair_table == last.pair_table }
    added = last.own_regions() + if is_repeat { [] } else { last.pair_regions() }
    prove declared(banks) == declared(earlier) + added
    halves_are_apart(declared(earlier), added)
    banks_are_apart(earlier)
    owned_is_declared(earlier)

    prove every bank in earlier {
      every offset: Int {
        if bank.owns(offset) and last.owns(offset) {
          is_repeat and not last.has_text_at(offset) and not last.has_pointer_at(offset)
        }
      }
    }
  }
}

pub proof fn each_byte_has_one_use(map: GameMap, game_size: Int) {
  require map.is_sound(game_size)
  claim every bank in map.banks { bank.has_no_overlaps() }
  claim share_only_pairs(map.banks)

  banks_are_apart(map.banks)
}
