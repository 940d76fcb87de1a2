// What follows from a map's being sound.
part of game_map

proof fn halves_are_apart(front: [Region], back: [Region]) {
  require are_apart(front + back)
  claim are_apart(front) and are_apart(back)
  claim every one in front {
    every other in back { one.is_apart_from(other) }
  }
}

proof fn owned_is_declared(banks: [Bank]) {
  claim every bank in banks {
    every region in bank.own_regions() + bank.pair_regions() { declared(banks).has(region) }
  }

  if banks.size > 0 { owned_is_declared(banks[..banks.size - 1]) }
}

proof fn banks_are_apart(banks: [Bank]) {
  require are_apart(declared(banks))
  claim every bank in banks { bank.has_no_overlaps() }
  claim share_only_pairs(banks)

  if banks.size > 0 { banks_are_apart(banks[..banks.size - 1]) }
}

pub proof fn each_byte_has_one_use(map: GameMap, game_size: Int) {
  require map.is_sound(game_size)
  claim every bank in map.banks { bank.has_no_overlaps() }
  claim share_only_pairs(map.banks)

  banks_are_apart(map.banks)
}
