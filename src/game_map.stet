// Where a game keeps its dialogue, and how it draws it.
part proofs/game_map

import ./encoding { Letter }
import ./font { Font, Width }
import ./hex

pub const pointer_size = 2
pub const entry_size = 2

// The bytes of the file from `start` up to, but not including, `end`.
pub data Region { start: Size, end: Size } where start <= end

pub fn Region.size(self) -> Size { @end - @start }

pub fn Region.has(self, offset: Int) -> Bool { @start <= offset < @end }

// No byte is in both.
pub spec fn Region.is_apart_from(self, other: Region) -> Bool {
  @end <= other.start or other.end <= @start
}

pub spec fn are_apart(regions: [Region]) -> Bool {
  every i, one in regions {
    every j, other in regions { i == j or one.is_apart_from(other) }
  }
}

pub Region is Shown {
  fn text(self) -> Text { "{hex.address(@start)}..{hex.address(@end)}" }
}

// A run of 16-bit little-endian pointers. It may be anywhere in the file.
pub data PointerTable { name: Text, region: Region }

// Entries of two letters each, anywhere in the file. In its bank's messages, the byte `first` draws
// the first entry, the next byte the second, and so on. Several banks may name the same one.
pub data PairTable { first: Letter, region: Region }

pub fn PairTable.has(self, byte: u8) -> Bool {
  @first <= byte < @first + @region.size() / entry_size
}

pub data Bank {
  name: Text,
  span: Region,
  base: u16,  // the pointer to the bank's first byte
  pointer_tables: List<PointerTable> = [],
  regions: List<Region> = [],  // its text and spare regions
  pair_table: PairTable? = none,
}

// Its text, spare and pointer regions.
pub spec fn Bank.own_regions(self) -> List<Region> {
  @regions + @pointer_tables.map(each => each.region)
}

// The banks' text, spare, pointer and pair regions. A pair table is listed for the first bank
// that names it.
pub spec fn declared(banks: [Bank]) -> List<Region> {
  last = banks.last() else return []
  earlier = banks[..banks.size - 1]
  is_repeat = any bank in earlier { bank.pair_table == last.pair_table }
  declared(earlier) + last.own_regions() + if is_repeat { [] } else { last.pair_regions() }
}

pub fn Bank.pair_regions(self) -> List<Region> {
  if @pair_table is some(pair_table) { [pair_table.region] } else { [] }
}

// The byte is in one of its text or spare regions.
pub spec fn Bank.has_text_at(self, offset: Int) -> Bool {
  any region in @regions { region.start <= offset < region.end }
}

pub spec fn Bank.has_pointer_at(self, offset: Int) -> Bool {
  any pointers in @pointer_tables { pointers.region.start <= offset < pointers.region.end }
}

pub spec fn Bank.has_entry_at(self, offset: Int) -> Bool {
  @pair_table is some(pair_table) and pair_table.region.start <= offset < pair_table.region.end
}

pub spec fn Bank.owns(self, offset: Int) -> Bool {
  @has_text_at(offset) or @has_pointer_at(offset) or @has_entry_at(offset)
}

pub spec fn Bank.has_no_overlaps(self) -> Bool {
  are_apart(@regions)
    and are_apart(@pointer_tables.map(each => each.region))
    and (every offset: Int { not (@has_text_at(offset) and @has_pointer_at(offset)) })
    and every offset: Int {
      not (@has_entry_at(offset) and (@has_text_at(offset) or @has_pointer_at(offset)))
    }
}

// Any byte that both own is in a pair table that both name.
pub spec fn Bank.shares_only_pairs(self, other: Bank) -> Bool {
  every offset: Int {
    if @owns(offset) and other.owns(offset) {
      @pair_table == other.pair_table and @has_entry_at(offset)
    }
  }
}

pub spec fn share_only_pairs(banks: [Bank]) -> Bool {
  every i, one in banks {
    every j, other in banks { i == j or one.shares_only_pairs(other) }
  }
}

// The bank, its pointers and its pairs are inside the file, its regions are inside it, and there's
// a 16-bit pointer to each of its bytes.
pub spec fn Bank.is_sound(self, game_size: Int) -> Bool {
  @span.end <= game_size
    and @base + (@span.end - 1 - @span.start) <= 0xFFFF
    and (every region in @regions { @span.start <= region.start < region.end <= @span.end })
    and (every pointers in @pointer_tables { pointers.region.end <= game_size })
    and (if @pair_table is some(pair_table) { pair_table.region.end <= game_size })
}

// Where a pointer leads in the file, which may be outside the bank.
pub fn Bank.offset_of(self, pointer: u16) -> Int { @span.start + Int(pointer) - Int(@base) }

pub fn Bank.pointer_to(self, offset: Size) -> u16 {
  require @span.has(offset)

  u16(Int(@base) + offset - @span.start)
}

pub type LineCount = Int where it >= 1

pub data TextBox { width: Width, lines: LineCount }

pub data GameMap { box: TextBox, font: Font, banks: List<Bank> }

// The banks at these places name the same pair table, or neither names any.
pub spec fn GameMap.have_one_pair_table(self, one: Int, other: Int) -> Bool {
  @banks.get(one) is some(bank)
    and @banks.get(other) is some(theirs)
    and bank.pair_table == theirs.pair_table
}

pub spec fn Bank.is_pair_byte(self, byte: u8) -> Bool {
  @pair_table is some(pair_table)
    and pair_table.first
      <= byte
      < pair_table.first + (pair_table.region.end - pair_table.region.start) / 2
}

pub spec fn Bank.suits(self, font: Font) -> Bool {
  every letter: Letter {
    not (@is_pair_byte(letter) and font.can_draw(:letter(letter)))
  }
}

// Each bank is sound, no byte is both a pair's and a letter's, no two banks overlap, and nor do any
// two declared regions, unless they're the very same pair table.
pub spec fn GameMap.is_sound(self, game_size: Int) -> Bool {
  (every bank in @banks { bank.is_sound(game_size) and bank.suits(@font) })
    and are_apart(@banks.map(bank => bank.span))
    and are_apart(declared(@banks))
}

pub spec fn are_in_order(rooms: [Region]) -> Bool {
  every at, room in rooms {
    every earlier in 0..at { rooms[earlier].end < room.start }
  }
}

// Returns the stretches that can hold messages, in order. Regions that touch make one room, since a
// message can run from one into the next.
pub fn Bank.rooms(self) -> List<Region> {
  claim every room in result {
    every offset in room.start..room.end {
      any region in @regions { region.has(offset) }
    }
  }

  claim every room in result {
    any region in @regions { region.end == room.end }
  }

  // No byte of a region is wasted.
  claim every offset: Int {
    if @has_text_at(offset) {
      any room in result { room.has(offset) }
    }
  }

  // Rooms neither overlap nor touch.
  spec is_tidy = are_apart(@regions) and every region in @regions { region.start < region.end }
  claim if is_tidy { are_in_order(result) }

  var rooms = List<Region>()
  sorted = @regions.sorted_by(region => region.start)

  for at, region in sorted {
    invariant every done in sorted[..at] {
      any room in rooms { room.start <= done.start and done.end <= room.end }
    }

    invariant if rooms.last() is some(last) { at > 0 and last.end == sorted[at - 1].end }

    if rooms.last() is some(last) and last.end == region.start {
      rooms[rooms.size - 1] = Region { start: last.start, end: region.end }
    } else {
      rooms.push(region)
    }
  }

  rooms
}
