// Where a game keeps its dialogue, and how it draws it.
import ./font { Font, Width }

pub const pointer_size = 2

// The bytes of the file from `start` up to, but not including, `end`.
pub data Region { start: Size, end: Size } where start <= end

pub fn Region.size(self) -> Size { @end - @start }

pub fn Region.has(self, offset: Int) -> Bool { @start <= offset < @end }

pub Region is Shown {
  fn text(self) -> Text { "{hex(@start)}..{hex(@end)}" }
}

pub fn hex(number: Int) -> Text { "0x{number.hex(4).upper_ascii()}" }

// A run of 16-bit little-endian pointers. It may be anywhere in the file.
pub data Table { name: Text, region: Region }

pub data Bank {
  name: Text,
  span: Region,
  base: u16,  // the pointer to the bank's first byte
  tables: List<Table> = [],
  regions: List<Region> = [],  // its text and spare regions
}

// Where a pointer leads in the file, which may be outside the bank.
pub fn Bank.offset_of(self, pointer: u16) -> Int { @span.start + Int(pointer) - Int(@base) }

pub fn Bank.pointer_to(self, offset: Size) -> u16 {
  require @span.has(offset)

  u16(Int(@base) + offset - @span.start)
}

pub type LineCount = Int where it >= 1

pub data TextBox { width: Width, lines: LineCount }

pub data GameMap { box: TextBox, font: Font, banks: List<Bank> }

// Returns the stretches that can hold messages, in order. Regions that touch make one room, since a
// message can run from one into the next.
pub fn Bank.rooms(self) -> List<Region> {
  claim every room in result {
    every offset in room.start..room.end {
      any region in @regions { region.has(offset) }
    }
  }

  var rooms = List<Region>()
  for region in @regions.sorted_by(region => region.start) {
    if rooms.last() is some(last) and last.end == region.start {
      rooms[rooms.size - 1] = Region { start: last.start, end: region.end }
    } else {
      rooms.push(region)
    }
  }

  rooms
}
