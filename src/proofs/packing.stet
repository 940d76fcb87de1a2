// How a room's load changes as items are placed, and what each method keeps true as it goes.
part of packing

// In a proof, an item that has no room yet is in this one, which doesn't exist.
const nowhere = -1

spec fn size_of(items: [Item], item: Int) -> Int {
  if items.get(item) is some(each) { each.size } else { 0 }
}

spec fn Attempt.chosen(self) -> List<Int> {
  @rooms.map(room => if room is some(index) { Int(index) } else { nowhere })
}

// A room's capacity, as the attempt accounts for it.
spec fn Attempt.accounted(self, items: [Item], room: Int) -> Int {
  load(items, @chosen(), room) + (@free.get(room) else 0)
}

spec fn Attempt.is_sound(self, items: [Item]) -> Bool {
  @rooms.size == items.size and every room in @chosen() { room < @free.size }
}

proof fn load_after_move(items: [Item], rooms: [Int], item: Int, to: Int) {
  require 0 <= item < rooms.size
  claim every room: Size {
    load(items, rooms.with_item_at(item, to), room)
      == load(items, rooms, room)
        + (if room == to { size_of(items, item) } else { 0 })
        - (if room == rooms[item] { size_of(items, item) } else { 0 })
  }

  earlier = rooms[..rooms.size - 1]
  if item < earlier.size { load_after_move(items, earlier, item, to) }
}

proof fn load_of_nothing(items: [Item], rooms: [Int]) {
  require every room in rooms { room == nowhere }
  claim every room: Size { load(items, rooms, room) == 0 }

  if rooms.size > 0 { load_of_nothing(items, rooms[..rooms.size - 1]) }
}
