// Why messages that are put one after another stay inside their room, and don't overlap.
part of layout

// Where an item ends, if each room is filled from its start in the items' order.
spec fn end_of(item: Int, items: [Item], chosen_rooms: [Size], rooms: [Region]) -> Int {
  chosen = chosen_rooms.get(item) else return 0
  room = rooms.get(chosen) else return 0
  room.start + load(items, chosen_rooms[..item + 1], chosen)
}

proof fn items_follow_one_another(items: [Item], chosen_rooms: [Size], rooms: [Region]) {
  require chosen_rooms.size == items.size, every room in chosen_rooms { room < rooms.size }
  require every at, room in rooms { load(items, chosen_rooms, at) <= room.size() }
  claim every item, room in chosen_rooms {
    rooms[room].start + items[item].size
      <= end_of(item, items, chosen_rooms, rooms)
      <= rooms[room].end
  }

  claim every later, room in chosen_rooms {
    every item in 0..later {
      if chosen_rooms[item] == room {
        end_of(item, items, chosen_rooms, rooms) + items[later].size
          <= end_of(later, items, chosen_rooms, rooms)
      }
    }
  }
}
