// Decides where in its bank each message goes.
import ./encoding
import ./extract { Message }
import ./game_map { Region }
import ./packing { Item, indexes }

pub data Shortage {
  needed: Int,
  available: Int,
  left_out: List<(Text, Size)>,  // the id and size of each message that found no place
  is_certain: Bool,              // false if the search gave up, and an arrangement may exist
}

// Returns each message's host, which is a message that ends with all of its bytes. Only those that
// are their own hosts take up room. Sorting by reversed bytes puts a tail just before such a
// message.
fn find_hosts(encoded: [List<u8>]) -> List<Size> {
  backward = encoded.map(bytes => bytes.reversed())
  order = indexes(encoded.size).sorted_by(index => backward[index][..])
  var hosts = indexes(encoded.size)
  for rank in reverse 1..order.size {
    (tail, next) = (order[rank - 1], order[rank])
    if encoded[next].ends_with(encoded[tail]) { hosts[tail] = hosts[next] }
  }

  hosts
}

// Returns the messages with their new starts. Each has to start in one of the rooms already.
pub fn place(messages: [Message], rooms: [Region]) -> List<Message> {
  encoded = messages.map(message => encoding.encode(message.tokens))
  hosts = find_hosts(encoded)
  whole = indexes(messages.size).filter(index => hosts[index] == index)
  items = whole.map(index => Item {
    size: encoded[index].size,
    home: rooms.find_where(room => room.has(messages[index].start))
      else panic("it was read from a room"),
  })

  chosen_rooms = packing.pack(items, rooms.map(room => room.size())) catch no_fit {
    fail Shortage {
      needed: items.sum(item => Int(item.size)),
      available: rooms.sum(room => Int(room.size())),
      left_out: no_fit.left_out.map(item => (messages[whole[item]].id, items[item].size)),
      is_certain: no_fit.is_certain,
    }
  }

  var next_free = rooms.map(room => room.start), ends = Map<Size, Size>()
  for item, room in chosen_rooms {
    next_free[room] += items[item].size
    ends[whole[item]] = next_free[room]
  }

  indexes(messages.size)
    .map(index => Message { ..messages[index], start: ends[hosts[index]] - encoded[index].size })
}
