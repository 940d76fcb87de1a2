// Decides where in its bank each message goes.
part proofs/layout

import ./encoding { stored }
import ./extract { Message }
import ./game_map { Region, are_apart }
import ./packing { Item, fits, indexes, load }

// A message that found no place. Shortening it helps only if its copies and tails fit too.
pub data LeftOut { id: Text, size: Size, shared_with: List<Text> }

pub data Shortage {
  needed: Int,
  available: Int,
  left_out: List<LeftOut>,
  is_certain: Bool,  // false if the search gave up, and an arrangement may exist
}

// A bank's messages in their new places. What copies and tails share is counted once.
pub data Layout { messages: List<Message>, needed: Int, available: Int }

// All of the message's bytes are in one room.
pub spec fn lies_in(message: Message, rooms: [Region]) -> Bool {
  any room in rooms {
    room.start <= message.start and message.start + stored(message.paired).size <= room.end
  }
}

// Wherever the two overlap they have the same bytes, so writing one can't damage the other.
pub spec fn can_coexist(one: Message, other: Message) -> Bool {
  every at, byte in stored(one.paired) {
    if stored(other.paired).get(one.start + at - other.start) is some(theirs) { theirs == byte }
  }
}

// Every message is placed, and only its start changes. It lies in one room, and damages no other.
pub spec fn is_placement(placed: [Message], messages: [Message], rooms: [Region]) -> Bool {
  placed.size == messages.size
    and (every at, moved in placed { moved == Message { ..messages[at], start: moved.start } })
    and (every moved in placed { lies_in(moved, rooms) })
    and every one in placed {
      every other in placed { can_coexist(one, other) }
    }
}

// Returns each message's host, which is a message that ends with all of its bytes. Only those that
// are their own hosts take up room. Sorting by reversed bytes puts a tail just before such a
// message.
pub fn find_hosts(encoded: [List<u8>]) -> List<Size> {
  claim never panics
  claim result.size == encoded.size
  claim every index, host in result {
    host < encoded.size and result[host] == host and encoded[host].ends_with(encoded[index])
  }

  backward = encoded.map(bytes => bytes.reversed())
  order = indexes(encoded.size).sorted_by(index => backward[index][..])
  var hosts = indexes(encoded.size)
  for rank in reverse 1..order.size {
    // A message that's still to be matched hosts only itself, so no other loses its host.
    invariant every waiting in 0..rank - 1 {
      every index, host in hosts { (host == order[waiting]) == (index == order[waiting]) }
    }

    (tail, next) = (order[rank - 1], order[rank])
    if encoded[next].ends_with(encoded[tail]) { hosts[tail] = hosts[next] }
  }

  hosts
}

pub fn own_hosts(hosts: [Size]) -> List<Size> {
  claim result.all_distinct(index => index)
  claim every index in result { index < hosts.size }
  claim every index, host in hosts {
    if host == index { result.has(host) }
  }

  indexes(hosts.size).filter(index => hosts[index] == index)
}

// Returns the ids of the other messages that each one hosts.
fn find_guests(messages: [Message], hosts: [Size]) -> List<List<Text>> {
  proved require hosts.size == messages.size, every host in hosts { host < messages.size }
  claim never panics
  claim result.size == messages.size

  var guests = List.filled(messages.size, List<Text>())
  for index, host in hosts {
    if host != index { guests[host].push(messages[index].id) }
  }

  guests
}

// Puts each room's items one after another. Returns where they end, by their indexes in `whole`.
fn find_ends(
  whole: [Size],
  items: [Item],
  chosen_rooms: [Size],
  rooms: [Region],
) -> Map<Size, Size> {
  proved require whole.size == items.size and whole.all_distinct(index => index)
  proved require are_apart(rooms), fits(items, rooms.map(room => room.size()), chosen_rooms)
  claim every item, index in whole {
    result.has(index)
      and any room in rooms { room.start + items[item].size <= result[index] <= room.end }
  }

  claim every i, one in whole {
    every j, other in whole {
      i == j
        or result[one] + items[j].size <= result[other]
        or result[other] + items[i].size <= result[one]
    }
  }

  proof items_follow_one_another(items, chosen_rooms, rooms)
  var next_free = rooms.map(room => room.start), ends = Map<Size, Size>()
  for item, room in chosen_rooms {
    invariant every at, each in rooms {
      next_free[at] == each.start + load(items, chosen_rooms[..item], at)
    }

    invariant every done in 0..item {
      ends.get(whole[done]) is some(end) and end == end_of(done, items, chosen_rooms, rooms)
    }

    next_free[room] += items[item].size
    ends[whole[item]] = next_free[room]
  }

  ends
}

// What `place` would say that they need, without its search.
pub fn bytes_needed(messages: [Message]) -> Int {
  claim never panics except [prelude.Slice.sum]

  encoded = messages.map(message => encoding.encode(message.paired))
  own_hosts(find_hosts(encoded)).sum(index => Int(encoded[index].size))
}

// Gives each message a new start.
pub fn place(messages: [Message], rooms: [Region], effort: Size = packing.search_effort) -> Layout {
  proved require are_apart(rooms)
  proved require every message in messages {
    any room in rooms { room.has(message.start) }
  }

  claim if succeeds { is_placement(result.messages, messages, rooms) }

  // A shortage always names a message to shorten.
  claim if fails Shortage { left_out, .. } { not left_out.is_empty() }

  // A total would have to pass 2^63 bytes to overflow.
  claim never panics except [prelude.Slice.sum]

  encoded = messages.map(message => encoding.encode(message.paired))
  hosts = find_hosts(encoded)
  whole = own_hosts(hosts)
  items = whole.map(index => Item {
    size: encoded[index].size,
    home: rooms.find_where(room => room.has(messages[index].start))
      else panic("it was read from a room"),
  })

  (needed, available) = (items.sum(item => Int(item.size)), rooms.sum(room => Int(room.size())))
  chosen_rooms = packing.pack(items, rooms.map(room => room.size()), effort) catch no_fit {
    guests = find_guests(messages, hosts)
    fail Shortage {
      needed,
      available,
      left_out: no_fit.left_out.map(item => LeftOut {
        id: messages[whole[item]].id,
        size: items[item].size,
        shared_with: guests[whole[item]],
      }),
      is_certain: no_fit.is_certain,
    }
  }

  ends = find_ends(whole, items, chosen_rooms, rooms)
  prove every host in hosts { whole.has(host) }
  prove every host in hosts {
    ends.has(host)
      and any room in rooms { room.start + encoded[host].size <= ends[host] <= room.end }
  }

  prove every one in hosts {
    every other in hosts {
      one == other
        or ends[one] + encoded[other].size <= ends[other]
        or ends[other] + encoded[one].size <= ends[one]
    }
  }

  prove every at, host in hosts { encoded[at].size <= encoded[host].size <= ends[host] }
  prove every at, message in messages { encoded[at] == stored(message.paired) }
  placed = indexes(messages.size)
    .map(index => Message { ..messages[index], start: ends[hosts[index]] - encoded[index].size })
  Layout { messages: placed, needed, available }
}
