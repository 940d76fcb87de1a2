// What each attempt to fit a bank relies on.
part of fitting

spec fn can_be_placed(messages: [Message], rooms: [Region]) -> Bool {
  are_apart(rooms) and every message in messages {
    any room in rooms { room.has(message.start) }
  }
}

spec fn can_be_fitted(messages: [Message], pairs: Pairs, rooms: [Region]) -> Bool {
  can_be_placed(messages, rooms) and are_plain(messages, pairs)
}

spec fn are_hosts(hosts: [Size], message_count: Int) -> Bool {
  hosts.size == message_count and every host in hosts { host < message_count }
}

spec fn names_a_message(closest: Shortage?) -> Bool {
  if closest is some(shortage) { not shortage.left_out.is_empty() }
}
