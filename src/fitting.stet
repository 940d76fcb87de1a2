// Finds a way to store a bank's messages that fits its rooms.
import ./encoding
import ./extract { Message }
import ./game_map { Region }
import ./layout { Layout }
import ./pairing { find_joints, pair_all }
import ./pairs { Pairs }

pub fn fit(messages: [Message], pairs: Pairs, rooms: [Region]) -> Layout {
  if pairs.entries.is_empty() {
    return layout.place(
      messages.map(message => Message { ..message, paired: message.tokens }),
      rooms,
    )
  }

  hosts = layout.find_hosts(messages.map(message => encoding.encode(message.tokens)))
  layout.place(pair_all(messages, find_joints(messages, hosts), pairs), rooms)
}
