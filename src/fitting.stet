// Finds a way to store a bank's messages that fits its rooms.
import ./choosing
import ./encoding
import ./extract { Message }
import ./game_map { Region, entry_size }
import ./layout { Layout, Shortage }
import ./pairing { Joints, find_joints, pair_all }
import ./pairs { Pairs }

// All that's to be written for one bank.
pub data Fit { layout: Layout, pairs: Pairs }

// The bytes that take up room, with a zero wherever no pair may go.
fn pairable_text(messages: [Message], hosts: [Size], joints: [Joints]) -> List<u8> {
  var text = List<u8>()
  for index, message in messages {
    if hosts[index] != index { continue }
    for at, token in message.tokens {
      text.push(match token {
        :letter(byte) => byte
        :space => encoding.space_code
        :line | :box | :pause(_) | :name(_) => 0
      })

      if not joints[index][at] { text.push(0) }
    }

    text.push(0)
  }

  text
}

// Returns a table like the old one. The entries that are left over hold zeros, so none is used.
fn fresh_pairs(text: [u8], old_pairs: Pairs) -> Pairs {
  claim result.first == old_pairs.first and result.entries.size == old_pairs.entries.size

  chosen = choosing.choose(text, old_pairs.entries.size / entry_size)
  entries = List.filled_by(old_pairs.entries.size, at => {
    if chosen.get(at / entry_size) is some(pair) { pair[at % entry_size] } else { u8(0) }
  })

  Pairs { first: old_pairs.first, entries }
}

// Keeps the shortage that needs the fewest bytes. It's certain only if they all are.
fn keep_closest(edit closest: Shortage, take other: Shortage) {
  is_certain = closest.is_certain and other.is_certain
  if other.needed < closest.needed { closest = other }
  closest.is_certain = is_certain
}

pub fn fit(messages: [Message], old_pairs: Pairs, rooms: [Region]) -> Fit {
  if old_pairs.entries.is_empty() {
    plain = messages.map(message => Message { ..message, paired: message.tokens })
    return Fit { layout: layout.place(plain, rooms), pairs: old_pairs }
  }

  hosts = layout.find_hosts(messages.map(message => encoding.encode(message.tokens)))
  joints = find_joints(messages, hosts)

  // No message is longer with these than with no pairs, so that needn't be tried.
  fresh = fresh_pairs(pairable_text(messages, hosts, joints), old_pairs)
  var shortage = {
    placed = layout.place(pair_all(messages, joints, fresh), rooms)
    return Fit { pairs: pairing.keep_unused(old_pairs, fresh, placed.messages), layout: placed }
  } catch e {
    e
  }

  placed = layout.place(pair_all(messages, joints, old_pairs), rooms) catch e {
    keep_closest(edit shortage, e)
    fail shortage
  }

  Fit { layout: placed, pairs: old_pairs }
}
