// Stores messages with a table's pairs, so that copies and tails can still share their bytes.
import ./encoding { Letter, Token }
import ./extract { Message }
import ./game_map { entry_size }
import ./pairs { Pairs, drawn, spelled_out }

// For each of a message's tokens, whether it may make a pair with the next.
pub type Joints = List<Bool>

// Returns how many bytes come after each token, without pairs, and then how many there are in all.
fn bytes_after(tokens: [Token]) -> (List<Int>, Int) {
  claim result.0.size == tokens.size

  var after = List.filled(tokens.size, 0), total = 0
  for at, token in reverse tokens {
    after[at] = total
    total += if token is :pause(_) | :name(_) { 2 } else { 1 }
  }

  (after, total)
}

// Each message is to be the end of its host's bytes, so all that have one host are paired alike. No
// pair spans the start of any of them. Nor does one take in a code's number, which may be a letter
// to one of the others.
pub fn find_joints(messages: [Message], hosts: [Size]) -> List<Joints> {
  proved require hosts.size == messages.size, every host in hosts { host < messages.size }
  claim result.size == messages.size

  // A cut is known by how many bytes come after it.
  var cuts = List.filled(messages.size, Set<Int>())
  for index, message in messages {
    (after, total) = bytes_after(message.tokens)
    cuts[hosts[index]].add(total)
    for at, token in message.tokens {
      if token is :pause(_) | :name(_) { cuts[hosts[index]].add(after[at]) }
    }
  }

  List.filled_by(
    messages.size,
    index => bytes_after(messages[index].tokens).0.map(after => not cuts[hosts[index]].has(after)),
  )
}

// Taking each pair as soon as it's met gives the fewest bytes.
fn pair_up(tokens: [Token], joints: Joints, bytes: Map<(Token, Token), Letter>) -> List<Token> {
  var paired = List<Token>(), at = 0
  while at < tokens.size {
    if at + 1 < tokens.size
        and joints[at]
        and bytes.get((tokens[at], tokens[at + 1])) is some(byte) {
      paired.push(:letter(byte))
      at += 2
    } else {
      paired.push(tokens[at])
      at += 1
    }
  }

  paired
}

pub fn pair_all(messages: [Message], joints: [Joints], pairs: Pairs) -> List<Message> {
  bytes = pairs.bytes_by_halves()
  List.filled_by(messages.size, index => Message {
    ..messages[index],
    paired: pair_up(messages[index].tokens, joints[index], bytes),
  })
}

// Returns the fresh entries that the messages use, and the old ones in place of the others.
pub fn keep_unused(old_pairs: Pairs, fresh: Pairs, messages: [Message]) -> Pairs {
  proved require fresh.first == old_pairs.first, fresh.entries.size == old_pairs.entries.size
  claim result.first == fresh.first and result.entries.size == fresh.entries.size

  var is_used = [false; 256]
  for message in messages {
    for token in message.paired {
      if token is :letter(byte) { is_used[byte] = true }
    }
  }

  entries = List.filled_by(fresh.entries.size, at => {
    if is_used.get(Int(fresh.first) + at / entry_size) == true {
      fresh.entries[at]
    } else {
      old_pairs.entries[at]
    }
  })

  Pairs { first: fresh.first, entries }
}
