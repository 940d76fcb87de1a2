// Stores messages with pairs, so that copies and tails can still share their bytes.
import ./encoding { Letter, Token }
import ./extract { Message }
import ./game_map { entry_size }
import ./pairs { Pairs, drawn, spelled_out }
import ./rewording { Reworded }

// For each of a message's tokens, whether it may make a pair with the next.
pub type Joints = List<Bool>

pub spec fn are_joints_of(joints: [Joints], messages: [Reworded]) -> Bool {
  joints.size == messages.size
    and every at, message in messages { joints[at].size == message.tokens.size }
}

// Only how each message is stored has changed, and with these pairs that shows just what it says.
pub spec fn is_pairing(paired: [Message], messages: [Reworded], pairs: Pairs) -> Bool {
  paired.size == messages.size and every at, message in paired {
    message
        == Message { ..messages[at].original, tokens: messages[at].tokens, paired: message.paired }
      and spelled_out(message.paired, pairs.first, pairs.entries) == message.tokens
  }
}

pub spec fn are_plain(messages: [Reworded], pairs: Pairs) -> Bool {
  every message in messages { pairs.is_plain(message.tokens) }
}

// Returns how many bytes come after each token, without pairs, and then how many there are in all.
fn bytes_after(tokens: [Token]) -> (List<Int>, Int) {
  claim result.0.size == tokens.size
  claim never panics

  var after = List.filled(tokens.size, 0), total = 0
  for at, token in reverse tokens {
    after[at] = total
    total += if token is :pause(_) | :name(_) { 2 } else { 1 }
  }

  (after, total)
}

// Each message is to be the end of its host's bytes, so all that have one host are paired alike. No
// pair spans the start of any of them. Nor does one take in a code's number, which may be a letter
// to one of the others.
pub fn find_joints(messages: [Reworded], hosts: [Size]) -> List<Joints> {
  proved require hosts.size == messages.size, every host in hosts { host < messages.size }
  claim are_joints_of(result, messages)
  claim never panics

  // A cut is known by how many bytes come after it.
  var cuts = List.filled(messages.size, Set<Int>())
  for index, message in messages {
    (after, total) = bytes_after(message.tokens)
    cuts[hosts[index]].add(total)
    for at, token in message.tokens {
      if token is :pause(_) | :name(_) { cuts[hosts[index]].add(after[at]) }
    }
  }

  List.filled_by(
    messages.size,
    index => bytes_after(messages[index].tokens).0.map(after => not cuts[hosts[index]].has(after)),
  )
}

// Taking each pair as soon as it's met gives the fewest bytes.
fn pair_up(
  tokens: [Token],
  joints: Joints,
  pairs: Pairs,
  bytes: Map<(Token, Token), Letter>,
) -> List<Token> {
  proved require joints.size == tokens.size, pairs.is_plain(tokens)
  proved require every (left, right), byte in bytes {
    drawn(:letter(byte), pairs.first, pairs.entries) == [left, right]
  }

  claim spelled_out(result, pairs.first, pairs.entries) == tokens

  var paired = List<Token>(), at = 0
  while at < tokens.size {
    // What's stored so far shows just the tokens that have been passed.
    invariant 0 <= at <= tokens.size
      and spelled_out(paired, pairs.first, pairs.entries) == tokens[..at]

    if at + 1 < tokens.size
        and joints[at]
        and bytes.get((tokens[at], tokens[at + 1])) is some(byte) {
      paired.push(:letter(byte))
      at += 2
    } else {
      paired.push(tokens[at])
      at += 1
    }
  }

  paired
}

pub fn pair_all(messages: [Reworded], joints: [Joints], pairs: Pairs) -> List<Message> {
  proved require are_joints_of(joints, messages), are_plain(messages, pairs)
  claim is_pairing(result, messages, pairs)
  claim never panics

  bytes = pairs.bytes_by_halves()
  List.filled_by(messages.size, index => {
    messages[index].stored_as(pair_up(messages[index].tokens, joints[index], pairs, bytes))
  })
}

// Whether each byte is in the set. A pair's byte stands for its entry.
pub type ByteSet = [Bool; 256]

pub const no_bytes: ByteSet = [false; 256]
pub const all_bytes: ByteSet = [true; 256]

pub spec fn is_letter_in(byte: Int, paired: [Token]) -> Bool {
  any token in paired { token is :letter(stored) and stored == byte }
}

pub spec fn is_stored_in(byte: Int, messages: [Message]) -> Bool {
  any message in messages { is_letter_in(byte, message.paired) }
}

// Adds the bytes of the letters and pairs that one message stores.
pub fn add_letters(edit is_used: ByteSet, paired: [Token]) {
  claim every byte in 0..256 {
    is_used[byte] == ((old is_used)[byte] or is_letter_in(byte, paired))
  }

  claim never panics

  for token in paired {
    if token is :letter(byte) { is_used[byte] = true }
  }
}

pub fn add_stored(edit is_used: ByteSet, messages: [Message]) {
  claim every byte in 0..256 {
    is_used[byte] == ((old is_used)[byte] or is_stored_in(byte, messages))
  }

  claim never panics

  for message in messages { add_letters(edit is_used, message.paired) }
}

pub spec fn has_stored(bytes: ByteSet, messages: [Message]) -> Bool {
  every byte in 0..256 { bytes[byte] or not is_stored_in(byte, messages) }
}

pub spec fn has_all(bytes: ByteSet, others: ByteSet) -> Bool {
  every byte in 0..256 { bytes[byte] or not others[byte] }
}

// The two are fillings of one pair table, and these bytes have the same entries in both.
pub spec fn agree_on(one: Pairs, other: Pairs, bytes: ByteSet) -> Bool {
  one.first == other.first
    and one.entries.size == other.entries.size
    and every at, byte in one.entries {
      other.entries[at] == byte or bytes.get(one.first + at / 2) != true
    }
}

pub spec fn show_alike(messages: [Message], one: Pairs, other: Pairs) -> Bool {
  every message in messages {
    spelled_out(message.paired, one.first, one.entries)
      == spelled_out(message.paired, other.first, other.entries)
  }
}

pub proof fn only_used_entries_matter(
  messages: [Message],
  one: Pairs,
  other: Pairs,
  bytes: ByteSet,
) {
  require has_stored(bytes, messages), agree_on(one, other, bytes)
  claim show_alike(messages, one, other)

  prove every message in messages {
    spelled_out(message.paired, one.first, one.entries)
      == spelled_out(message.paired, one.first, other.entries)
  } by {
    prove every token in message.paired {
      drawn(token, one.first, one.entries) == drawn(token, one.first, other.entries)
    }
  }
}

// Returns the pairs with these bytes' entries taken from the other.
pub fn with_entries_of(pairs: Pairs, other: Pairs, bytes: ByteSet) -> Pairs {
  proved require other.first == pairs.first, other.entries.size == pairs.entries.size
  claim result.first == pairs.first and result.entries.size == pairs.entries.size
  claim every at, byte in result.entries {
    byte
      == if bytes.get(pairs.first + at / 2) == true { other.entries[at] } else { pairs.entries[at] }
  }

  claim never panics

  entries = List.filled_by(pairs.entries.size, at => {
    if bytes.get(Int(pairs.first) + at / entry_size) == true {
      other.entries[at]
    } else {
      pairs.entries[at]
    }
  })

  Pairs { first: pairs.first, entries }
}
