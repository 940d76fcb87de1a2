// How the game stores a message: letters and control codes, and then an end code.

const end_code: u8 = 0x00
const line_code: u8 = 0x01
const box_code: u8 = 0x02
const pause_code: u8 = 0x03
const name_code: u8 = 0x04
pub const space_code: u8 = 0x20

// The byte of a letter, a digit or a punctuation mark. The font says which one it draws.
pub type Letter = u8 where it > space_code

// The bytes below these are the space and the control codes.
pub const first_letter = 0x21
pub const last_letter = 0xFF

pub type Token =
  | letter(Letter)
  | space
  | line       // starts the next line
  | box        // waits for a button, and then clears the box
  | pause(u8)  // waits for this many frames
  | name(u8)   // draws the name of this player

// Why some bytes aren't a message.
pub type Damage = no_end | unknown_code(u8)

spec fn token_bytes(token: Token) -> List<u8> {
  match token {
    :letter(byte) => [byte]
    :space => [space_code]
    :line => [line_code]
    :box => [box_code]
    :pause(frames) => [pause_code, frames]
    :name(player) => [name_code, player]
  }
}

// A complete message, as the game stores it.
pub spec fn stored(tokens: [Token]) -> List<u8> { tokens.flat_map(token_bytes) + [end_code] }

// The same bytes can't be read as two different messages.
pub proof fn reads_one_way(bytes: [u8], one: [Token], other: [Token]) {
  require bytes.starts_with(stored(one)), bytes.starts_with(stored(other))
  claim one == other

  if one.size > 0 { prove stored(one) == token_bytes(one[0]) + stored(one[1..]) }
  if other.size > 0 {
    prove stored(other) == token_bytes(other[0]) + stored(other[1..])
  }

  if one.size > 0 and other.size > 0 {
    prove one[0] == other[0]
    reads_one_way(bytes[token_bytes(one[0]).size..], one[1..], other[1..])
  }
}

pub fn encode(tokens: [Token]) -> List<u8> {
  claim result == stored(tokens)

  var bytes = List<u8>()
  for token in tokens {
    match token {
      :letter(byte) => bytes.push(byte)
      :space => bytes.push(space_code)
      :line => bytes.push(line_code)
      :box => bytes.push(box_code)
      :pause(frames) => bytes.extend([pause_code, frames])
      :name(player) => bytes.extend([name_code, player])
    }
  }

  bytes.push(end_code)
  bytes
}

// Returns the first token and its size in bytes, or none at the end code.
fn first_token(bytes: [u8]) -> (Token, Size)? {
  claim every token: Token {
    if bytes.starts_with(token_bytes(token)) {
      succeeds
        and result is some((found, size))
        and found == token
        and size == token_bytes(token).size
    }
  }

  claim if bytes.starts_with([end_code]) { succeeds and result is none }
  claim if succeeds {
    if result is some((token, size)) {
      size <= bytes.size and bytes[..size] == token_bytes(token)
    } else {
      bytes.starts_with([end_code])
    }
  }

  match bytes {
    [encoding.end_code, ..] => none
    [encoding.space_code, ..] => (:space, 1)
    [encoding.line_code, ..] => (:line, 1)
    [encoding.box_code, ..] => (:box, 1)
    [encoding.pause_code, frames, ..] => (:pause(frames), 2)
    [encoding.name_code, player, ..] => (:name(player), 2)
    [] | [encoding.pause_code] | [encoding.name_code] => fail Damage.no_end
    [byte, ..] => (:letter(Letter.of(byte) else fail Damage.unknown_code(byte)), 1)
  }
}

// Reads the message at the start of `bytes`, as the game would. A code's argument may be zero, so
// the end can't be found by searching for the end code.
pub fn decode(bytes: [u8]) -> List<Token> {
  // Nothing in the message is skipped or made up.
  claim if succeeds { bytes.starts_with(stored(result)) }

  // A stored message reads back whole, whatever follows it.
  claim every message: List<Token> {
    if bytes.starts_with(stored(message)) { succeeds and result == message }
  }

  var tokens = List<Token>(), rest = bytes
  loop {
    invariant bytes == tokens.flat_map(token_bytes) + rest
    invariant every message: List<Token> {
      if bytes.starts_with(stored(message)) {
        tokens.is_prefix_of(message) and rest.starts_with(stored(message[tokens.size..]))
      }
    }

    prove every message: List<Token> {
      if tokens.size < message.size {
        stored(message[tokens.size..])
          == token_bytes(message[tokens.size]) + stored(message[tokens.size + 1..])
      }
    }

    (token, size) = first_token(rest) else return tokens
    tokens.push(token)
    rest = rest[size..]
  }
}
