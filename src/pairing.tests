import ./encoding
import ./fixtures { Piece, messages_of, tokens_of, unchanged, unplaced }
import ./layout

// Pairs have the bytes of the digits.
fn paired(originals: [Message], entries: Str) -> List<Message> {
  messages = unchanged(originals)
  hosts = layout.find_hosts(messages.map(message => encoding.encode(message.tokens)))
  pair_all(messages, find_joints(messages, hosts), Pairs { first: '0', entries: entries.bytes })
}

fn stored_as(texts: [Str], entries: Str) -> List<Text> {
  paired(messages_of(texts), entries)
    .map(message => encoding.encode(message.paired).utf8_lossy().trim_suffix("\0"))
}

test "letters and spaces are paired, but never across a code" {
  expect stored_as([`ama ma{line}m`], "ama ") == ["01ma\u{1}m"]
}

test "an entry that holds a code is never used" {
  expect stored_as([`a{line}{pause 97}m`], "a\u{1}\u{3}aam") == ["a\u{1}\u{3}am"]
}

test "no pair spans the start of a tail" {
  expect stored_as(["amamam"], "am") == ["000"]
  expect stored_as(["amamam", "mam", "amamam"], "am") == ["0am0", "m0", "0am0"]
}

test "a byte that's a code's number to any message that shares it isn't paired" {
  expect stored_as([`{pause 97}mam`, "amam"], "am") == ["\u{3}am0", "am0"]
  expect stored_as([`{pause 3}amam`, `{pause 97}mam`], "am") == ["\u{3}\u{3}am0", "\u{3}am0"]
  expect stored_as([`{pause 3}amam`], "am") == ["\u{3}\u{3}00"]
}

test "pairing keeps what's said, and every tail" (pieces: List<Piece>) {
  // These pauses put a code and a letter where a tail may take them for something else.
  tokens = tokens_of(pieces).map(token => match token {
    :pause(0) => Token.pause(3)
    :pause(_) => Token.pause('a')
    else => token
  })

  bytes = encoding.encode(tokens)
  var texts = List<List<Token>>()
  for start in 0..bytes.size by 3 {
    texts.push(encoding.decode(bytes[start..]) catch _ { continue })
  }

  texts.retain(text => bytes.ends_with(encoding.encode(text)))

  pairs = Pairs { first: '0', entries: "aaamaia  amamiiaiimm".bytes }
  messages = paired(unplaced(texts), pairs.entries.utf8_lossy())
  for message in messages {
    expect pairs.spell_out(message.paired) == message.tokens
    expect encoding.encode(messages[0].paired).ends_with(encoding.encode(message.paired))
  }
}
