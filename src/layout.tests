import ./fixtures { messages_of }

// Places the texts in a room of 6 bytes at 10, and one of 4 bytes at 20.
fn starts(texts: [Str]) -> List<Size> {
  rooms = [Region { start: 10, end: 16 }, Region { start: 20, end: 24 }]
  place(messages_of(texts, start: 10), rooms).messages.map(message => message.start)
}

test "messages follow one another, and overflow into another room" {
  expect starts(["aa", "mm", "iii"]) == [10, 13, 20]
}

test "copies and tails take no room of their own" {
  expect starts(["mi", "aaami", "aaami", "", "ami"]) == [13, 10, 10, 15, 12]
}

test "a message that only begins another has its own bytes" {
  expect starts(["aaami", "aaa"]) == [10, 20]
}

test "a tail may start at another message's argument" {
  // The pause's argument is the byte of the letter a, and the name's is the byte of a line break.
  expect starts([`{pause 97}m`, "am"]) == [10, 11]
  expect starts([`{name 1}`, `{line}`]) == [10, 11]
}

test "a shortage names what's left out" {
  expect starts(["aaaaa", "mmm", "i"]) fails Shortage {
    needed: 12,
    available: 10,
    left_out: [LeftOut { id: "inn.2", size: 2, shared_with: [] }],
    is_certain: true,
  }
}
