test "each token has the game's bytes" {
  expect encode([:letter('A'), :space, :name(1), :line, :pause(30), :box])
    == [0x41, 0x20, 4, 1, 1, 3, 30, 2, 0]
}

test "a message reads back, whatever follows it" (tokens: List<Token>, rest: List<u8>) {
  expect decode(encode(tokens) + rest) == tokens
}

test "a zero argument doesn't end a message" {
  expect decode([4, 0, 3, 0, 'a', 0]) == [:name(0), :pause(0), :letter('a')]
}

test "a message that's cut short is refused" (tokens: List<Token>) {
  bytes = encode(tokens)
  for size in 0..bytes.size { expect decode(bytes[..size]) fails :no_end }
}

test "an unknown control code is refused" {
  code = u8(each(5..0x20))
  expect decode([code, 0]) fails :unknown_code(_)
}
