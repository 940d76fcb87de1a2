fn chosen_for(text: Str, count: Size) -> Text {
  choose(text, [], count).map(pair => pair[..].utf8_lossy()).join(",")
}

test chosen_for {
  "", 2                   => ""
  "a\0b\0", 2             => ""
  "ab\0ab\0b \0", 1       => "ab"
  "ab\0ab\0b \0", 9       => "ab,b "
  "abc\0abc\0de\0", 2     => "ab,de"
  "aaa\0aaa\0bc\0bcbc", 1 => "bc"
}

test "a given pair isn't chosen again, nor one that only takes its places" {
  expect choose("abc\0abc\0de\0", [['a', 'b']], 9) == [['d', 'e']]
  expect choose("abc\0abc\0de\0", [['d', 'e'], ['x', 'y'], ['d', 'e']], 9) == [['a', 'b']]
}

// The fewest bytes that the text can be stored in, by trying both ways at each byte.
fn smallest_size(text: [u8], pairs: [[u8; 2]]) -> Int {
  var sizes = List.filled(text.size + 1, 0)
  for end in 1..=text.size {
    sizes[end] = sizes[end - 1] + 1
    if end >= 2 and pairs.has([text[end - 2], text[end - 1]]) {
      sizes[end] = min(sizes[end], sizes[end - 2] + 1)
    }
  }

  sizes[text.size]
}

table Symbol | byte: u8 {
  a          | 'a'
  b          | 'b'
  space      | ' '
  code       | 0x1F
}

fn expect_best_choices(symbols: [Symbol], given: [[u8; 2]]) {
  (text, every_pair) = (
    symbols.map(symbol => symbol.byte),
    "aaabbba  ab  bba  ".bytes.chunks(2).map(two => [two[0], two[1]]),
  )
  chosen = choose(text, given, 99)
  expect chosen.all(pair => every_pair.has(pair))
  for count in 0..=chosen.size {
    best = every_pair.map(pair => smallest_size(text, given + chosen[..count] + [pair])).min()
    expect best == smallest_size(text, given + chosen.first_items(count + 1))
  }
}

test "each pair saves the most that any could, until none saves anything" (symbols: List<Symbol>) {
  expect_best_choices(symbols, [])
}

test "beside given pairs, each new pair saves the most that any could" (
  symbols: List<Symbol>,
  drawn: [(Symbol, Symbol); 3],
) {
  given = drawn.map(((left, right)) => [left.byte, right.byte])
  expect_best_choices(symbols, given.filter(pair => not pair.has(Symbol.code.byte)))
}
