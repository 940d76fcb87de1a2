// How the words change as a message grows by one token.
part of wrap

spec fn with_token(earlier: [List<Token>], position: Position, token: Token) -> List<List<Token>> {
  if token is not :letter(_) | :name(_) { return earlier }
  if position is :in_word and earlier.last() is some(word) {
    earlier[..earlier.size - 1] + [word + [token]]
  } else {
    earlier + [[token]]
  }
}

proof fn split_after(tokens: [Token], token: Token, is_gap: fn(Token) -> Bool) {
  decreases tokens.size

  spec parts = tokens.split_where(is_gap)
  claim (tokens + [token]).split_where(is_gap)
    == if is_gap(token) {
      parts + [[]]
    } else {
      parts[..parts.size - 1] + [parts[parts.size - 1] + [token]]
    }

  if tokens.find_where(is_gap) is some(end) {
    prove (tokens + [token])[..end] == tokens[..end]
    split_after(tokens[end + 1..], token, is_gap)
  } else if is_gap(token) {
    prove (tokens + [token]).find_where(is_gap) == tokens.size
  }
}

proof fn runs_after(tokens: [Token], token: Token) {
  spec earlier = runs(tokens)
  claim earlier.size > 0
  claim runs(tokens + [token]) == match token {
    :pause(_) => earlier
    :space | :line | :box => earlier + [[]]
    :letter(_) | :name(_) => earlier[..earlier.size - 1] + [earlier[earlier.size - 1] + [token]]
  }

  split_after(
    tokens.filter(each => each is not :pause(_)),
    token,
    each => each is :space | :line | :box,
  )
}

// Pauses may be left out before the split or after it.
proof fn runs_of_parts(tokens: [Token]) {
  spec parts = tokens.split_where(token => token is :space | :line | :box)
  claim runs(tokens).size == parts.size
  claim every at, part in parts { runs(tokens)[at] == without_pauses(part) }

  if tokens.last() is some(last) {
    earlier = tokens[..tokens.size - 1]
    runs_of_parts(earlier)
    runs_after(earlier, last)
    split_after(earlier, last, token => token is :space | :line | :box)
  }
}

proof fn pauses_have_no_width(word: [Token], font: Font) {
  claim word_width(without_pauses(word), font) == word_width(word, font)

  if word.size > 0 { pauses_have_no_width(word[..word.size - 1], font) }
}

proof fn last_run(tokens: [Token]) {
  claim runs(tokens).last() is some(run) and (run.size > 0) == (position_after(tokens) is :in_word)

  if tokens.last() is some(last) {
    earlier = tokens[..tokens.size - 1]
    last_run(earlier)
    runs_after(earlier, last)
  }
}

proof fn words_after(tokens: [Token], token: Token) {
  claim words(tokens + [token]) == with_token(words(tokens), position_after(tokens), token)

  runs_after(tokens, token)
  last_run(tokens)
  earlier = runs(tokens)
  prove earlier == earlier[..earlier.size - 1] + [earlier[earlier.size - 1]]
}

spec fn last_run_width(tokens: [Token], font: Font) -> Int {
  word_width(runs(tokens).last() else [], font)
}

proof fn last_run_width_after(tokens: [Token], token: Token, font: Font) {
  claim if position_after(tokens) is not :in_word { last_run_width(tokens, font) == 0 }
  claim if token is not :space | :line | :box {
    last_run_width(tokens + [token], font) == last_run_width(tokens, font) + font.width(token)
  }

  runs_after(tokens, token)
  last_run(tokens)
}

// The width of what's left of a word.
spec fn width_ahead(tokens: [Token], font: Font) -> Int {
  claim result >= 0

  first = tokens.first() else return 0
  if first is :space | :line | :box {
    0
  } else {
    font.width(first) + width_ahead(tokens[1..], font)
  }
}

proof fn width_up_to_gap(tokens: [Token], end: Int, font: Font) {
  require 0 <= end <= tokens.size
  require every at in 0..end { tokens[at] is not :space | :line | :box }
  require end == tokens.size or tokens[end] is :space | :line | :box
  claim width_ahead(tokens, font) == word_width(tokens[..end], font)

  if end > 0 { width_up_to_gap(tokens[1..], end - 1, font) }
}

// A word that's too wide partway through a message is still too wide at its end.
proof fn stays_too_wide(tokens: [Token], end: Int, font: Font, box: TextBox) {
  require 0 <= end <= tokens.size, last_run_width(tokens[..end], font) > box.width
  claim not words_fit(tokens, font, box)

  if end < tokens.size {
    earlier = tokens[..tokens.size - 1]
    stays_too_wide(earlier, end, font, box)
    words_after(earlier, tokens[tokens.size - 1])
    prove every at, word in words(earlier) {
      at < words(tokens).size and word_width(words(tokens)[at], font) >= word_width(word, font)
    }
  }
}
