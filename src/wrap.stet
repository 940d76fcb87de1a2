// Breaks a translation into lines and boxes by the widths of its letters.
part proofs/wrap

import ./encoding { Token }
import ./font { Font }
import ./game_map { TextBox }

// A word that's wider than a whole line.
pub data TooWide { word: List<Token>, width: Int }

// How far along its line the game is after it has drawn these tokens.
spec fn pixels_used(tokens: [Token], font: Font) -> Int {
  last = tokens.last() else return 0
  if last is :line | :box {
    0
  } else {
    pixels_used(tokens[..tokens.size - 1], font) + font.width(last)
  }
}

// Which line of its box the game is on after it has drawn these tokens, from 1.
spec fn lines_used(tokens: [Token]) -> Int {
  last = tokens.last() else return 1
  match last {
    :box => 1
    :line => lines_used(tokens[..tokens.size - 1]) + 1
    else => lines_used(tokens[..tokens.size - 1])
  }
}

// At no point does the game draw past the right or the bottom of the box.
spec fn stays_in_box(tokens: [Token], font: Font, box: TextBox) -> Bool {
  tokens.is_empty()
    or (pixels_used(tokens, font) <= box.width
      and lines_used(tokens) <= box.lines
      and stays_in_box(tokens[..tokens.size - 1], font, box))
}

// The letters, pauses and names.
spec fn content(tokens: [Token]) -> List<Token> {
  tokens.filter(token => token is :letter(_) | :pause(_) | :name(_))
}

// The words that a player reads. A pause draws nothing, so it neither makes a word nor ends one.
spec fn words(tokens: [Token]) -> List<List<Token>> { runs(tokens).filter(run => run.size > 0) }

spec fn runs(tokens: [Token]) -> List<List<Token>> {
  without_pauses(tokens).split_where(token => token is :space | :line | :box)
}

spec fn without_pauses(tokens: [Token]) -> List<Token> {
  tokens.filter(token => token is not :pause(_))
}

spec fn word_width(word: [Token], font: Font) -> Int { word.sum(token => font.width(token)) }

pub spec fn words_fit(tokens: [Token], font: Font, box: TextBox) -> Bool {
  every word in words(tokens) { word_width(word, font) <= box.width }
}

// It's a whole word of the text, it has the width that's given, and the box is narrower.
pub spec fn is_too_wide(wide: TooWide, tokens: [Token], font: Font, box: TextBox) -> Bool {
  word = without_pauses(wide.word)
  words(tokens).has(word) and wide.width == word_width(word, font) and wide.width > box.width
}

type Position = line_start | in_word | after_word

spec fn position_after(tokens: [Token]) -> Position {
  last = tokens.last() else return :line_start
  earlier = position_after(tokens[..tokens.size - 1])
  match last {
    :letter(_) | :name(_) => :in_word
    :line | :box => :line_start
    :space if earlier is :in_word => :after_word
    :space | :pause(_) => earlier
  }
}

// The tokens with one space before each word that follows another on its line, and no other spaces.
spec fn single_spaced(tokens: [Token]) -> List<Token> {
  last = tokens.last() else return []
  earlier = tokens[..tokens.size - 1]
  match last {
    :space => single_spaced(earlier)
    :letter(_) | :name(_) if position_after(earlier) is :after_word =>
      single_spaced(earlier) + [:space, last]
    else => single_spaced(earlier) + [last]
  }
}

// Each token is still in its place, except that a space may have become a line break. A line break
// starts a new box if, and only if, it's on a box's last line.
spec fn only_adds_breaks(written: [Token], wrapped: [Token], box: TextBox) -> Bool {
  wrapped.size == written.size and every at, token in written {
    wrapped[at] == kept_in_box(token, wrapped[..at], box)
      or (token is :space and wrapped[at] == kept_in_box(:line, wrapped[..at], box))
  }
}

// A line break on a box's last line becomes a new box.
spec fn kept_in_box(token: Token, earlier: [Token], box: TextBox) -> Token {
  if token is :line and lines_used(earlier) == box.lines { :box } else { token }
}

// All that `wrap` claims of its result.
pub spec fn is_wrapping(written: [Token], wrapped: [Token], font: Font, box: TextBox) -> Bool {
  stays_in_box(wrapped, font, box)
    and content(wrapped) == content(written)
    and words(wrapped) == words(written)
    and only_adds_breaks(single_spaced(written), wrapped, box)
}

// The boxes so far.
type Page { tokens: List<Token> = [], pixels: Int = 0, line: Int = 1 }

spec fn Page.is_sound(self, font: Font, box: TextBox) -> Bool {
  @pixels == pixels_used(@tokens, font)
    and @line == lines_used(@tokens)
    and @pixels <= box.width
    and @line <= box.lines
    and stays_in_box(@tokens, font, box)
}

fn Page.add(edit self, token: Token, font: Font, box: TextBox) {
  proved require @is_sound(font, box) and @pixels + font.width(token) <= box.width
  claim @is_sound(font, box)
  claim words(@tokens) == with_token(words(old @tokens), position_after(old @tokens), token)
  claim content(@tokens) == content(old @tokens) + content([token])
  claim @tokens == old @tokens + [kept_in_box(token, old @tokens, box)]

  proof words_after(@tokens, kept_in_box(token, @tokens, box))
  if token is :box or (token is :line and @line == box.lines) {
    @tokens.push(:box)
    (@pixels, @line) = (0, 1)
  } else if token is :line {
    @tokens.push(:line)
    (@pixels, @line) = (0, @line + 1)
  } else {
    @tokens.push(token)
    @pixels += font.width(token)
  }
}

fn first_word(tokens: [Token]) -> [Token] {
  tokens[..tokens.find_where(token => token is :space | :line | :box) else tokens.size]
}

fn width_of(word: [Token], font: Font) -> Int { word.sum(token => Int(font.width(token))) }

fn skip_pauses(tokens: [Token]) -> [Token] {
  claim without_pauses(result) == without_pauses(tokens)

  start = tokens.find_where(token => token is not :pause(_)) else tokens.size
  tokens[start..]
}

// Each word that's wider than the box, in order.
pub fn wide_words(tokens: [Token], font: Font, box: TextBox) -> List<TooWide> {
  claim result.is_empty() == words_fit(tokens, font, box)
  claim every wide in result { is_too_wide(wide, tokens, font, box) }

  var found = List<TooWide>()
  proof runs_of_parts(tokens)
  for at, part in tokens.split_where(token => token is :space | :line | :box) {
    invariant found.is_empty()
      == every i in 0..at { word_width(runs(tokens)[i], font) <= box.width }
    invariant every wide in found { is_too_wide(wide, tokens, font, box) }

    word = skip_pauses(part)
    width = width_of(word, font)
    proof pauses_have_no_width(word, font)
    prove without_pauses(word) == runs(tokens)[at]
    if width > box.width { found.push(TooWide { word, width }) }
  }

  found
}

// Puts as many words on each line as fit. A run of spaces becomes one space or one break, which is
// put off until there's something to draw, so that a lone pause never starts a line or a box.
pub fn wrap(tokens: [Token], font: Font, box: TextBox) -> List<Token> {
  proved require words_fit(tokens, font, box)

  // The text never spills out of its box.
  claim stays_in_box(result, font, box)

  // No letter, pause or name is lost, added or moved.
  claim content(result) == content(tokens)

  // No two words are joined, and none is split.
  claim words(result) == words(tokens)

  // Each forced break stays where it was written, and a new one only takes the place of a space.
  claim only_adds_breaks(single_spaced(tokens), result, box)

  var page = Page {}, is_line_blank = true, is_gap_owed = false
  for at, token in tokens {
    invariant page.is_sound(font, box)
    invariant content(page.tokens) == content(tokens[..at])
    invariant is_line_blank == (position_after(tokens[..at]) is :line_start)
    invariant is_gap_owed == (position_after(tokens[..at]) is :after_word)
    invariant (position_after(page.tokens) is :in_word) == not is_line_blank
    invariant only_adds_breaks(single_spaced(tokens[..at]), page.tokens, box)
    invariant words(page.tokens) == words(tokens[..at])
    invariant if is_line_blank { page.pixels == 0 }
    invariant is_line_blank
      or is_gap_owed
      or page.pixels == last_run_width(tokens[..at], font)
      or page.pixels + width_ahead(tokens[at..], font) <= box.width

    proof last_run_width_after(tokens[..at], token, font)
    prove tokens[at..][1..] == tokens[at + 1..]
    prove tokens[..at + 1] == tokens[..at] + [token]
    proof words_after(tokens[..at], token)
    match token {
      :space => is_gap_owed = not is_line_blank
      :pause(_) => page.add(token, font, box)
      :line | :box => {
        page.add(token, font, box)
        (is_line_blank, is_gap_owed) = (true, false)
      }
      :letter(_) | :name(_) => {
        if is_gap_owed {
          proof width_up_to_gap(tokens[at..], first_word(tokens[at..]).size, font)
          needed = font.space_width + width_of(first_word(tokens[at..]), font)
          page.add(if page.pixels + needed <= box.width { :space } else { :line }, font, box)
        }

        prove if page.pixels + font.width(token) > box.width {
          not words_fit(tokens, font, box)
        } by {
          stays_too_wide(tokens, at + 1, font, box)
        }

        page.add(token, font, box)
        (is_line_blank, is_gap_owed) = (false, false)
      }
    }
  }

  page.tokens
}
