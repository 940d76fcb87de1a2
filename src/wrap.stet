// Breaks a translation into lines and boxes by the widths of its letters.
import ./encoding { Token }
import ./font { Font }
import ./game_map { TextBox }

// A word that's wider than a whole line.
pub data TooWide { word: List<Token>, width: Int }

// How far along its line the game is after it has drawn these tokens.
spec fn pixels_used(tokens: [Token], font: Font) -> Int {
  last = tokens.last() else return 0
  if last is :line | :box {
    0
  } else {
    pixels_used(tokens[..tokens.size - 1], font) + font.width(last)
  }
}

// Which line of its box the game is on after it has drawn these tokens, from 1.
spec fn lines_used(tokens: [Token]) -> Int {
  last = tokens.last() else return 1
  match last {
    :box => 1
    :line => lines_used(tokens[..tokens.size - 1]) + 1
    else => lines_used(tokens[..tokens.size - 1])
  }
}

// At no point does the game draw past the right or the bottom of the box.
pub spec fn stays_in_box(tokens: [Token], font: Font, box: TextBox) -> Bool {
  tokens.is_empty()
    or (pixels_used(tokens, font) <= box.width
      and lines_used(tokens) <= box.lines
      and stays_in_box(tokens[..tokens.size - 1], font, box))
}

// The letters, pauses and names.
pub spec fn content(tokens: [Token]) -> List<Token> {
  tokens.filter(token => token is :letter(_) | :pause(_) | :name(_))
}

// The boxes so far.
type Page { tokens: List<Token> = [], pixels: Int = 0, line: Int = 1 }

spec fn Page.is_sound(self, font: Font, box: TextBox) -> Bool {
  @pixels == pixels_used(@tokens, font)
    and @line == lines_used(@tokens)
    and @pixels <= box.width
    and @line <= box.lines
    and stays_in_box(@tokens, font, box)
}

fn Page.add(edit self, token: Token, font: Font, box: TextBox) {
  proved require @is_sound(font, box) and @pixels + font.width(token) <= box.width
  claim @is_sound(font, box)
  claim content(@tokens) == content(old @tokens) + content([token])

  if token is :box or (token is :line and @line == box.lines) {
    @tokens.push(:box)
    (@pixels, @line) = (0, 1)
  } else if token is :line {
    @tokens.push(:line)
    (@pixels, @line) = (0, @line + 1)
  } else {
    @tokens.push(token)
    @pixels += font.width(token)
  }
}

fn first_word(tokens: [Token]) -> [Token] {
  tokens[..tokens.find_where(token => token is :space | :line | :box) else tokens.size]
}

fn width_of(word: [Token], font: Font) -> Int { word.sum(token => Int(font.width(token))) }

// Puts as many words on each line as fit. A run of spaces becomes one space or one break, which is
// put off until there's something to draw, so that a lone pause never starts a line or a box.
pub fn wrap(tokens: [Token], font: Font, box: TextBox) -> List<Token> {
  // The text never spills out of its box.
  claim if succeeds { stays_in_box(result, font, box) }

  // No letter, pause or name is lost, added or moved.
  claim if succeeds { content(result) == content(tokens) }

  var page = Page {}, is_line_blank = true, is_gap_owed = false, word_start = 0
  for at, token in tokens {
    match token {
      :space => is_gap_owed = not is_line_blank
      :pause(_) => page.add(token, font, box)
      :line | :box => {
        page.add(token, font, box)
        (is_line_blank, is_gap_owed) = (true, false)
      }
      :letter(_) | :name(_) => {
        if is_line_blank or is_gap_owed { word_start = at }
        if is_gap_owed {
          needed = font.space_width + width_of(first_word(tokens[at..]), font)
          page.add(if page.pixels + needed <= box.width { :space } else { :line }, font, box)
        }

        if page.pixels + font.width(token) > box.width {
          word = first_word(tokens[word_start..])
          fail TooWide { word, width: width_of(word, font) }
        }

        page.add(token, font, box)
        (is_line_blank, is_gap_owed) = (false, false)
      }
    }
  }

  page.tokens
}
