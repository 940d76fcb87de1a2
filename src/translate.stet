// Turns one translation into a message for the game, or refuses it.
import ./encoding { Token }
import ./font { Font }
import ./game_map { TextBox }
import ./notation { Item }
import ./wrap { TooWide, is_too_wide, is_wrapping, words_fit }

pub type Fault = unreadable(notation.Mistake) | lost_codes(List<Token>) | too_wide(TooWide)

pub data Refusal { faults: List<Fault> }

// Each of the original's pauses and names is there at least as often, in any order.
pub spec fn keeps_codes(original: [Token], translated: [Token]) -> Bool {
  every token in original {
    if token is :pause(_) | :name(_) { translated.count_of(token) >= original.count_of(token) }
  }
}

spec fn is_lost(code: Token, original: [Token], translated: [Token]) -> Bool {
  code is :pause(_) | :name(_) and translated.count_of(code) < original.count_of(code)
}

spec fn is_real(fault: Fault, original: [Token], items: [Item], font: Font, box: TextBox) -> Bool {
  match fault {
    :unreadable(mistake) => items.has(:mistake(mistake))
    :lost_codes(codes) => not codes.is_empty()
      and every code in codes { is_lost(code, original, notation.tokens_in(items)) }
    :too_wide(wide) => is_too_wide(wide, readable_words(items), font, box)
  }
}

fn is_required(token: Token) -> Bool {
  match token {
    :pause(_) | :name(_) => true
    :letter(_) | :space | :line | :box => false
  }
}

fn times_in(tokens: [Token], code: Token) -> Int {
  claim result == tokens.count_of(code)

  tokens.count(token => token == code)
}

// Names each lost code once.
fn lost_codes(original: [Token], translated: [Token]) -> List<Token> {
  claim result.is_empty() == keeps_codes(original, translated)
  claim every code in result { is_lost(code, original, translated) }

  var lost = List<Token>()
  for at, code in original {
    invariant lost.is_empty() == every token in original[..at] {
      if is_required(token) { translated.count_of(token) >= original.count_of(token) }
    }

    if is_required(code) and times_in(translated, code) < times_in(original, code) {
      lost.push_unique(code)
    }
  }

  lost
}

// Leaves out each word that holds a mistake, since its width isn't known.
fn readable_words(items: [Item]) -> List<Token> {
  claim if items.all(item => item is :token(_)) { result == notation.tokens_in(items) }

  var tokens = List<Token>(), word_start = 0, is_readable = true
  for at, item in items {
    invariant if items[..at].all(each => each is :token(_)) {
      is_readable and tokens == notation.tokens_in(items[..at])
    }

    match item {
      :mistake(_) => {
        tokens.truncate(word_start)
        is_readable = false
      }
      :token(token) if token is :space | :line | :box => {
        tokens.push(token)
        (word_start, is_readable) = (tokens.size, true)
      }
      :token(token) => if is_readable { tokens.push(token) }
    }
  }

  tokens
}

fn find_faults(original: [Token], items: [Item], font: Font, box: TextBox) -> List<Fault> {
  var faults = notation.mistakes_in(items).map(mistake => Fault.unreadable(mistake))
  lost = lost_codes(original, notation.tokens_in(items))
  if not lost.is_empty() { faults.push(:lost_codes(lost)) }
  faults + wrap.wide_words(readable_words(items), font, box).map(wide => Fault.too_wide(wide))
}

pub fn translate(original: [Token], text: Str, font: Font, box: TextBox) -> List<Token> {
  claim if succeeds { keeps_codes(original, result) }
  claim if succeeds { font.draws_all(result) }
  claim if succeeds {
    scanned = notation.scan(text, font)
    (every item in scanned { item is :token(_) })
      and is_wrapping(notation.tokens_in(scanned), result, font, box)
  }

  // A translation that can be read, keeps its codes and has no word that's too wide is accepted.
  claim if notation.parse(text, font) returns written
      and keeps_codes(original, written)
      and words_fit(written, font, box) {
    succeeds
  }

  // A refusal gives at least one fault, and each is real.
  claim if fails Refusal { faults } {
    not faults.is_empty() and every fault in faults {
      is_real(fault, original, notation.scan(text, font), font, box)
    }
  }

  items = notation.scan(text, font)
  faults = find_faults(original, items, font, box)
  if not faults.is_empty() { fail Refusal { faults } }
  prove font.draws_all(notation.tokens_in(items))
  wrap.wrap(notation.tokens_in(items), font, box)
}
