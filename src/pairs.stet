// Letter pairs, with which one byte draws two letters. A pair is stored like a letter, so
// the number after a pause or a name is never taken for one.
import ./encoding { Letter, Token, first_letter, space_code }
import ./game_map { Bank, entry_size }

// What a pair table holds, where a PairTable only says where it is. A bank with no pair table has
// no entries, so any letter will do for its first byte.
pub data Pairs { first: Letter = first_letter, entries: List<u8> = [] }

// With no pair table, this is the first letter's byte, as it is in `Pairs {}`.
pub spec fn first_pair(bank: Bank) -> Int {
  if bank.pair_table is some(pair_table) { pair_table.first } else { 0x21 }
}

pub spec fn entries_in(game: [u8], bank: Bank) -> [u8] {
  pair_table = bank.pair_table else return []
  if pair_table.region.end <= game.size {
    game[pair_table.region.start..pair_table.region.end]
  } else {
    []
  }
}

// A pair stands for its entry's two letters or spaces. One whose entry holds a code stays as it is,
// and no font can draw it.
pub spec fn drawn(token: Token, first: Int, entries: [u8]) -> List<Token> {
  :letter(byte) = token else return [token]
  at = 2 * (byte - first)
  if at < 0 or at + 2 > entries.size or entries[at] < 0x20 or entries[at + 1] < 0x20 {
    return [token]
  }

  [
    if entries[at] == 0x20 { :space } else { :letter(entries[at]) },
    if entries[at + 1] == 0x20 { :space } else { :letter(entries[at + 1]) },
  ]
}

pub spec fn spelled_out(paired: [Token], first: Int, entries: [u8]) -> List<Token> {
  paired.flat_map(token => drawn(token, first, entries))
}

// What the game shows for these stored tokens, in this bank.
pub spec fn as_shown(paired: [Token], game: [u8], bank: Bank) -> List<Token> {
  spelled_out(paired, first_pair(bank), entries_in(game, bank))
}

// None of the tokens would be taken for a pair.
pub spec fn Pairs.is_plain(self, tokens: [Token]) -> Bool {
  every token in tokens {
    if token is :letter(byte) { not (@first <= byte < @first + @entries.size / 2) }
  }
}

// They'd exactly fill the bank's pair table.
pub spec fn Pairs.is_for(self, bank: Bank) -> Bool {
  @first == first_pair(bank)
    and @entries.size
      == if bank.pair_table is some(pair_table) {
        pair_table.region.end - pair_table.region.start
      } else {
        0
      }
}

pub fn Pairs.read(game: [u8], bank: Bank) -> Pairs {
  proved require bank.is_sound(game.size)
  claim result.first == first_pair(bank) and result.entries == entries_in(game, bank)

  pair_table = bank.pair_table else return Pairs {}
  Pairs { first: pair_table.first, entries: game[pair_table.region.start..pair_table.region.end] }
}

fn letter_or_space(byte: u8) -> Token? {
  if byte == space_code { :space } else { :letter(try Letter.of(byte)) }
}

// Returns none if the token isn't a pair, or its entry holds a code.
fn Pairs.halves(self, token: Token) -> (Token, Token)? {
  claim drawn(token, @first, @entries)
    == if result is some((left, right)) { [left, right] } else { [token] }

  :letter(byte) = token else return none
  at = (Int(byte) - Int(@first)) * entry_size
  (try letter_or_space(try @entries.get(at)), try letter_or_space(try @entries.get(at + 1)))
}

pub fn Pairs.spell_out(self, paired: [Token]) -> List<Token> {
  claim result == spelled_out(paired, @first, @entries)

  var tokens = List<Token>()
  tokens.reserve(paired.size)
  for token in paired {
    if @halves(token) is some((left, right)) {
      tokens.extend([left, right])
    } else {
      tokens.push(token)
    }
  }

  tokens
}

// Returns the byte that draws each two tokens.
pub fn Pairs.bytes_by_halves(self) -> Map<(Token, Token), Letter> {
  claim every (left, right), byte in result {
    drawn(:letter(byte), @first, @entries) == [left, right]
  }

  var bytes = Map<(Token, Token), Letter>()
  for byte in reverse Int(@first)..0x100 {
    if @halves(:letter(Letter(byte))) is some(halves) { bytes[halves] = Letter(byte) }
  }

  bytes
}
