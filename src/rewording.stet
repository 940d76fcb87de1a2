// Works out what each message should say in the patched game.
import ./encoding { Token }
import ./extract { Message }
import ./game_map { GameMap }
import ./notation
import ./translate { Refusal, keeps_codes }
import ./wrap { is_wrapping }

// A message that has its wording, but no new bytes or place yet.
pub data Reworded {
  original: read Message,
  tokens: List<Token>,  // what it should say
}

pub fn Reworded.is_changed(self) -> Bool { @tokens != @original.tokens }

// The message starts where the original did, until it's placed.
pub fn Reworded.stored_as(self, take paired: List<Token>) -> Message {
  Message { ..@original, tokens: @tokens, paired }
}

pub data Rewording {
  accepted: List<Reworded> = [],
  refused: List<(Text, Refusal)> = [],  // by the message's id
  changing_banks: Set<Size> = Set(),    // by their places in the map
}

// No two of them share a byte of a pointer.
pub spec fn have_own_pointers(messages: [Reworded]) -> Bool {
  every i, one in messages {
    every j, other in messages {
      i == j or one.original.has_pointer_apart_from(other.original)
    }
  }
}

// What's said is the translation, wrapped and with the original's codes. If there's no translation,
// it's the original.
pub spec fn is_wording(said: [Token], original: [Token], translation: Text?, map: GameMap) -> Bool {
  text = translation else return said == original
  items = notation.scan(text, map.font)
  (every item in items { item is :token(_) })
    and is_wrapping(notation.tokens_in(items), said, map.font, map.box)
    and keeps_codes(original, said)
}

// Each message has its wording, at the same place in the list.
pub spec fn are_wordings(
  reworded: [Reworded],
  messages: [Message],
  translations: [Text?],
  map: GameMap,
) -> Bool {
  reworded.size == messages.size <= translations.size and every at, message in reworded {
    message.original == messages[at]
      and is_wording(message.tokens, messages[at].tokens, translations[at], map)
  }
}

// What the patched game should say.
fn wording(message: Message, translation: Text?, map: GameMap) -> List<Token> {
  claim if succeeds { is_wording(result, message.tokens, translation, map) }
  claim if succeeds and map.font.draws_all(message.tokens) { map.font.draws_all(result) }

  text = translation else return message.tokens
  translate.translate(message.tokens, text, map.font, map.box)
}

// There's one translation, or none, for each message.
pub fn reword_all(messages: [Message], translations: [Text?], map: GameMap) -> Rewording {
  proved require translations.size == messages.size
  proved require every message in messages { map.font.draws_all(message.tokens) }
  claim if result.refused.is_empty() { are_wordings(result.accepted, messages, translations, map) }
  claim every message in result.accepted {
    messages.has(message.original) and map.font.draws_all(message.tokens)
  }

  claim if result.refused.is_empty() {
    every bank in result.changing_banks {
      any message in result.accepted { message.original.bank == bank and message.is_changed() }
    }
  }

  var found = Rewording {}
  for at, original in messages {
    // Until one is refused, the accepted messages keep in step with the originals.
    invariant if found.refused.is_empty() {
      are_wordings(found.accepted, messages[..at], translations, map)
    }

    tokens = wording(original, translations[at], map) catch refusal {
      found.refused.push((original.id, refusal))

      // The bank will change once the translation is mended, so it shouldn't leave others short of
      // entries in the meantime.
      found.changing_banks.add(original.bank)
      continue
    }

    message = Reworded { original, tokens }
    if message.is_changed() { found.changing_banks.add(original.bank) }
    found.accepted.push(message)
  }

  found
}
