// Works out what each message should say in the patched game.
import ./encoding { Token }
import ./extract { Message }
import ./game_map { GameMap }
import ./notation
import ./translate { keeps_codes }
import ./wrap { is_wrapping }

// A message that has its wording, but no new bytes or place yet.
pub data Reworded {
  original: read Message,
  tokens: List<Token>,  // what it should say
}

pub fn Reworded.is_changed(self) -> Bool { @tokens != @original.tokens }

// The message starts where the original did, until it's placed.
pub fn Reworded.stored_as(self, take paired: List<Token>) -> Message {
  Message { ..@original, tokens: @tokens, paired }
}

// No two of them share a byte of a pointer.
pub spec fn have_own_pointers(messages: [Reworded]) -> Bool {
  every i, one in messages {
    every j, other in messages {
      i == j or one.original.has_pointer_apart_from(other.original)
    }
  }
}

// What's said is the translation, wrapped and with the original's codes. If there's no translation,
// it's the original.
pub spec fn is_wording(said: [Token], original: [Token], translation: Text?, map: GameMap) -> Bool {
  text = translation else return said == original
  items = notation.scan(text, map.font)
  (every item in items { item is :token(_) })
    and is_wrapping(notation.tokens_in(items), said, map.font, map.box)
    and keeps_codes(original, said)
}

// What the patched game should say.
pub fn wording(message: Message, translation: Text?, map: GameMap) -> List<Token> {
  claim if succeeds { is_wording(result, message.tokens, translation, map) }
  claim if succeeds and map.font.draws_all(message.tokens) { map.font.draws_all(result) }

  text = translation else return message.tokens
  translate.translate(message.tokens, text, map.font, map.box)
}
