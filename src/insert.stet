// Fits a script's translations into the game, or finds all that's in the way.
import ./encoding { Token, stored }
import ./extract { Message, is_dialogue }
import ./game_map { GameMap }
import ./layout { Shortage }
import ./notation
import ./patch { changes_only_declared, reaches }
import ./translate { Refusal, keeps_codes }
import ./wrap { is_wrapping }

pub type Shortfall = refused(id: Text, Refusal) | no_room(bank: Text, Shortage)

pub data Shortfalls { list: List<Shortfall> }

// What the patched game should say.
fn wording(message: Message, translation: Text?, map: GameMap) -> List<Token> {
  claim if succeeds {
    if translation is some(text) {
      keeps_codes(message.tokens, result)
        and is_wrapping(notation.parse(text, map.font), result, map.font, map.box)
    } else {
      result == message.tokens
    }
  }

  text = translation else return message.tokens
  translate.translate(message.tokens, text, map.font, map.box)
}

// Returns the patched game. There's one translation, or none, for each message.
pub fn insert(game: [u8], map: GameMap, messages: [Message], translations: [Text?]) -> List<u8> {
  require translations.size == messages.size
  proved require map.is_sound(game.size), is_dialogue(messages, game, map)

  // Bytes outside the declared regions never change.
  claim if succeeds { changes_only_declared(game, result, map) }

  // No translation was refused, and each pointer reaches its own complete message within its bank.
  claim if succeeds {
    every at, message in messages {
      wording(message, translations[at], map) returns tokens
        and map.banks.get(message.bank) is some(bank)
        and reaches(result, bank, message.slot, stored(tokens))
    }
  }

  var shortfalls = List<Shortfall>(), reworded = List<Message>()
  for at, message in messages {
    invariant if shortfalls.is_empty() {
      reworded.size == at and every i in 0..at {
        wording(messages[i], translations[i], map) returns tokens
          and reworded[i] == Message { ..messages[i], tokens }
      }
    }

    invariant every each in reworded { starts_in_its_bank(each, map) }

    tokens = wording(message, translations[at], map) catch refusal {
      shortfalls.push(:refused(message.id, refusal))
      continue
    }

    reworded.push(Message { ..message, tokens })
  }

  placed = place_changed_banks(game, map, reworded, edit shortfalls)
  if not shortfalls.is_empty() { fail Shortfalls { list: shortfalls } }

  patched = patch.apply(game, map, placed)
  if not reworded.all(message => patch.is_in_game(message, patched, map.banks[message.bank])) {
    panic("a pointer in the patched game doesn't reach its message")
  }

  patched
}

spec fn starts_in_its_bank(message: Message, map: GameMap) -> Bool {
  map.banks.get(message.bank) is some(bank) and bank.has_text_at(message.start)
}

// A bank that already says what it should is left exactly as it is.
fn place_changed_banks(
  game: [u8],
  map: GameMap,
  reworded: [Message],
  edit shortfalls: List<Shortfall>,
) -> List<Message> {
  proved require map.is_sound(game.size),
    every message in reworded { starts_in_its_bank(message, map) }
  claim shortfalls.size >= old shortfalls.size

  proof game_map.each_byte_has_one_use(map, game.size)
  var placed = List<Message>()
  for bank_index, messages in reworded.group_by(message => message.bank) {
    bank = map.banks[bank_index]
    if messages.all(message => patch.is_in_game(message, game, bank)) { continue }
    placed.append(layout.place(messages, bank.rooms())) catch shortage {
      shortfalls.push(:no_room(bank.name, shortage))
    }
  }

  placed
}
