// A small invented game to try the command on, with its map and a translation.
import random
import ./encoding
import ./game_map { pointer_size }
import ./map_file
import ./notation

pub const map_text: Str = embed "../sample/game.map"
pub const basque_script: Str = embed "../sample/basque.txt"

const game_size = 0x800
const title = "THE LANTERN OF ORRA"
const unused_byte: u8 = 0xFF

// Each bank's dialogue, in the order of its pointers. A pointer reaches each place that's marked
// with ^, so some share a message, and some land in the middle of one.
const dialogue: List<List<Text>> = [
  [
    `^Wake up, {name 0}!{pause 30}{line}The lighthouse is dark.`,
    `^Take {name 1} with you.{line}^Good luck!`,
    `^Welcome!{pause 15} ^Need some oil?`,
    `^^You can't afford it.`,
  ],
  [
    `^Who's there?{pause 60}{box}Oh, {name 0} and {name 1}.`,
    `^The storm took the flame.{line}Light it before the boats{line}come home!`,
    `^Thank you, {name 0}.`,
  ],
]

pub fn game() -> List<u8> {
  build_game() catch mistake {
    panic("the sample doesn't agree with its own map: {mistake}")
  }
}

fn build_game() -> List<u8> {
  map = map_file.parse(map_text, game_size)
  var rng = random.new(1)

  // Noise stands in for code and art.
  var bytes = concat([title, rng.bytes(game_size - title.size)])
  for index, bank in map.banks {
    for region in bank.regions {
      for offset in region.start..region.end { bytes[offset] = unused_byte }
    }

    var slot = bank.pointer_tables[0].region.start, offset = bank.regions[0].start
    for message in dialogue[index] {
      for part in message.trim_prefix("^").split('^') {
        bytes[slot..slot + pointer_size].copy_from(bank.pointer_to(offset).le_bytes())
        slot += pointer_size

        stored = encoding.encode(notation.parse(part, map.font))
        bytes[offset..offset + stored.size].copy_from(stored)
        offset += stored.size - 1  // The message's next part replaces this one's end code.
      }

      offset += 1
    }
  }

  bytes
}
