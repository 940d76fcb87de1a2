// The shortfalls, or how full the banks are, as a translator reads them.
import printf
import ./game_map { GameMap }
import ./insert { Shortfall, Usage }
import ./layout { LeftOut, Shortage }
import ./notation
import ./translate { Fault, Refusal }

fn describe_fault(fault: Fault, map: GameMap) -> Text {
  match fault {
    :unreadable(mistake) => "{mistake}"
    :lost_codes(codes) =>
      "the translation loses {codes.map(code => notation.show_token(code, map.font)).join(", ")}"
    :too_wide(wide) => "\"{notation.show(wide.word, map.font)}\" is {wide.width} pixels wide, but the box is {map.box.width}"
  }
}

// Faults that would be printed alike are given once, even if they differ by a control character.
fn describe_refusal(refusal: Refusal, map: GameMap) -> Set<Text> {
  var described = Set<Text>()
  for fault in refusal.faults {
    described.add(printf.replace_control_chars(describe_fault(fault, map)))
  }

  described
}

fn describe_shortage(shortage: Shortage) -> Text {
  cause = if not shortage.is_certain {
    "but the search gave up before it found an arrangement"
  } else if shortage.needed > shortage.available {
    "so it's {shortage.needed - shortage.available} short"
  } else {
    "but a message can't be split between regions"
  }

  "needs {shortage.needed} bytes and has {shortage.available}, {cause}"
}

fn describe_left_out(message: LeftOut) -> Text {
  var text = "{message.id}: no room for its {message.size.with_noun("byte", "bytes")}"
  if not message.shared_with.is_empty() {
    text.add(", shared with {message.shared_with.join(", ")}")
  }

  text
}

pub fn lines(shortfalls: [Shortfall], map: GameMap) -> List<Text> {
  var out = List<Text>()
  for shortfall in shortfalls {
    match shortfall {
      :refused(id, refusal) => for fault in describe_refusal(refusal, map) {
        out.push("{id}: {fault}")
      }
      :no_room(bank, shortage) => {
        out.push("bank {bank}: {describe_shortage(shortage)}")
        for message in shortage.left_out { out.push("  {describe_left_out(message)}") }
      }
    }
  }

  out
}

pub fn describe_usage(usage: Usage) -> Text {
  "bank {usage.bank}: uses {usage.needed} of {usage.available} bytes"
}
