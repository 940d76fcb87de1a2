import random
import ./encoding { Token }
import ./fixtures { small_font, unplaced }
import ./game_map { TextBox }
import ./map_file

test "a search that gave up isn't reported as a lack of room" {
  left_out = LeftOut { id: "inn.0", size: 6, shared_with: [] }
  shortage = Shortage { needed: 30, available: 30, left_out: [left_out], is_certain: false }
  expect describe_shortage(shortage)
    == "needs 30 bytes and has 30, but the search gave up before it found an arrangement"

  // Another way of pairing might have needed fewer bytes.
  expect describe_shortage(Shortage { ..shortage, needed: 31 })
    == "needs 31 bytes and has 30, but the search gave up before it found an arrangement"
}

// Short texts of two letters often equal or end one another.
test "the messages that a shortage doesn't name fit without the others" (seed: u32) {
  var rng = random.new(seed)
  map = map_file.parse("box 9 1\nspace 1\nbank inn 0..20 0\ntext 0..6\nspare 10..14", 20)
  texts = List.filled_by(7, _ => {
    List.filled_by(rng.below(5), _ => Token.letter(if rng.chance(0.7) { 'a' } else { 'b' }))
  })

  messages = unplaced(texts)
  rooms = map.banks[0].rooms()
  _ = layout.place(messages, rooms) catch shortage {
    listed = lines([:no_room("inn", shortage)], map).join("\n")
    unnamed = messages.filter(message => not listed.contains(message.id))
    expect layout.place(unnamed, rooms).messages.size == unnamed.size
    return
  }
}

// The lines for a translation of inn.0, in a box that's 12 pixels wide, or none if it's accepted.
fn listed_for(original: Str, text: Str) -> List<Text>? {
  map = GameMap { box: TextBox { width: 12, lines: 2 }, font: small_font(), banks: [] }
  tokens = notation.parse(original, map.font)
  _ = translate.translate(tokens, text, map.font, map.box) catch refusal {
    return lines([:refused("inn.0", refusal)], map)
  }

  none
}

test "a fault that would be listed twice is given once" {
  expect listed_for("a", "z\{\u{1}}x z\{\u{2}}") == [
    "inn.0: the font has no 'z' (U+007A)",
    "inn.0: \{\u{fffd}} isn't a control code",
    "inn.0: the font has no 'x' (U+0078)",
  ]
}

// What a translation may be made of. The breaks and the pause have no width.
table Part    | written: Str | width: Int | fault: Str? {
  narrow      | "i"          | 1          | none
  nearly_full | "mmi"        | 11         | none
  wide        | "mam"        | 13         | none
  name        | `{name 0}`   | 9          | none
  pause       | `{pause 5}`  | 0          | none
  space       | " "          | 2          | none
  line        | `{line}`     | 0          | none
  box         | `{box}`      | 0          | none
  foreign     | "¿"          | 0          | "the font has no '¿' (U+00BF)"
  misspelled  | `{nme 0}`    | 0          | `{nme 0} isn't a control code`
  stranger    | `{name 2}`   | 0          | `the game has no {name 2}`
}

// The faults of a translation of `{name 0}{pause 5}`, which may end in a brace that's never closed.
fn faults_by_hand(parts: [Part], is_unclosed: Bool) -> List<Text> {
  var faults = List<Text>()
  for part in parts {
    if part.fault is some(fault) { faults.push_unique(fault) }
  }

  if is_unclosed { faults.push(`a { has no } to close it`) }
  lost = [Part.name, :pause].filter(code => not parts.has(code)).map(code => code.written)
  if not lost.is_empty() { faults.push("the translation loses {lost.join(", ")}") }

  var words = parts.split_where(part => part is :space | :line | :box)
  if is_unclosed { _ = words.pop() }
  for word in words {
    var shown = ""
    for part in word {
      if part is not :pause or not shown.is_empty() { shown.add(part.written) }
    }

    width = word.sum(part => part.width)
    if width > 12 and word.all(part => part.fault is none) {
      faults.push_unique("\"{shown}\" is {width} pixels wide, but the box is 12")
    }
  }

  faults
}

test "a translation is refused just when it has faults, and each is listed" (drawn: List<Part>) {
  (has_codes, is_unclosed) = (each(false, true), each(false, true))
  parts: List<Part> = if has_codes { [Part.pause, :name, :space] + drawn } else { drawn }
  text = parts.map(part => part.written).join("") + if is_unclosed { `{line z mmm` } else { "" }
  expected = faults_by_hand(parts, is_unclosed).map(fault => "inn.0: {fault}")
  expect listed_for(`{name 0}{pause 5}`, text) == if expected.is_empty() { none } else { expected }
}
