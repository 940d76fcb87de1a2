import random
import ./extract { Message }
import ./map_file

test "a search that gave up isn't reported as a lack of room" {
  left_out = LeftOut { id: "inn.0", size: 6, shared_with: [] }
  shortage = Shortage { needed: 30, available: 30, left_out: [left_out], is_certain: false }
  expect describe_shortage(shortage)
    == "needs 30 bytes and has 30, but the search gave up before it found an arrangement"
}

// Short texts of two letters often equal or end one another.
test "the messages that a shortage doesn't name fit without the others" (seed: u32) {
  var rng = random.new(seed)
  map = map_file.parse("box 9 1\nspace 1\nbank inn 0..20 0\ntext 0..6\nspare 10..14", 20)
  messages = List.filled_by(7, index => Message {
    id: "inn.{index}",
    bank: 0,
    slot: 0,
    start: 0,
    tokens: List.filled_by(rng.below(5), _ => :letter(if rng.chance(0.7) { 'a' } else { 'b' })),
  })

  rooms = map.banks[0].rooms()
  _ = layout.place(messages, rooms) catch shortage {
    listed = lines([:no_room("inn", shortage)], map).join("\n")
    unnamed = messages.filter(message => not listed.contains(message.id))
    expect layout.place(unnamed, rooms).size == unnamed.size
    return
  }
}
