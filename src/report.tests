test "a search that gave up isn't reported as a lack of room" {
  shortage = Shortage { needed: 30, available: 30, left_out: [("inn.0", 6)], is_certain: false }
  expect describe_shortage(shortage)
    == "needs 30 bytes and has 30, but the search gave up before it found an arrangement"
}
