import random

fn items_of(sizes: [Size]) -> List<Item> { sizes.map(size => Item { size, home: 0 }) }

fn is_valid(items: [Item], capacities: [Size], rooms: [Size]) -> Bool {
  var left = capacities.map(bytes => Int(bytes))
  for index, item in items { left[rooms[index]] -= item.size }
  rooms.size == items.size and left.all(bytes => bytes >= 0)
}

// Tries every room for every item.
fn can_fit(items: [Item], capacities: [Size]) -> Bool {
  first = items.first() else return true
  for room, bytes in capacities {
    if bytes < first.size { continue }
    var left = copy capacities
    left[room] -= first.size
    if can_fit(items[1..], left) { return true }
  }

  false
}

test "a small, tight bank is refused only if no arrangement fits" (seed: u32) {
  var rng = random.new(seed)
  room_count = 1 + rng.below(4)
  items =
    List.filled_by(rng.below(9), _ => Item { size: 1 + rng.below(12), home: rng.below(room_count) })
  var capacities: List<Size> = List.filled(room_count, 0)
  for _ in 0..items.sum(item => Int(item.size)) + rng.below(4) - 1 {
    capacities[rng.below(room_count)] += 1
  }

  rooms = pack(items, capacities) catch no_fit {
    expect no_fit.is_certain and not can_fit(items, capacities)
    kept = indexes(items.size).filter(item => not no_fit.left_out.has(item))
    expect can_fit(kept.map(item => items[item]), capacities)
    return
  }

  expect is_valid(items, capacities, rooms)
}

test "a search that gives up doesn't say that nothing fits" {
  // Filling the smallest room with 5 + 4 leaves 7, 6, 6 and 2 for rooms of 10 and 11.
  items = items_of([7, 6, 6, 5, 4, 2])
  expect pack(items, [9, 10, 11], effort: 0) fails NoFit { is_certain: false, .. }
  expect is_valid(items, [9, 10, 11], pack(items, [9, 10, 11]))
}

test "a message can't be split between rooms" {
  expect pack(items_of([1, 6]), [5, 5]) fails NoFit { left_out: [1], is_certain: true }
}

test "the attempt that left out fewer bytes is the one that's reported" {
  // Keeping the items at home would leave out the 4, and not the 3.
  items = [Item { size: 4, home: 1 }, Item { size: 6, home: 1 }, Item { size: 3, home: 0 }]
  expect pack(items, [4, 6]) fails NoFit { left_out: [2], is_certain: true }
}

test "an empty bank needs no room" { expect pack([], []) == [] }

// Returns items that exactly fill their homes, and the sizes of those.
fn full_bank(seed: Int, room_count: Size, per_room: Size) -> (List<Item>, List<Size>) {
  var rng = random.new(seed), capacities: List<Size> = List.filled(room_count, 0)
  items = List.filled_by(room_count * per_room, index => Item {
    size: 10 + rng.below(150),
    home: index % room_count,
  })

  for item in items { capacities[item.home] += item.size }
  (items, capacities)
}

test "messages that haven't grown always fit, however full the bank" (seed: u32) {
  (items, capacities) = full_bank(seed, 60, 3)
  expect pack(items, capacities, effort: 0) == items.map(item => item.home)
}

test "a large bank is packed from scratch with a byte a room to spare" {
  (items, exact) = full_bank(each(0..10), 12, 50)
  capacities = exact.map(bytes => Size(bytes + 1))
  homeless = items_of(items.map(item => item.size))
  expect is_valid(homeless, capacities, pack(homeless, capacities))
}
