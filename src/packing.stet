// Chooses a room for each of a bank's messages. That's bin packing, so two quick methods go first,
// and a full search runs only if they both fail.
part proofs/packing

// How many times the full search may look at a room before it gives up.
pub const search_effort = 100_000_000

pub data Item {
  size: Size,
  home: Size,  // the room that the original was in
} where size > 0

pub data NoFit {
  left_out: List<Size>,  // the other items fit without these
  is_certain: Bool,      // false if the search gave up, and an arrangement may exist
}

// How many bytes are in a room, given the room of each item from the first on.
pub spec fn load(items: [Item], rooms: [Int], room: Int) -> Int {
  claim result >= 0

  last = rooms.last() else return 0
  earlier = load(items, rooms[..rooms.size - 1], room)
  if last == room and items.get(rooms.size - 1) is some(item) {
    earlier + item.size
  } else {
    earlier
  }
}

// Each item has a room, and no room holds more than its capacity.
pub spec fn fits(items: [Item], capacities: [Size], rooms: [Size]) -> Bool {
  rooms.size == items.size
    and (every room in rooms { room < capacities.size })
    and every room, capacity in capacities { load(items, rooms, room) <= capacity }
}

// An arrangement in progress.
type Attempt { rooms: List<Size?>, free: List<Size> }

fn Attempt.new(items: [Item], capacities: [Size]) -> Attempt {
  claim result.is_sound(items) and result.free == capacities
  claim every room, capacity in capacities { result.accounted(items, room) == capacity }

  Attempt { rooms: List.filled(items.size, none), free: capacities }
}

fn total_size(items: [Item], chosen: [Size]) -> Int {
  proved require every item in chosen { item < items.size }
  claim never panics except [prelude.Slice.sum]

  chosen.sum(item => Int(items[item].size))
}

// Returns the candidates whose total size comes closest to the capacity. They're listed largest
// first, and the early ones are preferred, which saves the small ones for filling other gaps.
fn fullest_subset(items: [Item], candidates: [Size], capacity: Size) -> List<Size> {
  proved require every item in candidates { item < items.size }
  claim never panics except [prelude.Slice.sum]
  claim every item in result { item < items.size }
  claim result.sum(item => size_of(items, item)) <= capacity

  if total_size(items, candidates) <= capacity { return candidates }

  // For each total, how many of the first candidates it takes before some of them add up to it.
  var needs: List<Int?> = List.filled(capacity + 1, none), run_start = 0
  needs[0] = 0
  runs = candidates.chunks_by(item => items[item].size)
  prove runs.flat_map(run => run) == candidates
  for at, run in runs {
    invariant 0 <= run_start <= candidates.size
      and runs[at..].flat_map(later => later) == candidates[run_start..]
    invariant needs.size == capacity + 1 and needs[0] == 0
    invariant every total, need in needs {
      if need is some(count) and count > 0 {
        count <= candidates.size and items[candidates[count - 1]].size <= total
      }
    }

    (size, run_end) = (items[run[0]].size, run_start + run.size)
    prove candidates[run_start..] == run + runs[at + 1..].flat_map(later => later)
    prove run_end <= candidates.size and candidates[run_start..run_end] == run
    prove every item in run { items[item].size == size }
    for total in size..capacity + 1 {
      invariant needs.size == capacity + 1 and needs[0] == 0
      invariant every bytes, need in needs {
        if need is some(count) and count > 0 {
          count <= candidates.size and items[candidates[count - 1]].size <= bytes
        }
      }

      if needs[total] is none and needs[total - size] is some(count) and count < run_end {
        needs[total] = max(count, run_start) + 1
      }
    }

    run_start = run_end
  }

  var total = needs.find_last_where(count => count is not none) else panic("0 is always a total")
  var chosen = List<Size>()
  while needs[total] is some(count) and count > 0 {
    invariant 0 <= total <= capacity
      and chosen.sum(item => size_of(items, item)) + total <= capacity
    invariant every item in chosen { item < items.size }

    chosen.push(candidates[count - 1])
    total -= items[candidates[count - 1]].size
  }

  chosen
}

// Fills each room as full as it will go with the items that it may take, the smallest room first.
fn Attempt.fill(edit self, items: [Item], largest_first: [Size], only_homes: Bool) {
  proved require @is_sound(items), every item in largest_first { item < items.size }
  claim never panics except [prelude.Slice.sum]
  claim @is_sound(items) and @free.size == old @free.size
  claim every room in 0..@free.size { @accounted(items, room) <= (old self).accounted(items, room) }

  for room in indexes(@free.size).sorted_by(room => @free[room]) {
    invariant every each in 0..@free.size {
      @accounted(items, each) <= (old self).accounted(items, each)
    }

    candidates = largest_first.filter(
      item => @rooms[item] is none and (not only_homes or items[item].home == room)
    )
    subset = fullest_subset(items, candidates, @free[room])
    for at, item in subset {
      invariant @is_sound(items) and @free.size == old @free.size

      invariant subset[at..].sum(later => size_of(items, later)) <= @free[room]

      spec before = @chosen()
      @rooms[item] = room
      prove @chosen() == before.with_item_at(item, room)
      proof load_after_move(items, before, item, room)
      @free[room] -= items[item].size
    }
  }
}

fn Attempt.left_out(self) -> List<Size> {
  claim every item in result { item < @rooms.size }
  claim every item, room in @rooms {
    if room is none { result.has(item) }
  }

  indexes(@rooms.size).filter(item => @rooms[item] is none)
}

fn Attempt.finished(self) -> List<Size>? {
  claim if result is some(rooms) {
    rooms == @chosen()
  } else {
    any room in @rooms { room is none }
  }

  var rooms = List<Size>()
  for room in @rooms { rooms.push(try room) }
  rooms
}

// Each index below `count` is there once.
spec fn is_ordering(order: [Size], count: Int) -> Bool {
  (every index in order { index < count })
    and (every index in 0..count { order.has(index) })
    and order.all_distinct(index => index)
}

pub fn indexes(count: Size) -> List<Size> { List.filled_by(count, index => index) }

type Search = found(List<Size>) | impossible | gave_up

fn tightest_room(free: [Size], needed: Int) -> Size? {
  room = try free.find_min_by(bytes => (bytes < needed, bytes))
  if free[room] >= needed { room } else { none }
}

// Backtracks through every arrangement. Each item tries the rooms from the tightest up, and only
// one of those that have the same space left.
fn search(items: [Item], largest_first: [Size], capacities: [Size], effort: Size) -> Search {
  proved require is_ordering(largest_first, items.size)
  claim never panics except [prelude.Slice.sum]
  claim if result is :found(rooms) { fits(items, capacities, rooms) }

  slack = capacities.sum(bytes => Int(bytes)) - items.sum(item => Int(item.size))
  smallest = items.min_by(item => item.size) else return :found([])
  var free = copy capacities, rooms: List<Size> = List.filled(items.size, 0)
  var placed = 0, spent = 0
  var last_tried: Size = 0  // the space that was left in the last room that the next item tried
  spec var chosen: List<Int> = items.map(_ => nowhere)
  proof load_of_nothing(items, chosen)
  while spent < effort {
    invariant 0 <= placed <= largest_first.size
    invariant every rank, item in largest_first {
      chosen[item] == if rank < placed { Int(rooms[item]) } else { nowhere }
    }

    invariant every room in chosen { room < capacities.size }
    invariant every room, capacity in capacities {
      load(items, chosen, room) + free[room] == capacity
    }

    prove if placed == largest_first.size { chosen == rooms }
    spent += free.size
    item = largest_first.get(placed) else return :found(rooms)
    wasted = free.sum(bytes => if bytes < smallest.size { Int(bytes) } else { 0 })
    if wasted <= slack
        and tightest_room(free, max(items[item].size, last_tried + 1)) is some(room) {
      proof load_after_move(items, chosen, item, room)
      spec chosen = chosen.with_item_at(item, room)
      rooms[item] = room
      free[room] -= items[item].size
      (placed, last_tried) = (placed + 1, 0)
    } else {
      previous = largest_first.get(placed - 1) else return :impossible
      proof load_after_move(items, chosen, previous, nowhere)
      spec chosen = chosen.with_item_at(previous, nowhere)
      free[rooms[previous]] += items[previous].size
      (placed, last_tried) = (placed - 1, free[rooms[previous]])
    }
  }

  :gave_up
}

// Returns each item's room.
pub fn pack(items: [Item], capacities: [Size], effort: Size = search_effort) -> List<Size> {
  claim if succeeds { fits(items, capacities, result) }
  claim if fails NoFit { left_out, .. } {
    not left_out.is_empty() and every item in left_out { item < items.size }
  }

  // A total would have to pass 2^63 bytes to overflow.
  claim never panics except [prelude.Slice.sum]

  largest_first = indexes(items.size).sorted_by(item => -items[item].size)

  // The original layout fitted, so staying close to it works even when the bank is nearly full.
  var from_home = Attempt(items, capacities)
  from_home.fill(items, largest_first, only_homes: true)
  from_home.fill(items, largest_first, only_homes: false)
  if from_home.finished() is some(rooms) { return rooms }

  var afresh = Attempt(items, capacities)
  afresh.fill(items, largest_first, only_homes: false)
  if afresh.finished() is some(rooms) { return rooms }

  outcome = search(items, largest_first, capacities, effort)
  if outcome is :found(rooms) { return rooms }

  (near, fresh) = (from_home.left_out(), afresh.left_out())
  left_out = if total_size(items, near) < total_size(items, fresh) { near } else { fresh }
  fail NoFit { left_out, is_certain: outcome is :impossible }
}
