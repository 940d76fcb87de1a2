// Chooses a room for each of a bank's messages. That's bin packing, so two quick methods go first,
// and a full search runs only if they both fail.

// How many times the full search may look at a room before it gives up.
const search_effort = 100_000_000

pub data Item {
  size: Size,
  home: Size,  // the room that the original was in
} where size > 0

pub data NoFit {
  left_out: List<Size>,  // the other items fit without these
  is_certain: Bool,      // false if the search gave up, and an arrangement may exist
}

// An arrangement in progress.
type Attempt { rooms: List<Size?>, free: List<Size> }

fn Attempt.new(items: [Item], capacities: [Size]) -> Attempt {
  Attempt { rooms: List.filled(items.size, none), free: capacities }
}

fn total_size(items: [Item], chosen: [Size]) -> Int { chosen.sum(item => Int(items[item].size)) }

// Returns the candidates whose total size comes closest to the capacity. They're listed largest
// first, and the early ones are preferred, which saves the small ones for filling other gaps.
fn fullest_subset(items: [Item], candidates: [Size], capacity: Size) -> List<Size> {
  if total_size(items, candidates) <= capacity { return candidates }

  // For each total, how many of the first candidates it takes before some of them add up to it.
  var needs: List<Int?> = List.filled(capacity + 1, none), run_start = 0
  needs[0] = 0
  for run in candidates.chunks_by(item => items[item].size) {
    (size, run_end) = (items[run[0]].size, run_start + run.size)
    for total in size..capacity + 1 {
      if needs[total] is none and needs[total - size] is some(count) and count < run_end {
        needs[total] = max(count, run_start) + 1
      }
    }

    run_start = run_end
  }

  var total = needs.find_last_where(count => count is not none) else panic("0 is always a total")
  var chosen = List<Size>()
  while needs[total] is some(count) and count > 0 {
    chosen.push(candidates[count - 1])
    total -= items[candidates[count - 1]].size
  }

  chosen
}

// Fills each room as full as it will go with the items that it may take, the smallest room first.
fn Attempt.fill(edit self, items: [Item], largest_first: [Size], only_homes: Bool) {
  for room in indexes(@free.size).sorted_by(room => @free[room]) {
    candidates = largest_first.filter(
      item => @rooms[item] is none and (not only_homes or items[item].home == room)
    )
    for item in fullest_subset(items, candidates, @free[room]) {
      @rooms[item] = room
      @free[room] -= items[item].size
    }
  }
}

fn Attempt.left_out(self) -> List<Size> {
  indexes(@rooms.size).filter(item => @rooms[item] is none)
}

fn Attempt.finished(self) -> List<Size>? {
  var rooms = List<Size>()
  for room in @rooms { rooms.push(try room) }
  rooms
}

pub fn indexes(count: Size) -> List<Size> { List.filled_by(count, index => index) }

type Search = found(List<Size>) | impossible | gave_up

fn tightest_room(free: [Size], needed: Int) -> Size? {
  room = try free.find_min_by(bytes => (bytes < needed, bytes))
  if free[room] >= needed { room } else { none }
}

// Backtracks through every arrangement. Each item tries the rooms from the tightest up, and only
// one of those that have the same space left.
fn search(items: [Item], largest_first: [Size], capacities: [Size], effort: Int) -> Search {
  slack = capacities.sum(bytes => Int(bytes)) - items.sum(item => Int(item.size))
  smallest = items.min_by(item => item.size) else return :found([])
  var free = copy capacities, rooms: List<Size> = List.filled(items.size, 0)
  var placed = 0, last_tried = 0, spent = 0
  while spent < effort {
    spent += free.size
    item = largest_first.get(placed) else return :found(rooms)
    wasted = free.sum(bytes => if bytes < smallest.size { Int(bytes) } else { 0 })
    if wasted <= slack
        and tightest_room(free, max(items[item].size, last_tried + 1)) is some(room) {
      rooms[item] = room
      free[room] -= items[item].size
      (placed, last_tried) = (placed + 1, 0)
    } else {
      previous = largest_first.get(placed - 1) else return :impossible
      free[rooms[previous]] += items[previous].size
      (placed, last_tried) = (placed - 1, free[rooms[previous]])
    }
  }

  :gave_up
}

// Returns each item's room.
pub fn pack(items: [Item], capacities: [Size], effort: Int = search_effort) -> List<Size> {
  largest_first = indexes(items.size).sorted_by(item => -items[item].size)

  // The original layout fitted, so staying close to it works even when the bank is nearly full.
  var from_home = Attempt(items, capacities)
  from_home.fill(items, largest_first, only_homes: true)
  from_home.fill(items, largest_first, only_homes: false)
  if from_home.finished() is some(rooms) { return rooms }

  var afresh = Attempt(items, capacities)
  afresh.fill(items, largest_first, only_homes: false)
  if afresh.finished() is some(rooms) { return rooms }

  outcome = search(items, largest_first, capacities, effort)
  if outcome is :found(rooms) { return rooms }

  (near, fresh) = (from_home.left_out(), afresh.left_out())
  left_out = if total_size(items, near) < total_size(items, fresh) { near } else { fresh }
  fail NoFit { left_out, is_certain: outcome is :impossible }
}
