// Searches for a way to fit one bank's messages into its rooms, with pairs that are already chosen.
import ./encoding
import ./extract { Message }
import ./game_map { Region, are_apart }
import ./layout { Layout, Shortage, can_coexist, is_placement, lies_in }
import ./packing { indexes }
import ./pairing { Joints, are_joints_of, are_plain, find_joints, is_pairing, pair_all }
import ./pairs { Pairs, spelled_out }
import ./rewording { Reworded }

// How many ways of sharing tails may be tried, and how hard each is searched.
const max_sharings = 64
const brief_effort = packing.search_effort / max_sharings

// A bank that changes.
pub data Contents { messages: [Reworded], rooms: List<Region> }

// Where a bank's messages go, and which entries they were paired with.
pub type Outcome =
  | unpaired(Layout)  // the bank has no pair table
  | with_new(Layout)
  | with_old(Layout)
  | short(Shortage)

// How a bank's copies and tails usually share their bytes.
pub data Sharing { hosts: List<Size>, joints: List<Joints> }

// Each message has a place in one room, where it damages no other. What's stored there shows just
// what the message says, with these pairs.
pub spec fn is_fit(placed: [Message], messages: [Reworded], pairs: Pairs, rooms: [Region]) -> Bool {
  placed.size == messages.size
    and (every at, moved in placed {
      moved == Message {
        ..messages[at].original,
        tokens: messages[at].tokens,
        start: moved.start,
        paired: moved.paired,
      }
    })
    and (every moved in placed {
      lies_in(moved, rooms)
        and spelled_out(moved.paired, pairs.first, pairs.entries) == moved.tokens
    })
    and every one in placed {
      every other in placed { can_coexist(one, other) }
    }
}

// A bank is fitted with the entries that it was paired with, or its shortage names a message to
// shorten.
pub spec fn is_outcome(outcome: Outcome, bank: Contents, fresh: Pairs, old_pairs: Pairs) -> Bool {
  match outcome {
    :unpaired(placed) =>
      old_pairs.entries.is_empty() and is_fit(placed.messages, bank.messages, old_pairs, bank.rooms)
    :with_new(placed) => is_fit(placed.messages, bank.messages, fresh, bank.rooms)
    :with_old(placed) => is_fit(placed.messages, bank.messages, old_pairs, bank.rooms)
    :short(shortage) => not shortage.left_out.is_empty()
  }
}

spec fn came_from(messages: [Reworded], rooms: [Region]) -> Bool {
  are_apart(rooms) and every message in messages {
    any room in rooms { room.has(message.original.start) }
  }
}

pub spec fn can_be_fitted(messages: [Reworded], pairs: Pairs, rooms: [Region]) -> Bool {
  came_from(messages, rooms) and are_plain(messages, pairs)
}

pub spec fn Sharing.is_for(self, messages: [Reworded]) -> Bool {
  are_hosts(@hosts, messages.size) and are_joints_of(@joints, messages)
}

spec fn can_be_placed(messages: [Message], rooms: [Region]) -> Bool {
  are_apart(rooms) and every message in messages {
    any room in rooms { room.has(message.start) }
  }
}

spec fn are_hosts(hosts: [Size], message_count: Int) -> Bool {
  hosts.size == message_count and every host in hosts { host < message_count }
}

fn plain_bytes(messages: [Reworded]) -> List<List<u8>> {
  messages.map(message => encoding.encode(message.tokens))
}

pub fn usual_sharing(messages: [Reworded]) -> Sharing {
  claim result.is_for(messages)
  claim never panics

  hosts = layout.find_hosts(plain_bytes(messages))
  Sharing { joints: find_joints(messages, hosts), hosts }
}

// Returns every way to give each message a host, with those that share the most first. A tail may
// lie in any message that ends with it, or apart. Returns none if there are too many ways.
fn all_sharings(encoded: [List<u8>]) -> List<List<Size>>? {
  claim if result is some(found) {
    every hosts in found { are_hosts(hosts, encoded.size) }
  }

  claim never panics

  var firsts = Map<List<u8>, Size>()
  for index, bytes in encoded {
    invariant every done in encoded[..index] { firsts.has(done) }
    invariant every _, first in firsts { first < encoded.size }

    if not firsts.has(bytes) { firsts[bytes] = index }
  }

  // All the messages that end with one come just after it in this order.
  order = firsts.values().sorted_by(index => encoded[index].reversed())
  prove every index in order { index < encoded.size }
  var sharings: List<List<Size>> = [indexes(encoded.size)]
  for rank in reverse 0..order.size {
    invariant every hosts in sharings { are_hosts(hosts, encoded.size) }

    (tail, later) = (order[rank], order[rank..])
    holders = later[..later.partition_point(index => encoded[index].ends_with(encoded[tail]))]
    if holders.size == 1 { continue }

    var grown = List<List<Size>>()
    for hosts in sharings {
      invariant every each in grown { are_hosts(each, encoded.size) }

      for holder in holders.filter(index => hosts[index] == index) {
        invariant every each in grown { are_hosts(each, encoded.size) }

        if grown.size == max_sharings { return none }
        var chosen = copy hosts
        chosen[tail] = holder
        grown.push(chosen)
      }
    }

    sharings = grown
  }

  sharings
    .map(hosts => encoded.map(bytes => hosts[firsts[bytes]]))
    .sorted_by(hosts => Set.of(hosts).size)
}

// Each message is paired with no regard for the others.
fn paired_apart(messages: [Reworded], pairs: Pairs) -> List<Message> {
  proved require are_plain(messages, pairs)
  claim is_pairing(result, messages, pairs)
  claim never panics

  pair_all(messages, find_joints(messages, indexes(messages.size)), pairs)
}

// Returns false only if the messages wouldn't fit even if their tails cost nothing at all.
fn might_fit(messages: [Reworded], hosts: [Size], pairs: Pairs, rooms: [Region]) -> Bool {
  proved require can_be_fitted(messages, pairs, rooms), are_hosts(hosts, messages.size)
  claim never panics except [prelude.Slice.sum]

  whole = paired_apart(layout.own_hosts(hosts).map(index => messages[index]), pairs)
  if layout.bytes_needed(whole) > rooms.sum(room => Int(room.size())) { return false }
  _ = layout.place(whole, rooms, brief_effort) catch shortage { return not shortage.is_certain }

  true
}

// Messages that haven't changed keep the bytes that they had, which fitted.
fn paired_as_before(messages: [Reworded], pairs: Pairs) -> List<Message> {
  proved require are_plain(messages, pairs)
  claim is_pairing(result, messages, pairs)
  claim never panics

  var paired = paired_apart(messages, pairs)
  for index, message in messages {
    before = message.original.paired
    if pairs.spell_out(before) == message.tokens { paired[index].paired = before }
  }

  paired
}

// A code's number may be read as something else by a message that starts there. The two can then
// overlap without one's words ending the other's, and the search doesn't try that.
fn has_pointer_on_number(messages: [Reworded]) -> Bool {
  claim never panics

  starts = Set.of(messages.map(message => Int(message.original.start)))
  for message in messages {
    var offset = Int(message.original.start)
    for token in message.original.paired {
      if token is :pause(_) | :name(_) {
        offset += 1
        if starts.has(offset) { return true }
      }

      offset += 1
    }
  }

  false
}

// What the attempts to place one bank have shown so far.
type Search {
  shortages: List<Shortage> = [],
  has_untried_sharings: Bool = false,  // there were too many, and one of them might fit
}
  claim every shortage in @shortages { not shortage.left_out.is_empty() }

fn Search.closest(self) -> read Shortage? { @shortages.min_by(shortage => shortage.needed) }

// These are all the reasons why a bank might fit though no attempt did.
fn Search.gave_up(self, bank: Contents) -> Bool {
  @shortages.any(shortage => not shortage.is_certain)  // An attempt ran out of effort.
    or @has_untried_sharings
    or has_pointer_on_number(bank.messages)
}

fn Search.falls_short(self, bank: Contents) -> Outcome {
  proved require not @shortages.is_empty()

  closest = @closest() else panic("an attempt has failed")
  :short(Shortage { ..closest, is_certain: not @gave_up(bank) })
}

fn Search.try_placing(edit self, paired: [Message], rooms: [Region], effort: Size) -> Layout? {
  proved require can_be_placed(paired, rooms)
  claim if result is some(placed) {
    is_placement(placed.messages, paired, rooms)
  } else {
    not @shortages.is_empty()
  }

  claim never panics except [prelude.Slice.sum]

  // Finding what to leave out is slow, and wasted if an earlier attempt came closer.
  if @closest() is some(earlier)
      and layout.bytes_needed(paired) > max(earlier.needed, earlier.available) {
    return none
  }

  layout.place(paired, rooms, effort) catch shortage {
    @shortages.push(shortage)
    none
  }
}

// The start of a tail may split a pair in one host and not in another, or make its host too long
// for a room. So if the usual hosts won't do, there's more to try before a bank is called short.
fn Search.try_old_pairs(edit self, bank: Contents, hosts: [Size], pairs: Pairs) -> Layout? {
  proved require can_be_fitted(bank.messages, pairs, bank.rooms),
    are_hosts(hosts, bank.messages.size)
  claim if result is some(placed) {
    is_fit(placed.messages, bank.messages, pairs, bank.rooms)
  } else {
    not @shortages.is_empty()
  }

  claim never panics except [prelude.Slice.sum]

  Contents { messages, rooms } = bank
  usual = pair_all(messages, find_joints(messages, hosts), pairs)
  if @try_placing(usual, rooms, packing.search_effort) is some(placed) { return placed }

  if might_fit(messages, hosts, pairs, rooms) {
    if all_sharings(plain_bytes(messages)) is some(sharings) {
      for other_hosts in sharings {
        paired = pair_all(messages, find_joints(messages, other_hosts), pairs)
        if @try_placing(paired, rooms, brief_effort) is some(placed) { return placed }
      }
    } else {
      @has_untried_sharings = true
    }
  }

  @try_placing(paired_as_before(messages, pairs), rooms, brief_effort)
}

pub fn fit_unpaired(bank: Contents) -> Outcome {
  proved require came_from(bank.messages, bank.rooms)
  claim every pairs: Pairs {
    if pairs.entries.is_empty() { is_outcome(result, bank, pairs, pairs) }
  }

  claim never panics except [prelude.Slice.sum]

  var search = Search {}
  plain = bank.messages.map(message => message.stored_as(message.tokens))
  placed = search.try_placing(plain, bank.rooms, packing.search_effort)
    else return search.falls_short(bank)
  :unpaired(placed)
}

// Tries the fresh entries, and then the old ones. No message is longer with the fresh entries than
// with no pairs, so that needn't be tried.
pub fn fit_paired(bank: Contents, sharing: Sharing, fresh: Pairs, old_pairs: Pairs) -> Outcome {
  proved require can_be_fitted(bank.messages, old_pairs, bank.rooms), sharing.is_for(bank.messages)
  proved require fresh.first == old_pairs.first, fresh.entries.size == old_pairs.entries.size
  claim is_outcome(result, bank, fresh, old_pairs)
  claim never panics except [prelude.Slice.sum]

  var search = Search {}
  paired = pair_all(bank.messages, sharing.joints, fresh)
  if search.try_placing(paired, bank.rooms, packing.search_effort) is some(placed) {
    return :with_new(placed)
  }

  placed = search.try_old_pairs(bank, sharing.hosts, old_pairs) else return search.falls_short(bank)
  :with_old(placed)
}
