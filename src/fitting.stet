// Finds a way for the banks that have one pair table to fit their messages into their rooms.
part proofs/fitting

import ./choosing
import ./encoding
import ./extract { Message }
import ./game_map { Region, are_apart, entry_size }
import ./layout { Layout, Shortage, can_coexist, is_placement, lies_in }
import ./packing { indexes }
import ./pairing {
  ByteSet, Joints, add_stored, agree_on, all_bytes, no_bytes, with_entries_of, are_joints_of,
  are_plain, find_joints, is_pairing, pair_all,
}
import ./pairs { Pairs, spelled_out }
import ./rewording { Reworded }

// How many ways of sharing tails may be tried, and how hard each is searched.
const max_sharings = 64
const brief_effort = packing.search_effort / max_sharings

// A bank that changes.
pub data Contents { messages: [Reworded], rooms: List<Region> }

// Where a bank's messages go, and which entries they were paired with.
pub type Outcome = with_new(Layout) | with_old(Layout) | short(Shortage)

// What a table is to hold, and the outcome for each of its banks.
pub data Refill { pairs: Pairs, outcomes: List<Outcome> }

// How a bank's copies and tails usually share their bytes.
data Sharing { hosts: List<Size>, joints: List<Joints> }

// Each message has a place in one room, where it damages no other. What's stored there shows just
// what the message says, with these pairs.
pub spec fn is_fit(placed: [Message], messages: [Reworded], pairs: Pairs, rooms: [Region]) -> Bool {
  placed.size == messages.size
    and (every at, moved in placed {
      moved == Message {
        ..messages[at].original,
        tokens: messages[at].tokens,
        start: moved.start,
        paired: moved.paired,
      }
    })
    and (every moved in placed {
      lies_in(moved, rooms)
        and spelled_out(moved.paired, pairs.first, pairs.entries) == moved.tokens
    })
    and every one in placed {
      every other in placed { can_coexist(one, other) }
    }
}

// A bank is fitted with the entries that it was paired with, or its shortage names a message to
// shorten.
spec fn is_outcome(outcome: Outcome, bank: Contents, fresh: Pairs, old_pairs: Pairs) -> Bool {
  match outcome {
    :with_new(placed) => is_fit(placed.messages, bank.messages, fresh, bank.rooms)
    :with_old(placed) => is_fit(placed.messages, bank.messages, old_pairs, bank.rooms)
    :short(shortage) => not shortage.left_out.is_empty()
  }
}

spec fn are_outcomes(
  outcomes: [Outcome],
  banks: [Contents],
  fresh: Pairs,
  old_pairs: Pairs,
) -> Bool {
  outcomes.size == banks.size
    and every at, outcome in outcomes { is_outcome(outcome, banks[at], fresh, old_pairs) }
}

// The bytes that take up room, with a zero wherever no pair may go.
fn pairable_text(messages: [Reworded], hosts: [Size], joints: [Joints]) -> List<u8> {
  proved require hosts.size == messages.size, are_joints_of(joints, messages)
  claim never panics

  var text = List<u8>()
  for index, message in messages {
    if hosts[index] != index { continue }
    for at, token in message.tokens {
      text.push(match token {
        :letter(byte) => byte
        :space => encoding.space_code
        :line | :box | :pause(_) | :name(_) => 0
      })

      if not joints[index][at] { text.push(0) }
    }

    text.push(0)
  }

  text
}

// Returns a table like the old one, with the kept entries in their places. Those that are left over
// hold zeros, so none is used.
fn fresh_pairs(text: [u8], old_pairs: Pairs, is_kept: ByteSet) -> Pairs {
  claim agree_on(result, old_pairs, is_kept)
  claim never panics

  var given = List<[u8; 2]>(), free = List<Size>()
  for entry in 0..old_pairs.entries.size / entry_size {
    at = entry * entry_size
    if is_kept.get(Int(old_pairs.first) + entry) == true {
      given.push([old_pairs.entries[at], old_pairs.entries[at + 1]])
    } else {
      free.push(at)
    }
  }

  var entries = List.filled(old_pairs.entries.size, u8(0))
  for rank, pair in choosing.choose(text, given, free.size) {
    entries[free[rank]..free[rank] + entry_size].copy_from(pair)
  }

  with_entries_of(Pairs { first: old_pairs.first, entries }, old_pairs, is_kept)
}

// Returns every way to give each message a host, with those that share the most first. A tail may
// lie in any message that ends with it, or apart. Returns none if there are too many ways.
fn all_sharings(encoded: [List<u8>]) -> List<List<Size>>? {
  claim if result is some(found) {
    every hosts in found { are_hosts(hosts, encoded.size) }
  }

  claim never panics

  var firsts = Map<List<u8>, Size>()
  for index, bytes in encoded {
    invariant every done in encoded[..index] { firsts.has(done) }
    invariant every _, first in firsts { first < encoded.size }

    if not firsts.has(bytes) { firsts[bytes] = index }
  }

  // All the messages that end with one come just after it in this order.
  order = firsts.values().sorted_by(index => encoded[index].reversed())
  prove every index in order { index < encoded.size }
  var sharings: List<List<Size>> = [indexes(encoded.size)]
  for rank in reverse 0..order.size {
    invariant every hosts in sharings { are_hosts(hosts, encoded.size) }

    (tail, later) = (order[rank], order[rank..])
    holders = later[..later.partition_point(index => encoded[index].ends_with(encoded[tail]))]
    if holders.size == 1 { continue }

    var grown = List<List<Size>>()
    for hosts in sharings {
      invariant every each in grown { are_hosts(each, encoded.size) }

      for holder in holders.filter(index => hosts[index] == index) {
        invariant every each in grown { are_hosts(each, encoded.size) }

        if grown.size == max_sharings { return none }
        var chosen = copy hosts
        chosen[tail] = holder
        grown.push(chosen)
      }
    }

    sharings = grown
  }

  sharings
    .map(hosts => encoded.map(bytes => hosts[firsts[bytes]]))
    .sorted_by(hosts => Set.of(hosts).size)
}

// Each message is paired with no regard for the others.
fn paired_apart(messages: [Reworded], pairs: Pairs) -> List<Message> {
  proved require are_plain(messages, pairs)
  claim is_pairing(result, messages, pairs)
  claim never panics

  pair_all(messages, find_joints(messages, indexes(messages.size)), pairs)
}

// Returns false only if the messages wouldn't fit even if their tails cost nothing at all.
fn might_fit(messages: [Reworded], hosts: [Size], pairs: Pairs, rooms: [Region]) -> Bool {
  proved require can_be_fitted(messages, pairs, rooms), are_hosts(hosts, messages.size)
  claim never panics except [prelude.Slice.sum]

  whole = paired_apart(layout.own_hosts(hosts).map(index => messages[index]), pairs)
  if layout.bytes_needed(whole) > rooms.sum(room => Int(room.size())) { return false }
  _ = layout.place(whole, rooms, brief_effort) catch shortage { return not shortage.is_certain }

  true
}

// Messages that haven't changed keep the bytes that they had, which fitted.
fn paired_as_before(messages: [Reworded], pairs: Pairs) -> List<Message> {
  proved require are_plain(messages, pairs)
  claim is_pairing(result, messages, pairs)
  claim never panics

  var paired = paired_apart(messages, pairs)
  for index, message in messages {
    before = message.original.paired
    if pairs.spell_out(before) == message.tokens { paired[index].paired = before }
  }

  paired
}

// Keeps the shortage that needs the fewest bytes. It's certain only if they all are.
fn try_placing(
  paired: [Message],
  rooms: [Region],
  effort: Size,
  edit closest: Shortage?,
) -> Layout? {
  proved require can_be_placed(paired, rooms)
  claim if result is some(placed) {
    is_placement(placed.messages, paired, rooms)
  } else {
    closest is not none
  }

  claim if names_a_message(old closest) { names_a_message(closest) }
  claim never panics except [prelude.Slice.sum]

  // Finding what to leave out is slow, and wasted if an earlier attempt came closer.
  if closest is some(earlier)
      and layout.bytes_needed(paired) > max(earlier.needed, earlier.available) {
    return none
  }

  layout.place(paired, rooms, effort) catch shortage {
    earlier = closest.take() else shortage
    is_certain = earlier.is_certain and shortage.is_certain
    closest = Shortage {
      ..(if shortage.needed < earlier.needed { shortage } else { earlier }),
      is_certain,
    }

    none
  }
}

// The start of a tail may split a pair in one host and not in another, or make its host too long
// for a room. So if the usual hosts won't do, there's more to try before a bank is called short.
fn place_with_old_pairs(
  messages: [Reworded],
  hosts: [Size],
  pairs: Pairs,
  rooms: [Region],
  edit closest: Shortage?,
) -> Layout? {
  proved require can_be_fitted(messages, pairs, rooms), are_hosts(hosts, messages.size)
  claim if result is some(placed) {
    is_fit(placed.messages, messages, pairs, rooms)
  } else {
    closest is not none
  }

  claim if names_a_message(old closest) { names_a_message(closest) }
  claim never panics except [prelude.Slice.sum]

  usual = pair_all(messages, find_joints(messages, hosts), pairs)
  if try_placing(usual, rooms, packing.search_effort, edit closest) is some(placed) {
    return placed
  }

  if might_fit(messages, hosts, pairs, rooms) {
    if all_sharings(plain_bytes(messages)) is some(sharings) {
      for other_hosts in sharings {
        paired = pair_all(messages, find_joints(messages, other_hosts), pairs)
        if try_placing(paired, rooms, brief_effort, edit closest) is some(placed) { return placed }
      }
    } else if edit closest is some(shortage) {
      shortage.is_certain = false
    }
  }

  try_placing(paired_as_before(messages, pairs), rooms, brief_effort, edit closest)
}

fn plain_bytes(messages: [Reworded]) -> List<List<u8>> {
  messages.map(message => encoding.encode(message.tokens))
}

fn usual_sharing(messages: [Reworded]) -> Sharing {
  claim result.is_for(messages)
  claim never panics

  hosts = layout.find_hosts(plain_bytes(messages))
  Sharing { joints: find_joints(messages, hosts), hosts }
}

fn has_pointer_on_number(messages: [Reworded]) -> Bool {
  claim never panics

  starts = Set.of(messages.map(message => Int(message.original.start)))
  for message in messages {
    var offset = Int(message.original.start)
    for token in message.original.paired {
      if token is :pause(_) | :name(_) {
        offset += 1
        if starts.has(offset) { return true }
      }

      offset += 1
    }
  }

  false
}

// A code's number may be read as something else by a message that starts there. The two can then
// overlap without one's words ending the other's, and the search doesn't try that.
fn falls_short(bank: Contents, shortage: Shortage) -> Outcome {
  :short(Shortage {
    ..shortage,
    is_certain: shortage.is_certain and not has_pointer_on_number(bank.messages),
  })
}

fn place_plain(bank: Contents) -> Outcome {
  proved require came_from(bank.messages, bank.rooms)
  claim every pairs: Pairs {
    if pairs.entries.is_empty() { is_outcome(result, bank, pairs, pairs) }
  }

  claim never panics except [prelude.Slice.sum]

  plain = bank.messages.map(message => message.stored_as(message.tokens))
  :with_old(layout.place(plain, bank.rooms) catch shortage { return falls_short(bank, shortage) })
}

// No message is longer with the fresh entries than with no pairs, so that needn't be tried.
fn place_paired(bank: Contents, sharing: Sharing, fresh: Pairs, old_pairs: Pairs) -> Outcome {
  proved require can_be_fitted(bank.messages, old_pairs, bank.rooms), sharing.is_for(bank.messages)
  proved require fresh.first == old_pairs.first, fresh.entries.size == old_pairs.entries.size
  claim is_outcome(result, bank, fresh, old_pairs)
  claim never panics except [prelude.Slice.sum]

  var closest: Shortage? = none
  paired = pair_all(bank.messages, sharing.joints, fresh)
  if try_placing(paired, bank.rooms, packing.search_effort, edit closest) is some(placed) {
    return :with_new(placed)
  }

  placed = place_with_old_pairs(bank.messages, sharing.hosts, old_pairs, bank.rooms, edit closest)
    else return falls_short(bank, closest else panic("each attempt leaves a shortage"))
  :with_old(placed)
}

// Chooses the entries that aren't kept, and tries each bank with them. A bank that needed the old
// entries in an earlier try stays as it was placed then, and has no say in the choice.
fn try_refilling(
  banks: [Contents],
  sharings: [Sharing],
  old_pairs: Pairs,
  is_kept: ByteSet,
  earlier: [Outcome],
) -> Refill {
  proved require can_all_be_fitted(banks, old_pairs), sharings.size == banks.size
  proved require every at, bank in banks {
    sharings[at].is_for(bank.messages)
      and if earlier.get(at) is some(:with_old(placed)) {
        is_fit(placed.messages, bank.messages, old_pairs, bank.rooms)
      }
  }

  claim agree_on(result.pairs, old_pairs, is_kept)
  claim are_outcomes(result.outcomes, banks, result.pairs, old_pairs)
  claim never panics except [prelude.Slice.sum]

  var text = List<u8>()
  for at, bank in banks {
    if earlier.get(at) is not some(:with_old(_)) {
      text.append(pairable_text(bank.messages, sharings[at].hosts, sharings[at].joints))
    }
  }

  fresh = fresh_pairs(text, old_pairs, is_kept)
  var outcomes = List<Outcome>()
  for at, bank in banks {
    if earlier.get(at) is some(:with_old(placed)) {
      outcomes.push(:with_old(placed))
    } else {
      outcomes.push(place_paired(bank, sharings[at], fresh, old_pairs))
    }
  }

  Refill { pairs: fresh, outcomes }
}

// The held entries, and those that are used by the banks that needed the old ones.
fn bytes_to_keep(outcomes: [Outcome], is_held: ByteSet) -> ByteSet {
  claim pairing.has_all(result, is_held)
  claim every outcome in outcomes {
    if outcome is :with_old(placed) { pairing.has_stored(result, placed.messages) }
  }

  claim never panics

  var is_kept = is_held
  for outcome in outcomes {
    if outcome is :with_old(placed) { add_stored(edit is_kept, placed.messages) }
  }

  is_kept
}

fn Refill.replaces_any(self, old_pairs: Pairs, bytes: ByteSet) -> Bool {
  proved require @pairs.first == old_pairs.first, @pairs.entries.size == old_pairs.entries.size
  claim result or agree_on(@pairs, old_pairs, bytes)
  claim never panics

  with_entries_of(@pairs, old_pairs, bytes) != @pairs
}

// Gives each entry that no placed message uses its old bytes back.
fn keep_unused(old_pairs: Pairs, fresh: Pairs, outcomes: [Outcome]) -> Pairs {
  proved require fresh.first == old_pairs.first, fresh.entries.size == old_pairs.entries.size
  claim result.first == fresh.first and result.entries.size == fresh.entries.size
  claim every at, byte in result.entries {
    byte == old_pairs.entries[at]
      or (byte == fresh.entries[at] and is_used_anew(fresh.first + at / 2, outcomes))
  }

  claim every outcome in outcomes {
    if outcome is :with_new(placed) { pairing.show_alike(placed.messages, result, fresh) }
  }

  claim never panics

  var is_used = no_bytes
  for at, outcome in outcomes {
    invariant every byte in 0..256 { is_used[byte] == is_used_anew(byte, outcomes[..at]) }

    if outcome is :with_new(placed) { add_stored(edit is_used, placed.messages) }
  }

  pairs = with_entries_of(old_pairs, fresh, is_used)
  prove every outcome in outcomes {
    if outcome is :with_new(placed) { pairing.show_alike(placed.messages, pairs, fresh) }
  } by {
    if outcome is :with_new(placed) {
      pairing.only_used_entries_matter(placed.messages, pairs, fresh, is_used)
    }
  }

  pairs
}

// Refills one table for all of these banks. The held entries are in use elsewhere, so they stay as
// they are. A bank is short only if it doesn't fit with the old entries either.
pub fn fit(banks: [Contents], old_pairs: Pairs, is_held: ByteSet) -> Refill {
  proved require can_all_be_fitted(banks, old_pairs)

  // Pairs never change what a message says or where it breaks, whatever happens to the table.
  claim are_outcomes(result.outcomes, banks, result.pairs, result.pairs)
  claim agree_on(result.pairs, old_pairs, is_held)

  // An entry that no message uses keeps its old bytes.
  claim every at, byte in result.pairs.entries {
    old_pairs.entries.get(at) == byte or is_used_anew(old_pairs.first + at / 2, result.outcomes)
  }

  // A total would have to pass 2^63 bytes to overflow.
  claim never panics except [prelude.Slice.sum]

  if old_pairs.entries.is_empty() {
    return Refill { pairs: old_pairs, outcomes: banks.map(place_plain) }
  }

  sharings = banks.map(bank => usual_sharing(bank.messages))
  var refill = try_refilling(banks, sharings, old_pairs, is_held, [])
  is_kept = bytes_to_keep(refill.outcomes, is_held)
  if refill.replaces_any(old_pairs, is_kept) {
    refill = try_refilling(banks, sharings, old_pairs, is_kept, refill.outcomes)
  }

  // Each new choice could send one more bank back to the old entries, so this try is the last.
  if refill.replaces_any(old_pairs, bytes_to_keep(refill.outcomes, is_held)) {
    refill = try_refilling(banks, sharings, old_pairs, all_bytes, refill.outcomes)
  }

  pairs = keep_unused(old_pairs, refill.pairs, refill.outcomes)
  spec is_needed = bytes_to_keep(refill.outcomes, is_held)
  prove agree_on(refill.pairs, old_pairs, is_needed)
  proof one_table_suits_all(refill, banks, old_pairs, pairs, is_needed)
  Refill { pairs, outcomes: refill.outcomes }
}
