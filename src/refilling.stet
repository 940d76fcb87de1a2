// Chooses what one pair table is to hold, for all the changed banks that name it.
part proofs/refilling

import ./choosing
import ./encoding
import ./fitting { Contents, Outcome, Sharing, can_be_fitted, is_fit, is_outcome }
import ./game_map { entry_size }
import ./pairing {
  ByteSet, Joints, add_stored, agree_on, all_bytes, are_joints_of, no_bytes, with_entries_of,
}
import ./pairs { Pairs }
import ./rewording { Reworded }

// What a table is to hold, and the outcome for each of its banks.
pub data Refill { pairs: Pairs, outcomes: List<Outcome> }

spec fn are_outcomes(
  outcomes: [Outcome],
  banks: [Contents],
  fresh: Pairs,
  old_pairs: Pairs,
) -> Bool {
  outcomes.size == banks.size
    and every at, outcome in outcomes { is_outcome(outcome, banks[at], fresh, old_pairs) }
}

// The bytes that take up room, with a zero wherever no pair may go.
fn pairable_text(messages: [Reworded], hosts: [Size], joints: [Joints]) -> List<u8> {
  proved require hosts.size == messages.size, are_joints_of(joints, messages)
  claim never panics

  var text = List<u8>()
  for index, message in messages {
    if hosts[index] != index { continue }
    for at, token in message.tokens {
      text.push(match token {
        :letter(byte) => byte
        :space => encoding.space_code
        :line | :box | :pause(_) | :name(_) => 0
      })

      if not joints[index][at] { text.push(0) }
    }

    text.push(0)
  }

  text
}

// Returns as many entries as there were, with the kept ones in their places. Those that are left
// over hold zeros, so none is used.
fn fresh_pairs(text: [u8], old_pairs: Pairs, is_kept: ByteSet) -> Pairs {
  claim agree_on(result, old_pairs, is_kept)
  claim never panics

  var given = List<[u8; 2]>(), free = List<Size>()
  for entry in 0..old_pairs.entries.size / entry_size {
    at = entry * entry_size
    if is_kept.get(Int(old_pairs.first) + entry) == true {
      given.push([old_pairs.entries[at], old_pairs.entries[at + 1]])
    } else {
      free.push(at)
    }
  }

  var entries = List.filled(old_pairs.entries.size, u8(0))
  for rank, pair in choosing.choose(text, given, free.size) {
    entries[free[rank]..free[rank] + entry_size].copy_from(pair)
  }

  with_entries_of(Pairs { first: old_pairs.first, entries }, old_pairs, is_kept)
}

// Chooses the entries that aren't kept, and tries each bank with them. A bank that needed the old
// entries in an earlier try stays as it was placed then, and has no say in the choice.
fn try_refilling(
  banks: [Contents],
  sharings: [Sharing],
  old_pairs: Pairs,
  is_kept: ByteSet,
  earlier: [Outcome],
) -> Refill {
  proved require can_all_be_fitted(banks, old_pairs), sharings.size == banks.size
  proved require every at, bank in banks {
    sharings[at].is_for(bank.messages)
      and if earlier.get(at) is some(:with_old(placed)) {
        is_fit(placed.messages, bank.messages, old_pairs, bank.rooms)
      }
  }

  claim agree_on(result.pairs, old_pairs, is_kept)
  claim are_outcomes(result.outcomes, banks, result.pairs, old_pairs)
  claim never panics except [prelude.Slice.sum]

  var text = List<u8>()
  for at, bank in banks {
    if earlier.get(at) is not some(:with_old(_)) {
      text.append(pairable_text(bank.messages, sharings[at].hosts, sharings[at].joints))
    }
  }

  fresh = fresh_pairs(text, old_pairs, is_kept)
  var outcomes = List<Outcome>()
  for at, bank in banks {
    if earlier.get(at) is some(:with_old(placed)) {
      outcomes.push(:with_old(placed))
    } else {
      outcomes.push(fitting.fit_paired(bank, sharings[at], fresh, old_pairs))
    }
  }

  Refill { pairs: fresh, outcomes }
}

// The held entries, and those that are used by the banks that needed the old ones.
fn bytes_to_keep(outcomes: [Outcome], is_held: ByteSet) -> ByteSet {
  claim pairing.has_all(result, is_held)
  claim every outcome in outcomes {
    if outcome is :with_old(placed) { pairing.has_stored(result, placed.messages) }
  }

  claim never panics

  var is_kept = is_held
  for outcome in outcomes {
    if outcome is :with_old(placed) { add_stored(edit is_kept, placed.messages) }
  }

  is_kept
}

fn Refill.replaces_any(self, old_pairs: Pairs, bytes: ByteSet) -> Bool {
  proved require @pairs.first == old_pairs.first, @pairs.entries.size == old_pairs.entries.size
  claim result or agree_on(@pairs, old_pairs, bytes)
  claim never panics

  with_entries_of(@pairs, old_pairs, bytes) != @pairs
}

// Gives each entry that no placed message uses its old bytes back.
fn keep_unused(old_pairs: Pairs, fresh: Pairs, outcomes: [Outcome]) -> Pairs {
  proved require fresh.first == old_pairs.first, fresh.entries.size == old_pairs.entries.size
  claim result.first == fresh.first and result.entries.size == fresh.entries.size
  claim every at, byte in result.entries {
    byte == old_pairs.entries[at]
      or (byte == fresh.entries[at] and is_used_anew(fresh.first + at / 2, outcomes))
  }

  claim every outcome in outcomes {
    if outcome is :with_new(placed) { pairing.show_alike(placed.messages, result, fresh) }
  }

  claim never panics

  var is_used = no_bytes
  for at, outcome in outcomes {
    invariant every byte in 0..256 { is_used[byte] == is_used_anew(byte, outcomes[..at]) }

    if outcome is :with_new(placed) { add_stored(edit is_used, placed.messages) }
  }

  pairs = with_entries_of(old_pairs, fresh, is_used)
  prove every outcome in outcomes {
    if outcome is :with_new(placed) { pairing.show_alike(placed.messages, pairs, fresh) }
  } by {
    if outcome is :with_new(placed) {
      pairing.only_used_entries_matter(placed.messages, pairs, fresh, is_used)
    }
  }

  pairs
}

// The held entries are in use elsewhere, so they stay as they are. A bank is short only if it
// doesn't fit with the old entries either.
pub fn refill_for(banks: [Contents], old_pairs: Pairs, is_held: ByteSet) -> Refill {
  proved require can_all_be_fitted(banks, old_pairs)

  // Pairs never change what a message says or where it breaks, whatever happens to the entries.
  claim are_outcomes(result.outcomes, banks, result.pairs, result.pairs)
  claim agree_on(result.pairs, old_pairs, is_held)

  // An entry that no message uses keeps its old bytes.
  claim every at, byte in result.pairs.entries {
    old_pairs.entries.get(at) == byte or is_used_anew(old_pairs.first + at / 2, result.outcomes)
  }

  // A total would have to pass 2^63 bytes to overflow.
  claim never panics except [prelude.Slice.sum]

  if old_pairs.entries.is_empty() {
    return Refill { pairs: old_pairs, outcomes: banks.map(fitting.fit_unpaired) }
  }

  sharings = banks.map(bank => fitting.usual_sharing(bank.messages))
  var refill = try_refilling(banks, sharings, old_pairs, is_held, [])
  is_kept = bytes_to_keep(refill.outcomes, is_held)
  if refill.replaces_any(old_pairs, is_kept) {
    refill = try_refilling(banks, sharings, old_pairs, is_kept, refill.outcomes)
  }

  // Each new choice could send one more bank back to the old entries, so this try is the last.
  if refill.replaces_any(old_pairs, bytes_to_keep(refill.outcomes, is_held)) {
    refill = try_refilling(banks, sharings, old_pairs, all_bytes, refill.outcomes)
  }

  pairs = keep_unused(old_pairs, refill.pairs, refill.outcomes)
  spec is_needed = bytes_to_keep(refill.outcomes, is_held)
  prove agree_on(refill.pairs, old_pairs, is_needed)
  proof final_pairs_suit_all(refill, banks, old_pairs, pairs, is_needed)
  Refill { pairs, outcomes: refill.outcomes }
}
