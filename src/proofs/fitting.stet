// What each attempt to fit a bank relies on, and why banks can share the table that results.
part of fitting

spec fn can_be_placed(messages: [Message], rooms: [Region]) -> Bool {
  are_apart(rooms) and every message in messages {
    any room in rooms { room.has(message.start) }
  }
}

spec fn came_from(messages: [Reworded], rooms: [Region]) -> Bool {
  are_apart(rooms) and every message in messages {
    any room in rooms { room.has(message.original.start) }
  }
}

spec fn can_be_fitted(messages: [Reworded], pairs: Pairs, rooms: [Region]) -> Bool {
  came_from(messages, rooms) and are_plain(messages, pairs)
}

spec fn are_hosts(hosts: [Size], message_count: Int) -> Bool {
  hosts.size == message_count and every host in hosts { host < message_count }
}

spec fn names_a_message(closest: Shortage?) -> Bool {
  if closest is some(shortage) { not shortage.left_out.is_empty() }
}

spec fn can_all_be_fitted(banks: [Contents], pairs: Pairs) -> Bool {
  every bank in banks { can_be_fitted(bank.messages, pairs, bank.rooms) }
}

spec fn Sharing.is_for(self, messages: [Reworded]) -> Bool {
  are_hosts(@hosts, messages.size) and are_joints_of(@joints, messages)
}

// A message that was paired with the new entries holds this byte.
spec fn is_used_anew(byte: Int, outcomes: [Outcome]) -> Bool {
  any outcome in outcomes {
    outcome is :with_new(placed) and pairing.is_stored_in(byte, placed.messages)
  }
}

// The final table has the new entries that some banks use, and the old ones that the others do.
proof fn one_table_suits_all(
  refill: Refill,
  banks: [Contents],
  old_pairs: Pairs,
  pairs: Pairs,
  is_kept: ByteSet,
) {
  require are_outcomes(refill.outcomes, banks, refill.pairs, old_pairs)
  require agree_on(pairs, old_pairs, is_kept)
  require every outcome in refill.outcomes {
    match outcome {
      :with_new(placed) => pairing.show_alike(placed.messages, pairs, refill.pairs)
      :with_old(placed) => pairing.has_stored(is_kept, placed.messages)
      :short(_) => true
    }
  }

  claim are_outcomes(refill.outcomes, banks, pairs, pairs)

  prove every at, outcome in refill.outcomes { is_outcome(outcome, banks[at], pairs, pairs) } by {
    if outcome is :with_old(placed) {
      pairing.only_used_entries_matter(placed.messages, pairs, old_pairs, is_kept)
    }
  }
}
