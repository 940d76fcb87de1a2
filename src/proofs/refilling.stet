// Why banks can share one pair table, whichever entries each was paired with.
part of refilling

spec fn can_all_be_fitted(banks: [Contents], pairs: Pairs) -> Bool {
  every bank in banks { can_be_fitted(bank.messages, pairs, bank.rooms) }
}

// A message that was paired with the new entries holds this byte.
spec fn is_used_anew(byte: Int, outcomes: [Outcome]) -> Bool {
  any outcome in outcomes {
    outcome is :with_new(placed) and pairing.is_stored_in(byte, placed.messages)
  }
}

// The final pairs have the new entries that some banks use, and the old ones that the others do.
proof fn final_pairs_suit_all(
  refill: Refill,
  banks: [Contents],
  old_pairs: Pairs,
  pairs: Pairs,
  is_kept: ByteSet,
) {
  require are_outcomes(refill.outcomes, banks, refill.pairs, old_pairs)
  require agree_on(pairs, old_pairs, is_kept)
  require every outcome in refill.outcomes {
    match outcome {
      :with_new(placed) => pairing.show_alike(placed.messages, pairs, refill.pairs)
      :with_old(placed) => pairing.has_stored(is_kept, placed.messages)
      :unpaired(_) | :short(_) => true
    }
  }

  claim are_outcomes(refill.outcomes, banks, pairs, pairs)

  prove every at, outcome in refill.outcomes { is_outcome(outcome, banks[at], pairs, pairs) } by {
    if outcome is :with_old(placed) {
      pairing.only_used_entries_matter(placed.messages, pairs, old_pairs, is_kept)
    }
  }
}
