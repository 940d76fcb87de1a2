// Chooses the pairs that make some text small, one at a time, by what each adds to the savings.
//
// A chosen pair that overlaps others makes a chain with them, in which every other one can be used.
// So a new pair saves a byte just where the chains on both sides of it have even lengths.

// The place between two bytes, if no chosen pair spans it. The text of many banks has millions,
// and choosing takes about as long as reading them from memory.
data Gap {
  candidate: u16,      // the pair that would span it, or `no_pair`
  is_after_odd: Bool,  // whether an odd number of chosen pairs lie between it and the gap before
}

const no_pair = 0
const given_pair = 1       // One candidate stands for all the pairs that were given.
const first_candidate = 2  // The pairs in the text are numbered from here.

// Returns each candidate's two bytes, and the gap after each byte of the text.
fn find_gaps(text: [u8], given: [[u8; 2]]) -> (List<[u8; 2]>, List<Gap>) {
  claim result.0.size > 0 and every gap in result.1 { gap.candidate < result.0.size }

  // `no_pair` and `given_pair` have places in the list, but are never chosen.
  placeholder: [u8; 2] = [0, 0]
  var candidates = List.filled(first_candidate, placeholder)
  var numbers = Map<[u8; 2], u16>()
  var gaps = List<Gap>()
  for pair in given { numbers[pair] = given_pair }
  for at, byte in text {
    invariant candidates.size >= first_candidate
      and every number in first_candidate..candidates.size {
        numbers.get(candidates[number]) is some(found)
          and found == number
          and candidates[number][0] >= ' '
          and candidates[number][1] >= ' '
      }

    invariant every _, number in numbers { number < candidates.size }

    // There are only 224 bytes from the space's on, so each pair of them has a 16-bit number.
    proof pigeonhole_in_range(
      candidates[first_candidate..],
      pair => 224 * (pair[0] - 32) + pair[1] - 32,
      0,
      224 * 224,
    )
    var candidate: u16 = no_pair
    if byte >= ' ' and text.get(at + 1) is some(next) and next >= ' ' {
      candidate = numbers.get_or_insert([byte, next], u16(candidates.size))
      if candidate == candidates.size { candidates.push([byte, next]) }
    }

    gaps.push(Gap { candidate, is_after_odd: false })
  }

  (candidates, gaps)
}

// Returns how many more bytes would be saved by each candidate.
fn find_savings(gaps: [Gap], candidate_count: Size) -> List<Int> {
  proved require candidate_count > 0, every gap in gaps { gap.candidate < candidate_count }
  claim result.size == candidate_count
  claim never panics

  var savings = List.filled(candidate_count, 0), previous: u16 = no_pair, was_after_odd = false
  for gap in gaps {
    savings[previous] += if was_after_odd or gap.is_after_odd { 0 } else { 1 }

    // A candidate that comes twice in a row joins the chains around its first place.
    was_after_odd = if gap.candidate == previous {
      was_after_odd == gap.is_after_odd
    } else {
      gap.is_after_odd
    }

    previous = gap.candidate
  }

  savings[no_pair] = 0
  savings
}

fn close_gaps(edit gaps: List<Gap>, chosen: Size) {
  claim every gap in gaps {
    any earlier in old gaps { earlier.candidate == gap.candidate }
  }

  claim never panics

  var kept = 0, is_odd = false
  for at in 0..gaps.size {
    gap = gaps[at]
    is_odd = is_odd != gap.is_after_odd
    if gap.candidate == chosen {
      is_odd = not is_odd
    } else {
      gaps[kept] = Gap { candidate: gap.candidate, is_after_odd: is_odd }
      (kept, is_odd) = (kept + 1, false)
    }
  }

  gaps.truncate(kept)
}

// Returns up to `count` pairs of letters and spaces, to go with the given ones. No pair takes in a
// byte below the space's.
pub fn choose(text: [u8], given: [[u8; 2]], count: Size) -> List<[u8; 2]> {
  claim result.size <= count
  claim never panics

  (candidates, open) = find_gaps(text, given)
  var gaps = open, chosen = List<[u8; 2]>()
  close_gaps(edit gaps, given_pair)
  while chosen.size < count {
    savings = find_savings(gaps, candidates.size)
    best = savings.find_max_by(bytes => bytes) else break
    if savings[best] == 0 { break }
    chosen.push(candidates[best])
    close_gaps(edit gaps, best)
  }

  chosen
}
