// Hands out the indexes of a frame, so that the duplicates at each position go in turn.
import ./keys { Key }

pub type Seats {
  pub readonly frame: [Key],
  firsts: List<u32>,  // For each speck, the first that's at its position.
  counts: List<u32>,  // For each of those, how many have been given.
  // Each index may be asked for once. Until then, a seat at its position is kept for it.
  kept: ProofOnly<List<Int>>,
}
  claim @firsts.size == @frame.size and @counts.size == @frame.size and @kept.size == @frame.size
  claim are_firsts(@firsts, @frame)
  claim every at, seat in @kept {
    seat < 0
      or seat < @frame.size
        and @firsts[seat] == @firsts[at]
        and seat >= @firsts[at] + @counts[@firsts[at]]
  }
  claim every j in 0..@kept.size {
    every i in 0..j { @kept[i] < 0 or @kept[i] != @kept[j] }
  }

spec fn are_firsts(firsts: [u32], frame: [Key]) -> Bool {
  firsts.size <= frame.size and every at, first in firsts {
    first <= at and every between in Int(first)..at + 1 {
      firsts[between] == first and frame[between] == frame[at]
    }
  }
}

// -1 stands for a speck that has no partner, and so never asks.
pub spec fn Seats.may_ask(self, at: Int) -> Bool { at < 0 or at < @kept.size and @kept[at] >= 0 }

pub spec fn Seats.is_given(self, at: Int) -> Bool {
  0 <= at < @firsts.size and @firsts[at] < @counts.size and at < @firsts[at] + @counts[@firsts[at]]
}

pub fn Seats.of(frame: [Key]) -> Seats {
  claim result.frame == frame and every at in 0..frame.size { result.may_ask(at) }

  var firsts = List.filled(frame.size, u32(0))
  for at in 0..frame.size {
    firsts[at] = if at > 0 and frame[at - 1] == frame[at] { firsts[at - 1] } else { u32(at) }
  }

  Seats {
    frame,
    firsts,
    counts: List.filled(frame.size, u32(0)),
    kept: proof_only(range_list(0, frame.size)),
  }
}

// Returns the first index at this one's position that hasn't been given yet.
pub inline fn Seats.next(edit self, at: Size) -> Size {
  proved require @may_ask(at)
  claim @frame == old @frame and result < @frame.size and @frame[result] == @frame[at]
  claim not (old self).is_given(result) and @is_given(result)
  claim every other in 0..@frame.size { @is_given(other) or not (old self).is_given(other) }
  claim every other in 0..@frame.size {
    other == at or @may_ask(other) or not (old self).may_ask(other)
  }

  first = @firsts[at]
  seat = Int(first) + @counts[first]
  @counts[first] += 1
  @kept = proof_only(
    @kept.map(other => if other == seat { @kept[at] } else { other }).with_item_at(at, -1)
  )
  seat
}
