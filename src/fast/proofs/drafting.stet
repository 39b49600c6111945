// Why no speck has two partners once the strips are joined.
part of drafting

// Each target that's left is its source's own claim, and no other strip has a better one.
spec fn has_won(rivals: [Pairs], strip: Int, targets: [u32]) -> Bool {
  0 <= strip < rivals.size and every source, target in targets {
    if target < rivals[strip].claims.size {
      rivals[strip].claims[target] != pairing.unclaimed
        and pairing.source_of(rivals[strip].claims[target]) == source
        and every rival in 0..rivals.size { not pairing.loses_to(rivals, strip, target, rival) }
    }
  }
}

spec fn Moves.is_won(self, rivals: [Pairs], strip: Int, targets: [u32]) -> Bool {
  has_won(rivals, strip, targets)
    and @first == rivals[strip].first
    and @is_taken.size == rivals[strip].claims.size
}

proof fn winners_are_one_to_one(rivals: [Pairs], all: [Moves], leads: [Lead]) {
  require all.size == leads.size,
    every strip, lead in leads { all[strip].is_won(rivals, strip, lead.pairs.targets) }
  claim are_one_to_one(all, leads)
}

// Each speck has a partner at the same position as before, or still has none.
spec fn keeps_places(
  was: Moves,
  old_targets: [u32],
  now: Moves,
  targets: [u32],
  frame: [Key],
) -> Bool {
  targets.size == old_targets.size and every source in 0..targets.size {
    (before, after) = (was.partner(old_targets, source), now.partner(targets, source))
    if before < 0 {
      after < 0
    } else {
      before < frame.size and 0 <= after < frame.size and frame[before] == frame[after]
    }
  }
}

spec fn Moves.has_no_rivals(self, targets: [u32]) -> Bool {
  every j in 0..targets.size {
    every i in 0..j {
      @partner(targets, i) < 0 or @partner(targets, i) != @partner(targets, j)
    }
  }
}
