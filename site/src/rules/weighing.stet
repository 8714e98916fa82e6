// The weighing at the end of an evening. Shares are by weight, in tenths of a percent, and they're
// rounded against the winnower, so that a perfect figure means a perfect job.
import ./grain { Tally }

pub type Permille = Int where 0 <= it <= 1000
pub type Score = Int where 0 <= it <= 100
pub type Stars = Int where 0 <= it <= 3

// Husk in the sack costs this many times as much as the same share of lost seed.
pub const husk_penalty = 4

// The scores that earn one, two and three stars.
pub const star_scores = [60, 80, 92]

pub data Weighing { kept: Tally, lost: Tally }

// The share of what was kept that is seed. An empty sack has no purity at all.
pub fn Weighing.purity(self) -> Permille {
  spec whole = @kept.seed_weight + @kept.husk_weight
  claim if whole > 0 {
    result * whole <= 1000 * @kept.seed_weight < (result + 1) * whole
  }

  claim (result == 1000) == (@kept.husk_weight == 0 and @kept.seed_weight > 0)

  if @kept.seed_weight == 0 { return 0 }
  1000 * @kept.seed_weight / (@kept.seed_weight + @kept.husk_weight)
}

// The share of all the seed that blew away.
pub fn Weighing.loss(self) -> Permille {
  spec whole = @kept.seed_weight + @lost.seed_weight
  claim if whole > 0 {
    (result - 1) * whole < 1000 * @lost.seed_weight <= result * whole
  }

  claim (result == 0) == (@lost.seed_weight == 0)

  if @lost.seed_weight == 0 { return 0 }
  (1000 * @lost.seed_weight).ceil_div(@kept.seed_weight + @lost.seed_weight)
}

// Out of 100, less a point for each percent of seed lost and four for each percent of husk kept.
pub fn Weighing.score(self) -> Score {
  claim (result == 100)
    == (@kept.seed_weight > 0 and @kept.husk_weight == 0 and @lost.seed_weight == 0)
  claim if @kept.seed_weight == 0 { result == 0 }

  spec tenths = 1000 - @loss() - 4 * (1000 - @purity())
  claim if tenths < 0 { result == 0 } else { 10 * result <= tenths < 10 * (result + 1) }

  max(0, 1000 - @loss() - husk_penalty * (1000 - @purity())) / 10
}

pub fn stars_for(score: Score) -> Stars {
  claim result
    == if score >= 92 { 3 } else if score >= 80 { 2 } else if score >= 60 { 1 } else { 0 }

  star_scores.count(needed => score >= needed)
}

// Nobody is ever marked down for keeping more of the seed, or less of the husk.
pub proof fn better_work_never_scores_less(better: Weighing, worse: Weighing) {
  require better.kept.seed_weight >= worse.kept.seed_weight
  require better.kept.husk_weight <= worse.kept.husk_weight
  require better.lost.seed_weight <= worse.lost.seed_weight
  claim better.score() >= worse.score()

  // The better sack reaches the worse one's purity, and its share of the seed saved.
  if worse.kept.seed_weight > 0 {
    (more_seed, less_seed) = (better.kept.seed_weight, worse.kept.seed_weight)
    share_grows(
      worse.purity(),
      less_seed,
      worse.kept.husk_weight,
      more_seed,
      better.kept.husk_weight,
    )
    share_grows(
      1000 - worse.loss(),
      less_seed,
      worse.lost.seed_weight,
      more_seed,
      better.lost.seed_weight,
    )
    prove better.loss() <= worse.loss()
  }
}

// A part that makes up some share of a whole still does if it grows and the rest shrinks.
proof fn share_grows(share: Int, part: Int, rest: Int, larger_part: Int, smaller_rest: Int) {
  require 0 <= share <= 1000 and part <= larger_part and smaller_rest <= rest
  require share * (part + rest) <= 1000 * part
  claim share * (larger_part + smaller_rest) <= 1000 * larger_part
}
