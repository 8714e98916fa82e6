// The seeds and husks, and how a pile of them is counted.

pub type Kind = seed | husk

pub type Micrograms = Int where 1 <= it <= 1_000_000

// One seed or one husk. Its drag is the weight that air moving at 1 m/s would hold up. The more
// drag it has for its weight, the slower it settles, and the further the wind carries it.
pub data Grain { kind: Kind, weight: Micrograms, drag: Micrograms }

pub fn Grain.weight_if(self, kind: Kind) -> Int {
  if @kind == kind { @weight } else { 0 }
}

// What a pile holds. The weights are in micrograms.
pub data Tally { seeds: Size = 0, husks: Size = 0, seed_weight: Size = 0, husk_weight: Size = 0 }

// The number of seeds and of husks, and then the weight of each.
pub spec fn census(grains: [Grain]) -> (Int, Int, Int, Int) {
  (
    grains.count(grain => grain.kind == :seed),
    grains.count(grain => grain.kind == :husk),
    grains.sum(grain => grain.weight_if(:seed)),
    grains.sum(grain => grain.weight_if(:husk)),
  )
}

pub fn Tally.of(grains: [Grain]) -> Tally {
  claim (result.seeds, result.husks, result.seed_weight, result.husk_weight) == census(grains)

  var tally = Tally {}
  for grain in grains {
    match grain.kind {
      :seed => {
        tally.seeds += 1
        tally.seed_weight += grain.weight
      }
      :husk => {
        tally.husks += 1
        tally.husk_weight += grain.weight
      }
    }
  }

  tally
}

// Shuffling a pile doesn't change what's in it.
pub proof fn census_ignores_order(one: [Grain], other: [Grain]) {
  require is_permutation(one, other)
  claim census(one) == census(other)
}
