// The seeds and husks, and how a pile of them is counted.

pub type Kind = seed | husk

pub type Micrograms = Int where 1 <= it <= 1_000_000

// One seed or one husk. Its drag is the weight that air moving at 1 m/s would hold up.
pub data Grain { kind: Kind, weight: Micrograms, drag: Micrograms }

// The steady speed, in m/s, that it reaches as it falls through still air. The slower a grain
// settles, the further the wind carries it.
pub fn Grain.settling_speed(self) -> F64 { (F64(@weight) / F64(@drag)).sqrt() }

pub fn Grain.weight_if(self, kind: Kind) -> Int {
  if @kind == kind { @weight } else { 0 }
}

// What a pile holds. The weights are in micrograms.
pub data Tally { seeds: Size = 0, husks: Size = 0, seed_weight: Size = 0, husk_weight: Size = 0 }

pub fn Tally.of(grains: [Grain]) -> Tally {
  claim result.seeds == grains.count(grain => grain.kind == :seed)
  claim result.husks == grains.count(grain => grain.kind == :husk)
  claim result.seed_weight == grains.sum(grain => grain.weight_if(:seed))
  claim result.husk_weight == grains.sum(grain => grain.weight_if(:husk))

  var tally = Tally {}
  for grain in grains {
    match grain.kind {
      :seed => {
        tally.seeds += 1
        tally.seed_weight += grain.weight
      }
      :husk => {
        tally.husks += 1
        tally.husk_weight += grain.weight
      }
    }
  }

  tally
}

pub fn Tally.plus(self, other: Tally) -> Tally {
  Tally {
    seeds: @seeds + other.seeds,
    husks: @husks + other.husks,
    seed_weight: @seed_weight + other.seed_weight,
    husk_weight: @husk_weight + other.husk_weight,
  }
}
