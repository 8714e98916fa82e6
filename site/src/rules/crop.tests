import random
import ./grain { Tally }

// The steady speed, in m/s, that a grain reaches as it falls through still air.
fn settling_speed(grain: Grain) -> F64 { (F64(grain.weight) / F64(grain.drag)).sqrt() }

expect settling_speed(Grain { kind: :seed, weight: 36_000, drag: 1000 }) == 6.0

fn settling_speeds(grains: [Grain], kind: Kind) -> List<F64> {
  grains.filter(grain => grain.kind == kind).map(grain => settling_speed(grain))
}

test "every basketful has the same counts, mixed together" (crop: Crop, seed: u16) {
  var rng = random.new(seed)
  grains = crop.thresh(edit rng)
  tally = Tally.of(grains)
  expect (tally.seeds, tally.husks) == (1400, 1000)
  expect 50 < Tally.of(grains[..200]).husks < 120
}

test "the smallest seeds settle only a little faster than the heaviest husks" {
  var rng = random.new(1)
  grains = each(Crop.all).thresh(edit rng)
  smallest_seed = settling_speeds(grains, :seed).min() else panic("there are seeds")
  heaviest_husk = settling_speeds(grains, :husk).max() else panic("there are husks")
  expect heaviest_husk < smallest_seed < heaviest_husk * 1.25
}
