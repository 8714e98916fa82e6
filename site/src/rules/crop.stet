// The crops, and the basketful of seeds and husks that threshing each one leaves.
import random { Rng }
import ./grain { Grain, Kind, Micrograms }
import ./span { Span, span }

pub const seed_count = 1400
pub const husk_count = 1000

// How one kind of grain varies, from the smallest to the largest. It settles in m/s.
pub data Sizes { milligrams: Span, settling: Span }

fn sizes(lightest: F64, heaviest: F64, slowest: F64, fastest: F64) -> Sizes {
  Sizes { milligrams: span(lightest, heaviest), settling: span(slowest, fastest) }
}

pub table Crop | seeds: Sizes                  | husks: Sizes {
  wheat        | sizes(20.0, 48.0, 2.8, 5.0)   | sizes(5.0, 18.0, 1.1, 2.8)
  rice         | sizes(16.0, 32.0, 2.6, 4.6)   | sizes(4.0, 13.0, 1.1, 2.6)
  millet       | sizes(3.5, 8.5, 1.9, 3.2)     | sizes(1.0, 3.2, 0.8, 1.9)
  beans        | sizes(180.0, 420.0, 5.0, 8.0) | sizes(50.0, 160.0, 2.2, 5.0)
  barley       | sizes(24.0, 52.0, 3.0, 5.6)   | sizes(6.0, 20.0, 1.1, 3.0)
}

// A basketful, well mixed.
pub fn Crop.thresh(self, edit rng: Rng) -> List<Grain> {
  claim result.count(grain => grain.kind == :seed) == seed_count
  claim result.count(grain => grain.kind == :husk) == husk_count

  var grains = List<Grain>()
  for index in 0..seed_count + husk_count {
    invariant grains.count(grain => grain.kind == :seed) == min(index, seed_count)

    grains.push(
      if index < seed_count { @seeds.draw(:seed, edit rng) } else { @husks.draw(:husk, edit rng) }
    )
  }

  rng.shuffle(edit grains)
  grains
}

// The very smallest and largest grains are rare, and the larger ones settle faster.
fn Sizes.draw(self, kind: Kind, edit rng: Rng) -> Grain {
  size = 0.75 * rng.float() + 0.25 * rng.float()
  weight = @milligrams.at(size) * 1000.0
  settling = @settling.at(size)
  Grain { kind, weight: micrograms(weight), drag: micrograms(weight / (settling * settling)) }
}

fn micrograms(amount: F64) -> Micrograms { amount.round().to_int_clamped(1, 1_000_000) }
