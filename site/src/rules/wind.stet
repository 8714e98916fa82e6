// The wind is one pattern of gusts that slides across the field from left to right. The grass, the
// gauge and the falling grain all read it through speed_at, so they can't disagree.
//
// Places are in meters downwind of the basket, and speeds are in m/s.
import math { tau }
import random { Rng }
import ./weather { Spell }

// How fast the pattern travels. It's slower than the air, to give people time to see it coming.
const gust_travel = 1.4

// No weather blows this hard.
pub const top_speed = 9.5

const samples_per_second = 20.0

// A change from one spell to the next takes about twice this many samples.
const blend_samples = 18

// This is a little longer than such a change.
const shortest_lasting_seconds = 2.2

// The speeds that pass the basket, one after another. The pattern repeats when it runs out.
type Pattern = List<F64> where it.size > 0

// The spell that each of those speeds was blended from.
type Spells = List<Spell> where it.size > 0

pub type Wind { pattern: Frozen<Pattern>, spells: Frozen<Spells>, pub readonly seconds: F64 = 0.0 }

pub fn Wind.new(spells: [Spell], edit rng: Rng) -> Wind {
  samples = sample(spells)
  blended = blend(blend(samples.map(spell => spell.speed)))
  Wind { pattern: Frozen.of(ruffle(blended, edit rng)), spells: Frozen.of(samples) }
}

pub fn Wind.advance(edit self, seconds: F64) { @seconds += seconds }

// The same gusts, so much later.
pub spec fn Wind.after(self, seconds: F64) -> Wind { Wind { ..self, seconds: @seconds + seconds } }

pub fn Wind.speed_at(self, x: F64) -> F64 {
  position = (@seconds - x / gust_travel) * samples_per_second
  whole = position.floor()
  index = whole.to_int_clamped(-1_000_000_000, 1_000_000_000).floor_mod(@pattern.size)
  before = @pattern[index]
  before + (@pattern[(index + 1) % @pattern.size] - before) * (position - whole)
}

// The speed that the wind at the basket is keeping to, or is nearest to in a change. It's none in a
// spell so short that the wind only passes through it.
pub fn Wind.spell_speed(self) -> F64? {
  index = (@seconds * samples_per_second).to_int_clamped(-1_000_000_000, 1_000_000_000)

  // Each of the two blends looks ahead by half of its length.
  spell = @spells[(index + blend_samples - 1).floor_mod(@spells.size)]
  if spell.seconds < shortest_lasting_seconds { none } else { spell.speed }
}

fn sample(spells: [Spell]) -> List<Spell> {
  spells.flat_map(spell => {
    List.filled((spell.seconds * samples_per_second).to_int_clamped(1, 10_000), spell)
  })
}

// A moving average, which wraps round so that there's no seam where the pattern repeats.
fn blend(speeds: [F64]) -> List<F64> {
  List.filled_by(speeds.size, index => {
    var total = 0.0
    for offset in 0..blend_samples { total += speeds[(index + offset) % speeds.size] }
    total / F64(blend_samples)
  })
}

// Adds the ripples that run through a gust. Each wave fits the pattern a whole number of times.
fn ruffle(speeds: [F64], edit rng: Rng) -> List<F64> {
  (slow_phase, quick_phase) = (rng.float() * tau, rng.float() * tau)
  List.filled_by(speeds.size, index => {
    turn = tau * F64(index) / F64(speeds.size)
    ripple = 0.05 * (turn * 29.0 + slow_phase).sin() + 0.04 * (turn * 83.0 + quick_phase).sin()
    speeds[index] * (1.0 + ripple)
  })
}
