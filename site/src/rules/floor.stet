// The threshing floor, where each grain is in the basket, in the air, on the mat or blown away.
import random { Rng }
import vectors { Vec2, vec2 }
import ./flight { Flight }
import ./grain { Grain, Tally }
import ./shelter { Shelter }
import ./span { span }
import ./wind { Wind }

// Where the grain leaves the basket, and the ground that the mat covers, in meters.
pub const lip = vec2(0.0, 2.1)
pub const mat_span = span(-0.4, 1.4)

pub data Landed { grain: Grain, x: F64 }

pub type Floor {
  pub readonly harvest: List<Grain>,
  pub readonly basket: List<Grain>,
  pub readonly air: List<Flight> = [],
  pub readonly mat: List<Landed> = [],
  pub readonly blown: List<Landed> = [],
}
  // No grain is ever made, lost or changed. The four places hold just what was harvested.
  claim is_permutation(
    @basket + @air.map(it => it.grain) + grains_of(@mat) + grains_of(@blown),
    @harvest,
  )
  // Where a grain came down is all that decides whether it's on the mat.
  claim every landed in @mat { mat_span.has(landed.x) }
  claim every landed in @blown { not mat_span.has(landed.x) }
  claim every method { identical(@harvest, old @harvest) }
  // What has blown away stays where it fell, and so does the heap until it's gathered.
  claim every method { lies_undisturbed(old @blown, @blown) }
  claim every method except [gather] { lies_undisturbed(old @mat, @mat) }

// Every grain that was there still is, in the same spot, though more may have landed on top.
pub spec fn lies_undisturbed(earlier: [Landed], later: [Landed]) -> Bool {
  later.size >= earlier.size and identical(later[..earlier.size], earlier)
}

pub fn grains_of(landed: [Landed]) -> List<Grain> { landed.map(it => it.grain) }

pub fn Floor.new(take harvest: List<Grain>) -> Floor {
  claim result.harvest == harvest and result.basket == harvest

  Floor { harvest, basket: harvest }
}

// Lets this many grains slide off the top of the basket, or as many as it has.
pub fn Floor.spill(edit self, count: Size, edit rng: Rng) {
  claim @basket == (old @basket)[..max(old @basket.size - count, 0)]
  claim identical(@mat, old @mat) and identical(@blown, old @blown)

  for _ in 0..min(count, @basket.size) { @spill_one(edit rng) }
}

fn Floor.spill_one(edit self, edit rng: Rng) {
  claim @basket == (old @basket)[..max(old @basket.size - 1, 0)]
  claim identical(@mat, old @mat) and identical(@blown, old @blown)

  grain = @basket.pop() else return
  @air.push(leaving_lip(grain, edit rng))
}

fn leaving_lip(grain: Grain, edit rng: Rng) -> Flight {
  claim result.grain == grain

  position = lip + vec2(span(-0.03, 0.03).at(rng.float()), span(-0.02, 0.02).at(rng.float()))
  velocity = vec2(span(-0.05, 0.4).at(rng.float()), span(-0.5, -0.2).at(rng.float()))
  Flight { grain, position, velocity }
}

// Moves everything that's in the air on by a tick, and lays down what has reached the ground.
pub fn Floor.blow(edit self, wind: Wind) {
  claim identical(@basket, old @basket)

  shelter = Shelter(@air)
  flights = replace(edit @air, [])
  for index, flight in flights {
    // The flights that haven't yet been moved still count as being in the air.
    invariant is_permutation(
      @basket + (@air + flights[index..]).map(it => it.grain) + grains_of(@mat) + grains_of(@blown),
      @harvest,
    )

    // Each grain that comes down is laid on the right side of the mat's edge.
    invariant every landed in @mat { mat_span.has(landed.x) }

    position = flight.position
    next = flight.after_tick(wind.speed_at(position.x), shelter.exposure_at(position))
    landed = Landed { grain: next.grain, x: next.position.x }
    if not next.has_landed() {
      @air.push(next)
    } else if mat_span.has(landed.x) {
      @mat.push(landed)
    } else {
      @blown.push(landed)
    }
  }
}

// Whether everything has been poured, and has come down.
pub fn Floor.is_settled(self) -> Bool { @basket.is_empty() and @air.is_empty() }

// Scoops the heap into the basket for another pass.
pub fn Floor.gather(edit self) {
  proved require @is_settled()
  claim @basket == grains_of(old @mat)
  claim @mat.is_empty() and @air.is_empty() and identical(@blown, old @blown)

  @basket = grains_of(@mat)
  @mat.clear()
}
