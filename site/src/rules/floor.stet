// The threshing floor, where each grain is in the basket, in the air, on the mat or blown away.
import random { Rng }
import vectors { Vec2, vec2 }
import ./flight { Flight }
import ./grain { Grain, Tally }
import ./lift { LipHeight }
import ./shelter { Shelter }
import ./span { span }
import ./wind { Wind }

// The ground that the mat covers, in meters.
pub const mat_span = span(-0.4, 1.4)

pub data Landed { grain: Grain, x: F64 }

pub type Floor {
  pub readonly harvest: List<Grain>,
  pub readonly basket: List<Grain>,
  pub readonly air: List<Flight> = [],
  pub readonly mat: List<Landed> = [],
  pub readonly blown: List<Landed> = [],
}
  // No grain is ever made, lost or changed. The four places hold just what was harvested.
  claim is_permutation(
    @basket + @air.map(it => it.grain) + grains_of(@mat) + grains_of(@blown),
    @harvest,
  )
  // Where a grain came down is all that decides whether it's on the mat.
  claim every landed in @mat { mat_span.has(landed.x) }
  claim every landed in @blown { not mat_span.has(landed.x) }
  claim every method { identical(@harvest, old @harvest) }
  // What has blown away stays where it fell, and so does the heap until it's gathered.
  claim every method { lies_undisturbed(old @blown, @blown) }
  claim every method except [gather] { lies_undisturbed(old @mat, @mat) }

// Every grain that was there still is, in the same spot, though more may have landed on top.
pub spec fn lies_undisturbed(earlier: [Landed], later: [Landed]) -> Bool {
  later.size >= earlier.size and identical(later[..earlier.size], earlier)
}

pub fn grains_of(landed: [Landed]) -> List<Grain> {
  // The claims use this too, so it's pinned down by itself.
  claim result.size == landed.size and every index, it in landed { result[index] == it.grain }

  landed.map(it => it.grain)
}

pub fn Floor.new(take harvest: List<Grain>) -> Floor {
  claim result.harvest == harvest and result.basket == harvest

  Floor { harvest, basket: harvest }
}

// The flights that were in the air are untouched, and this many new ones are at the basket's lip.
pub spec fn is_joined_by(earlier: [Flight], count: Int, lip: LipHeight, air: [Flight]) -> Bool {
  count >= 0
    and air.size == earlier.size + count
    and identical(air[..earlier.size], earlier)
    and every index in earlier.size..air.size { is_at_lip(air[index], lip) }
}

// It slides off the lip, and isn't thrown.
spec fn is_at_lip(flight: Flight, lip: LipHeight) -> Bool {
  flight.position.x.abs() <= 0.04
    and (flight.position.y - lip).abs() <= 0.04
    and flight.velocity.x.abs() <= 0.5
    and -0.6 <= flight.velocity.y <= 0.0
}

// Lets this many grains slide off the top of the basket, or as many as it has.
pub fn Floor.spill(edit self, count: Size, lip: LipHeight, edit rng: Rng) {
  claim @basket == (old @basket)[..max(old @basket.size - count, 0)]
  claim identical(@mat, old @mat) and identical(@blown, old @blown)
  claim is_joined_by(old @air, old @basket.size - @basket.size, lip, @air)

  for _ in 0..min(count, @basket.size) { @spill_one(lip, edit rng) }
}

fn Floor.spill_one(edit self, lip: LipHeight, edit rng: Rng) {
  claim @basket == (old @basket)[..max(old @basket.size - 1, 0)]
  claim identical(@mat, old @mat) and identical(@blown, old @blown)
  claim is_joined_by(old @air, old @basket.size - @basket.size, lip, @air)

  grain = @basket.pop() else return
  @air.push(leaving_lip(grain, lip, edit rng))
}

fn leaving_lip(grain: Grain, lip: LipHeight, edit rng: Rng) -> Flight {
  claim result.grain == grain and is_at_lip(result, lip)

  position = vec2(span(-0.03, 0.03).at(rng.float()), lip + span(-0.02, 0.02).at(rng.float()))
  velocity = vec2(span(-0.05, 0.4).at(rng.float()), span(-0.5, -0.2).at(rng.float()))
  Flight { grain, position, velocity }
}

// The basket does none of the sorting. Any grain would have left it in just the same way.
pub proof fn every_grain_sets_out_alike(
  grain: Grain,
  other_grain: Grain,
  lip: LipHeight,
  rng: Rng,
) {
  spec one = setting_out(grain, lip, rng)
  spec other = setting_out(other_grain, lip, rng)
  claim identical(one.position, other.position) and identical(one.velocity, other.velocity)
}

spec fn setting_out(grain: Grain, lip: LipHeight, rng: Rng) -> Flight {
  var dice = copy rng
  leaving_lip(grain, lip, edit dice)
}

// Whether this is what a tick makes of the earlier floor, with these flights in the air. Those that
// reach the ground lie just where they did so, and no other grain joins the heap or leaves it.
pub spec fn Floor.follows(self, earlier: Floor, air: [Flight], wind: Wind) -> Bool {
  moved = flown(air, wind, Shelter(air))
  identical(@air[..], still_aloft(moved))
    and identical(@mat[..], earlier.mat + down_on_mat(moved))
    and identical(@blown[..], earlier.blown + down_off_mat(moved))
}

// Each flight a tick later, by its own weight and drag, in the wind at its own position.
spec fn flown(air: [Flight], wind: Wind, shelter: Shelter) -> [Flight] {
  air.map(it => it.after_tick(wind.speed_at(it.position.x), shelter.exposure_at(it.position)))
}

spec fn still_aloft(flights: [Flight]) -> [Flight] { flights.filter(it => not is_down(it)) }

spec fn down_on_mat(flights: [Flight]) -> [Landed] {
  flights.filter(it => is_down(it) and is_over_mat(it)).map(at_rest)
}

spec fn down_off_mat(flights: [Flight]) -> [Landed] {
  flights.filter(it => is_down(it) and not is_over_mat(it)).map(at_rest)
}

// These are spelled out, so that a slip in the code's own helpers isn't in the claims too.
spec fn is_down(flight: Flight) -> Bool { flight.position.y <= 0.0 }

spec fn is_over_mat(flight: Flight) -> Bool { mat_span.low <= flight.position.x <= mat_span.high }

spec fn at_rest(flight: Flight) -> Landed { Landed { grain: flight.grain, x: flight.position.x } }

// Moves everything that's in the air on by a tick, and lays down what has reached the ground.
pub fn Floor.blow(edit self, wind: Wind) {
  claim identical(@basket, old @basket)
  claim @follows(old self, old @air, wind)

  shelter = Shelter(@air)
  flights = replace(edit @air, [])
  for index, flight in flights {
    spec moved = flown(flights[..index], wind, shelter)

    invariant identical(@air[..], still_aloft(moved))
    invariant identical(@mat[..], old @mat + down_on_mat(moved))
    invariant identical(@blown[..], old @blown + down_off_mat(moved))

    position = flight.position
    next = flight.after_tick(wind.speed_at(position.x), shelter.exposure_at(position))
    landed = Landed { grain: next.grain, x: next.position.x }
    if not next.has_landed() {
      @air.push(next)
    } else if mat_span.has(landed.x) {
      @mat.push(landed)
    } else {
      @blown.push(landed)
    }
  }

  spec all_moved = flown(flights, wind, shelter)
  prove all_moved.map(it => it.grain) == flights.map(it => it.grain)
  prove every grain: Grain {
    @air.map(it => it.grain).count_of(grain)
        + grains_of(@mat).count_of(grain)
        + grains_of(@blown).count_of(grain)
      == flights.map(it => it.grain).count_of(grain)
        + grains_of(old @mat).count_of(grain)
        + grains_of(old @blown).count_of(grain)
  } by {
    each_goes_one_way(all_moved, grain)
  }
}

// A flight stays in the air, lands on the mat or lands off it, and never does two of those.
proof fn each_goes_one_way(flights: [Flight], grain: Grain) {
  claim still_aloft(flights).map(it => it.grain).count_of(grain)
      + down_on_mat(flights).map(it => it.grain).count_of(grain)
      + down_off_mat(flights).map(it => it.grain).count_of(grain)
    == flights.map(it => it.grain).count_of(grain)

  if flights.size > 0 { each_goes_one_way(flights[1..], grain) }
}

// Whether everything has been poured, and has come down.
pub fn Floor.is_settled(self) -> Bool { @basket.is_empty() and @air.is_empty() }

// Scoops the heap into the basket for another pass.
pub fn Floor.gather(edit self) {
  proved require @is_settled()
  claim @basket == grains_of(old @mat)
  claim @mat.is_empty() and @air.is_empty() and identical(@blown, old @blown)

  @basket = grains_of(@mat)
  @mat.clear()
}
