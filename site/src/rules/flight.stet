// One grain's fall. Here x is meters downwind of the basket, and y is meters above the ground.
import vectors { Vec2, vec2 }
import ./grain { Grain, Kind }

// The world moves in ticks of a fixed length, so a screen's frame rate can't change a flight.
pub const ticks_per_second = 60
pub const tick_seconds = 1.0 / F64(ticks_per_second)

// This is weaker than the Earth's, so that the eye can follow the fall.
pub const gravity = 6.0

pub data Flight { grain: Grain, position: Vec2<F64>, velocity: Vec2<F64> }

// The flight a tick later. Gravity pulls the grain down, and the air pulls it toward the wind's own
// velocity, by its drag times the square of their difference. Exposure is the share of that pull
// which reaches it through its neighbors.
pub fn Flight.after_tick(self, wind_speed: F64, exposure: F64) -> Flight {
  claim result.grain == @grain

  air = vec2(wind_speed, 0.0)
  drag_per_weight = exposure * F64(@grain.drag) / F64(@grain.weight)
  grip = gravity * drag_per_weight * (air - @velocity).length() * tick_seconds

  // Dividing by 1 + grip keeps even the lightest husk from overshooting the wind.
  velocity = (@velocity + air * grip - vec2(0.0, gravity * tick_seconds)) / (1.0 + grip)
  Flight { grain: @grain, position: @position + velocity * tick_seconds, velocity }
}

pub fn Flight.has_landed(self) -> Bool { @position.y <= 0.0 }

// The wind can't tell a seed from a husk. Only weight and drag set them apart.
pub proof fn kind_makes_no_difference(flight: Flight, kind: Kind, wind_speed: F64, exposure: F64) {
  spec twin = Flight { ..flight, grain: Grain { ..flight.grain, kind } }
  spec one = flight.after_tick(wind_speed, exposure)
  spec other = twin.after_tick(wind_speed, exposure)
  claim identical(one.position, other.position) and identical(one.velocity, other.velocity)
}
