// A separate model of a grain's flight, for tests to compare the game's with.
import ./flight { Flight }

// Where a lone grain lands, by Newton's law written as forces and followed in steps that are 200
// times as fine as the game's. `wind_at` is given a place, and the seconds since the start.
pub fn landing_by_forces(start: Flight, wind_at: fn(F64, F64) -> F64) -> F64 {
  step = 1.0 / 12_000.0
  (weight, drag) = (F64(start.grain.weight), F64(start.grain.drag))
  mass = weight / 6.0
  var x = start.position.x, y = start.position.y, seconds = 0.0
  var across = start.velocity.x, up = start.velocity.y
  while y > 0.0 {
    wind_speed = wind_at(x, seconds)
    airspeed = (wind_speed - across).hypot(up)
    across += drag * airspeed * (wind_speed - across) / mass * step
    up += (drag * airspeed * -up - weight) / mass * step
    x += across * step
    y += up * step
    seconds += step
  }

  x
}
