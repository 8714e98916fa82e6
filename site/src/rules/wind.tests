import random
import ./plan { Plan }
import ./weather { Weather }

fn wind_for(weather: Weather, seed: Int) -> Wind {
  var rng = random.new(seed)
  Wind(weather.deal(edit rng), edit rng)
}

// The speed at the basket, every tenth of a second for three minutes.
fn speeds_of(wind: Wind) -> List<F64> { List.filled_by(1800, i => speed_in(wind, F64(i) / 10.0)) }

test "a gust that's seen upwind arrives unchanged" (weather: Weather, seed: u16, meters: u8) {
  var wind = wind_for(weather, seed)
  seen = wind.speed_at(-F64(meters))
  wind.advance(F64(meters) / 1.4)
  expect wind.speed_at(0.0).is_near(seen, 1e-6)
}

test "the wind never jumps or blows backward, even as it repeats" (weather: Weather, seed: u16) {
  speeds = speeds_of(wind_for(weather, seed))
  expect speeds.all(speed => 0.0 < speed < top_speed)
  for i in 1..speeds.size { expect (speeds[i] - speeds[i - 1]).abs() < 1.1 }
}

test "nor does a shifting one" (plan: Plan, seed: u16) {
  var rng = random.new(seed)
  speeds = speeds_of(Wind(plan.deal(:shifting, edit rng), edit rng))
  expect speeds.all(speed => 0.0 < speed < top_speed)
  for i in 1..speeds.size { expect (speeds[i] - speeds[i - 1]).abs() < 1.1 }
}

test "every weather has both lulls and strong gusts" (weather: Weather, seed: u16) {
  speeds = speeds_of(wind_for(weather, seed))
  expect speeds.any(speed => speed < 0.8) and speeds.any(speed => speed > 3.6)
}

test "a seed always gives the same wind, and another seed gives another" {
  expect speeds_of(wind_for(:gentle, 1)) == speeds_of(wind_for(:gentle, 1))
  expect speeds_of(wind_for(:gentle, 1)) != speeds_of(wind_for(:gentle, 2))
}

expect steady_wind(2.5).speed_at(-7.3) == 2.5
