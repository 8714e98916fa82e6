import random
import ./crop { Crop }
import ./weather { Weather }
import ./wind { steady_wind, top_speed }

fn wheat_floor() -> Floor {
  var rng = random.new(7)
  Floor(Crop.wheat.thresh(edit rng))
}

// Empties the basket at so many grains a tick, and waits for them all to land.
fn pour(edit floor: Floor, wind: Wind, per_tick: Int, lip: LipHeight = 2.1) {
  var rng = random.new(7)
  while not floor.is_settled() {
    floor.spill(per_tick, lip, edit rng)
    floor.blow(wind)
  }
}

fn heap_after(wind_speed: F64, per_tick: Int, lip: LipHeight = 2.1) -> Tally {
  var floor = wheat_floor()
  pour(edit floor, steady_wind(wind_speed), per_tick, lip: lip)
  Tally.of(grains_of(floor.mat))
}

test "in still air, everything lands on the mat" {
  expect heap_after(0.0, 4) == Tally.of(wheat_floor().harvest)
}

test "a breeze takes the husks and leaves the seed" {
  heap = heap_after(2.6, 1)
  expect heap.seeds > 1350 and heap.husks < 100
}

test "a wild wind takes the seed too" { expect heap_after(5.0, 1).seeds < 400 }

test "a thick stream shelters its own husks, at every height" {
  (lip, speed) = each((1.4, 3.9), (2.1, 2.6), (2.8, 1.95))
  [thin, middling, thick] =
    [1, 3, 5].map(rate => heap_after(speed, rate, lip: lip)) else panic("there are three")
  expect thin.husks < middling.husks < thick.husks and thick.husks > 10 * thin.husks
}

test "a second pass holds just what landed on the mat in the first" {
  var floor = wheat_floor()
  pour(edit floor, steady_wind(2.4), 5)
  heap = grains_of(floor.mat)
  blown = copy floor.blown
  floor.gather()
  expect floor.basket == heap and floor.mat.is_empty() and floor.blown == blown
  expect 0 < heap.size < 2400
}

test "not even the hardest wind moves a grain that has landed" {
  var floor = wheat_floor()
  pour(edit floor, steady_wind(2.4), 5)
  settled = copy floor
  for _ in 0..60 { floor.blow(steady_wind(top_speed)) }
  expect floor == settled and not floor.mat.is_empty() and not floor.blown.is_empty()
}

test "a grain feels the wind where it is, and not the wind at the basket" {
  var rng = random.new(3)
  var wind = Wind(Weather.stormy.deal(edit rng), edit rng)
  var floor = Floor([Grain { kind: :husk, weight: 5000, drag: 8000 }])
  wind.advance(F64(each(0..20)))
  floor.spill(1, 2.1, edit rng)
  var expected = floor.air[0]
  while not floor.is_settled() {
    expected = expected.after_tick(wind.speed_at(expected.position.x), 1.0)
    floor.blow(wind)
    wind.advance(1.0 / 60.0)
  }

  expect (floor.mat + floor.blown).map(it => it.x) == [expected.position.x]
}
