import vectors { vec2 }
import ./grain { Grain }

fn crowd(count: Int, at: Vec2<F64>) -> List<Flight> {
  grain = Grain { kind: :husk, weight: 1, drag: 1 }
  List.filled(count, Flight { grain, position: at, velocity: vec2(0.0, 0.0) })
}

const middle = vec2(0.0, 1.5)

test "a lone grain feels all of the wind, and one with six neighbors feels half" {
  expect Shelter(crowd(1, middle)).exposure_at(middle) == 1.0
  expect Shelter(crowd(7, middle)).exposure_at(middle) == 0.5
}

test "a crowd gives the same shelter from the ground to the top of the highest stream" {
  place = vec2(0.0, F64(each(0..=282)) / 100.0)
  expect Shelter(crowd(7, place)).exposure_at(place) == 0.5
}

test "each neighbor adds shelter, but some wind always gets through" (neighbors: u8) {
  fewer = Shelter(crowd(Int(neighbors) + 1, middle)).exposure_at(middle)
  more = Shelter(crowd(Int(neighbors) + 2, middle)).exposure_at(middle)
  expect 0.0 < more < fewer
}

test "a crowd doesn't shelter a grain that's somewhere else" {
  elsewhere = each(vec2(0.3, 1.5), vec2(0.0, 1.2), vec2(-9.0, 1.5), vec2(3.2, 1.3), vec2(0.0, 9.0))
  expect Shelter(crowd(50, middle)).exposure_at(elsewhere) == 1.0
}
