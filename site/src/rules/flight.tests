import ./newton { landing_by_forces }

fn dropped(weight: Int, drag: Int, height: F64 = 2.0) -> Flight {
  grain = Grain { kind: :seed, weight, drag }
  Flight { grain, position: vec2(0.0, height), velocity: vec2(0.0, 0.0) }
}

fn landed(take start: Flight, wind_speed: F64, exposure: F64 = 1.0) -> Flight {
  var flight = start
  while not flight.has_landed() { flight = flight.after_tick(wind_speed, exposure) }
  flight
}

fn drift(weight: Int, drag: Int, wind_speed: F64, exposure: F64 = 1.0) -> F64 {
  landed(dropped(weight, drag), wind_speed, exposure: exposure).position.x
}

type Drag = Int where 200 <= it <= 60_000
type TenthsOfSpeed = Int where 0 <= it <= 85

test "a flight agrees with Newton's law" (drag: Drag, tenths: TenthsOfSpeed) {
  speed = F64(tenths) / 10.0
  expected = landing_by_forces(dropped(30_000, drag), (_, _) => speed)
  expect drift(30_000, drag, speed).is_near(expected, 0.02 + expected * 0.04)
}

test "in still air, a grain falls straight down and reaches its settling speed" {
  end = landed(dropped(36_000, 4000, height: 30.0), 0.0)
  expect end.position.x == 0.0
  expect end.velocity.y.is_near(-3.0, 0.001)
}

test "less weight, more drag, more wind and less shelter each carry a grain further" {
  usual = drift(30_000, 2000, 2.5, exposure: 0.8)
  expect drift(20_000, 2000, 2.5, exposure: 0.8) > usual
  expect drift(30_000, 3000, 2.5, exposure: 0.8) > usual
  expect drift(30_000, 2000, 3.0, exposure: 0.8) > usual
  expect drift(30_000, 2000, 2.5, exposure: 1.0) > usual
}

test "no grain outruns the wind or rises" (grain: Grain, tenths: TenthsOfSpeed) {
  speed = F64(tenths) / 10.0
  var flight = dropped(grain.weight, grain.drag)
  for _ in 0..100 {
    flight = flight.after_tick(speed, 1.0)
    expect 0.0 <= flight.velocity.x <= speed + 1e-9 and flight.velocity.y < 0.0
  }
}
