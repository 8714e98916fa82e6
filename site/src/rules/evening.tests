import ./grain { Grain }

fn run(edit evening: Evening, is_held: Bool, seconds: Int) {
  for _ in 0..seconds * 60 { evening.tick(is_held) }
}

fn after_one_pass() -> Evening {
  var evening = Evening(:wheat, 1)
  while evening.phase != :resting { evening.tick(true) }
  evening
}

test "the wind blows from the start, but the sun waits for the first tip" {
  var evening = Evening(:wheat, 1)
  run(edit evening, false, 100)
  expect evening.seconds_left() == 80 and evening.wind.seconds.is_near(100.0, 1e-6)
  evening.tick(true)
  run(edit evening, false, 10)
  expect evening.seconds_left() == 70
}

test "the heap can't be gathered or weighed in the middle of a pass" {
  var evening = Evening(:wheat, 1)
  run(edit evening, true, 3)
  evening.pour_again()
  evening.weigh()
  expect evening.phase == :pouring
}

test "gathering takes daylight, and asking twice doesn't start it over" {
  var evening = after_one_pass()
  first = evening.weighing()
  seconds = evening.seconds_left()
  evening.pour_again()
  run(edit evening, true, 1)
  evening.pour_again()
  run(edit evening, false, 3)
  expect evening.phase == :pouring and evening.seconds_left() == seconds - 4
  expect Tally.of(evening.floor.basket) == first.kept and evening.earlier_passes == [first]
}

test "there's no second pass if the sun would set before it began" {
  var evening = after_one_pass()
  while evening.seconds_left() > 5 { evening.tick(false) }
  expect evening.can_pour_again()
  run(edit evening, false, 1)
  expect not evening.can_pour_again()
}

test "at sunset the pouring stops, the last grains land, and the basket goes in unwinnowed" {
  var evening = Evening(:wheat, 1)
  evening.tick(true)
  run(edit evening, false, 78)
  run(edit evening, true, 2)
  expect evening.phase == :dusk and not evening.floor.air.is_empty()
  unpoured = evening.floor.basket.size
  run(edit evening, true, 5)
  kept = evening.weighing().kept
  expect evening.phase == :weighed and evening.floor.basket.size == unpoured > 2000
  expect kept.seeds + kept.husks == unpoured + evening.floor.mat.size
}

type Move = hold(ticks: u8) | release(ticks: u8) | empty_basket | pour_again | weigh

fn in_order(grains: [Grain]) -> List<(Int, Int, Int)> {
  grains.map(it => (Int(it.kind), Int(it.weight), Int(it.drag))).sorted()
}

fn make(edit evening: Evening, move: Move) {
  match move {
    :hold(ticks) => for _ in 0..ticks { evening.tick(true) }
    :release(ticks) => for _ in 0..ticks { evening.tick(false) }
    :empty_basket => while evening.phase == :pouring { evening.tick(true) }
    :pour_again => evening.pour_again()
    :weigh => evening.weigh()
  }
}

test "however it's played, an evening ends with every grain accounted for" (
  plan: Plan,
  number: WindNumber,
  moves: List<Move>,
) {
  set_time_limit(120s)
  var evening = Evening(plan, number)
  harvest = in_order(evening.floor.basket)
  evening.tick(true)
  for move in moves { make(edit evening, move) }
  run(edit evening, false, plan.seconds + 6)
  floor = evening.floor
  expect evening.phase == :weighed
  expect in_order(floor.basket + grains_of(floor.mat + floor.blown)) == harvest
}
