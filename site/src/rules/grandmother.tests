// These tests play whole evenings in different styles, to check that the game rewards skill.

// Holds the basket down whatever the wind is doing, and pours up to this many times.
fn careless_score(plan: Plan, number: WindNumber, passes: Int) -> Int {
  var evening = Evening(plan, number)
  while evening.phase != :weighed {
    if evening.earlier_passes.size + 1 < passes { evening.pour_again() }
    evening.weigh()
    evening.tick(true)
  }

  evening.weighing().score()
}

// Pours a thinner stream, and only if the wind will still be good as the seed lands.
fn watchful_score(plan: Plan, number: WindNumber) -> Int {
  var evening = Evening(plan, number)
  while evening.phase != :weighed {
    evening.weigh()
    is_good = [0.0, 0.5].all(ahead => plan.judge(evening.wind.speed_in(ahead)) == :good)
    evening.tick(is_good and evening.basket.tilt < 0.7)
  }

  evening.weighing().score()
}

fn average(score_in: fn(WindNumber) -> Int) -> Int {
  List.filled_by(10, i => score_in(i + 1)).sum() / 10
}

fn every_plan() -> Plan { Plan.all[each(0..Plan.all.size)] }

test "Grandmother earns at least two stars in any wind" (plan: Plan, number: WindNumber) {
  expect play_through(plan, number).score() >= 80
}

test "watching the grass earns three stars, and beats Grandmother" {
  plan = every_plan()
  watchful = average(number => watchful_score(plan, number))
  expect watchful >= 92
  expect watchful > average(number => play_through(plan, number).score())
}

test "ignoring the wind doesn't earn two stars, however often the heap is poured" {
  plan = every_plan()
  passes = each(1..=5)
  expect average(number => careless_score(plan, number, passes)) < 80
}
