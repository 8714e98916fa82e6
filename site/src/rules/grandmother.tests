// These tests play whole evenings in different styles, to check that the game rewards skill.
import ./wind { speed_in }

// Holds the basket down whatever the wind is doing, and pours up to this many times.
fn careless_score(plan: Plan, number: WindNumber, passes: Int) -> Int {
  var evening = Evening(plan, number)
  while evening.phase != :weighed {
    if evening.earlier_passes.size + 1 < passes { evening.pour_again() }
    if evening.phase == :resting { evening.weigh() }
    evening.tick(true)
  }

  evening.weighing().score()
}

// Pours a thinner stream, and only if the wind will still be good as the seed lands.
fn watchful_score(plan: Plan, number: WindNumber) -> Int {
  var evening = Evening(plan, number)
  while evening.phase != :weighed {
    if evening.phase == :resting { evening.weigh() }
    is_good =
      [0.0, 0.5].all(ahead => plan.judge(evening.lift, speed_in(evening.wind, ahead)) == :good)
    evening.tick(is_good and evening.basket.tilt < 0.7)
  }

  evening.weighing().score()
}

fn average(score_in: fn(WindNumber) -> Int) -> Int {
  List.filled_by(10, i => score_in(i + 1)).sum() / 10
}

fn every_plan() -> Plan { Plan.all[each(0..Plan.all.size)] }

test "Grandmother earns at least two stars in any wind" (plan: Plan, number: WindNumber) {
  expect play_through(plan, number).score() >= 80
}

test "watching the grass earns three stars, and beats Grandmother" {
  plan = every_plan()
  watchful = average(number => watchful_score(plan, number))
  expect watchful >= 92
  expect watchful > average(number => play_through(plan, number).score())
}

test "ignoring the wind doesn't earn two stars, however often the heap is poured" {
  plan = every_plan()
  passes = each(1..=5)
  expect average(number => careless_score(plan, number, passes)) < 80
}

test "in the usual wind, Grandmother stays at Middle" {
  var evening = Evening(every_plan(), 77)
  while evening.phase != :weighed {
    take_turn(edit evening)
    expect evening.lift.lip_height() == 2.1
  }
}

// Goes by the gauge at one height, and pours again if there's time.
fn stayer_score(plan: Plan, number: WindNumber, height: Height, tilt: F64) -> Int {
  var evening = Evening(plan, number, kind: :shifting)
  if evening.lift.way_to(height) is some(direction) { evening.move_basket(direction) }

  // The sun waits, so no daylight is spent before this height's first gust.
  while not [0.0, 1.5].all(ahead => breeze_of(plan, height).has(speed_in(evening.wind, ahead))) {
    evening.tick(false)
  }

  while evening.phase != :weighed {
    evening.pour_again()
    evening.tick(evening.verdict() == :good and evening.basket.tilt <= tilt)
  }

  evening.weighing().score()
}

// Moves for the gust that's a second or two away, and pours a thin stream.
fn mover_score(plan: Plan, number: WindNumber, tilt: F64) -> Int {
  var evening = Evening(plan, number, kind: :shifting)
  while evening.phase != :weighed {
    if evening.phase == :resting { evening.weigh() }
    coming = Height.all.first_where(height => {
      [1.0, 2.0].all(ahead => breeze_of(plan, height).has(speed_in(evening.wind, ahead)))
    })

    if coming is some(height) and evening.lift.way_to(height) is some(direction) {
      evening.move_basket(direction)
    }

    is_good =
      [0.0, 0.5].all(ahead => plan.judge(evening.lift, speed_in(evening.wind, ahead)) == :good)
    evening.tick(is_good and evening.basket.tilt < tilt)
  }

  evening.weighing().score()
}

test "in a shifting wind, no one height averages 80, with a thin stream or a thick one" {
  set_time_limit(180s)
  (plan, height, tilt) = (every_plan(), Height.all[each(0..3)], each(0.7, 1.0))
  expect average(number => stayer_score(plan, number, height, tilt)) < 80
}

test "in a shifting wind, Grandmother averages 80, and moving ahead of the gusts beats her with 92" {
  set_time_limit(180s)
  plan = every_plan()
  hers = average(number => play_through(plan, number, kind: :shifting).score())
  expect hers >= 80
  for tilt in [0.5, 0.7] {
    mine = average(number => mover_score(plan, number, tilt))
    expect mine >= 92 and mine > hers
  }
}

// These figures were taken before the basket had heights, and a friend's old link relies on them.
test "in the usual wind, with the height untouched, an evening goes as it always has" {
  (plan, mine, total_drift, hers) = each(
    (Plan.wheat, (1068, 143, 57), 3710.435855, (1396, 50, 93)),
    (Plan.rice, (1232, 332, 51), 3082.850933, (1381, 46, 92)),
    (Plan.millet, (839, 75, 48), 4469.918559, (1380, 48, 92)),
    (Plan.beans, (1003, 213, 44), 3974.290469, (1357, 60, 89)),
    (Plan.barley, (1060, 98, 63), 4278.757275, (1364, 28, 94)),
  )

  var evening = Evening(plan, 77), ticks = 0
  while evening.phase != :weighed {
    if evening.earlier_passes.is_empty() { evening.pour_again() }
    if evening.phase == :resting { evening.weigh() }
    evening.tick(ticks % 300 < 200)
    ticks += 1
  }

  expect figures_of(evening.weighing()) == mine and figures_of(play_through(plan, 77)) == hers
  expect (evening.floor.mat + evening.floor.blown).sum(it => it.x).is_near(total_drift, 1e-6)
}

fn figures_of(weighing: Weighing) -> (Int, Int, Int) {
  (weighing.kept.seeds, weighing.kept.husks, weighing.score())
}
