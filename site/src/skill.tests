// These tests play whole evenings in different styles, to check that the game rewards skill.
import ./paint/eye
import ./paint/grass
import ./rules/evening { Evening, WindNumber }
import ./rules/grandmother { play_through }
import ./rules/lift { Height }
import ./rules/plan { Plan, breeze_of }
import ./rules/wind { speed_in }
import ./words { story_of }

fn average(score_in: fn(WindNumber) -> Int) -> Int {
  List.filled_by(10, i => score_in(i + 1)).sum() / 10
}

// Holds the basket down whatever the wind is doing, and pours up to this many times.
fn careless_score(plan: Plan, number: WindNumber, passes: Int) -> Int {
  var evening = Evening(plan, number)
  while evening.phase != :weighed {
    if evening.earlier_passes.size + 1 < passes { evening.pour_again() }
    if evening.phase == :resting { evening.weigh() }
    evening.tick(true)
  }

  evening.weighing().score()
}

test "ignoring the wind doesn't earn two stars, however often the heap is poured" {
  plan = each(Plan.all)
  passes = each(1..=5)
  expect average(number => careless_score(plan, number, passes)) < 80
}

// Pours a thinner stream, and only if the wind will still be good as the seed lands.
fn watchful_score(plan: Plan, number: WindNumber) -> Int {
  var evening = Evening(plan, number)
  while evening.phase != :weighed {
    if evening.phase == :resting { evening.weigh() }
    is_good =
      [0.0, 0.5].all(ahead => plan.judge(evening.lift, speed_in(evening.wind, ahead)) == :good)
    evening.tick(is_good and evening.basket.tilt < 0.7)
  }

  evening.weighing().score()
}

test "watching the grass earns three stars, and beats Grandmother" {
  plan = each(Plan.all)
  watchful = average(number => watchful_score(plan, number))
  expect watchful >= 92
  expect watchful > average(number => play_through(plan, number).score())
}

fn looks_right(evening: Evening, seconds_ahead: F64) -> Bool {
  color = grass.color_in(speed_in(evening.wind, seconds_ahead))
  eye.name_of(color) == story_of(evening.plan).sheen
}

// Colors blend, so a crop's color reaches a little way past the ends of its breeze. That's only
// harmless as long as no weather lingers there.
test "the crop's color never lasts a second in a wind that's too weak or too wild" (
  plan: Plan,
  number: WindNumber,
) {
  evening = Evening(plan, number)
  var tenths_misled = 0
  for tenths in 0..1000 {
    seconds = F64(tenths) / 10.0
    is_good = plan.judge(evening.lift, speed_in(evening.wind, seconds)) == :good
    tenths_misled = if looks_right(evening, seconds) and not is_good {
      tenths_misled + 1
    } else {
      0
    }

    expect tenths_misled < 10
  }
}

// Pours a thin stream when the grass at the basket and just upwind is the color on the card.
fn score_by_color(plan: Plan, number: WindNumber) -> Int {
  var evening = Evening(plan, number)
  while evening.phase != :weighed {
    if evening.phase == :resting { evening.weigh() }
    is_right = looks_right(evening, 0.0) and looks_right(evening, 0.5)
    evening.tick(is_right and evening.basket.tilt < 0.7)
  }

  evening.weighing().score()
}

test "someone who goes by color alone, and never by the gauge, averages three stars" {
  plan = each(Plan.all)
  expect average(number => score_by_color(plan, number)) >= 92
}

// Goes by the gauge at one height, and pours again if there's time.
fn stayer_score(plan: Plan, number: WindNumber, height: Height, tilt: F64) -> Int {
  var evening = Evening(plan, number, kind: :shifting)
  if evening.lift.way_to(height) is some(direction) { evening.move_basket(direction) }

  // The sun waits, so no daylight is spent before this height's first gust.
  while not [0.0, 1.5].all(ahead => breeze_of(plan, height).has(speed_in(evening.wind, ahead))) {
    evening.tick(false)
  }

  while evening.phase != :weighed {
    evening.pour_again()
    evening.tick(evening.verdict() == :good and evening.basket.tilt <= tilt)
  }

  evening.weighing().score()
}

test "in a shifting wind, no one height averages 80, with a thin stream or a thick one" {
  set_time_limit(180s)
  (plan, height, tilt) = (each(Plan.all), each(Height.all), each(0.7, 1.0))
  expect average(number => stayer_score(plan, number, height, tilt)) < 80
}

// Moves for the gust that's a second or two away, and pours a thin stream.
fn mover_score(plan: Plan, number: WindNumber, tilt: F64) -> Int {
  var evening = Evening(plan, number, kind: :shifting)
  while evening.phase != :weighed {
    if evening.phase == :resting { evening.weigh() }
    coming = Height.all.first_where(height => {
      [1.0, 2.0].all(ahead => breeze_of(plan, height).has(speed_in(evening.wind, ahead)))
    })

    if coming is some(height) and evening.lift.way_to(height) is some(direction) {
      evening.move_basket(direction)
    }

    is_good =
      [0.0, 0.5].all(ahead => plan.judge(evening.lift, speed_in(evening.wind, ahead)) == :good)
    evening.tick(is_good and evening.basket.tilt < tilt)
  }

  evening.weighing().score()
}

test "in a shifting wind, Grandmother averages 80, and moving ahead of the gusts beats her with 92" {
  set_time_limit(180s)
  plan = each(Plan.all)
  hers = average(number => play_through(plan, number, kind: :shifting).score())
  expect hers >= 80
  for tilt in [0.5, 0.7] {
    mine = average(number => mover_score(plan, number, tilt))
    expect mine >= 92 and mine > hers
  }
}
