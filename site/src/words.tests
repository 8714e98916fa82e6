import ./paint/eye
import ./paint/grass
import ./rules/evening { WindNumber }

test "the grass is the color that each crop's card names" {
  plan = Plan.all[each(0..Plan.all.size)]
  speed = plan.breeze.at(each(0.25, 0.4, 0.6))
  expect story_of(plan).sheen == eye.name_of(grass.color_in(speed))
}

test "a wind that's far too weak or too wild for a crop never shows in its color" {
  plan = Plan.all[each(0..Plan.all.size)]
  for tenths in 0..=95 {
    speed = F64(tenths) / 10.0
    if speed < 0.8 * plan.breeze.low or speed > 1.2 * plan.breeze.high {
      expect story_of(plan).sheen != eye.name_of(grass.color_in(speed))
    }
  }
}

// The advice to someone who waits for this kind of wind, and then holds for this many ticks.
fn advice_after(verdict: Verdict, ticks: Int) -> Text {
  var evening = Evening(:wheat, 1)
  while not [0.0, 1.0, F64(ticks) / 60.0].all(
    ahead => evening.plan.judge(evening.lift, evening.wind.speed_in(ahead)) == verdict
  ) {
    evening.tick(false)
  }

  for _ in 0..ticks { evening.tick(true) }
  advice(evening, true)
}

test "the advice to someone who's pouring fits the wind and the stream" {
  expect advice_after(:weak, 10) == "Let go. The husks are falling with the seed."
  expect advice_after(:wild, 10) == "Let go! The seed is blowing away."
  expect advice_after(:good, 10) == "That's it. Watch for what's coming."
  expect advice_after(:good, 170) == "A thick stream hides husks. Ease off to thin it."
}

fn looks_right(evening: Evening, seconds_ahead: F64) -> Bool {
  color = grass.color_in(evening.wind.speed_in(seconds_ahead))
  eye.name_of(color) == story_of(evening.plan).sheen
}

// Colors blend, so a crop's color reaches a little way past the ends of its breeze. That's only
// harmless as long as no weather lingers there.
test "the crop's color never lasts a second in a wind that's too weak or too wild" (
  plan: Plan,
  number: WindNumber,
) {
  evening = Evening(plan, number)
  var tenths_misled = 0
  for tenths in 0..1000 {
    seconds = F64(tenths) / 10.0
    is_good = plan.judge(evening.lift, evening.wind.speed_in(seconds)) == :good
    tenths_misled = if looks_right(evening, seconds) and not is_good {
      tenths_misled + 1
    } else {
      0
    }

    expect tenths_misled < 10
  }
}

// Pours a thin stream when the grass at the basket and just upwind is the color on the card.
fn score_by_color(plan: Plan, number: WindNumber) -> Int {
  var evening = Evening(plan, number)
  while evening.phase != :weighed {
    evening.weigh()
    is_right = looks_right(evening, 0.0) and looks_right(evening, 0.5)
    evening.tick(is_right and evening.basket.tilt < 0.7)
  }

  evening.weighing().score()
}

test "someone who goes by color alone, and never by the gauge, averages three stars" {
  plan = Plan.all[each(0..Plan.all.size)]
  expect List.filled_by(10, i => score_by_color(plan, i + 1)).sum() >= 10 * 92
}
