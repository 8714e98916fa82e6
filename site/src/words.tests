import ./paint/eye
import ./paint/grass

test "the grass is the color that each crop's card names" {
  plan = Plan.all[each(0..Plan.all.size)]
  speed = plan.breeze.at(each(0.25, 0.4, 0.6))
  expect story_of(plan).sheen == eye.name_of(grass.color_in(speed))
}

test "a wind that's far too weak or too wild for a crop never shows in its color" {
  plan = Plan.all[each(0..Plan.all.size)]
  for tenths in 0..=95 {
    speed = F64(tenths) / 10.0
    if speed < 0.8 * plan.breeze.low or speed > 1.2 * plan.breeze.high {
      expect story_of(plan).sheen != eye.name_of(grass.color_in(speed))
    }
  }
}

// The advice to someone who waits for this kind of wind, and then holds for this many ticks.
fn advice_after(verdict: Verdict, ticks: Int) -> Text {
  var evening = Evening(:wheat, 1)
  while not [0.0, 1.0, F64(ticks) / 60.0].all(
    ahead => evening.plan.judge(evening.wind.speed_in(ahead)) == verdict
  ) {
    evening.tick(false)
  }

  for _ in 0..ticks { evening.tick(true) }
  advice(evening, true)
}

test "the advice to someone who's pouring fits the wind and the stream" {
  expect advice_after(:weak, 10) == "Let go. The husks are falling with the seed."
  expect advice_after(:wild, 10) == "Let go! The seed is blowing away."
  expect advice_after(:good, 10) == "That's it. Watch for what's coming."
  expect advice_after(:good, 170) == "A thick stream hides husks. Ease off to thin it."
}
