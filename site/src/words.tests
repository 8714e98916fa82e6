import ./paint/grass

test "the grass is the color that each crop's card names" {
  plan = Plan.all[each(0..Plan.all.size)]
  color = grass.color_in(plan.breeze.at(0.4))
  seen = if color.blue > 200.0 {
    "silver"
  } else if color.green > color.red {
    "lime"
  } else {
    "gold"
  }

  expect story_of(plan).sheen == seen
}

// The advice to someone who waits for this kind of wind, and then holds for this many ticks.
fn advice_after(verdict: Verdict, ticks: Int) -> Text {
  var evening = Evening(:wheat, 1)
  while not [0.0, 1.0, F64(ticks) / 60.0].all(
    ahead => evening.plan.judge(evening.wind.speed_in(ahead)) == verdict
  ) {
    evening.tick(false)
  }

  for _ in 0..ticks { evening.tick(true) }
  advice(evening, true)
}

test "the advice to someone who's pouring fits the wind and the stream" {
  expect advice_after(:weak, 10) == "Let go. The husks are falling with the seed."
  expect advice_after(:wild, 10) == "Let go! The seed is blowing away."
  expect advice_after(:good, 10) == "That's it. Watch for what's coming."
  expect advice_after(:good, 170) == "A thick stream hides husks. Ease off to thin it."
}
