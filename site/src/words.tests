import ./paint/eye
import ./paint/grass
import ./rules/evening { WindNumber, in_steady_wind }
import ./rules/plan { breeze_of }
import ./rules/wind { speed_in }

test "the grass is the color that each crop's card names" {
  plan = each(Plan.all)
  speed = plan.breeze.at(each(0.25, 0.4, 0.6))
  expect story_of(plan).sheen == eye.name_of(grass.color_in(speed))
}

test "a wind that's far too weak or too wild for a crop never shows in its color" {
  plan = each(Plan.all)
  for tenths in 0..=95 {
    speed = F64(tenths) / 10.0
    if speed < 0.8 * plan.breeze.low or speed > 1.2 * plan.breeze.high {
      expect story_of(plan).sheen != eye.name_of(grass.color_in(speed))
    }
  }
}

test "in a shifting wind, no crop's blurb is about its usual weather" {
  expect Plan.all.map(plan => blurb_of(plan, :shifting)) == [
    "Plump grain. Start here.",
    "A little lighter than wheat.",
    "Tiny seed, for the lightest air.",
    "Heavy pods need a hard wind.",
    "A little heavier than wheat.",
  ]
}

// The advice to someone who waits for this kind of wind, and then holds for this many ticks.
fn advice_after(verdict: Verdict, ticks: Int) -> Text {
  var evening = Evening(:wheat, 1)
  while not [0.0, 1.0, F64(ticks) / 60.0].all(
    ahead => evening.plan.judge(evening.lift, speed_in(evening.wind, ahead)) == verdict
  ) {
    evening.tick(false)
  }

  for _ in 0..ticks { evening.tick(true) }
  advice(evening, true)
}

test "the advice to someone who's pouring fits the wind and the stream" {
  expect advice_after(:weak, 10) == "Let go. The husks are falling with the seed."
  expect advice_after(:wild, 10) == "Let go! The seed is blowing away."
  expect advice_after(:good, 10) == "That's it. Watch for what's coming."
  expect advice_after(:good, 170) == "A thick stream hides husks. Ease off to thin it."
}

test "in a steady wind, the advice is to raise the basket, lower it, wait or pour" (
  has_poured: Bool,
) {
  said = [2.0, 3.8, 0.5, 2.8].map(speed => advice(in_steady_wind(speed, has_poured), false))
  expect said[..2] == ["Raise the basket.", "Lower the basket."]
  expect said[2].starts_with(if has_poured { "Wait for gold" } else { "When the gold grass" })
  expect said[3].starts_with("Now! Hold")
}

test "Let go and Last light come before the advice to move" {
  var evening = in_steady_wind(each(2.0, 3.8), true)
  expect advice(evening, true).starts_with("Let go")
  while evening.seconds_left() > 12 { evening.tick(false) }
  expect advice(evening, false).starts_with("Last light!")
}

test "the advice asks for just as many presses as it takes" {
  var evening = in_steady_wind(3.8, true), said = List<Text>()
  evening.move_basket(:up)
  for _ in 0..60 { evening.tick(false) }
  for _ in 0..2 {
    said.push(advice(evening, false))
    evening.move_basket(:down)
  }

  expect said == ["Lower the basket.", "Lower the basket."]
  expect advice(evening, false) == "The basket is on its way."
  for _ in 0..120 { evening.tick(false) }
  expect advice(evening, false) == "Now! Hold to pour."
}

test "the advice to move is given while the heap is gathered, too" {
  var evening = in_steady_wind(2.0, true)
  while evening.phase != :resting { evening.tick(true) }
  evening.pour_again()
  expect advice(evening, false) == "Gathering the heap… Raise the basket."
}

// How many twentieths of a second the wind suits a height for, before and after now.
fn run_around(evening: Evening, height: Height) -> (Int, Int) {
  [before, after] = [-0.05, 0.05].map(step => {
    var count = 0
    while count < 60
        and breeze_of(evening.plan, height).has(speed_in(evening.wind, step * F64(count))) {
      count += 1
    }

    count
  }) else panic("there are two")

  (before, after)
}

// This goes by the speeds that pass the basket, and knows nothing of the spells behind them. A
// speed that suits a height for under a second is passing, and one that does for 2.4 is a gust.
test "the advice to move comes in a gust that lasts, and never for a passing speed" (
  plan: Plan,
  number: WindNumber,
  kind: WindKind,
  height: Height,
) {
  set_time_limit(120s)
  var evening = Evening(plan, number, kind: kind)
  if evening.lift.way_to(height) is some(direction) { evening.move_basket(direction) }
  for _ in 0..60 { evening.tick(false) }
  for _ in 0..700 {
    for _ in 0..6 { evening.tick(false) }
    said = advice(evening, false)
    expect said.starts_with("Now!") == (evening.verdict() == :good)
    if height != :middle or kind == :shifting { expect not said.contains("grass") }

    for (words, is_higher) in [("Raise the basket.", true), ("Lower the basket.", false)] {
      others = Height.all.filter(it => it != height and (it.step > height.step) == is_higher)
      runs = others.map(other => run_around(evening, other))
      if evening.verdict() != :good and runs.any(run => min(run.0, run.1) >= 24) {
        expect said == words
      }

      if said == words {
        expect runs.any(run => run.0 > 0) and is_lasting(evening, others)
      }
    }
  }
}

// Whether one of these heights is suited for a second of the four around now. A ripple may
// take a gust out of a breeze and back.
fn is_lasting(evening: Evening, heights: [Height]) -> Bool {
  speeds = List.filled_by(41, i => speed_in(evening.wind, F64(i - 20) / 10.0))
  heights.any(height => speeds.count(speed => breeze_of(evening.plan, height).has(speed)) >= 10)
}
