// The gauge tells people what a wind will do, so these tests pour in it and see.
import random
import ./floor { Floor, grains_of }
import ./grain { Tally }
import ./weighing { Weighing }
import ./wind { Wind }

// A thin stream of a whole basketful, in a steady wind.
fn poured_in(plan: Plan, wind_speed: F64) -> Weighing {
  var rng = random.new(1)
  var floor = Floor(plan.crop.thresh(edit rng))
  while not floor.is_settled() {
    floor.spill(2, 2.1, edit rng)
    floor.blow(Wind.steady(wind_speed))
  }

  Weighing { kept: Tally.of(grains_of(floor.mat)), lost: Tally.of(grains_of(floor.blown)) }
}

test "a good wind cleans the crop, a weak one leaves husks, and a wild one takes seed" {
  plan = Plan.all[each(0..Plan.all.size)]
  (weak, good, wild) = (plan.breeze.low * 0.85, plan.breeze.at(0.45), plan.breeze.high * 1.1)
  expect [weak, good, wild].map(speed => plan.judge(speed)) == [Verdict.weak, :good, :wild]
  expect poured_in(plan, good).score() >= 95
  expect poured_in(plan, weak).purity() < 930
  expect poured_in(plan, wild).loss() > 250
}

expect Plan.wheat.next() == :rice and Plan.barley.next() is none
