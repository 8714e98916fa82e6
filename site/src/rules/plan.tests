// The gauge tells people what a wind will do, so these tests pour in it and see.
import random
import ./floor { Floor, grains_of }
import ./grain { Tally }
import ./weighing { Weighing }
import ./wind { Wind }

// A thin stream of a whole basketful, in a steady wind.
fn poured_in(plan: Plan, wind_speed: F64, lift: Lift = Lift()) -> Weighing {
  var rng = random.new(1)
  var floor = Floor(plan.crop.thresh(edit rng))
  while not floor.is_settled() {
    floor.spill(2, lift.lip_height(), edit rng)
    floor.blow(Wind.steady(wind_speed))
  }

  Weighing { kept: Tally.of(grains_of(floor.mat)), lost: Tally.of(grains_of(floor.blown)) }
}

test "a good wind cleans the crop, a weak one leaves husks, and a wild one takes seed" {
  plan = Plan.all[each(0..Plan.all.size)]
  (weak, good, wild) = (plan.breeze.low * 0.85, plan.breeze.at(0.45), plan.breeze.high * 1.1)
  expect [weak, good, wild].map(speed => plan.judge(Lift(), speed)) == [Verdict.weak, :good, :wild]
  expect poured_in(plan, good).score() >= 95
  expect poured_in(plan, weak).purity() < 930
  expect poured_in(plan, wild).loss() > 250
}

// A basket that's this many ticks above Middle, or below it if that's negative.
fn lifted(ticks: Int) -> Lift {
  var lift = Lift()
  lift.ask(if ticks > 0 { :up } else { :down })
  for _ in 0..ticks.abs() { lift.tick() }
  lift
}

test "each height is judged by its own breeze, and lulls suit none" (plan: Plan, height: Height) {
  (lift, breeze) = (lifted(height.step), breeze_of(plan, height))
  speeds = [0.8, breeze.low - 0.01, breeze.low, breeze.high, breeze.high + 0.01]
  expect speeds.map(speed => plan.judge(lift, speed)) == [Verdict.weak, :weak, :good, :good, :wild]
}

test "the middle of the breeze scores at least 95, at each height and on the way between them" {
  (plan, lift) = (Plan.all[each(0..Plan.all.size)], lifted(each(-60, -30, 0, 30, 60)))
  breeze = plan.breeze_for(lift)
  expect poured_in(plan, breeze.at(0.5), lift: lift).score() >= 95
  expect poured_in(plan, breeze.low * 0.8, lift: lift).purity() < 930
  expect poured_in(plan, breeze.high * 1.2, lift: lift).loss() > 250
}

test "wheat wants High at 2.0 m/s and Low at 3.8, and no height will do at 0.5" {
  (low, middle, high) = (lifted(-60), Lift(), lifted(60))
  expect Plan.wheat.judge(high, 2.0) == :good and poured_in(:wheat, 2.0, lift: high).score() >= 95
  expect Plan.wheat.judge(middle, 2.0) == :weak and poured_in(:wheat, 2.0).score() < 70
  expect Plan.wheat.judge(low, 3.8) == :good and poured_in(:wheat, 3.8, lift: low).score() >= 95
  expect Plan.wheat.judge(middle, 3.8) == :wild and poured_in(:wheat, 3.8).loss() > 300
  expect [low, middle, high].all(lift => Plan.wheat.judge(lift, 0.5) == :weak)
}

expect Plan.wheat.next() == :rice and Plan.barley.next() is none
