// The gauge tells people what a wind will do, so these tests pour in it and see.
import random
import ./evening { Evening, WindNumber }
import ./floor { Floor, grains_of }
import ./grain { Tally }
import ./weighing { Weighing }
import ./wind { Wind, speed_in, steady_wind }

// A thin stream of a whole basketful, in a steady wind.
fn poured_in(plan: Plan, wind_speed: F64, lift: Lift = Lift()) -> Weighing {
  var rng = random.new(1)
  var floor = Floor(plan.crop.thresh(edit rng))
  while not floor.is_settled() {
    floor.spill(2, lift.lip_height(), edit rng)
    floor.blow(steady_wind(wind_speed))
  }

  Weighing { kept: Tally.of(grains_of(floor.mat)), lost: Tally.of(grains_of(floor.blown)) }
}

test "a good wind cleans the crop, a weak one leaves husks, and a wild one takes seed" {
  plan = each(Plan.all)
  (weak, good, wild) = (plan.breeze.low * 0.85, plan.breeze.at(0.45), plan.breeze.high * 1.1)
  expect [weak, good, wild].map(speed => plan.judge(Lift(), speed)) == [Verdict.weak, :good, :wild]
  expect poured_in(plan, good).score() >= 95
  expect poured_in(plan, weak).purity() < 930
  expect poured_in(plan, wild).loss() > 250
}

// A basket that's this many ticks above Middle, or below it if that's negative.
fn lifted(ticks: Int) -> Lift {
  var lift = Lift()
  lift.ask(if ticks > 0 { :up } else { :down })
  for _ in 0..ticks.abs() { lift.tick() }
  lift
}

test "each height is judged by its own breeze, and lulls suit none" (plan: Plan, height: Height) {
  (lift, breeze) = (lifted(height.step), breeze_of(plan, height))
  speeds = [0.8, breeze.low - 0.01, breeze.low, breeze.high, breeze.high + 0.01]
  expect speeds.map(speed => plan.judge(lift, speed)) == [Verdict.weak, :weak, :good, :good, :wild]
}

test "the middle of the breeze scores at least 95, at each height and on the way between them" {
  (plan, lift) = (each(Plan.all), lifted(each(-60, -30, 0, 30, 60)))
  breeze = plan.breeze_for(lift)
  expect poured_in(plan, breeze.at(0.5), lift: lift).score() >= 95
  expect poured_in(plan, breeze.low * 0.8, lift: lift).purity() < 930
  expect poured_in(plan, breeze.high * 1.2, lift: lift).loss() > 250
}

test "wheat wants High at 2.0 m/s and Low at 3.8, and no height will do at 0.5" {
  (low, middle, high) = (lifted(-60), Lift(), lifted(60))
  expect Plan.wheat.judge(high, 2.0) == :good and poured_in(:wheat, 2.0, lift: high).score() >= 95
  expect Plan.wheat.judge(middle, 2.0) == :weak and poured_in(:wheat, 2.0).score() < 70
  expect Plan.wheat.judge(low, 3.8) == :good and poured_in(:wheat, 3.8, lift: low).score() >= 95
  expect Plan.wheat.judge(middle, 3.8) == :wild and poured_in(:wheat, 3.8).loss() > 300
  expect [low, middle, high].all(lift => Plan.wheat.judge(lift, 0.5) == :weak)
}

// For each tenth of a second of a shifting evening, the one height that its gust suits, if any. A
// speed that's only passing suits it neither a second before nor a second after.
fn heights_suited(plan: Plan, wind: Wind) -> List<Height?> {
  List.filled_by(500, tenth => {
    [earlier, now, later] = [-1.0, 0.0, 1.0].map(offset => {
      speed = speed_in(wind, F64(tenth) / 10.0 + offset)
      Height.all.filter(height => breeze_of(plan, height).has(speed))
    }) else panic("there are three")

    if now.size == 1 and (earlier == now or later == now) { now.first() } else { none }
  })
}

test "whenever it's begun, a shifting evening suits each height about equally, with lulls between" (
  plan: Plan,
  number: WindNumber,
  seconds_waited: u8,
) {
  var wind = Evening(plan, number, kind: :shifting).wind
  wind.advance(F64(seconds_waited))
  suited = heights_suited(plan, wind)
  for height in Height.all { expect 65 <= suited.count(it => it == height) <= 105 }

  var last_gust: Height? = none
  for tenth, gust in suited {
    if speed_in(wind, F64(tenth) / 10.0) < 0.8 { last_gust = none }
    if gust is none { continue }
    expect last_gust is none or last_gust == gust
    last_gust = gust
  }
}

fn order_of_gusts(number: WindNumber) -> List<Height> {
  wind = Evening(:millet, number, kind: :shifting).wind
  var order = List<Height>(), was_lull = false
  for tenth, gust in heights_suited(:millet, wind) {
    if speed_in(wind, F64(tenth) / 10.0) < 0.8 { was_lull = true }
    if was_lull and gust is some(height) {
      order.push(height)
      was_lull = false
    }
  }

  order
}

test "the wind's number decides the order of the shifting gusts" {
  orders = List.filled_by(20, i => order_of_gusts(i + 1))
  expect orders.all(order => order.size == 6) and Set.of(orders).size > 15
  expect order_of_gusts(7) == orders[6]
}

expect Plan.wheat.next() == :rice and Plan.barley.next() is none
