import ./grain { Grain }
import ./grandmother
import ./newton { landing_by_forces }

fn run(edit evening: Evening, is_held: Bool, seconds: Int) {
  for _ in 0..seconds * 60 { evening.tick(is_held) }
}

fn after_one_pass() -> Evening {
  var evening = Evening(:wheat, 1)
  while evening.phase != :resting { evening.tick(true) }
  evening
}

test "the wind blows from the start, but the sun waits for the first tip" {
  var evening = Evening(:wheat, 1)
  run(edit evening, false, 100)
  expect evening.seconds_left() == 80 and evening.wind.seconds.is_near(100.0, 1e-6)
  evening.tick(true)
  run(edit evening, false, 10)
  expect evening.seconds_left() == 70
}

test "the heap can't be gathered in the middle of a pass" {
  var evening = Evening(:wheat, 1)
  run(edit evening, true, 3)
  evening.pour_again()
  expect evening.phase == :pouring
}

test "after a stop nothing more is poured, and the grain in the air lands as if she had let go" {
  var evening = Evening(:wheat, 77)
  run(edit evening, true, 8)
  var patient = copy evening
  run(edit patient, false, 5)

  evening.weigh()
  expect evening.is_over() and evening.floor.air.size > 200
  expect evening.at_the_scales().floor == patient.floor
  run(edit evening, true, 5)
  expect evening.phase == :weighed and evening.floor == patient.floor
  expect evening.seconds_left() == 72
}

test "a stop at any point of the gathering weighs the same heap, and adds no pass" {
  var evening = after_one_pass()
  heap = evening.weighing()
  evening.pour_again()
  for _ in 0..each(0, 1, 90, gathering_ticks) { evening.tick(true) }
  evening.weigh()
  run(edit evening, true, 5)
  expect evening.phase == :weighed and evening.weighing() == heap
  expect evening.earlier_passes.is_empty() and evening.floor.basket.is_empty()
}

test "an evening can be stopped in its last tick of daylight, and not in the next" {
  ticks_left = each(1, 0)
  var evening = Evening(:wheat, 1)
  evening.tick(true)
  while evening.ticks_left > ticks_left { evening.tick(evening.ticks_left < 60) }
  evening.weigh()
  expect evening.is_over() == (ticks_left == 1)
  run(edit evening, true, 6)
  expect evening.phase == :weighed and evening.ticks_left == ticks_left
}

test "gathering takes daylight, and asking twice doesn't start it over" {
  var evening = after_one_pass()
  first = evening.weighing()
  seconds = evening.seconds_left()
  evening.pour_again()
  run(edit evening, true, 1)
  evening.pour_again()
  run(edit evening, false, 3)
  expect evening.phase == :pouring and evening.seconds_left() == seconds - 4
  expect Tally.of(evening.floor.basket) == first.kept and evening.earlier_passes == [first]
}

test "there's no second pass if the sun would set before it began" {
  var evening = after_one_pass()
  while evening.seconds_left() > 5 { evening.tick(false) }
  expect evening.can_pour_again()
  run(edit evening, false, 1)
  expect not evening.can_pour_again()
}

test "at sunset the pouring stops, the last grains land, and the basket goes in unwinnowed" {
  var evening = Evening(:wheat, 1)
  evening.tick(true)
  run(edit evening, false, 78)
  run(edit evening, true, 2)
  expect evening.phase == :dusk and not evening.floor.air.is_empty()
  unpoured = evening.floor.basket.size
  run(edit evening, true, 5)
  kept = evening.weighing().kept
  expect evening.phase == :weighed and evening.floor.basket.size == unpoured > 2000
  expect kept.seeds + kept.husks == unpoured + evening.floor.mat.size
}

fn lip_after(edit evening: Evening, presses: [Direction], ticks: Int) -> F64 {
  for direction in presses { evening.move_basket(direction) }
  for _ in 0..ticks { evening.tick(false) }
  evening.lift.lip_height()
}

test "the basket moves at 0.7 m a second, stops at either end, and turns back at once" {
  var evening = Evening(:wheat, 77)
  expect lip_after(edit evening, [], 30) == 2.1
  expect lip_after(edit evening, [:up], 30) == 2.45 and lip_after(edit evening, [], 30) == 2.8
  expect lip_after(edit evening, [:up], 30) == 2.8
  expect lip_after(edit evening, [:down, :down], 120) == 1.4
  expect lip_after(edit evening, [:down], 30) == 1.4
  expect lip_after(edit evening, [:up], 30) == 1.75 and lip_after(edit evening, [:down], 30) == 1.4
  expect evening.seconds_left() == 80 and evening.floor.basket.size == 2400
}

test "the basket moves while choosing and gathering, and keeps its height for the next pass" {
  var evening = after_one_pass()
  expect lip_after(edit evening, [:down], 60) == 1.4
  evening.pour_again()
  expect lip_after(edit evening, [:up, :up], 200) == 2.8 and evening.phase == :pouring
  evening.tick(true)
  expect evening.floor.air[0].position.y.is_near(2.8, 0.04)
}

fn floor_after_letting_go(presses: [Direction]) -> Floor {
  var evening = Evening(:barley, 5)
  _ = lip_after(edit evening, [:up], 60)
  run(edit evening, true, 2)
  _ = lip_after(edit evening, presses, 360)
  evening.floor
}

test "lowering the basket after letting go changes no grain's landing" {
  floor = floor_after_letting_go([])
  expect floor == floor_after_letting_go([:down, :down])
  expect floor.air.is_empty() and floor.mat.size + floor.blown.size > 200
}

// Lets one grain fall when this many ticks of daylight are left, and follows it down.
fn expect_true_flight(plan: Plan, number: WindNumber, ticks_left: Int) {
  var evening = Evening(plan, number)
  evening.tick(true)
  while evening.ticks_left > ticks_left { evening.tick(false) }
  evening.tick(true)
  expect evening.floor.air.size == 1 and (evening.phase == :dusk) == (ticks_left == 1)

  (start, wind, heap) = (copy evening.floor.air[0], copy evening.wind, evening.floor.mat.size)
  run(edit evening, false, 6)
  pile = if evening.floor.mat.size > heap { evening.floor.mat } else { evening.floor.blown }
  landed = pile[pile.size - 1]

  // The game reads the wind once a tick. At the edge of a gust, a tick's difference can move a husk
  // by several centimeters, so the model is run with the wind of both ends of the tick.
  [early, late] = [0.0, 1.0 / 60.0].map(lead => {
    landing_by_forces(start, (x, seconds) => wind.speed_at(x - 1.4 * (seconds + lead)))
  }) else panic("there are two")

  expected = landed.x.clamp(min(early, late), max(early, late))
  expect landed.grain == start.grain and landed.x.is_near(expected, 0.02 + expected * 0.04)
}

test "a lone grain lands where Newton's law says, in any gusts, by day or at dusk" (
  plan: Plan,
  number: WindNumber,
) {
  expect_true_flight(plan, number, 1200)
  expect_true_flight(plan, number, 1)
}

test "so does a husk at the edge of a gust" { expect_true_flight(:rice, 323_192, 1200) }

type Move =
  | hold(ticks: u8)
  | release(ticks: u8)
  | empty_basket
  | pour_again
  | weigh
  | move_basket(Direction)

fn in_order(grains: [Grain]) -> List<(Int, Int, Int)> {
  grains.map(it => (Int(it.kind), Int(it.weight), Int(it.drag))).sorted()
}

fn make(edit evening: Evening, move: Move) {
  match move {
    :hold(ticks) => for _ in 0..ticks { evening.tick(true) }
    :release(ticks) => for _ in 0..ticks { evening.tick(false) }
    :empty_basket => while evening.phase == :pouring { evening.tick(true) }
    :pour_again => evening.pour_again()
    :weigh => evening.weigh()
    :move_basket(direction) => evening.move_basket(direction)
  }
}

test "however it's played, an evening ends with every grain accounted for" (
  plan: Plan,
  number: WindNumber,
  kind: WindKind,
  moves: List<Move>,
) {
  set_time_limit(120s)
  var evening = Evening(plan, number, kind: kind)
  harvest = in_order(evening.floor.basket)
  evening.tick(true)
  for move in moves { make(edit evening, move) }
  run(edit evening, false, plan.daylight(kind) + 6)
  floor = evening.floor
  expect evening.phase == :weighed
  expect in_order(floor.basket + grains_of(floor.mat + floor.blown)) == harvest
}

test "however it's played, a stop gives the score that was offered, even to someone still holding" (
  plan: Plan,
  number: WindNumber,
  kind: WindKind,
  moves: List<Move>,
) {
  set_time_limit(120s)
  var evening = Evening(plan, number, kind: kind)
  evening.tick(true)
  for move in moves {
    if move != :weigh { make(edit evening, move) }
  }

  (offered, unpoured) = (evening.score_if_weighed(), evening.floor.basket.size)
  expect (offered is none) == (evening.phase == :dusk)
  evening.weigh()
  run(edit evening, true, 6)
  expect evening.phase == :weighed and evening.floor.basket.size == unpoured
  if offered is some(score) { expect evening.weighing().score() == score }
}

fn figures_of(weighing: Weighing) -> (Int, Int, Int) {
  (weighing.kept.seeds, weighing.kept.husks, weighing.score())
}

// These figures were taken before the basket had heights, and a friend's old link relies on them.
test "in the usual wind, with the height untouched, an evening goes as it always has" {
  (plan, mine, total_drift, hers) = each(
    (Plan.wheat, (1068, 143, 57), 3710.435855, (1396, 50, 93)),
    (Plan.rice, (1232, 332, 51), 3082.850933, (1381, 46, 92)),
    (Plan.millet, (839, 75, 48), 4469.918559, (1380, 48, 92)),
    (Plan.beans, (1003, 213, 44), 3974.290469, (1357, 60, 89)),
    (Plan.barley, (1060, 98, 63), 4278.757275, (1364, 28, 94)),
  )

  var evening = Evening(plan, 77), ticks = 0
  while evening.phase != :weighed {
    if evening.earlier_passes.is_empty() { evening.pour_again() }
    if evening.phase == :resting { evening.weigh() }
    evening.tick(ticks % 300 < 200)
    ticks += 1
  }

  expect figures_of(evening.weighing()) == mine
  expect figures_of(grandmother.play_through(plan, 77)) == hers
  expect (evening.floor.mat + evening.floor.blown).sum(it => it.x).is_near(total_drift, 1e-6)
}
