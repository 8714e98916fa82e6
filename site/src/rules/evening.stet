// One evening's winnowing, from the first tip of the basket to the weighing.
import random { Rng }
import ./basket { Basket }
import ./crop { husk_count, seed_count }
import ./flight { Flight, tick_seconds, ticks_per_second }
import ./floor { Floor, grains_of, is_joined_by, lies_undisturbed }
import ./grain { Tally, census, census_ignores_order }
import ./lift { Direction, Lift }
import ./plan { Plan, Verdict }
import ./weather { WindKind }
import ./weighing { Score, Weighing }
import ./wind { Wind }

pub const gathering_ticks = 3 * ticks_per_second

// How far she has got with a heap that she has begun to gather.
pub type GatheredTicks = Size where it > 0

pub type Phase =
  // The sun waits until the first tip of the basket.
  | waiting
  | pouring
  | resting
  | gathering(ticks_done: Size)
  // The sun has set, and the last grains are still falling.
  | dusk
  // After an early stop, she puts back any of the heap that she had gathered.
  | putting_back(ticks_gathered: GatheredTicks)
  // Then she lets any grain in the air come down.
  | letting_fall
  | weighed

pub spec fn Phase.is_stopping(self) -> Bool { self is :putting_back(_) | :letting_fall }

// The number picks the order of the gusts and the sizes of the grains.
pub type WindNumber = Int where 1 <= it <= 999_999

pub type Evening {
  pub readonly plan: Plan,
  pub readonly number: WindNumber,
  pub readonly kind: WindKind,
  pub readonly wind: Wind,
  pub readonly floor: Floor,
  pub readonly basket: Basket,
  pub readonly lift: Lift,
  pub readonly phase: Phase = :waiting,
  pub readonly ticks_left: Size,
  // How things stood after each pass whose heap was gathered up again.
  pub readonly earlier_passes: List<Weighing> = [],
  rng: Rng,
}
  claim if @phase is :resting | :gathering(_) | :putting_back(_) { @floor.is_settled() }
  // The sun never sets on a heap that's half gathered.
  claim if @phase is :gathering(done) { done <= gathering_ticks < done + @ticks_left - 1 }
  // Nothing is weighed while it's still in the air.
  claim if @phase is :waiting | :weighed { @floor.air.is_empty() }
  claim if @ticks_left == 0 { @phase is :dusk | :weighed }
  claim if @phase == :dusk { @ticks_left == 0 }
  // The best score, Grandmother's and the link all go by these three.
  claim every method {
    @plan == old @plan and @number == old @number and @kind == old @kind
  }
  claim every method { identical(@floor.harvest, old @floor.harvest) }
  claim every method { @ticks_left <= old @ticks_left }
  claim every method except [tick] {
    identical(@floor, old @floor) and identical(@wind, old @wind)
  }
  // An evening is stopped early only by asking to weigh, and one that's over never starts again.
  claim every method except [weigh] {
    if @phase.is_stopping() { (old @phase).is_stopping() }
  }
  claim every method {
    if old @is_over() { @is_over() }
  }
  // The basket never jumps. Only time moves it, a step in a tick.
  claim every method except [tick] { @lift.step == old @lift.step }
  claim every method except [move_basket] { @lift.asked == old @lift.asked }
  // Nothing that has blown away comes back.
  claim every method { lies_undisturbed(old @floor.blown, @floor.blown) }
  // A grain stays where it landed on the mat until the gathering ends, and is then in the basket.
  claim every method {
    if old @phase is :gathering(_) and @phase == :pouring {
      @floor.basket == grains_of(old @floor.mat) and @floor.mat.is_empty()
    } else {
      lies_undisturbed(old @floor.mat, @floor.mat)
    }
  }

pub fn Evening.new(plan: Plan, number: WindNumber, kind: WindKind = :usual) -> Evening {
  claim census(result.floor.harvest).0 == seed_count
    and census(result.floor.harvest).1 == husk_count
  claim result.floor.basket == result.floor.harvest
  claim result.plan == plan and result.number == number and result.kind == kind
  claim result.phase == :waiting and result.earlier_passes.is_empty()
  claim result.ticks_left == ticks_per_second * if kind == :shifting { 50 } else { plan.seconds }
  claim result.lift.asked == :middle and result.lift.lip_height() == 2.1

  var rng = random.new(number)
  wind = Wind(plan.deal(kind, edit rng), edit rng)
  floor = Floor(plan.crop.thresh(edit rng))
  ticks_left = plan.daylight(kind) * ticks_per_second
  Evening { plan, number, kind, wind, floor, basket: Basket(), lift: Lift(), ticks_left, rng }
}

pub fn Evening.tick(edit self, is_held: Bool) {
  // Grain leaves the basket only while it's held, and never after sunset.
  claim if not is_held or old @ticks_left == 0 { @floor.basket.size >= old @floor.basket.size }

  // Nor does any leave once the evening has been stopped.
  claim if (old @phase).is_stopping() { @floor.basket == old @floor.basket }

  // And while it's held by day, some always does.
  claim if is_held and old @phase is :waiting | :pouring and not (old @floor.basket).is_empty() {
    @floor.basket.size < old @floor.basket.size
  }

  // Nothing but a pour starts the evening, however long it's waited for.
  claim (@phase == :waiting) == (old @phase == :waiting and not is_held)

  // Once the first grain is poured, every tick takes daylight until the evening ends.
  spec is_sun_still = old @phase is :dusk | :weighed
    or (old @phase).is_stopping()
    or (old @phase == :waiting and not is_held)
  claim @ticks_left == old @ticks_left - if is_sun_still { 0 } else { 1 }

  // A gathering always moves on, and ends in another pass. Only then is a pass recorded.
  claim if old @phase is :gathering(done) {
    @phase == if done < gathering_ticks { Phase.gathering(done + 1) } else { Phase.pouring }
  }

  claim if old @phase == :gathering(gathering_ticks) {
    @earlier_passes == old @earlier_passes + [(old self).weighing()]
  } else {
    @earlier_passes == old @earlier_passes
  }

  // The choice comes as soon as a pass has settled, and is left to the player until sunset. The
  // scales come as soon as the air is clear, at dusk or after a stop.
  claim if old @phase == :pouring and @ticks_left > 0 {
    @phase == if @floor.is_settled() { Phase.resting } else { Phase.pouring }
  }

  claim if old @phase == :resting and @ticks_left > 0 { @phase == :resting }
  claim if old @phase != :weighed {
    (@phase == :weighed) == (old @phase is :dusk | :letting_fall and @floor.air.is_empty())
  }

  // The basket is only ever refilled with the heap, and with all of it.
  claim if @floor.basket.size > old @floor.basket.size {
    @floor.basket == grains_of(old @floor.mat) and @floor.mat.is_empty()
  } else {
    @floor.basket == (old @floor.basket)[..@floor.basket.size]
  }

  claim if old @phase == :weighed { @phase == :weighed and identical(@floor, old @floor) }

  // Whatever else is going on, the basket moves on toward the height that's asked for.
  claim @lift.follows(old @lift)

  // So it never jumps, or goes faster than 0.7 m a second.
  claim (@lift.lip_height() - old @lift.lip_height()).abs() < 0.7 / 60.0 + 1e-6

  // The wind never stalls or changes its gusts. Whatever is in the air flies in that very wind, by
  // day and at dusk, and so does what has just been poured from where the lip now is.
  claim identical(@wind, (old @wind).after(tick_seconds))
  claim if old @phase is not :gathering(_) {
    any air: List<Flight> {
      is_joined_by(
        old @floor.air,
        old @floor.basket.size - @floor.basket.size,
        @lift.lip_height(),
        air,
      ) and @floor.follows(old @floor, air, @wind)
    }
  }

  @wind.advance(tick_seconds)
  @lift.tick()
  if @phase == :waiting and is_held { @phase = :pouring }
  due = @basket.tick(is_held and @phase == :pouring and not @floor.basket.is_empty())

  // The sun stands still before the first pour, after a stop, and once it has set.
  is_sun_moving = @phase is :pouring | :resting | :gathering(_)
  match @phase {
    :waiting | :resting | :weighed => {}
    :pouring => {
      @floor.spill(due, @lift.lip_height(), edit @rng)
      @floor.blow(@wind)
      if @floor.is_settled() { @phase = :resting }
    }
    :gathering(done) if done < gathering_ticks => @phase = :gathering(done + 1)
    :gathering(_) => {
      @earlier_passes.push(@weighing())
      @floor.gather()
      @phase = :pouring
    }
    :putting_back(gathered) => @phase = stopping_with(gathered - 1)
    :dusk | :letting_fall => {
      @floor.blow(@wind)
      if @floor.air.is_empty() { @phase = :weighed }
    }
  }

  if is_sun_moving {
    @ticks_left -= 1
    if @ticks_left == 0 { @phase = :dusk }
  }
}

fn stopping_with(ticks_gathered: Size) -> Phase {
  if ticks_gathered > 0 { :putting_back(ticks_gathered) } else { :letting_fall }
}

pub fn Evening.move_basket(edit self, direction: Direction) {
  // Asking for a height moves no grain, and doesn't start the sun.
  claim identical(self, Evening { ..old self, lift: @lift })
  claim Int(@lift.asked)
    == (Int(old @lift.asked) + if direction == :up { 1 } else { -1 }).clamp(0, 2)

  @lift.ask(direction)
}

pub fn Evening.can_pour_again(self) -> Bool {
  @phase == :resting
    and not @floor.mat.is_empty()
    and @ticks_left > gathering_ticks + ticks_per_second
}

pub fn Evening.pour_again(edit self) {
  claim identical(@floor, old @floor)

  // Asking for another pass starts one, if there's a heap and over four seconds of daylight.
  claim if old @phase == :resting
      and old @floor.mat.size > 0
      and old @ticks_left > 4 * ticks_per_second {
    identical(self, Evening { ..old self, phase: :gathering(0) })
  } else {
    identical(self, old self)
  }

  if @can_pour_again() { @phase = :gathering(0) }
}

pub fn Evening.weigh(edit self) {
  // Asking at the wrong time costs nothing, and asking at the right one only ends the evening.
  claim if old @phase == :waiting or old @ticks_left == 0 or old @is_over() {
    identical(self, old self)
  } else {
    @is_over() and identical(self, Evening { ..old self, phase: @phase })
  }

  claim if old @phase == :resting { @phase == :weighed }

  // The score that was offered is the very one that's given.
  claim if (old self).score_if_weighed() is some(offered) {
    @is_over() and @at_the_scales().weighing().score() == offered
  }

  match @phase {
    :pouring => @phase = :letting_fall
    :gathering(done) => @phase = stopping_with(done)
    :resting => @phase = :weighed
    :waiting | :dusk | :putting_back(_) | :letting_fall | :weighed => {}
  }
}

// Whether it's time for the result, which doesn't wait for the grain after an early stop.
pub fn Evening.is_over(self) -> Bool { @phase is :putting_back(_) | :letting_fall | :weighed }

// How an evening that's over will stand once its last grains have come down.
pub fn Evening.at_the_scales(self) -> Evening {
  // Nothing is left in the air, and no more is poured, no pass added and no daylight spent.
  claim if @is_over() { result.phase == :weighed and result.floor.air.is_empty() }
  claim result.floor.basket == @floor.basket and identical(result.floor.harvest, @floor.harvest)
  claim result.earlier_passes == @earlier_passes and result.ticks_left == @ticks_left
  claim result.plan == @plan and result.number == @number and result.kind == @kind

  // With nothing in the air, everything is weighed just where it is.
  claim if @floor.air.is_empty() { identical(result.floor, @floor) }

  var evening = self
  while evening.phase is :putting_back(_) | :letting_fall { evening.tick(false) }
  evening
}

// This tries it on a copy, and is none before the first pour and at dusk.
pub fn Evening.score_if_weighed(self) -> Score? {
  claim (result is none) == (@phase is :waiting | :dusk)

  // So while she's gathering, it's the score that the choice showed.
  claim if result is some(score) and @floor.air.is_empty() { score == @weighing().score() }

  var trial = copy self
  trial.weigh()
  if trial.is_over() { trial.at_the_scales().weighing().score() } else { none }
}

// Whatever is still in the basket at the end goes into the sack as it is, along with the heap.
pub fn Evening.weighing(self) -> Weighing {
  claim result.kept == Tally.of(@floor.basket + grains_of(@floor.mat))
  claim result.lost == Tally.of(grains_of(@floor.blown))
  claim if @floor.air.is_empty() {
    census(@floor.harvest)
      == (
        result.kept.seeds + result.lost.seeds,
        result.kept.husks + result.lost.husks,
        result.kept.seed_weight + result.lost.seed_weight,
        result.kept.husk_weight + result.lost.husk_weight,
      )
  }

  kept = @floor.basket + grains_of(@floor.mat)
  lost = grains_of(@floor.blown)
  proof if @floor.air.is_empty() { census_ignores_order(kept + lost, @floor.harvest) }
  Weighing { kept: Tally.of(kept), lost: Tally.of(lost) }
}

// How the wind at the basket suits it, at the height where it is.
pub fn Evening.verdict(self) -> Verdict { @plan.judge(@lift, @wind.speed_at(0.0)) }

pub fn Evening.seconds_left(self) -> Int { @ticks_left.ceil_div(ticks_per_second) }

// This runs from 0 at the start to 1 at sunset.
pub fn Evening.lateness(self) -> F64 {
  1.0 - F64(@ticks_left) / F64(@plan.daylight(@kind) * ticks_per_second)
}
