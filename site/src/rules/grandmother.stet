// Grandmother plays by the same rules as anyone. She winnows behind the title, and sets a score to
// beat in each wind. She goes by the wind on her face, so someone who watches the grass can do
// better.
import ./evening { Evening, WindNumber }
import ./lift { Height }
import ./plan { Plan, breeze_of }
import ./weather { WindKind }
import ./weighing { Score, Weighing }

// She keeps the basket at about this tilt.
const usual_tilt = 0.85

// She pours again if the heap is less pure than this.
const pure_enough = 970

// Plays one tick.
pub fn take_turn(edit evening: Evening) {
  claim if evening.kind == :usual { evening.lift.asked == old evening.lift.asked }
  claim (evening.lift.step - old evening.lift.step).abs() <= 1

  // She never stops early. Her evening ends at the choice between passes, or at dusk.
  claim if old evening.phase is :waiting | :pouring | :gathering(_) { not evening.is_over() }
  claim if evening.phase.is_stopping() { (old evening.phase).is_stopping() }

  if evening.phase == :resting {
    if wants_another_pass(evening) { evening.pour_again() } else { evening.weigh() }
  }

  if evening.kind == :shifting { follow_wind(edit evening) }
  evening.tick(evening.verdict() == :good and evening.basket.tilt < usual_tilt)
}

// She goes toward a height that suits the wind on her face, and waits out a lull at Middle.
fn follow_wind(edit evening: Evening) {
  (plan, speed, asked) = (evening.plan, evening.wind.speed_at(0.0), evening.lift.asked)
  if breeze_of(plan, asked).has(speed) { return }
  wanted = Height.all.first_where(height => breeze_of(plan, height).has(speed)) else :middle
  if evening.lift.way_to(wanted) is some(direction) { evening.move_basket(direction) }
}

// An evening in which she has just got going.
pub fn at_work(plan: Plan, number: WindNumber) -> Evening {
  var evening = Evening(plan, number)
  while evening.floor.mat.size < 150 and evening.phase != :weighed { take_turn(edit evening) }
  evening
}

pub fn play_through(plan: Plan, number: WindNumber, kind: WindKind = :usual) -> Weighing {
  var evening = Evening(plan, number, kind: kind)
  while evening.phase != :weighed { take_turn(edit evening) }
  evening.weighing()
}

// She plays the same crop in the same wind, from the start.
pub fn score_to_beat(evening: Evening) -> Score {
  play_through(evening.plan, evening.number, kind: evening.kind).score()
}

fn wants_another_pass(evening: Evening) -> Bool {
  evening.can_pour_again() and evening.weighing().purity() < pure_enough
}
