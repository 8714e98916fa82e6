// Grandmother plays by the same rules as anyone. She winnows behind the title, and sets a score to
// beat in each wind. She goes by the wind on her face, so someone who watches the grass can do
// better.
import ./evening { Evening, WindNumber }
import ./plan { Plan }
import ./weighing { Weighing }

// She keeps the basket at about this tilt.
const usual_tilt = 0.85

// She pours again if the heap is less pure than this.
const pure_enough = 970

// Plays one tick.
pub fn take_turn(edit evening: Evening) {
  if evening.phase == :resting {
    if wants_another_pass(evening) { evening.pour_again() } else { evening.weigh() }
  }

  evening.tick(evening.verdict() == :good and evening.basket.tilt < usual_tilt)
}

// An evening in which she has just got going.
pub fn at_work(plan: Plan, number: WindNumber) -> Evening {
  var evening = Evening(plan, number)
  while evening.floor.mat.size < 150 and evening.phase != :weighed { take_turn(edit evening) }
  evening
}

pub fn play_through(plan: Plan, number: WindNumber) -> Weighing {
  var evening = Evening(plan, number)
  while evening.phase != :weighed { take_turn(edit evening) }
  evening.weighing()
}

fn wants_another_pass(evening: Evening) -> Bool {
  evening.can_pour_again() and evening.weighing().purity() < pure_enough
}
