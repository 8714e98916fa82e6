// How high the basket is held. It's counted in whole steps of one tick's travel, so that it comes
// to rest exactly at each height.
import ./span { span }

pub type Step = Int where -60 <= it <= 60

// The height of the basket's lip above the ground, in meters.
pub type LipHeight = F64 where 1.4 <= it <= 2.8

pub table Height | step: Step {
  low            | -60
  middle         | 0
  high           | 60
}

pub type Direction = up | down

pub type Lift { pub readonly step: Step = 0, pub readonly asked: Height = :middle }

pub fn Lift.new() -> Lift { Lift {} }

// Asks for the next height from the one that was last asked for.
pub fn Lift.ask(edit self, direction: Direction) { @asked = next_height(@asked, direction) }

table next_height(height: Height, direction: Direction) -> Height {
  :low  | :up   => :middle
  _     | :up   => :high
  :high | :down => :middle
  _     | :down => :low
}

// The way to a height from the one that was last asked for, or none if it's that one.
pub fn Lift.way_to(self, height: Height) -> Direction? {
  if height == @asked { return none }
  if height.step > @asked.step { Direction.up } else { Direction.down }
}

pub fn Lift.tick(edit self) {
  claim @follows(old self)

  if @step < @asked.step { @step += 1 } else if @step > @asked.step { @step -= 1 }
}

// Whether it has gone one step straight toward the height that's asked for, unless it was there.
pub spec fn Lift.follows(self, earlier: Lift) -> Bool {
  @asked == earlier.asked
    and (@step - earlier.step).abs() <= 1
    and (@asked.step - @step).abs() == max((@asked.step - earlier.step).abs() - 1, 0)
}

pub fn Lift.lip_height(self) -> LipHeight { meters_at(@step) }

pub fn meters_at(step: Step) -> LipHeight {
  // The claims use this too, so it's pinned down by itself.
  claim (result - (2.1 + 0.7 * F64(step) / 60.0)).abs() < 1e-9

  F64(1260 + 7 * step) / 600.0
}

// The heights that the lip passes through on either side of Middle, in meters.
pub const below_middle = span(meters_at(Height.low.step), meters_at(Height.middle.step))
pub const above_middle = span(meters_at(Height.middle.step), meters_at(Height.high.step))

expect Height.all.map(height => meters_at(height.step)) == [1.4, 2.1, 2.8]
