// The five evenings that can be played.
import random { Rng }
import ./crop { Crop }
import ./lift { Height, Lift, meters_at }
import ./span { Span, span }
import ./weather { Spell, Weather, WindKind, deal_shifting }
import ./wind { Wind }

// `breeze` is the range of wind speeds that cleans the crop well from the middle height, and
// `seconds` is the daylight in its usual weather.
pub table Plan | crop: Crop | weather: Weather | breeze: Span     | seconds: Size {
  wheat        | :wheat     | :gentle          | span(2.3, 3.3)   | 80
  rice         | :rice      | :fitful          | span(2.15, 3.1)  | 75
  millet       | :millet    | :light           | span(1.45, 2.15) | 70
  beans        | :beans     | :blustery        | span(4.4, 6.2)   | 65
  barley       | :barley    | :stormy          | span(2.5, 3.6)   | 60
}

pub const shifting_seconds = 50

pub fn Plan.daylight(self, kind: WindKind) -> Size {
  if kind == :shifting { shifting_seconds } else { @seconds }
}

// A shifting gust blows a little under the middle of a height's breeze. With its ripples, it then
// suits that height throughout, and no other.
pub fn Plan.deal(self, kind: WindKind, edit rng: Rng) -> List<Spell> {
  match kind {
    :usual => @weather.deal(edit rng)
    :shifting => deal_shifting(Height.all.map(height => breeze_of(self, height).at(0.42)), edit rng)
  }
}

// The longer a grain falls, the less wind it takes to carry it off the mat.
pub table breeze_of(plan: Plan, height: Height) -> Span {
  _       | :middle => plan.breeze
  :wheat  | :high   => span(1.7, 2.45)
  :wheat  | :low    => span(3.3, 4.5)
  :rice   | :high   => span(1.55, 2.2)
  :rice   | :low    => span(3.1, 4.15)
  :millet | :high   => span(1.05, 1.5)
  :millet | :low    => span(2.15, 2.95)
  :beans  | :high   => span(3.55, 4.65)
  :beans  | :low    => span(6.15, 7.75)
  :barley | :high   => span(1.85, 2.65)
  :barley | :low    => span(3.6, 4.8)
}

// Between two heights, the breeze is a blend of theirs. The wind that's needed goes by one over the
// height, so it changes fastest near the ground.
pub fn Plan.breeze_for(self, lift: Lift) -> Span {
  end: Height = if lift.step > 0 { :high } else { :low }
  far = breeze_of(self, end)
  share = F64(lift.step) / F64(end.step) * (meters_at(end.step) / lift.lip_height())
  span(
    @breeze.low * (1.0 - share) + far.low * share,
    @breeze.high * (1.0 - share) + far.high * share,
  )
}

pub type Verdict = weak | good | wild

pub fn Plan.judge(self, lift: Lift, wind_speed: F64) -> Verdict {
  breeze = @breeze_for(lift)
  if wind_speed < breeze.low { :weak } else if wind_speed > breeze.high { :wild } else { :good }
}

// If the gust that's blowing suits only other heights than the basket's, this is the nearest of
// them. A speed that the wind is just passing through doesn't count.
pub fn Plan.better_height(self, lift: Lift, wind: Wind) -> Height? {
  speeds = [wind.speed_at(0.0), try wind.spell_speed()]
  if speeds.any(speed => @judge(lift, speed) == :good) { return none }
  suited = Height.all.filter(height => speeds.all(speed => breeze_of(self, height).has(speed)))
  suited.min_by(height => (height.step - lift.asked.step).abs())
}

pub fn Plan.next(self) -> Plan? { Plan.all.get(Int(self) + 1) }
