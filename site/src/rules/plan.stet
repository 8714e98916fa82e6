// The five evenings that can be played.
import ./crop { Crop }
import ./span { Span, span }
import ./weather { Weather }

// `breeze` is the range of wind speeds that cleans the crop well, and `seconds` is the daylight.
pub table Plan | crop: Crop | weather: Weather | breeze: Span     | seconds: Size {
  wheat        | :wheat     | :gentle          | span(2.3, 3.3)   | 80
  rice         | :rice      | :fitful          | span(2.15, 3.1)  | 75
  millet       | :millet    | :light           | span(1.45, 2.15) | 70
  beans        | :beans     | :blustery        | span(4.4, 6.2)   | 65
  barley       | :barley    | :stormy          | span(2.5, 3.6)   | 60
}

pub type Verdict = weak | good | wild

pub fn Plan.judge(self, wind_speed: F64) -> Verdict {
  if wind_speed < @breeze.low { :weak } else if wind_speed > @breeze.high { :wild } else { :good }
}

pub fn Plan.next(self) -> Plan? { Plan.all.get(Int(self) + 1) }
