// The five evenings that can be played.
import ./crop { Crop }
import ./span { Span, span }
import ./weather { Weather }

// `breeze` is the range of wind speeds that cleans the crop well, and `seconds` is the daylight.
pub table Plan | crop: Crop | weather: Weather | breeze: Span   | seconds: Size {
  wheat        | :wheat     | :gentle          | span(2.1, 3.2) | 75
  rice         | :rice      | :fitful          | span(2.0, 3.1) | 65
  millet       | :millet    | :light           | span(1.4, 2.2) | 70
  beans        | :beans     | :blustery        | span(4.0, 6.2) | 65
  barley       | :barley    | :stormy          | span(2.3, 3.5) | 50
}

pub type Verdict = weak | good | wild

pub fn Plan.judge(self, wind_speed: F64) -> Verdict {
  if wind_speed < @breeze.low { :weak } else if wind_speed > @breeze.high { :wild } else { :good }
}
