pub data Color { red: F64, green: F64, blue: F64 }
pub Color is vector

pub fn hex(code: Int) -> Color {
  Color { red: F64(code >> 16), green: F64((code >> 8) & 255), blue: F64(code & 255) }
}

pub fn Color.toward(self, other: Color, share: F64) -> Color { self + (other - self) * share }

pub fn Color.css(self, alpha: F64 = 1.0) -> Text {
  "rgb({@red.round()} {@green.round()} {@blue.round()} / {alpha.round_to(3)})"
}

// One point of a ramp, which is a list of these in rising order.
pub data Stop { at: F64, color: Color }

pub fn stop(at: F64, code: Int) -> Stop { Stop { at, color: hex(code) } }

pub fn along(ramp: [Stop], value: F64) -> Color {
  next = ramp.find_where(it => it.at > value) else return ramp[ramp.size - 1].color
  if next == 0 { return ramp[0].color }
  (below, above) = (ramp[next - 1], ramp[next])
  below.color.toward(above.color, (value - below.at) / (above.at - below.at))
}

expect along([stop(1.0, 0x000000), stop(3.0, 0x204060)], 2.0) == hex(0x102030)
expect along([stop(1.0, 0x000000), stop(3.0, 0x204060)], 0.0) == hex(0x000000)
expect along([stop(1.0, 0x000000), stop(3.0, 0x204060)], 9.0) == hex(0x204060)
