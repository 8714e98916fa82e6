// How grass looks in a wind of a given speed. The gauge uses the same colors.
import ./color { Color, along, stop }

// Grass is green when it stands, and shows more of its pale underside the harder it's pressed.
const sheen = [
  stop(0.4, 0x3f7a45), stop(1.1, 0x5c9440), stop(1.75, 0xb2cc4a), stop(2.35, 0xdcb045),
  stop(3.2, 0xffcb66), stop(3.8, 0xeed7b0), stop(4.5, 0xdfe8ea), stop(6.0, 0xd2deea),
  stop(7.0, 0x9a94c0), stop(9.0, 0x70659c),
]

pub fn color_in(wind_speed: F64) -> Color { along(sheen, wind_speed) }

// How far the tip of a blade leans from upright, in radians.
pub fn lean_in(wind_speed: F64) -> F64 { 1.75 * (1.0 - (-wind_speed / 3.6).exp()) }

test "grass stands in still air, and leans further in every stronger wind" (tenths: u8) {
  expect lean_in(0.0) == 0.0
  expect lean_in(F64(tenths) / 10.0) < lean_in(F64(tenths) / 10.0 + 0.1)
}
