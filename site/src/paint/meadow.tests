// These tests read the grass from the canvas, as a player does.
import test_tabs { BrowserTab, css }
import ../rules/evening { Evening }
import ../rules/plan { Plan }
import ../support/picture { open_field, point_of }
import ../support/player { open_page, spend }
import ./color { Color }
import ./eye

with test_tabs

// A pixel of the window that `open_field` opens.
data Spot { x: F64, y: F64 }

// From the back of the field, where a gust is first seen, to the front.
table Row | y: F64 | across: List<F64> {
  far     | 290.0  | [40.0, 200.0, 330.0]
  middle  | 335.0  | [60.0, 250.0]
  near    | 410.0  | [60.0, 180.0]
  front   | 570.0  | [40.0, 400.0, 760.0]
}

// The wind among the blades that can be seen at a spot. Their tips are about 0.2 m above the
// ground, which vanishes 1.7 m up the picture, and they stand within 0.6 m of the spot.
fn speeds_at(tab: BrowserTab, spot: Spot, wind: Wind) -> List<F64> {
  (x, y) = point_of(tab, spot.x, spot.y)
  nearness = (1.7 - y) / 1.5
  [-0.6, -0.3, 0.0, 0.3, 0.6].map(offset => wind.speed_at(x / nearness + offset))
}

fn pixel_at(tab: BrowserTab, x: F64, y: F64) -> Color {
  eye.color_of(tab.color_at(css("canvas"), x, y))
}

fn brightness(color: Color) -> F64 { color.red + color.green + color.blue }

// A blade is darker toward its foot, so the brightest pixel nearby is a tip.
fn tip_color(tab: BrowserTab, spot: Spot) -> Color {
  List
      .filled_by(12, i => pixel_at(tab, spot.x + F64(i) - 6.0, spot.y + F64(i % 3) - 1.0))
      .max_by(color => brightness(color).to_int_clamped(0, 765))
    else panic("there are twelve")
}

// This is none where the wind is changing, or is between two colors.
fn expected_color(speeds: [F64]) -> Str? {
  if speeds.all(speed => speed < 1.0) { return "green" }
  if speeds.all(speed => 1.55 < speed < 1.85) { return "lime" }
  if speeds.all(speed => 2.4 < speed < 3.3) { return "gold" }
  if speeds.all(speed => 4.5 < speed < 6.0) { return "silver" }
  if speeds.all(speed => speed > 7.0) { return "violet" }
  none
}

// Checks each spot whose color is certain, and notes what was seen in which row.
fn read_field(tab: BrowserTab, wind: Wind, edit seen: Set<(Row, Text)>) {
  for row in Row.all {
    for x in row.across {
      spot = Spot { x, y: row.y }
      expected = expected_color(speeds_at(tab, spot, wind)) else continue
      expect (spot, wind.seconds, eye.name_of(tip_color(tab, spot)))
        == (spot, wind.seconds, expected)
      seen.add((row, expected))
    }
  }
}

test "every row of the field shows the color of the wind where it stands" {
  set_time_limit(120s)
  (plan, names) = each(
    (Plan.wheat, ["green", "gold", "silver"]),
    (Plan.millet, ["green", "lime", "gold"]),
    (Plan.beans, ["green", "silver", "violet"]),
  )

  tab = open_field(address: "/?crop={plan.name}&wind=1")
  var twin = Evening(plan, 1), seen = Set<(Row, Text)>()
  for _ in 0..15 {
    spend(tab, edit twin, 2)
    read_field(tab, twin.wind, edit seen)
  }

  for row in Row.all { expect names.filter(name => seen.has((row, name))) == names }
}

test "the colors can still be read as the sun sets under a storm" {
  set_time_limit(120s)
  tab = open_page(address: "/?crop=barley&wind=1", width: 320, height: 240)
  var twin = Evening(:barley, 1), seen = Set<(Row, Text)>()
  spend(tab, edit twin, 1, is_held: true)
  spend(tab, edit twin, 48)
  tab.resize(800, 600)
  while twin.phase != :weighed {
    spend(tab, edit twin, 2)
    read_field(tab, twin.wind, edit seen)
  }

  expect ["green", "gold"].all(name => Row.all.any(row => seen.has((row, name))))
}

// How far the blades around a spot slant from upright, in degrees, with downwind as positive. A
// picture of blades changes most across them, and least along them.
fn slant_at(tab: BrowserTab, spot: Spot) -> F64 {
  var upright = 0.0, slanted = 0.0
  for sample in 0..60 {
    (x, y) = (spot.x + F64(sample % 10) * 7.0 - 32.0, spot.y + F64(sample / 10) * 7.0 - 18.0)
    block = List.filled_by(4, i => brightness(pixel_at(tab, x + F64(i % 2), y + F64(i / 2))))
    rightward = block[1] + block[3] - block[0] - block[2]
    downward = block[2] + block[3] - block[0] - block[1]
    upright += rightward * rightward - downward * downward
    slanted += 2.0 * rightward * downward
  }

  slanted.atan2(upright).to_degrees() / 2.0
}

test "the grass stands in a lull, and leans away from the wind, further in a stronger one" {
  set_time_limit(120s)
  spot = each(Spot { x: 60.0, y: 410.0 }, Spot { x: 400.0, y: 570.0 })
  tab = open_field()
  var twin = Evening(:wheat, 1), slants = Map<Text, F64>()
  while slants.size < 3 {
    spend(tab, edit twin, 1)
    name = expected_color(speeds_at(tab, spot, twin.wind)) else continue
    if not slants.has(name) { slants[name] = slant_at(tab, spot) }
  }

  (lull, breeze, gale) = (slants["green"], slants["gold"], slants["silver"])
  expect lull.abs() < 15.0 and breeze > 20.0 and gale > breeze + 15.0
}
