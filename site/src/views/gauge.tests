import test_tabs { css, wait }
import ../paint/eye
import ../rules/evening { Evening }
import ../support/player { fill_of, open_page, spend, text_of, wheat_77 }

with test_tabs

test "the stream's meter fills in three seconds of holding" {
  set_time_limit(120s)
  tab = open_page()
  var twin = Evening(:wheat, 1)
  spend(tab, edit twin, 1, is_held: true)
  level = tab.attribute(css("meter"), "value")?.to_float() else 0.0
  expect level.is_near(1.0 / 3.0, 0.001) and tab.count(css("meter.thick")) == 0
  spend(tab, edit twin, 2, is_held: true)
  expect tab.count(css("meter.thick")) == 1
}

test "the gauge and the advice follow the wind at the basket" {
  set_time_limit(120s)
  tab = open_page()
  var twin = Evening(:wheat, 1), seen = Set<Text>()
  spend(tab, edit twin, 1, is_held: true)
  for _ in 0..28 {
    spend(tab, edit twin, 1)
    speed = twin.wind.speed_at(0.0)
    verdict = if speed < 2.3 { "Too weak" } else if speed > 3.3 { "Too wild" } else { "Just right" }
    advice = if verdict == "Just right" { "Now! Hold to pour." } else { "Wait for gold grass." }
    needle = min(speed / 5.6 * 100.0, 100.0).round_to(1)
    expect text_of(tab, ".verdict, .speed, .advice") == "{verdict}|{speed.to_fixed(1)} m/s|{advice}"
    expect tab.attribute(css(".needle"), "style") == "left: {needle}%;"
    seen.add(verdict)
  }

  expect seen.size == 3
  expect tab.attribute(css(".bracket"), "style") == "left: 41.1%; width: 17.8%;"
}

test "the gauge marks all three breezes, and its bracket and verdict follow the basket" {
  set_time_limit(120s)
  tab = open_page(address: wheat_77)
  (high, middle, low) =
    ("left: 30.4%; width: 13.4%;", "left: 41.1%; width: 17.8%;", "left: 58.9%; width: 21.5%;")
  for (name, place) in [("High", high), ("Middle", middle), ("Low", low)] {
    expect tab.attribute(css(".breeze", text: name), "style") == place
  }

  // The wind stays at about 2.6 m/s from here on.
  wait(3s)
  expect text_of(tab, ".verdict, .breeze[aria-current=true]") == "Just right|Middle"
  tab.press("down")
  wait(500ms)
  expect tab.attribute(css(".bracket"), "style") == "left: 48.2%; width: 19.3%;"
  wait(500ms)
  expect tab.attribute(css(".bracket"), "style") == low
  expect text_of(tab, ".verdict, .breeze[aria-current=true]") == "Too weak|Low"
  tab.press("up")
  tab.press("up")
  wait(2s)
  expect tab.attribute(css(".bracket"), "style") == high
  expect text_of(tab, ".verdict, .breeze[aria-current=true]") == "Too wild|High"
}

test "the gauge's scale has the crop's color inside its bracket, and not at either end" {
  set_time_limit(120s)
  (crop, name) = each(
    ("wheat", "gold"),
    ("rice", "gold"),
    ("millet", "lime"),
    ("beans", "silver"),
    ("barley", "gold"),
  )
  tab = open_page(address: "/?crop={crop}&wind=1")
  bands = tab.bounding_boxes(css(".scale rect"))
  bracket = tab.bounding_box(css(".bracket"))
  middle = bands.count(band => band.x < bracket.x + bracket.width / 2.0 - 1.0)
  seen = [1, middle, bands.size].map(band => {
    eye.name_of(fill_of(tab, ".scale rect:nth-child({band})"))
  })

  expect seen[0] == "green" and seen[1] == name and seen[2] != name
}
