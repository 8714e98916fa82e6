import test_tabs { BrowserTab, css, wait }
import ../paint/eye
import ../rules/evening { Evening }
import ../rules/floor { grains_of }
import ../rules/grain { Grain, Kind }
import ../rules/weather { WindKind }
import ../support/picture { reach_of_basket }
import ../support/player {
  fill_of, full_basket, hold_space, open_page, pour_out, shown_counts, spend, text_of, true_counts,
  wheat_77,
}
import ../support/windows { expect_tidy, whole_window, windows }

with test_tabs

fn weight_of(grains: [Grain], kind: Kind) -> Int {
  grains.filter(it => it.kind == kind).sum(it => it.weight)
}

test "before the first tip, everything is in the basket and the sun waits" {
  set_time_limit(120s)
  tab = open_page()
  var twin = Evening(:wheat, 1)
  spend(tab, edit twin, 2)
  expect shown_counts(tab) == full_basket
  expect text_of(tab, ".figures dd") == "–|0.0%" and text_of(tab, ".clock") == "1:20"
}

test "the counts, the figures and the clock follow the grain" {
  set_time_limit(120s)
  tab = open_page()
  var twin = Evening(:wheat, 1)
  for (seconds, is_held) in [(3, true), (8, false), (3, true), (3, false), (3, true)] {
    spend(tab, edit twin, seconds, is_held: is_held)
    expect shown_counts(tab) == true_counts(twin)
  }

  (heap, blown) = (grains_of(twin.floor.mat), grains_of(twin.floor.blown))
  purity = 1000 * weight_of(heap, :seed) / heap.sum(it => it.weight)
  loss = 1000 * weight_of(blown, :seed) / weight_of(twin.floor.harvest, :seed) + 1
  expect true_counts(twin).all(count => count > 0)
  expect tab.texts(css(".figures dd"))
    == [purity, loss].map(it => "{(F64(it) / 10.0).to_fixed(1)}%")
  expect text_of(tab, ".clock") == "1:00"
}

test "the stream's meter fills in three seconds of holding" {
  set_time_limit(120s)
  tab = open_page()
  var twin = Evening(:wheat, 1)
  spend(tab, edit twin, 1, is_held: true)
  level = tab.attribute(css("meter"), "value")?.to_float() else 0.0
  expect level.is_near(1.0 / 3.0, 0.001) and tab.count(css("meter.thick")) == 0
  spend(tab, edit twin, 2, is_held: true)
  expect tab.count(css("meter.thick")) == 1
}

test "the gauge and the advice follow the wind at the basket" {
  set_time_limit(120s)
  tab = open_page()
  var twin = Evening(:wheat, 1), seen = Set<Text>()
  spend(tab, edit twin, 1, is_held: true)
  for _ in 0..28 {
    spend(tab, edit twin, 1)
    speed = twin.wind.speed_at(0.0)
    verdict = if speed < 2.3 { "Too weak" } else if speed > 3.3 { "Too wild" } else { "Just right" }
    advice = if verdict == "Just right" { "Now! Hold to pour." } else { "Wait for gold grass." }
    needle = min(speed / 5.6 * 100.0, 100.0).round_to(1)
    expect text_of(tab, ".verdict, .speed, .advice") == "{verdict}|{speed.to_fixed(1)} m/s|{advice}"
    expect tab.attribute(css(".needle"), "style") == "left: {needle}%;"
    seen.add(verdict)
  }

  expect seen.size == 3
  expect tab.attribute(css(".bracket"), "style") == "left: 41.1%; width: 17.8%;"
}

test "the gauge marks all three breezes, and its bracket and verdict follow the basket" {
  set_time_limit(120s)
  tab = open_page(address: wheat_77)
  (high, middle, low) =
    ("left: 30.4%; width: 13.4%;", "left: 41.1%; width: 17.8%;", "left: 58.9%; width: 21.5%;")
  for (name, place) in [("High", high), ("Middle", middle), ("Low", low)] {
    expect tab.attribute(css(".breeze", text: name), "style") == place
  }

  // The wind stays at about 2.6 m/s from here on.
  wait(3s)
  expect text_of(tab, ".verdict, .breeze[aria-current=true]") == "Just right|Middle"
  tab.press("down")
  wait(500ms)
  expect tab.attribute(css(".bracket"), "style") == "left: 48.2%; width: 19.3%;"
  wait(500ms)
  expect tab.attribute(css(".bracket"), "style") == low
  expect text_of(tab, ".verdict, .breeze[aria-current=true]") == "Too weak|Low"
  tab.press("up")
  tab.press("up")
  wait(2s)
  expect tab.attribute(css(".bracket"), "style") == high
  expect text_of(tab, ".verdict, .breeze[aria-current=true]") == "Too wild|High"
}

test "the gauge's scale has the crop's color inside its bracket, and not at either end" {
  set_time_limit(120s)
  (crop, name) = each(
    ("wheat", "gold"),
    ("rice", "gold"),
    ("millet", "lime"),
    ("beans", "silver"),
    ("barley", "gold"),
  )
  tab = open_page(address: "/?crop={crop}&wind=1")
  bands = tab.bounding_boxes(css(".scale rect"))
  bracket = tab.bounding_box(css(".bracket"))
  middle = bands.count(band => band.x < bracket.x + bracket.width / 2.0 - 1.0)
  seen = [1, middle, bands.size].map(band => {
    eye.name_of(fill_of(tab, ".scale rect:nth-child({band})"))
  })

  expect seen[0] == "green" and seen[1] == name and seen[2] != name
}

fn expect_panels_tidy(tab: BrowserTab) {
  for (width, height) in windows {
    tab.resize(width, height)
    panels = tab.bounding_boxes(css(".hud .panel, .controls, .heights"))
    expect_tidy(panels + [reach_of_basket(tab)], whole_window(width, height))
  }
}

test "nothing overlaps, covers the basket or runs off the screen, on a phone or a desktop" {
  set_time_limit(300s)
  kind = each(WindKind.usual, WindKind.shifting)
  tab = open_page(address: "/?crop=millet&wind=1&weather={kind.name}")
  var twin = Evening(:millet, 1, kind: kind)
  expect_panels_tidy(tab)
  pour_out(tab, edit twin)
  expect_panels_tidy(tab)
}

test "the advice says when the basket is empty, and a lone seed isn't called seeds" {
  set_time_limit(120s)
  tab = open_page(address: wheat_77)
  tab.key_down("space")
  wait(9s)
  expect text_of(tab, ".advice") == "The basket is empty."
  expect text_of(tab, ".ledger div:last-child :is(dt, .seeds)") == "Blown away|1 seed"
}

test "in a shifting wind, the advice is to wait for a good gust, and names no color" {
  set_time_limit(120s)
  tab = open_page(address: "/?crop=millet&wind=4321&weather=shifting")
  expect text_of(tab, ".advice")
    == "Wait for a good gust, then hold Space or press and hold anywhere."
  hold_space(tab, 250ms)
  wait(250ms)
  expect text_of(tab, ".advice") == "Wait for a good gust."
}
