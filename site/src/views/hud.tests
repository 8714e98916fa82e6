import test_tabs { BrowserTab, css, wait }
import ../rules/evening { Evening }
import ../rules/floor { grains_of }
import ../rules/grain { Grain, Kind }
import ../rules/weather { WindKind }
import ../support/picture { reach_of_basket }
import ../support/player {
  asked_height, full_basket, hold_space, open_page, pour_out, shown_counts, spend, text_of,
  true_counts, wheat_77,
}
import ../support/windows { expect_tidy, whole_window, windows }

with test_tabs

fn weight_of(grains: [Grain], kind: Kind) -> Int {
  grains.filter(it => it.kind == kind).sum(it => it.weight)
}

test "before the first tip, everything is in the basket and the sun waits" {
  set_time_limit(120s)
  tab = open_page()
  var twin = Evening(:wheat, 1)
  spend(tab, edit twin, 2)
  expect shown_counts(tab) == full_basket
  expect text_of(tab, ".figures dd") == "–|0.0%" and text_of(tab, ".clock") == "1:20"
}

test "the counts, the figures and the clock follow the grain" {
  set_time_limit(120s)
  tab = open_page()
  var twin = Evening(:wheat, 1)
  for (seconds, is_held) in [(3, true), (8, false), (3, true), (3, false), (3, true)] {
    spend(tab, edit twin, seconds, is_held: is_held)
    expect shown_counts(tab) == true_counts(twin)
  }

  (heap, blown) = (grains_of(twin.floor.mat), grains_of(twin.floor.blown))
  purity = 1000 * weight_of(heap, :seed) / heap.sum(it => it.weight)
  loss = 1000 * weight_of(blown, :seed) / weight_of(twin.floor.harvest, :seed) + 1
  expect true_counts(twin).all(count => count > 0)
  expect tab.texts(css(".figures dd"))
    == [purity, loss].map(it => "{(F64(it) / 10.0).to_fixed(1)}%")
  expect text_of(tab, ".clock") == "1:00"
}

test "the advice says when the basket is empty, and a lone seed isn't called seeds" {
  set_time_limit(120s)
  tab = open_page(address: wheat_77)
  tab.key_down("space")
  wait(9s)
  expect text_of(tab, ".advice") == "The basket is empty."
  expect text_of(tab, ".ledger div:last-child :is(dt, .seeds)") == "Blown away|1 seed"
}

test "in a shifting wind, the advice is to wait for a good gust, and names no color" {
  set_time_limit(120s)
  tab = open_page(address: "/?crop=millet&wind=4321&weather=shifting")
  expect text_of(tab, ".advice")
    == "Wait for a good gust, then hold Space or press and hold anywhere."
  hold_space(tab, 250ms)
  wait(250ms)
  expect text_of(tab, ".advice") == "Wait for a good gust."
}

test "in a shifting wind, the advice on the page leads to each gust's height" {
  set_time_limit(180s)
  tab = open_page(address: "/?crop=millet&wind=4321&weather=shifting", width: 320, height: 240)
  var reached = Set<Text>()
  for _ in 0..60 {
    wait(750ms)
    match text_of(tab, ".advice") {
      "Raise the basket." => tab.press("up")
      "Lower the basket." => tab.press("down")
      "Now! Hold Space, or press and hold anywhere." => reached.add(asked_height(tab))
      else => {}
    }
  }

  expect reached.size == 3
}

fn expect_panels_tidy(tab: BrowserTab) {
  for (width, height) in windows {
    tab.resize(width, height)
    panels = tab.bounding_boxes(css(".hud .panel, .controls, .heights"))
    expect_tidy(panels + [reach_of_basket(tab)], whole_window(width, height))
  }
}

test "nothing overlaps, covers the basket or runs off the screen, on a phone or a desktop" {
  set_time_limit(300s)
  kind = each(WindKind.usual, WindKind.shifting)
  tab = open_page(address: "/?crop=millet&wind=1&weather={kind.name}")
  var twin = Evening(:millet, 1, kind: kind)
  expect_panels_tidy(tab)
  pour_out(tab, edit twin)
  expect_panels_tidy(tab)
}
