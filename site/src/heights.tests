// These tests raise and lower the basket, and read where it is from the canvas.
import test_tabs { BrowserTab, wait }
import ./rules/evening { Evening }
import ./support/picture { color_at, is_lip_at, open_field }
import ./support/player { pour_out, shown_counts, text_of, true_counts, wheat_77 }

with test_tabs

fn expect_lip_after(tab: BrowserTab, keys: [Str], time: Duration, meters: F64) {
  for key in keys { tab.press(key) }
  wait(time)
  expect [1.4, 1.75, 2.1, 2.45, 2.8].filter(height => is_lip_at(tab, height)) == [meters]
}

test "Up and Down move the basket, and neither pours nor starts the sun" {
  set_time_limit(120s)
  tab = open_field(address: wheat_77)
  expect_lip_after(tab, [], 500ms, 2.1)
  expect_lip_after(tab, ["up"], 500ms, 2.45)
  expect_lip_after(tab, [], 500ms, 2.8)
  expect_lip_after(tab, ["up"], 500ms, 2.8)
  expect_lip_after(tab, ["down", "down"], 2s, 1.4)
  expect_lip_after(tab, ["up"], 500ms, 1.75)
  expect_lip_after(tab, ["down"], 500ms, 1.4)
  expect text_of(tab, ".clock") == "1:20" and shown_counts(tab)[..2] == [1400, 1000]
}

test "a held key counts once" {
  set_time_limit(120s)
  tab = open_field(address: wheat_77)
  expect_lip_after(tab, ["down"], 1s, 1.4)
  tab.key_down("up")
  tab.key_repeat("up")
  expect_lip_after(tab, [], 2s, 2.1)
}

test "a pause holds the basket, the next pass keeps its height, and starting over doesn't" {
  set_time_limit(180s)
  tab = open_field(address: wheat_77)
  expect_lip_after(tab, ["up"], 500ms, 2.45)
  expect_lip_after(tab, ["p", "down"], 5s, 2.45)
  tab.click("Carry on")
  expect_lip_after(tab, [], 500ms, 2.8)

  var twin = Evening(:wheat, 77)
  twin.move_basket(:up)
  for _ in 0..60 { twin.tick(false) }
  pour_out(tab, edit twin)
  counts = shown_counts(tab)
  expect counts == true_counts(twin)
  expect_lip_after(tab, ["a"], 3500ms, 2.8)
  expect text_of(tab, ".pass") == "Pass 2" and shown_counts(tab)[..2] == counts[4..6]

  tab.press("p")
  tab.click("Start over")
  expect_lip_after(tab, [], 250ms, 2.1)
}

// Her skirt is the only thing in the picture that's a dark teal.
fn is_skirt_at(tab: BrowserTab, x: F64, y: F64) -> Bool {
  pixel = color_at(tab, x, y)
  pixel.r < 40 and pixel.b > pixel.g > 55
}

test "she climbs to raise the basket, and steps down to lower it" {
  set_time_limit(120s)
  (keys, expected) =
    each(("m", [false, true, false]), ("up", [false, false, true]), ("down", [true, false, false]))
  tab = open_field(address: wheat_77)
  tab.press(keys)
  wait(1s)
  expect [(-1.0, 0.4), (-0.75, 1.0), (-0.75, 1.7)].map(((x, y)) => is_skirt_at(tab, x, y))
    == expected
}
