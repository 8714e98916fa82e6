// These tests raise and lower the basket, and read where it is from the canvas.
import test_tabs { BrowserTab, css, wait }
import ../rules/evening { Evening }
import ../support/picture { open_field, pixel_of }
import ../support/player { open_page, pour_out, shown_counts, text_of, true_counts, wheat_77 }

with test_tabs

// Whether the basket's dark rim is painted within a pixel of this point of the field.
fn is_rim_at(tab: BrowserTab, x: F64, y: F64) -> Bool {
  (across, down) = pixel_of(tab, x, y)
  [0.0, -1.0, 1.0].any(offset => {
    pixel = tab.color_at(css("canvas"), across, down + offset)
    (pixel.r - 0x6b).abs() + (pixel.g - 0x3d).abs() + (pixel.b - 0x1c).abs() < 30
  })
}

fn expect_lip_after(tab: BrowserTab, keys: [Str], time: Duration, meters: F64) {
  for key in keys { tab.press(key) }
  wait(time)
  expect [1.4, 1.75, 2.1, 2.45, 2.8].filter(height => is_rim_at(tab, -0.02, height)) == [meters]
}

test "Up and Down move the basket, and neither pours nor starts the sun" {
  set_time_limit(120s)
  tab = open_field(address: wheat_77)
  expect_lip_after(tab, [], 500ms, 2.1)
  expect_lip_after(tab, ["up"], 500ms, 2.45)
  expect_lip_after(tab, [], 500ms, 2.8)
  expect_lip_after(tab, ["up"], 500ms, 2.8)
  expect_lip_after(tab, ["down", "down"], 2s, 1.4)
  expect_lip_after(tab, ["up"], 500ms, 1.75)
  expect_lip_after(tab, ["down"], 500ms, 1.4)
  expect text_of(tab, ".clock") == "1:20" and shown_counts(tab)[..2] == [1400, 1000]
}

test "a pause holds the basket, the next pass keeps its height, and starting over doesn't" {
  set_time_limit(180s)
  tab = open_field(address: wheat_77)
  expect_lip_after(tab, ["up"], 500ms, 2.45)
  expect_lip_after(tab, ["p", "down"], 5s, 2.45)
  tab.click("Carry on")
  expect_lip_after(tab, [], 500ms, 2.8)

  var twin = Evening(:wheat, 77)
  twin.move_basket(:up)
  for _ in 0..60 { twin.tick(false) }
  pour_out(tab, edit twin)
  counts = shown_counts(tab)
  expect counts == true_counts(twin)
  expect_lip_after(tab, ["a"], 3500ms, 2.8)
  expect text_of(tab, ".pass") == "Pass 2" and shown_counts(tab)[..2] == counts[4..6]

  tab.press("p")
  tab.click("Start over")
  expect_lip_after(tab, [], 250ms, 2.1)
}

test "at High and fully tipped, both ends are painted within the reach that the panels leave clear" {
  set_time_limit(120s)
  tab = open_page()
  tab.press("up")
  tab.key_down("space")
  wait(3s)
  for (wide, tall) in [(320, 568), (800, 370)] {
    // With fewer pixels than a phone has, a slanting rim blurs into the sky.
    tab.resize(wide, tall, pixel_ratio: 3.0)
    wait(250ms)
    expect is_rim_at(tab, -0.02, 2.812) and is_rim_at(tab, -0.535, 3.128)
  }
}
