import test_tabs { becomes_true, css, wait }
import ../rules/wind { speed_in }
import ../support/player {
  full_basket, hold_space, in_basket, open_on_touch_screen, open_page, pour_out, pour_until_choice,
  shown_counts, spend, text_of, true_counts, wheat_77,
}

with test_tabs

// In wheat's wind number 1, a pass that starts after three seconds leaves 1,396 seeds of 47.8 g and
// 256 husks of 3.5 g on the mat. That's 93.1% pure, and 100 - 4 × 6.9 - 0.2 comes to 72.
test "a heap is weighed for purity and loss, and the next evening starts afresh" {
  set_time_limit(120s)
  tab = open_page()
  var twin = Evening(:wheat, 1)
  spend(tab, edit twin, 3)
  pour_out(tab, edit twin)
  expect shown_counts(tab) == [0, 0, 0, 0, 1396, 256, 4, 744]
  expect text_of(tab, ".choice strong") == "72"
  wait(1s)
  tab.click("Weigh it")
  expect text_of(tab, ".score") == "72" and tab.is_visible("Rough, but it's supper")
  expect tab.attribute(css("dialog .stars"), "aria-label") == "1 of 3 stars"
  expect tab.count(css("dialog .earned")) == 1
  expect text_of(tab, ".purity dd")
    == "93.1%|1,396 seeds kept, 47.8 g|256 husks kept, 3.5 g|−27.6 points"
  expect text_of(tab, ".loss dd") == "0.2%|4 seeds gone, 91 mg|744 husks gone, 8.1 g|−0.2 points"
  hers = grandmother.play_through(:wheat, 1).score()
  expect text_of(tab, ".rival") == "Grandmother scored {hers} in this wind. The next star is at 80."
  expect tab.count(css(".unpoured, table")) == 0

  // Someone who's still tapping Space mustn't dismiss their result.
  tab.press("space")
  expect tab.count(css(".record")) == 0
  wait(1s)
  tab.click("Play again")
  wait(1s)
  expect shown_counts(tab) == full_basket
}

test "a second pass starts with just what was on the mat, and both passes are listed" {
  set_time_limit(120s)
  tab = open_page()
  var twin = Evening(:wheat, 1)
  spend(tab, edit twin, 3)
  pour_out(tab, edit twin)
  tab.press("a")
  tab.press("a")
  twin.pour_again()
  spend(tab, edit twin, 4)
  expect shown_counts(tab) == [1396, 256, 0, 0, 0, 0, 4, 744] and text_of(tab, ".pass") == "Pass 2"
  pour_out(tab, edit twin)
  tab.press("w")
  (last, counts) = (twin.weighing(), true_counts(twin))
  expect counts[4] < 1396 and counts[5] < 256
  expect tab.texts(css("tbody td")) == [
    "1", "1396", "256", "93.1%", "0.2%", "72",
    "2", "{counts[4]}", "{counts[5]}", words.percent(last.purity()), words.percent(last.loss()),
    "{last.score()}",
  ]

  // The scores are in the last column, which has to fit the narrowest phone.
  tab.resize(320, 568)
  (table, cell) = (tab.bounding_box(css(".passes")), tab.bounding_box(css("th:last-child")))
  expect cell.x + cell.width <= table.x + table.width
}

test "someone who watches the wind earns three stars, and is told that they beat Grandmother" {
  set_time_limit(180s)
  tab = open_page(width: 320, height: 240)
  var twin = Evening(:wheat, 1), was_held = false
  while twin.phase is :waiting | :pouring {
    is_good = [0.0, 0.5, 0.8].all(ahead => 2.3 < speed_in(twin.wind, ahead) < 3.3)
    is_held = is_good and twin.basket.tilt < 0.6
    if is_held and not was_held { tab.key_down("space") }
    if was_held and not is_held { tab.key_up("space") }
    was_held = is_held
    wait(500ms)
    for _ in 0..30 { twin.tick(is_held) }
  }

  tab.press("w")
  (score, hers) = (twin.weighing().score(), grandmother.play_through(:wheat, 1).score())
  expect text_of(tab, ".score") == "{score}" and score >= 92
  expect tab.count(css("dialog .earned")) == 3 and tab.is_visible("Fit for the harvest feast")
  expect text_of(tab, ".rival") == "You beat Grandmother, who scored {hers} in this wind."
}

test "at sunset, the basket is weighed as it is" {
  set_time_limit(180s)
  tab = open_page(width: 320, height: 240)
  hold_space(tab, 250ms)
  tab.press("a")
  wait(70s)
  expect tab.has_text(css(".advice"), "Last light!") and text_of(tab, ".clock") == "0:10"
  unpoured = in_basket(tab)
  wait(11s)
  expect tab.has_text(
    css(".unpoured"),
    "The sun set with {unpoured.with_commas()} still in the basket",
  )
  expect tab.has_text(css(".purity"), "1,400 seeds kept") and tab.is_visible("One for the chickens")
}

test "someone who's still tapping as the sun sets gets to see their result" {
  set_time_limit(180s)
  tab = open_on_touch_screen("/?crop=barley&wind=5", 390, 800)
  tab.set_reduced_motion(each(false, true))
  tab.finger_down(css("canvas"), 300.0, 500.0)
  wait(3s)
  tab.finger_up()
  expect becomes_true(60s, () => tab.count(css(".outcome")) == 1)
  shown = tab.screen()
  wait(500ms)
  for button in ["Play again", "All crops"] {
    tab.tap(button)
    expect tab.screen() == shown
  }

  // This is the field, just above the result.
  tab.finger_down(css(".outcome"), 100.0, -30.0)
  tab.finger_up()
  expect tab.screen() == shown
  wait(1s)
  tab.tap("Play again")
  expect text_of(tab, "h1") == "Barley" and shown_counts(tab) == full_basket
}

test "W weighs at once, and the result then has a first second of its own" {
  set_time_limit(120s)
  tab = open_page(address: wheat_77)
  pour_until_choice(tab)
  tab.press("w")
  expect text_of(tab, ".score") == "69"
  wait(500ms)
  tab.click("On to rice")
  expect text_of(tab, ".score") == "69"
  wait(1s)
  tab.click("On to rice")
  expect text_of(tab, "h1, .clock") == "Rice|1:15"
}

test "a result with no star and no seed lost says so, and doesn't offer the next crop" {
  set_time_limit(120s)
  tab = open_page(address: wheat_77)
  hold_space(tab, 1s)
  tab.press("w")
  expect text_of(tab, ".score") == "21"
  expect text_of(tab, ".figure, .cost") == "80.3%|−78.8 points|0.0%|No points lost"
  expect text_of(tab, "footer button") == "All crops|Play again"
}

test "after the last crop, Play again is the main button, even with a star" {
  set_time_limit(120s)
  tab = open_page(address: "/?crop=barley&wind=5&weather=shifting")
  pour_until_choice(tab)
  tab.press("w")
  expect text_of(tab, ".score") == "67" and tab.count(css("dialog .earned")) == 1
  expect tab.has_text(css(".rival"), "Grandmother scored 91 in")
  expect text_of(tab, "footer button") == "All crops|Play again"
  expect text_of(tab, "footer .primary") == "Play again"
}
