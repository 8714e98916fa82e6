import test_tabs { BrowserTab, css, wait }
import ./rules/evening { Evening }
import ./rules/grandmother
import ./rules/wind { speed_in }
import ./support/player {
  first_wind, heading_of, hold_space, open_page, pour_out, pour_until_choice, shown_counts, spend,
  text_of, true_counts, wheat_77,
}

with test_tabs

test "a link needs both a crop and a wind, whose number is at most 999,999" {
  set_time_limit(120s)
  (query, is_link) = each(
    ("crop=wheat&wind=999999", true),
    ("crop=wheat&wind=1000000", false),
    ("crop=wheat", false),
    ("wind=77", false),
  )

  tab = open_page(address: "/?{query}")
  expect (tab.count(css(".hud")), tab.count(css(".crop"))) == if is_link { (1, 0) } else { (0, 5) }
}

test "a link that makes no sense shows the first screen" {
  set_time_limit(120s)
  tab = open_page(address: each("/?crop=oats&wind=1", "/?crop=rice&wind=0", "/?crop=rice&wind=x"))
  expect tab.count(css(".crop")) == 5
}

test "a link with no weather, or one that isn't known, gives the usual wind" {
  set_time_limit(120s)
  tab = open_page(address: wheat_77 + each("", "&weather=fog"))
  expect heading_of(tab) == "Wheat|1:20"
  pour_until_choice(tab)
  tab.press("w")
  expect text_of(tab, ".score") == "69" and tab.has_text(css(".rival"), "Grandmother scored 93 in")
}

// Moves for each gust a second ahead, and pours while it's just right.
fn play_a_second(tab: BrowserTab, edit twin: Evening) {
  while twin.lift.asked != :high and 0.8 < speed_in(twin.wind, 1.5) < twin.plan.breeze.low {
    tab.press("up")
    twin.move_basket(:up)
  }

  while twin.lift.asked != :low and speed_in(twin.wind, 1.5) > twin.plan.breeze.high {
    tab.press("down")
    twin.move_basket(:down)
  }

  spend(tab, edit twin, 1, is_held: twin.plan.judge(twin.lift, speed_in(twin.wind, 0.5)) == :good)
}

test "a shifting link always gives the same evening, and the next crop keeps its kind of wind" {
  set_time_limit(300s)
  link = "/?crop=millet&wind=4321&weather=shifting"
  tab = open_page(address: link, width: 320, height: 240)
  var twin = Evening(:millet, 4321, kind: :shifting)
  for _ in 0..8 { play_a_second(tab, edit twin) }
  expect shown_counts(tab) == true_counts(twin) and twin.floor.mat.size > 0

  tab.press("p")
  tab.click("Start over")
  expect tab.address() == link
  twin = Evening(:millet, 4321, kind: :shifting)
  while twin.phase is :waiting | :pouring | :dusk { play_a_second(tab, edit twin) }
  tab.press("w")
  hers = grandmother.play_through(:millet, 4321, kind: :shifting).score()
  expect text_of(tab, ".score") == "{twin.weighing().score()}"
  expect tab.has_text(css(".rival"), "scored {hers} in this wind")
  expect hers != grandmother.play_through(:millet, 4321).score()

  wait(1s)
  tab.click("On to beans")
  expect heading_of(tab) == "Beans|Shifting wind|0:50" and tab.address() == "/"
}

test "however an evening is left, the address names the one that's being played, or none" {
  set_time_limit(180s)
  (is_weighed, button, is_same_evening) = each(
    (false, "Carry on", true),
    (false, "Start over", true),
    (false, "All crops", false),
    (true, "Play again", true),
    (true, "On to rice", false),
    (true, "All crops", false),
  )

  tab = open_page()
  var twin = Evening(:wheat, 1)
  if is_weighed { pour_out(tab, edit twin) }
  tab.press(if is_weighed { "w" } else { "p" })
  if is_weighed { wait(1s) }
  tab.click(button)
  expect tab.address() == if is_same_evening { first_wind } else { "/" }
  if is_same_evening {
    twin = Evening(:wheat, 1)
    spend(tab, edit twin, 3, is_held: true)
    expect shown_counts(tab) == true_counts(twin)
  }
}

test "without a link, starting over brings a new wind" {
  set_time_limit(120s)
  tab = open_page(address: "/")
  tab.click("Winnow wheat")
  var seen = Set<List<Int>>()
  for _ in 0..2 {
    hold_space(tab, 3s)
    seen.add(shown_counts(tab))
    tab.press("p")
    tab.click("Start over")
  }

  expect seen.size == 2 and tab.address() == "/"
}
