// The two kinds of wind: choosing one, linking to it, and the scores that are kept for it.
import test_tabs { BrowserTab, css, wait }
import ./rules/evening { Evening }
import ./rules/grandmother
import ./support/player {
  asked_height, open_page, pour_until_choice, shown_counts, spend, text_of, true_counts, wheat_77,
}

with test_tabs

fn chosen(tab: BrowserTab) -> Text { text_of(tab, ".kinds [aria-pressed=true]") }

fn heading(tab: BrowserTab) -> Text { text_of(tab, "h1, .daylight .kind, .clock") }

test "a link with no weather, or one that isn't known, is the evening that it always was" {
  set_time_limit(120s)
  tab = open_page(address: wheat_77 + each("", "&weather=fog"))
  expect heading(tab) == "Wheat|1:20"
  pour_until_choice(tab)
  tab.press("w")
  expect text_of(tab, ".score") == "69" and tab.has_text(css(".rival"), "Grandmother scored 93 in")
}

test "a shifting evening has its own best and its own link, and the first screen remembers it" {
  set_time_limit(240s)
  tab = open_page(address: "/")
  tab.store(:local, "best-scores", `{"best":{"wheat":72}}`)
  expect chosen(tab) == "Usual wind" and text_of(tab, ".crop .score") == "72"
  tab.click("Shifting wind")
  expect tab.count(css(".crop .score, .crop .earned, .sheen svg")) == 0
  expect not ["gold", "lime", "silver"].any(color => tab.screen().contains(color))

  tab.click("Winnow wheat")
  expect heading(tab) == "Wheat|Shifting wind|0:50"
  pour_until_choice(tab)
  tab.press("w")
  score = text_of(tab, ".score")
  expect text_of(tab, ".outcome .kind") == "Shifting wind" and score != "72"
  wait(1s)
  tab.click("Challenge a friend")
  expect (tab.copied() else "").ends_with("&weather=shifting")
  tab.click("Play again")
  expect heading(tab) == "Wheat|Shifting wind|0:50"
  tab.press("p")
  tab.click("Start over")
  expect heading(tab) == "Wheat|Shifting wind|0:50"

  tab.press("p")
  tab.click("All crops")
  expect chosen(tab) == "Shifting wind" and text_of(tab, ".crop .score") == score
  tab.click("Usual wind")
  expect text_of(tab, ".crop .score") == "72"
  tab.click("Winnow rice")
  expect heading(tab) == "Rice|1:15"
  tab.press("p")
  tab.click("All crops")
  expect chosen(tab) == "Usual wind"

  tab.reload()
  tab.click("Shifting wind")
  expect text_of(tab, ".crop .score") == score
}

test "leaving the result of a linked shifting evening brings up the first screen on that kind" {
  set_time_limit(120s)
  tab = open_page(address: "/?crop=rice&wind=3&weather=shifting")
  pour_until_choice(tab)
  tab.press("w")
  wait(1s)
  if each(true, false) { tab.press("escape") } else { tab.click("All crops") }
  wait(500ms)
  expect chosen(tab) == "Shifting wind" and tab.count(css(".crop .score")) == 1
}

test "in a shifting wind, the advice on the page leads to each gust's height" {
  set_time_limit(180s)
  tab = open_page(address: "/?crop=millet&wind=4321&weather=shifting", width: 320, height: 240)
  var reached = Set<Text>()
  for _ in 0..60 {
    wait(750ms)
    match text_of(tab, ".advice") {
      "Raise the basket." => tab.press("up")
      "Lower the basket." => tab.press("down")
      "Now! Hold Space, or press and hold anywhere." => reached.add(asked_height(tab))
      else => {}
    }
  }

  expect reached.size == 3
}

// Moves for each gust a second ahead, and pours while it's just right.
fn play_a_second(tab: BrowserTab, edit twin: Evening) {
  while twin.lift.asked != :high and 0.8 < twin.wind.speed_in(1.5) < twin.plan.breeze.low {
    tab.press("up")
    twin.move_basket(:up)
  }

  while twin.lift.asked != :low and twin.wind.speed_in(1.5) > twin.plan.breeze.high {
    tab.press("down")
    twin.move_basket(:down)
  }

  spend(tab, edit twin, 1, is_held: twin.plan.judge(twin.lift, twin.wind.speed_in(0.5)) == :good)
}

test "a shifting link always gives the same evening, and the next crop keeps its kind of wind" {
  set_time_limit(300s)
  link = "/?crop=millet&wind=4321&weather=shifting"
  tab = open_page(address: link, width: 320, height: 240)
  var twin = Evening(:millet, 4321, kind: :shifting)
  for _ in 0..8 { play_a_second(tab, edit twin) }
  expect shown_counts(tab) == true_counts(twin) and twin.floor.mat.size > 0

  tab.press("p")
  tab.click("Start over")
  expect tab.address() == link
  twin = Evening(:millet, 4321, kind: :shifting)
  while twin.phase is :waiting | :pouring | :dusk { play_a_second(tab, edit twin) }
  tab.press("w")
  hers = grandmother.play_through(:millet, 4321, kind: :shifting).score()
  expect text_of(tab, ".score") == "{twin.weighing().score()}"
  expect tab.has_text(css(".rival"), "scored {hers} in this wind")
  expect hers != grandmother.play_through(:millet, 4321).score()

  wait(1s)
  tab.click("On to beans")
  expect heading(tab) == "Beans|Shifting wind|0:50" and tab.address() == "/"
}
