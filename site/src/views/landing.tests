import test_tabs { css }
import ../rules/evening { Evening }
import ../support/player { open_page, pour_out, spend }

test "the bars show where the seeds and husks lie, on the mat and off it" with test_tabs {
  set_time_limit(120s)
  tab = open_page()
  var twin = Evening(:wheat, 1)
  spend(tab, edit twin, 3)
  pour_out(tab, edit twin)
  tab.press("w")

  landed = twin.floor.mat + twin.floor.blown
  seeds = landed.count(it => it.grain.kind == :seed and 0.6 <= it.x < 0.7)
  husks = landed.count(it => it.grain.kind == :husk and 1.6 <= it.x < 1.7)
  seed_bar = tab.bounding_boxes(css("rect.seed"))[10]
  husk_bars = tab.bounding_boxes(css("rect.husk"))
  expect (seed_bar.height / husk_bars[20].height).is_near(F64(seeds) / F64(husks), 0.01)
  expect seed_bar.y + seed_bar.height < husk_bars[20].y

  // The mat is 1.8 m long, so it ends between the 18th strip and the 19th.
  mat = tab.bounding_box(css("rect.mat"))
  expect husk_bars[17].x + husk_bars[17].width < mat.x + mat.width < husk_bars[18].x
}
