import test_tabs { BrowserTab, wait }
import ../rules/evening { Evening }
import ../support/picture { color_at, color_near, colors_around, open_field }
import ../support/player { hold_space, spend }

with test_tabs

// The ground downwind of the basket is dark, so anything bright there is a grain.
fn is_grain_at(tab: BrowserTab, x: F64, y: F64) -> Bool { color_at(tab, x, y).r > 140 }

fn count_strays(tab: BrowserTab) -> Int {
  List.filled_by(40, i => is_grain_at(tab, 1.55 + F64(i) * 0.015, 0.0)).count(it => it)
}

test "seeds are drawn where they're flying, and husks where they've blown" {
  set_time_limit(120s)
  tab = open_field()
  var twin = Evening(:wheat, 1)
  spend(tab, edit twin, 3)
  expect count_strays(tab) == 0
  spend(tab, edit twin, 5, is_held: true)
  seeds = twin.floor.air.filter(it => it.grain.kind == :seed and 0.5 < it.position.y < 1.0)
  expect seeds.size > 10 and seeds.all(it => is_grain_at(tab, it.position.x, it.position.y))
  expect count_strays(tab) > 5
}

test "husks are drawn where they're flying, and are paler than the seeds" {
  set_time_limit(120s)
  tab = open_field()
  var twin = Evening(:wheat, 1)
  spend(tab, edit twin, 3)
  spend(tab, edit twin, 5, is_held: true)

  // A husk is a thin curl around its middle. Out here, there's only dark ground behind it.
  husks = twin.floor.air.filter(it => {
    it.grain.kind == :husk and 1.5 < it.position.x < 2.3 and 0.2 < it.position.y < 0.9
  })

  expect husks.size > 5
  for husk in husks {
    pixels = colors_around(tab, husk.position.x, husk.position.y, (1.0, 1.0))
    expect pixels.any(pixel => pixel.b > 120)
  }
}

test "grain that's poured in a lull heaps up under the basket" {
  set_time_limit(120s)
  tab = open_field()
  wait(250ms)
  bare = color_near(tab, 0.19, 0.02)
  expect bare.b > bare.r
  hold_space(tab, 2s)
  wait(1s)
  heaped = color_near(tab, 0.19, 0.02)
  expect heaped.r > heaped.b
  upwind = color_near(tab, -0.22, 0.0)
  expect upwind.b > upwind.r
}

test "grain that's poured in a breeze heaps up downwind, where it landed" {
  set_time_limit(120s)
  tab = open_field()
  var twin = Evening(:wheat, 1)
  spend(tab, edit twin, 5)
  spend(tab, edit twin, 4, is_held: true)
  spend(tab, edit twin, 2)
  heap = twin.floor.mat
  expect heap.all(it => it.x > 0.3) and heap.count(it => 0.8 < it.x < 1.0) > 50
  (bare, heaped) = (color_near(tab, 0.15, 0.02), color_near(tab, 0.9, 0.02))
  expect bare.b > bare.r and heaped.r > heaped.b
}
