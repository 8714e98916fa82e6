// What a player does and reads on the page.
import test_tabs { BrowserTab, becomes_true, css, open_blank_tab, wait }
import ../paint/color { Color }
import ../rules/evening { Evening }
import ../rules/floor { grains_of }
import ../rules/grain { Grain }

pub const first_wind = "/?crop=wheat&wind=1"

// Held from the first moment until the choice comes up, this scores 69, and Grandmother 93.
pub const wheat_77 = "/?crop=wheat&wind=77"

// What `shown_counts` gives before anything has been poured.
pub const full_basket: List<Int> = [1400, 1000, 0, 0, 0, 0, 0, 0]

// Few frames and a small window make an evening quick to play. A frame is then 15 ticks.
pub fn open_page(address: Str = first_wind, width: Int = 480, height: Int = 320) -> BrowserTab {
  set_up(open_blank_tab(), address, width, height)
}

pub fn open_on_touch_screen(address: Str, width: Int, height: Int) -> BrowserTab {
  blank = open_blank_tab()
  blank.add_touch_screen()
  set_up(blank, address, width, height)
}

fn set_up(tab: BrowserTab, address: Str, width: Int, height: Int) -> BrowserTab {
  tab.resize(width, height)
  tab.set_frame_rate(4)
  tab.visit(address)
  tab
}

pub type Device = mouse | finger

pub fn go_down(tab: BrowserTab, device: Device, target: Str, x: F64, y: F64) {
  match device {
    :mouse => {
      tab.point_at(target, x, y)
      tab.pointer_down()
    }
    :finger => tab.finger_down(target, x, y)
  }
}

pub fn come_up(tab: BrowserTab, device: Device) {
  match device {
    :mouse => tab.pointer_up()
    :finger => tab.finger_up()
  }
}

pub fn press_button(tab: BrowserTab, device: Device, button: Str) {
  match device {
    :mouse => tab.click(button)
    :finger => tab.tap(button)
  }
}

pub fn hold_field(tab: BrowserTab, device: Device, time: Duration) {
  go_down(tab, device, css("canvas"), 200.0, 170.0)
  wait(time)
  come_up(tab, device)
}

pub fn hold_space(tab: BrowserTab, time: Duration) {
  tab.key_down("space")
  wait(time)
  tab.key_up("space")
}

// Whether any grain leaves the basket during these steps.
pub fn does_pour(tab: BrowserTab, steps: fn()) -> Bool {
  before = in_basket(tab)
  steps()
  in_basket(tab) < before
}

// Spends some seconds with Space up or down, on the page and in a twin of its evening.
pub fn spend(tab: BrowserTab, edit twin: Evening, seconds: Int, is_held: Bool = false) {
  if is_held { hold_space(tab, 1s * seconds) } else { wait(1s * seconds) }
  for _ in 0..seconds * 60 { twin.tick(is_held) }
}

// The seeds and the husks in the basket, in the air, on the mat and blown away.
pub fn shown_counts(tab: BrowserTab) -> List<Int> {
  tab.texts(css(".ledger dd")).map(text => {
    text.cut(' ').0.replace(",", "").to_int() else panic("a count begins with a number")
  })
}

pub fn true_counts(twin: Evening) -> List<Int> {
  floor = twin.floor
  counts_in(floor.basket)
    + counts_in(floor.air.map(it => it.grain))
    + counts_in(grains_of(floor.mat))
    + counts_in(grains_of(floor.blown))
}

fn counts_in(grains: [Grain]) -> List<Int> {
  [grains.count(it => it.kind == :seed), grains.count(it => it.kind == :husk)]
}

pub fn in_basket(tab: BrowserTab) -> Int { shown_counts(tab)[..2].sum() }

pub fn text_of(tab: BrowserTab, selector: Str) -> Text { tab.texts(css(selector)).join("|") }

pub fn asked_height(tab: BrowserTab) -> Text { text_of(tab, ".breeze[aria-current=true]") }

// The gauge's bracket follows the basket, and is over a height's mark only once it has got there.
pub fn is_basket_at(tab: BrowserTab, height: Str) -> Bool {
  mark = tab.attribute(css(".breeze", text: height), "style") else panic("the mark has a place")
  tab.attribute(css(".bracket"), "style") == mark
}

// The color of a shape in an SVG.
pub fn fill_of(tab: BrowserTab, selector: Str) -> Color {
  fill = tab.attribute(css(selector), "fill") else panic("the shape has a fill")
  parts =
    fill.replace("rgb(", "").replace(")", "").split(' ').list().filter_map(it => it.to_float())
  Color { red: parts[0], green: parts[1], blue: parts[2] }
}

// Holds Space until the basket is empty and everything has landed.
pub fn pour_out(tab: BrowserTab, edit twin: Evening) {
  while twin.phase != :resting { spend(tab, edit twin, 1, is_held: true) }
}

// Holds Space, and returns in the very frame in which the choice between passes comes up.
pub fn pour_until_choice(tab: BrowserTab) {
  tab.key_down("space")
  expect becomes_true(20s, () => tab.count(css(".choice")) == 1)
  tab.key_up("space")
}

// The result's line about the basket, after an early stop.
pub fn stopped_with(count: Str) -> Text {
  "You stopped with {count} still in the basket, and they went into the sack as they were."
}

// The crop, the kind of wind if it's shifting, and the clock.
pub fn heading_of(tab: BrowserTab) -> Text { text_of(tab, "h1, .daylight .kind, .clock") }
