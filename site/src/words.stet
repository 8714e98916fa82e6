// What the page calls things, and the advice that it gives.
import ./rules/evening { Evening }
import ./rules/lift { Height }
import ./rules/plan { Plan, Verdict }
import ./rules/weather { WindKind }
import ./rules/weighing { Permille, Stars }

// `sheen` is the color of the grass in the wind that suits the crop at Middle.
pub data Story { title: Text, sheen: Text, blurb: Text }

pub table story_of(plan: Plan) -> Story {
  :wheat  => Story { title: "Wheat", sheen: "gold", blurb: "Long, kind gusts. Start here." }
  :rice   => Story { title: "Rice", sheen: "gold", blurb: "A still evening. Waste no breeze." }
  :millet => Story { title: "Millet", sheen: "lime", blurb: "Tiny seed, for the lightest air." }
  :beans  => Story { title: "Beans", sheen: "silver", blurb: "Heavy pods need a hard wind." }
  :barley => Story { title: "Barley", sheen: "gold", blurb: "Be quick. A storm is coming." }
}

// A crop's own blurb may be about its usual weather.
pub table blurb_of(plan: Plan, kind: WindKind) -> Text {
  _                 | :usual    => story_of(plan).blurb
  :millet or :beans | :shifting => story_of(plan).blurb
  :wheat            | :shifting => "Plump grain. Start here."
  :rice             | :shifting => "A little lighter than wheat."
  :barley           | :shifting => "A little heavier than wheat."
}

pub table name_of_kind(kind: WindKind) -> Str {
  :usual    => "Usual wind"
  :shifting => "Shifting wind"
}

pub table name_of(verdict: Verdict) -> Str {
  :weak => "Too weak"
  :good => "Just right"
  :wild => "Too wild"
}

pub table name_of_height(height: Height) -> Str {
  :low    => "Low"
  :middle => "Middle"
  :high   => "High"
}

// From this tilt on, the stream is thick enough to hide many of its husks.
pub const thick_tilt = 0.8

pub const last_light_seconds = 12

pub fn percent(share: Permille) -> Text { "{share / 10}.{share % 10}%" }

// A few husks would round to nothing in grams.
pub fn weight(micrograms: Int) -> Text {
  milligrams = (micrograms + 500) / 1000
  if milligrams < 1000 { "{milligrams} mg" } else { "{(F64(micrograms) / 1e6).to_fixed(1)} g" }
}

pub fn cost(tenths: Int) -> Text {
  if tenths == 0 { "No points lost" } else { "−{tenths / 10}.{tenths % 10} points" }
}

pub table praise(stars: Stars) -> Str {
  0 => "One for the chickens"
  1 => "Rough, but it's supper"
  2 => "A good clean sack"
  3 => "Fit for the harvest feast"
}

pub const zoom_advice: Text = "Pinch to zoom out, and then pour."

pub fn advice(evening: Evening, is_held: Bool) -> Text {
  match evening.phase {
    :waiting => first_advice(evening)
    :pouring => pouring_advice(evening, is_held)
    :gathering(_) if height_advice(evening) is some(move) => "Gathering the heap… {move}"
    :gathering(_) => "Gathering the heap…"
    :dusk => "The sun has set."
    :resting | :putting_back(_) | :letting_fall | :weighed => ""
  }
}

fn first_advice(evening: Evening) -> Text {
  if evening.verdict() == :good { return "Now! Hold Space, or press and hold anywhere." }
  if height_advice(evening) is some(move) { return move }
  match sheen_to_wait_for(evening) {
    some(sheen) => "When the {sheen} grass reaches you, hold Space or press and hold anywhere."
    none => "Wait for a good gust, then hold Space or press and hold anywhere."
  }
}

fn pouring_advice(evening: Evening, is_held: Bool) -> Text {
  if evening.floor.basket.is_empty() { return "The basket is empty." }
  if evening.seconds_left() <= last_light_seconds {
    return "Last light! What's left in the basket gets weighed, husks and all."
  }

  match evening.verdict() {
    :weak if is_held => "Let go. The husks are falling with the seed."
    :wild if is_held => "Let go! The seed is blowing away."
    :weak | :wild if height_advice(evening) is some(move) => move
    :weak | :wild if sheen_to_wait_for(evening) is some(sheen) => "Wait for {sheen} grass."
    :weak | :wild => "Wait for a good gust."
    :good if not is_held => "Now! Hold to pour."
    :good if evening.basket.tilt >= thick_tilt => "A thick stream hides husks. Ease off to thin it."
    :good => "That's it. Watch for what's coming."
  }
}

fn height_advice(evening: Evening) -> Text? {
  height = try evening.plan.better_height(evening.lift, evening.wind)
  match evening.lift.way_to(height) {
    some(:up) => "Raise the basket."
    some(:down) => "Lower the basket."
    none => "The basket is on its way."
  }
}

// A crop's color is right only at Middle, and in a shifting wind it's just one gust in three.
fn sheen_to_wait_for(evening: Evening) -> Text? {
  is_at_middle = evening.lift.asked == :middle and evening.lift.step == 0
  if evening.kind == :usual and is_at_middle { story_of(evening.plan).sheen } else { none }
}

expect [0, 7, 965, 1000].map(share => percent(share)) == ["0.0%", "0.7%", "96.5%", "100.0%"]
expect [0, 12_600, 47_766_373].map(amount => weight(amount)) == ["0 mg", "13 mg", "47.8 g"]
