// Holds the style sheets to the limits in layout.stet.

const page_sheet: [u8] = embed "../style.css"
const view_files = embed "views/"

const narrow = "(max-width: {narrow_width}px)"
const very_narrow = "(max-width: {very_narrow_width}px)"
const narrow_and_short = "{narrow} and (max-height: {short_height}px)"

const shared_queries: List<Text> = [
  narrow,
  "{narrow} and (orientation: portrait)",
  "{narrow} and (orientation: landscape)",
  very_narrow,
  narrow_and_short,
  "(max-height: {low_height}px)",
  "(max-height: {very_low_height}px)",
  "(hover: none)",
]

// Nothing else has to follow these.
table own_queries(sheet: Str) -> List<Text> {
  "hud.css"     => ["(max-width: 1150px)"]
  "outcome.css" => ["(min-width: 1100px)", "(max-width: 480px)"]
  else          => []
}

// The sheet's name, with each of its media queries that's neither shared nor its own.
fn strays_in(name: Str, sheet: [u8]) -> List<Text> {
  sheet.utf8_lossy()
    .lines()
    .filter_map(line => line.trim().strip_prefix("@media "))
    .flat_map(rest => rest.cut('{').0.trim().split_text(", ").list())
    .filter(query => not shared_queries.has(query) and not own_queries(name).has(query))
    .map(query => "{name}: {query}")
}

test "every style sheet changes at the limits that layout.stet names" {
  var strays = strays_in("style.css", page_sheet)
  for (name, bytes) in view_files {
    if name.ends_with(".css") { strays.append(strays_in(name, bytes)) }
  }

  expect strays == []
}

test "style.css makes the text as small as the camera expects, in the same windows" {
  expect page_sheet.contains(
    "@media {very_narrow}, {narrow_and_short} \{\n  :root \{ font-size: {small_rem.to_fixed(0)}px;"
  )
}

test "the panels take room above the basket only in a narrow, upright window" {
  expect headroom_in(701, 900) == 0.0 and headroom_in(700, 699) == 0.0
  expect headroom_in(700, 700) == 280.0 and headroom_in(360, 660) == 280.0
  expect headroom_in(359, 660) == 245.0 and headroom_in(360, 659) == 245.0
}
