// An address such as ?crop=rice&wind=123&weather=shifting names one evening. It's read and written
// here alone.
import browser
import router
import ./rules/evening { Evening, WindNumber }
import ./rules/plan { Plan }
import ./rules/weather { WindKind }

// The evening that the page's address names, if any, before it has begun.
pub fn linked_evening() -> Evening? {
  plan = try Plan.from_name(try router.query("crop"))
  number = try WindNumber.of(try (try router.query("wind")).to_int())
  kind = WindKind.from_name(router.query("weather") else "usual") else :usual
  Evening(plan, number, kind: kind)
}

// The whole address of an evening, wherever the game is served from.
pub fn address_of(plan: Plan, number: WindNumber, kind: WindKind) -> Text {
  page = "{window.location.origin}{window.location.pathname}"
  weather = if kind == :usual { "" } else { "&weather={kind.name}" }
  "{page}?crop={plan.name}&wind={number}{weather}"
}

// The address mustn't go on naming an evening that has been left.
pub fn forget_link() { router.replace("/") }
