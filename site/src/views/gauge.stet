// The wind at the basket, on a scale that's colored like the grass, and the stream's thickness.
import ../paint/grass
import ../rules/lift { Height, Lift }
import ../rules/plan { Plan, breeze_of }
import ../rules/span { Span, span }
import ../words

const bands = 48

pub view Gauge(plan: Plan, lift: Lift, wind_speed: F64, tilt: F64) {
  verdict = plan.judge(lift, wind_speed)
  (from, width) = stretch_of(plan, plan.breeze_for(lift))

  <section class="gauge panel" aria-label="Wind at the basket">
    <p>
      <strong class="verdict {verdict.name}" role="status">{words.name_of(verdict)}</strong>
      <span class="speed">"{wind_speed.to_fixed(1)} m/s"</span>
    </p>
    <div class="scale">
      <Sheens plan={plan}/>
      <span class="bracket" style.left="{from}%" style.width="{width}%"></span>
      <span class="needle" style.left="{percent_along(plan, wind_speed)}%"></span>
    </div>
    <Breezes plan={plan} asked={lift.asked}/>
    <label>
      "Stream"
      <meter class.thick={tilt >= words.thick_tilt} value={tilt}></meter>
    </label>
  </section>
}

view Sheens(plan: Plan) {
  <svg viewBox="0 0 {bands} 1" preserveAspectRatio="none" aria-hidden="true">
    for band in 0..bands {
      color = grass.color_in(fastest_shown(plan) * (F64(band) + 0.5) / F64(bands))
      <rect x={band} width="1.5" height="1" fill="rgb({color.red} {color.green} {color.blue})"/>
    }
  </svg>
}

view Breezes(plan: Plan, asked: Height) {
  <div class="breezes">
    for height in Height.all.reversed() {
      (from, width) = stretch_of(plan, breeze_of(plan, height))
      <div
        class="breeze {height.name}"
        aria-current={height == asked}
        style.left="{from}%"
        style.width="{width}%"
      >
        <span>{words.name_of_height(height)}</span>
      </div>
    }
  </div>
}

// Where a breeze begins on the scale, and how wide it is, in percent.
fn stretch_of(plan: Plan, breeze: Span) -> (F64, F64) {
  (from, to) = (percent_along(plan, breeze.low), percent_along(plan, breeze.high))
  (from, (to - from).round_to(1))
}

// The crop's breeze at Middle is in the middle of the scale.
fn fastest_shown(plan: Plan) -> F64 { plan.breeze.low + plan.breeze.high }

fn percent_along(plan: Plan, wind_speed: F64) -> F64 {
  (span(0.0, fastest_shown(plan)).share(wind_speed) * 100.0).round_to(1)
}
