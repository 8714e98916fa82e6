// The wind at the basket, on a scale that's colored like the grass, and the stream's thickness.
import ../paint/grass
import ../rules/lift { Lift }
import ../rules/plan { Plan }
import ../rules/span { span }
import ../words

const bands = 48

pub view Gauge(plan: Plan, lift: Lift, wind_speed: F64, tilt: F64) {
  verdict = plan.judge(lift, wind_speed)

  <section class="gauge panel" aria-label="Wind at the basket">
    <p>
      <strong class="verdict {verdict.name}" role="status">{words.name_of(verdict)}</strong>
      <span class="speed">"{wind_speed.to_fixed(1)} m/s"</span>
    </p>
    <div class="scale">
      <Sheens plan={plan}/>
      <span class="needle" style.left="{percent_along(plan, wind_speed)}%"></span>
    </div>
    <label>
      "Stream"
      <meter class.thick={tilt >= words.thick_tilt} value={tilt}></meter>
    </label>
  </section>
}

view Sheens(plan: Plan) {
  (from, to) = (percent_along(plan, plan.breeze.low), percent_along(plan, plan.breeze.high))

  <svg viewBox="0 0 {bands} 1" preserveAspectRatio="none" aria-hidden="true">
    for band in 0..bands {
      color = grass.color_in(fastest_shown(plan) * (F64(band) + 0.5) / F64(bands))
      <rect x={band} width="1.5" height="1" fill="rgb({color.red} {color.green} {color.blue})"/>
    }
  </svg>
  <span class="bracket" style.left="{from}%" style.width="{(to - from).round_to(1)}%"></span>
}

// The crop's own breeze is in the middle of the scale.
fn fastest_shown(plan: Plan) -> F64 { plan.breeze.low + plan.breeze.high }

fn percent_along(plan: Plan, wind_speed: F64) -> F64 {
  (span(0.0, fastest_shown(plan)).share(wind_speed) * 100.0).round_to(1)
}
