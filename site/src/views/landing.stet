// A chart of where everything came to rest, with the seeds above the line and the husks below it.
import ../rules/floor { Landed, mat_span }
import ../rules/spread { spread_of, strip_count, strip_meters }

const strip_width = 8.0
const tallest_bar = 40.0

pub view Landing(landed: List<Landed>) {
  (seeds, husks) = (spread_of(landed, :seed), spread_of(landed, :husk))
  scale = tallest_bar / F64(max((seeds + husks).max() else 0, 1))
  width = strip_width * F64(strip_count)
  mat_width = (mat_span.high - mat_span.low) / strip_meters * strip_width

  <figure class="landing">
    <svg
      viewBox="0 -58 {width} 104"
      role="img"
      aria-label="A chart of how far downwind the seeds and the husks landed"
    >
      <rect class="mat" x="0" y="-58" width={mat_width.round()} height="104" rx="5"/>
      <text x="6" y="-45">"On the mat"</text>
      <text x={mat_width + 6.0} y="-45">"Blown away →"</text>
      <text class="seed" x={width - 12.0} y="-45" text-anchor="end">"▲ Seeds"</text>
      <text class="husk" x={width - 12.0} y="40" text-anchor="end">"▼ Husks"</text>
      <line x1="0" y1="0" x2={width} y2="0"/>
      for strip in 0..strip_count {
        x = F64(strip) * strip_width + 1.0
        (up, down) = (bar_height(seeds[strip], scale), bar_height(husks[strip], scale))
        <rect class="seed" x={x} y={-1.0 - up} width={strip_width - 2.0} height={up}/>
        <rect class="husk" x={x} y="1" width={strip_width - 2.0} height={down}/>
      }
    </svg>
  </figure>
}

// Even one grain gets a bar that can be seen.
fn bar_height(count: Int, scale: F64) -> F64 {
  if count == 0 { 0.0 } else { max(F64(count) * scale, 0.8) }
}
