// Every grain that's out of the basket, each drawn where the rules say it is.
import browser
import math { pi }
import vectors { Vec2, vec2 }
import ../rules/flight { Flight }
import ../rules/floor { Landed, mat_span }
import ../rules/grain { Grain }
import ../rules/span { span }
import ./brush { Pen, scatter }
import ./kernels { Kernels }
import ./yard { on_ground }

// The heap is built up in this many columns across the mat.
const columns = 36

// Each grain raises its column by this much, unless that would put it too far above the next.
const rise = 0.003
const steepest_step = 0.042

pub fn paint_air(pen: Pen, kernels: Kernels, air: [Flight]) {
  // Each grain is stamped once, just where it's flying.
  claim Kernels.stamp.calls.size == air.size
  claim before Kernels.stamp(grain: grain, x: x, y: y) {
    Kernels.stamp.calls.size < air.size and is_at(air[Kernels.stamp.calls.size], grain, x, y)
  }

  for flight in air {
    (x, y) = (flight.position.x, flight.position.y)
    spin = if flight.grain.kind == :husk { 1.6 } else { 0.4 }
    kernels.stamp(pen, flight.grain, x, y, turns: (x - y) * spin)
  }
}

spec fn is_at(flight: Flight, grain: Grain, x: F64, y: F64) -> Bool {
  flight.grain == grain and identical(flight.position, vec2(x, y))
}

pub fn paint_strays(pen: Pen, kernels: Kernels, strays: [Landed]) {
  pen.global_alpha = 0.8
  for index, stray in strays {
    (x, y) = on_ground(stray.x, 1.0 + 0.13 * (scatter(index, 1) - scatter(index, 2)))
    kernels.stamp(pen, stray.grain, x, y)
  }

  pen.global_alpha = 1.0
}

// Each grain rests on those that landed before it. As `gathered` goes from 0 to 1, they're swept up
// into the basket, from the top of the heap down.
pub fn paint_heap(pen: Pen, kernels: Kernels, heap: [Landed], gathered: F64, basket: Vec2<F64>) {
  var heights = List.filled(columns + 2, 0.0)
  for index, landed in heap {
    column = 1 + (mat_span.share(landed.x) * F64(columns)).to_int_clamped(0, columns - 1)
    height =
      min(heights[column] + rise, min(heights[column - 1], heights[column + 1]) + steepest_step)
    heights[column] = height
    (x, y) = on_ground(landed.x, 1.0 + 0.06 * (scatter(index, 1) - scatter(index, 2)))
    rest = vec2(x, y + height * scatter(index, 3).sqrt())

    leaves_at = 0.7 * (1.0 - F64(index) / F64(heap.size))
    lifted = span(leaves_at, leaves_at + 0.3).ease(gathered)
    place = rest + (basket - rest) * lifted + vec2(0.0, 0.55 * (lifted * pi).sin())
    if lifted < 1.0 { kernels.stamp(pen, landed.grain, place.x, place.y) }
  }
}
