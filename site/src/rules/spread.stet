// How the grain lay along the ground, counted in strips across the wind.
import ./floor { Landed, mat_span }
import ./grain { Grain, Kind }

pub const strip_meters = 0.1

// The first strip begins at the mat's upwind edge, and the last takes all that went further.
pub const strip_count = 54

pub fn spread_of(landed: [Landed], kind: Kind) -> List<Int> {
  claim result.size == strip_count
  claim result.sum() == landed.count(it => it.grain.kind == kind)

  var strips = List.filled(strip_count, 0)
  for piece in landed {
    if piece.grain.kind == kind { strips[strip_at(piece.x)] += 1 }
  }

  strips
}

fn strip_at(x: F64) -> Int {
  ((x - mat_span.low) / strip_meters).floor().to_int_clamped(0, strip_count - 1)
}

test "each grain is counted in the strip where it lies" {
  seed = Grain { kind: :seed, weight: 1, drag: 1 }
  landed = [-0.35, 0.01, 0.09, 1.39, 1.41, 80.0].map(x => Landed { grain: seed, x })
  strips = spread_of(landed, :seed)
  expect [0, 4, 17, 18, 53].map(strip => strips[strip]) == [1, 2, 1, 1, 1]
  expect spread_of(landed, :husk).sum() == 0
}
