// Grains that fall close together keep the wind off one another. The air is divided into squares,
// and the more grains that share a square, the less each of them is exposed.
import vectors { Vec2 }
import ./flight { Flight }

const square_meters = 0.1

// The squares cover the air around the stream, from above the highest lip. Beyond them, grains are
// too scattered to matter.
const left_edge = -0.5
const columns = 30
const rows = 30

// This many neighbors halve a grain's exposure.
const half_shelter = 6.0

pub type Shelter { crowds: List<Int> }

pub fn Shelter.new(air: [Flight]) -> Shelter {
  var crowds = List.filled(columns * rows, 0)
  for flight in air {
    if square_of(flight.position) is some(square) { crowds[square] += 1 }
  }

  Shelter { crowds }
}

// The share of the air's pull that reaches a grain at this position, which is 1 if it's alone.
pub fn Shelter.exposure_at(self, position: Vec2<F64>) -> F64 {
  // Shelter never adds to the wind, and never shuts it out or turns it round.
  claim 0.0 < result <= 1.0

  square = square_of(position) else return 1.0
  crowding = F64(max(@crowds[square] - 1, 0)) / half_shelter
  1.0 / (1.0 + crowding * crowding)
}

fn square_of(position: Vec2<F64>) -> Int? {
  column = try ((position.x - left_edge) / square_meters).floor().to_int(0, columns - 1)
  row = try (position.y / square_meters).floor().to_int(0, rows - 1)
  row * columns + column
}
