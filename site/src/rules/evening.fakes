// Evenings that only tests can have.
import ./wind { steady_wind }

// An evening that hasn't begun, or has, in a wind that never changes.
pub fn in_steady_wind(speed: F64, has_poured: Bool) -> Evening {
  var evening = Evening { ..Evening(:wheat, 1), wind: steady_wind(speed) }
  evening.tick(has_poured)
  evening
}
