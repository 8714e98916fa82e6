// What tests ask of a wind, and the game doesn't.

pub fn steady_wind(speed: F64) -> Wind {
  Wind { pattern: Frozen.of([speed]), spells: Frozen.of([Spell { speed, seconds: 3600.0 }]) }
}

// The speed that will reach the basket after this many seconds.
pub fn speed_in(wind: Wind, seconds: F64) -> F64 { wind.speed_at(-seconds * gust_travel) }
