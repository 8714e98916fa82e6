test "a tally keeps seeds and husks apart" {
  grains = [
    Grain { kind: :seed, weight: 30, drag: 1 },
    Grain { kind: :husk, weight: 7, drag: 2 },
    Grain { kind: :seed, weight: 45, drag: 1 },
  ]

  expect Tally.of(grains) == Tally { seeds: 2, husks: 1, seed_weight: 75, husk_weight: 7 }
}

test "the tallies of two piles add up to the tally of both" (one: List<Grain>, other: List<Grain>) {
  expect Tally.of(one).plus(Tally.of(other)) == Tally.of(one + other)
}

expect Grain { kind: :seed, weight: 36_000, drag: 1000 }.settling_speed() == 6.0
