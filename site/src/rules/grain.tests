test "a tally keeps seeds and husks apart" {
  grains = [
    Grain { kind: :seed, weight: 30, drag: 1 },
    Grain { kind: :husk, weight: 7, drag: 2 },
    Grain { kind: :seed, weight: 45, drag: 1 },
  ]

  expect Tally.of(grains) == Tally { seeds: 2, husks: 1, seed_weight: 75, husk_weight: 7 }
}
