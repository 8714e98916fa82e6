fn weighed(seed_kept: Int, husk_kept: Int, seed_lost: Int) -> Weighing {
  Weighing {
    kept: Tally { seed_weight: seed_kept, husk_weight: husk_kept },
    lost: Tally { seed_weight: seed_lost, husk_weight: 777 },
  }
}

test "a sack with 2% husk and a tenth of the seed lost scores 82" {
  weighing = weighed(8820, 180, 980)
  expect (weighing.purity(), weighing.loss(), weighing.score()) == (980, 100, 82)
}

test "one speck of husk or of lost seed shows" {
  expect weighed(1_000_000, 1, 0).purity() == 999
  expect weighed(1_000_000, 0, 1).loss() == 1
  expect weighed(1_000_000, 0, 0).score() == 100
}

test "an empty sack, or one that's mostly husk, scores nothing" {
  expect (weighed(0, 0, 500).purity(), weighed(0, 0, 500).loss()) == (0, 1000)
  expect weighed(0, 0, 0).score() == 0
  expect weighed(100, 900, 0).score() == 0
}

expect [0, 59, 60, 79, 80, 91, 92, 100].map(score => stars_for(score)) == [0, 0, 1, 1, 2, 2, 3, 3]
