// How many seeds and husks are in each place, for showing while an evening is under way.
import ./floor { Floor, grains_of }
import ./grain { Tally, census, census_ignores_order }
import ./weighing { Permille, Weighing }

pub data Ledger { basket: Tally, air: Tally, mat: Tally, blown: Tally }

pub fn Ledger.of(floor: Floor) -> Ledger {
  claim result.basket == Tally.of(floor.basket)
    and result.air == Tally.of(floor.air.map(it => it.grain))
    and result.mat == Tally.of(floor.mat.map(it => it.grain))
    and result.blown == Tally.of(floor.blown.map(it => it.grain))

  // The counts on the screen always add up to the harvest.
  claim result.basket.seeds + result.air.seeds + result.mat.seeds + result.blown.seeds
    == census(floor.harvest).0
  claim result.basket.husks + result.air.husks + result.mat.husks + result.blown.husks
    == census(floor.harvest).1

  (air, mat, blown) = (floor.air.map(it => it.grain), grains_of(floor.mat), grains_of(floor.blown))
  proof census_ignores_order(floor.basket + air + mat + blown, floor.harvest)
  Ledger {
    basket: Tally.of(floor.basket),
    air: Tally.of(air),
    mat: Tally.of(mat),
    blown: Tally.of(blown),
  }
}

// This is none while the mat is bare.
pub fn Ledger.heap_purity(self) -> Permille? {
  if @mat.seeds + @mat.husks == 0 { return none }
  Weighing { kept: @mat, lost: @blown }.purity()
}

// Seed that's in the basket or in the air hasn't been lost yet.
pub fn Ledger.loss_so_far(self) -> Permille {
  seed_weight = @basket.seed_weight + @air.seed_weight + @mat.seed_weight
  Weighing { kept: Tally { seed_weight }, lost: @blown }.loss()
}

test "purity is the heap's alone, and loss is out of all the seed" {
  ledger = Ledger {
    basket: Tally { seeds: 5, husks: 9, seed_weight: 500, husk_weight: 400 },
    air: Tally { seeds: 2, seed_weight: 210 },
    mat: Tally { seeds: 2, husks: 1, seed_weight: 190, husk_weight: 10 },
    blown: Tally { seeds: 1, husks: 7, seed_weight: 100, husk_weight: 70 },
  }

  expect ledger.heap_purity() == 950 and ledger.loss_so_far() == 100
  expect Ledger { ..ledger, mat: Tally {} }.heap_purity() is none
}
