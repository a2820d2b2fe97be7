// The proofs only give a worst case for how long the search takes, so these look at its pruning.

// Sixteen needs with four options each, all at the same price.
fn many_ties() -> Problem {
  Problem {
    needs: List.filled_by(16, need => u64(0xf) << (4 * need)),
    charges: List.filled_by(64, item => Charge { items: u64(1) << item, price: 1 }),
  }
}

test "four billion sets that tie aren't each tried" {
  expect cheapest(many_ties(), u64.max_value(), 100) == 0x1111_1111_1111_1111
}

test "nor are they when every need has an option with the same high charge" {
  var problem = many_ties()
  problem.charges = problem.charges.map(charge => Charge { ..charge, price: 10 })
  for need in 0..16 { problem.charges[4 * need].price = 1 }
  problem.charges.push(Charge { items: 0x1111_1111_1111_1111, price: 1_000 })
  expect cheapest(problem, u64.max_value(), 100) == 0x2222_2222_2222_2222
}

test "a search that runs out of steps fails, and doesn't settle for its best so far" {
  expect cheapest(many_ties(), u64.max_value(), 20) fails OutOfSteps {}
}

test "two items that share a charge beat two that are cheaper alone" {
  charges: List<Charge> = [
    Charge { items: 0b0001, price: 2 },
    Charge { items: 0b0100, price: 2 },
    Charge { items: 0b1010, price: 3 },
  ]

  expect cheapest(Problem { needs: [0b0011, 0b1100], charges }, 0b1111, 100) == 0b1010
  expect cheapest(Problem { needs: [0b0011, 0b1100], charges }, 0b0111, 100) == 0b0101
}
