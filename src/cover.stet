// An exact search for the cheapest set of items that meets a list of needs. That's a kind of set
// cover, which is NP-hard, so this relies on there being few items, and on branch and bound.

// A set of up to 64 items, with one bit for each.
pub type Items = u64

pub type Price = Int where 0 <= it <= 1 << 40

// A price that's paid once if any of `items` is chosen, however many of them are.
pub data Charge { items: Items, price: Price }

// Each need is the set of items that would meet it, and one of them is enough.
pub data Problem { needs: List<Items>, charges: List<Charge> }

// The search used all of its steps before it could be sure of the cheapest set.
pub data OutOfSteps {}

pub spec fn is_within(part: Items, whole: Items) -> Bool { (part & ~whole) == 0 }

pub spec fn meets(needs: [Items], set: Items) -> Bool {
  every need in needs { (need & set) != 0 }
}

pub spec fn price_of(charges: [Charge], set: Items) -> Int {
  charges.sum(charge => if (charge.items & set) != 0 { charge.price } else { 0 })
}

// The size of a full binary tree with a level for each item.
pub spec fn most_steps(open: Items) -> Int { (2 << open.count_ones()) - 1 }

// Returns the cheapest part of `allowed` that meets every need.
pub fn cheapest(problem: Problem, allowed: Items, max_steps: Size) -> Items {
  proved require meets(problem.needs, allowed)
  claim if max_steps >= most_steps(allowed) { succeeds }
  claim if succeeds { is_within(result, allowed) and meets(problem.needs, result) }
  claim if succeeds {
    every other: Items {
      if is_within(other, allowed) and meets(problem.needs, other) {
        price_of(problem.charges, result) <= price_of(problem.charges, other)
      }
    }
  }

  best_price = price(problem.charges, allowed)
  var search = Search { best: allowed, best_price, steps_left: max_steps }
  search.explore(problem, 0, allowed)
  search.best
}

type Search { best: Items, best_price: Int, steps_left: Size }

// Whether `set` meets the needs, and is made of all of `chosen` and some part of `open`.
spec fn completes(needs: [Items], chosen: Items, open: Items, set: Items) -> Bool {
  is_within(chosen, set) and is_within(set, chosen | open) and meets(needs, set)
}

// Replaces the best set so far with the cheapest that completes `chosen`, if that's cheaper.
fn Search.explore(edit self, problem: Problem, chosen: Items, open: Items) fails OutOfSteps {
  decreases open.count_ones()
  claim terminates
  claim if old @steps_left >= most_steps(open) { succeeds }
  claim @steps_left >= old @steps_left - most_steps(open)
  claim @best_price <= old @best_price
  claim (@best == old @best and @best_price == old @best_price)
    or (completes(problem.needs, chosen, open, @best)
      and @best_price == price_of(problem.charges, @best))
  claim if succeeds {
    every other: Items {
      if completes(problem.needs, chosen, open, other) {
        @best_price <= price_of(problem.charges, other)
      }
    }
  }

  if @steps_left == 0 { fail OutOfSteps {} }
  @steps_left -= 1

  // The need with the fewest options goes first, which keeps the tree narrow.
  var unmet = problem.needs.filter(need => (need & chosen) == 0)
  unmet.sort_by(need => (need & open).count_ones())
  affordable = open & ~too_dear(problem.charges, chosen, @best_price)
  prove every other: Items {
    if completes(problem.needs, chosen, open, other) {
      completes(unmet, chosen, affordable, other) or @best_price <= price_of(problem.charges, other)
    }
  }

  if unmet.any(need => (need & affordable) == 0) { return }

  bound = lower_bound(unmet, problem.charges, chosen, affordable)
  if bound >= @best_price { return }
  if unmet.is_empty() {
    (@best, @best_price) = (chosen, bound)
    return
  }

  item = cheapest_addition(problem.charges, chosen, unmet[0] & open).item
  proof splits_on(chosen, open, item)

  // allow(deep-input): each level takes one of at most 64 items out of `open`
  @explore(problem, chosen | item, open & ~item)
  @explore(problem, chosen, open & ~item)
}

// The items with a charge that would by itself take the price of `chosen` to `limit`. `lower_bound`
// counts every option as paid for, so one such charge that many needs share would hide the rest.
fn too_dear(charges: [Charge], chosen: Items, limit: Int) -> Items {
  claim every other: Items {
    if is_within(chosen, other) and (other & result) != 0 { price_of(charges, other) >= limit }
  }

  slack = limit - price(charges, chosen)
  var items: Items = 0
  for charge in charges {
    if charge.price >= slack and (charge.items & chosen) == 0 { items |= charge.items }
  }

  items
}

// Each unmet need adds at least the price of its cheapest option. All of its options then count as
// paid for, so that no charge is added twice. Without this, many papers that tie with each other
// would be tried in every combination.
fn lower_bound(unmet: [Items], charges: [Charge], chosen: Items, open: Items) -> Int {
  proved require every need in unmet { (need & chosen) == 0 and (need & open) != 0 }
  claim if unmet.is_empty() { result == price_of(charges, chosen) }
  claim every other: Items {
    if completes(unmet, chosen, open, other) { result <= price_of(charges, other) }
  }

  var paid_for = chosen, bound = price(charges, chosen)
  for need in unmet {
    invariant every other: Items {
      if completes(unmet, chosen, open, other) { bound <= price_of(charges, other & paid_for) }
    }

    if (need & paid_for) != 0 { continue }
    options = need & open
    extra = cheapest_addition(charges, paid_for, options).extra
    prove every other: Items {
      if completes(unmet, chosen, open, other) {
        bound + extra <= price_of(charges, other & (paid_for | options))
      }
    } by {
      prove (other & options) != 0
      adds_more_to_a_part(charges, other, paid_for, options)
    }

    bound += extra
    paid_for |= options
  }

  prove every other: Items {
    price_of(charges, other & paid_for) <= price_of(charges, other)
  }

  bound
}

data Addition { item: Items, extra: Int }

// Finds the one item of `options` that adds the least to the price of `paid_for`.
fn cheapest_addition(charges: [Charge], paid_for: Items, options: Items) -> Addition {
  proved require options != 0
  claim result.item.count_ones() == 1 and is_within(result.item, options)
  claim every other: Items {
    if (other & options) != 0 {
      result.extra <= price_of(charges, paid_for | (other & options)) - price_of(charges, paid_for)
    }
  }

  base = price(charges, paid_for)
  var best = Addition { item: lowest(options), extra: Int.max_value() }, left = options
  while left != 0 {
    decreases left
    invariant is_within(left, options)
    invariant every other: Items {
      if (other & options & ~left) != 0 {
        best.extra <= price_of(charges, paid_for | (other & options)) - base
      }
    }

    item = lowest(left)
    extra = price(charges, paid_for | item) - base
    prove every other: Items {
      if (other & item) != 0 {
        extra <= price_of(charges, paid_for | (other & options)) - base
      }
    } by {
      part_costs_no_more(charges, paid_for | item, paid_for | (other & options))
    }

    if extra < best.extra { best = Addition { item, extra } }
    left &= ~item
  }

  best
}

fn lowest(set: Items) -> Items {
  proved require set != 0
  claim result.count_ones() == 1 and is_within(result, set)

  set & ~(set - 1)
}

fn price(charges: [Charge], set: Items) -> Int {
  claim result == price_of(charges, set)

  charges.sum(charge => if (charge.items & set) != 0 { charge.price } else { 0 })
}

proof fn part_costs_no_more(charges: [Charge], part: Items, whole: Items) {
  require is_within(part, whole)
  claim price_of(charges, part) <= price_of(charges, whole)
}

// What `set` takes from `options` adds at least as much to its own part of `paid_for` as it would
// add to all of `paid_for`.
proof fn adds_more_to_a_part(charges: [Charge], set: Items, paid_for: Items, options: Items) {
  claim price_of(charges, paid_for | (set & options)) - price_of(charges, paid_for)
    <= price_of(charges, set & (paid_for | options)) - price_of(charges, set & paid_for)
}

// Every set between `chosen` and `chosen | open` is in the branch that takes `item`, or in the one
// that leaves it out.
proof fn splits_on(chosen: Items, open: Items, item: Items) {
  require item.count_ones() == 1 and is_within(item, open)
  claim (open & ~item).count_ones() == open.count_ones() - 1
  claim every set: Items {
    if is_within(chosen, set) and is_within(set, chosen | open) {
      is_within(set, chosen | (open & ~item))
        or (is_within(chosen | item, set) and is_within(set, chosen | item | (open & ~item)))
    }
  }
}
