// Random policies and items for the tests.
import random
import ./itemizing { Item }
import ./money { Cents, Percent, Rate }
import ./policy { Policy }

pub const categories: List<Text> = ["stock", "tools", "signs", "cash"]

// Amounts of a few cents are common, since that's where ties and rounding matter most.
pub fn amount(edit rng: random.Rng) -> Cents {
  ceilings = [1, 5, 100, 10_000, 10_000, 10_000]
  rng.below(ceilings[rng.below(ceilings.size)])
}

// From one to four policies, whose orders go up to `last_order`.
pub fn policies(edit rng: random.Rng, last_order: Int) -> List<Policy> {
  var all = List<Policy>()
  for number in 0..=rng.below(4) {
    var policy = Policy {
      name: "policy {number}",
      order: 1 + rng.below(last_order),
      covers: [],
      limit: if rng.below(2) == 0 { amount(edit rng) } else { none },
      deductible: amount(edit rng) / 4,
      absorbs_deductible: rng.below(2) == 0,
    }

    for category in categories {
      if rng.below(3) == 0 { continue }
      policy.covers.push(category)
      if rng.below(3) == 0 { policy.category_limits[category] = amount(edit rng) }
    }

    all.push(policy)
  }

  all
}

// From three to five policies of one order, on losses of up to 10,000. Their cover is patchy, their
// deductibles often tie, and their limits are often small enough to be used up.
pub fn crowded(edit rng: random.Rng) -> List<Policy> {
  deductibles = [0, rng.below(1000), rng.below(4000)]
  var all = List<Policy>()
  for number in 0..3 + rng.below(3) {
    var policy = Policy {
      name: "policy {number}",
      covers: [],
      limit: if rng.below(3) == 0 { rng.below(3000) } else { none },
      deductible: deductibles[rng.below(3)],
      absorbs_deductible: rng.below(2) == 0,
    }

    for category in categories {
      if rng.below(2) == 0 { continue }
      policy.covers.push(category)
      if rng.below(4) == 0 { policy.category_limits[category] = rng.below(3000) }
    }

    all.push(policy)
  }

  all
}

// The same policies, about half of which pay replacement cost.
pub fn of_both_kinds(edit rng: random.Rng, all: [Policy]) -> List<Policy> {
  all.map(policy => Policy { ..policy, pays_replacement_cost: rng.below(2) == 0 })
}

// The same policies, most of which have a clean-up allowance.
pub fn with_allowances(edit rng: random.Rng, all: [Policy]) -> List<Policy> {
  all.map(policy => {
    units = [0, 1, 1_000_000, 10_000 * rng.below(101), rng.below(1_000_001)][rng.below(5)]
    Policy { ..policy, cleanup_percent: Percent(Rate.units(units)) }
  })
}

// Policies of one order and of both kinds, with a loss and its value for each of `categories`.
pub data MixedOrder { policies: List<Policy>, losses: List<Cents>, values: List<Cents> }

pub fn mixed_order(edit rng: random.Rng) -> MixedOrder {
  is_crowded = rng.below(2) == 0
  drawn = if is_crowded { crowded(edit rng) } else { policies(edit rng, last_order: 1) }
  losses = categories.map(_ => if is_crowded { Cents(rng.below(10_000)) } else { amount(edit rng) })
  values = losses.map(loss => [loss, rng.below(loss + 1), rng.below(loss + 1), 0][rng.below(4)])
  MixedOrder {
    policies: of_both_kinds(edit rng, drawn),
    losses,
    values: values.map(value => Cents(value)),
  }
}

// Two to five policies of one order, and twins of some. Amounts are round, so they often tie.
// Deductibles can be as large as the losses, so it's common for a policy to pay nothing alone.
pub fn close_call(edit rng: random.Rng) -> MixedOrder {
  deductibles = [0, 1 + rng.below(4), rng.below(8), rng.below(12), rng.below(20)]
  damaged = categories.first_items(1 + rng.below(categories.size))
  limit_odds = 2 + rng.below(6)
  var policies = List<Policy>()
  for number in 0..2 + rng.below(4) {
    var policy = Policy {
      name: "policy {number}",
      covers: damaged.filter(_ => rng.below(5) < 3),
      limit: if rng.below(limit_odds) == 0 { 50_000 * rng.below(16) } else { none },
      deductible: 50_000 * deductibles[rng.below(deductibles.size)],
      absorbs_deductible: rng.below(2) == 0,
      pays_replacement_cost: rng.below(3) == 0,
    }

    for category in policy.covers {
      if rng.below(2 * limit_odds) == 0 {
        policy.category_limits[category] = 50_000 * rng.below(10)
      }
    }

    policies.push(policy)
    if rng.below(4) == 0 { policies.push(Policy { ..policy, name: "twin of {number}" }) }
  }

  losses = categories.map(_ => Cents(50_000 * rng.below([7, 21, 21][rng.below(3)])))
  MixedOrder {
    policies,
    losses,
    values: losses.map(loss => Cents(min(loss, 50_000 * rng.below(20)))),
  }
}

// An item for each category, which has been replaced for its cost.
pub fn MixedOrder.items(self) -> List<Item> {
  List.filled_by(categories.size, at => Item {
    name: categories[at],
    category: categories[at],
    replacement_cost: @losses[at],
    depreciation: @losses[at] - @values[at],
    replaced_for: @losses[at],
  })
}

pub fn MixedOrder.loss_of(self, policy: Policy) -> [Cents] {
  if policy.pays_replacement_cost { @losses } else { @values }
}

pub fn items(edit rng: random.Rng) -> List<Item> {
  var all = List<Item>()
  for number in 0..rng.below(12) {
    replacement_cost = amount(edit rng)
    all.push(Item {
      name: "item {number}",
      category: categories[rng.below(categories.size)],
      replacement_cost,
      depreciation: rng.below(2) * rng.below(replacement_cost + 1),
    })
  }

  all
}

// The same items, most of which are replaced. That may be for less than their value, or for more
// than their cost.
pub fn replaced(edit rng: random.Rng, all: [Item]) -> List<Item> {
  all.map(item => Item { ..item, replaced_for: spending(edit rng, item.replacement_cost) })
}

pub fn spending(edit rng: random.Rng, cost: Cents) -> Cents? {
  match rng.below(6) {
    0 => none
    1 => 0
    2 => cost
    else => cost / 2 + rng.below(cost + 1)
  }
}

// A name for a category that sorts differently.
pub fn alias(category: Str) -> Text { "{categories.size - (categories.find(category) else never)}" }

pub fn with_aliases(policy: Policy) -> Policy {
  var category_limits = Map<Text, Cents>()
  for category, limit in policy.category_limits { category_limits[alias(category)] = limit }
  Policy { ..policy, covers: policy.covers.reversed().map(name => alias(name)), category_limits }
}

// The policies of an order, and a later one that pays all that they leave of some categories.
pub fn with_later_policy(edit rng: random.Rng, policies: [Policy]) -> List<Policy> {
  covers = categories.filter(_ => rng.below(2) == 0)
  policies + [Policy { name: "later", order: 2, covers, pays_replacement_cost: rng.below(2) == 0 }]
}
