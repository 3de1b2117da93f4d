import random
import ./itemizing { Item }
import ./samples { alias, categories, with_aliases }
import ./settlement { totals_by_name }

// Lists the policies the other way around and the items in any order, and renames them all. Each
// category can have an odd cent in its deductible, and another in its division.
fn expect_order_to_move_only_cents(first: Policy, second: Policy, items: [Item], seed: u64) {
  var rng = random.new(seed), shuffled = items.map(item => Item { ..item, name: "" })
  rng.shuffle(edit shuffled)
  swapped = [Policy { ..second, name: first.name }, Policy { ..first, name: second.name }]
  before = settlement.settle([first, second], items).accounts.map(account => account.paid.sum())
  after = settlement.settle(swapped, shuffled).accounts.map(account => account.paid.sum())
  expect before.sum() == after.sum()
  expect (before[0] - after[1]).abs() <= 2 * categories.size
}

test "with two policies, neither order nor names change a total by more than odd cents" (
  seed: u64,
) {
  var rng = random.new(seed)
  for _ in 0..50 {
    [first, second, ..] = samples.policies(edit rng, last_order: 1) else continue
    items = samples.items(edit rng)
    for deductible in [first.deductible, second.deductible] {
      expect_order_to_move_only_cents(first, Policy { ..second, deductible }, items, seed)
    }
  }
}

test "order doesn't matter where a policy limit absorbs only some of a tied deductible" {
  first = Policy { name: "A", covers: ["tools", "cash"], limit: 587_417, deductible: 202_285 }
  second = Policy {
    name: "B",
    covers: ["tools", "signs", "cash"],
    limit: 373_783,
    deductible: 202_285,
    absorbs_deductible: true,
  }

  items = [("tools", 161_070), ("signs", 202_930), ("cash", 84_470)].map(
    ((category, cost)) => Item { name: category, category, replacement_cost: cost }
  )
  expect_order_to_move_only_cents(first, second, items, 0)
}

test "across orders too, listing and names change no total by more than odd cents" (seed: u64) {
  shapes: List<List<Int>> = [[1, 2], [1, 2, 3], [1, 2, 2], [1, 1, 2], [1, 1, 2, 2, 3]]
  var rng = random.new(seed)
  for _ in 0..50 {
    var policies = List<Policy>()
    for at, order in shapes[rng.below(shapes.size)] {
      policies.push(Policy { ..samples.policies(edit rng, last_order: 1)[0], name: "{at}", order })
    }

    items = samples.items(edit rng)
    var shuffled = items.map(item => Item { ..item, name: "", category: alias(item.category) })
    rng.shuffle(edit shuffled)
    before = totals_by_name(policies, items)
    after = totals_by_name(policies.reversed().map(with_aliases), shuffled)
    for name, paid in before { expect (paid - after[name]).abs() <= 2 * categories.size }
    expect (before.values().sum() - after.values().sum()).abs() <= 2 * categories.size
  }
}

// Up to six policies of orders 2 and 3, after one that leaves them just a few cents of some
// categories. Amounts are round, so odd cents often tie.
fn claim_with_ties(edit rng: random.Rng) -> (List<Policy>, List<Item>) {
  items = categories.map(category => {
    Item { name: category, category, replacement_cost: 300_000 * (1 + rng.below(2)) }
  })

  earlier = items.first_items(2 + rng.below(2))
  var policies: List<Policy> = [
    Policy {
      name: "first",
      covers: earlier.map(item => item.category),
      limit: earlier.sum(item => item.replacement_cost)
        - rng.below(3) * rng.below(2)
        - rng.below(2),
    },
  ]
  if rng.below(3) == 0 { policies.clear() }
  for number in 0..2 + rng.below(5) {
    policies.push(Policy {
      name: "policy {number}",
      order: 2 + rng.below(5) / 4,
      covers: categories.filter(_ => rng.below(2) == 0),
      limit: if rng.below(3) == 0 { 100_000 * rng.below(6) } else { none },
      deductible: 100_000 * (1 + rng.below(4) / 3),
      absorbs_deductible: rng.below(2) == 0,
    })
  }

  (policies, items)
}

test "however many policies there are, listing moves only odd cents" (seed: u64) {
  var rng = random.new(seed)
  for round in 0..20 {
    (policies, items) = if round % 4 > 0 {
      claim_with_ties(edit rng)
    } else {
      (samples.crowded(edit rng), samples.items(edit rng))
    }

    var other_policies = copy policies, other_items = copy items
    rng.shuffle(edit other_policies)
    rng.shuffle(edit other_items)
    before = totals_by_name(policies, items)
    after = totals_by_name(other_policies, other_items)
    for name, paid in before { expect (paid - after[name]).abs() <= 2 * categories.size }
    expect (before.values().sum() - after.values().sum()).abs() <= 2 * categories.size
  }
}

test "how two sharing policies are listed doesn't change what a later one pays" {
  both = Policy { name: "A", covers: ["stock", "tools"], limit: 300_000, deductible: 100_000 }
  tools = Policy { name: "B", covers: ["tools"], limit: 100_000, deductible: 100_000 }
  [a, b] = [both, tools].map(policy => Policy { ..policy, absorbs_deductible: true }) else never
  later = Policy { name: "C", order: 2, covers: ["tools"] }
  items = [
    Item { name: "", category: "stock", replacement_cost: 900_000 },
    Item { name: "", category: "tools", replacement_cost: 600_000 },
  ]

  expect totals_by_name([a, b, later], items).values() == [300_000, 100_000, 245_455]
  expect totals_by_name([b, a, later], items).values() == [100_000, 300_000, 245_455]
}

test "an odd cent that an earlier policy leaves doesn't decide how many deductibles there are" {
  policies = [
    Policy { name: "A", covers: ["stock", "tools"], limit: 19_999 },
    Policy { name: "B", order: 2, covers: ["stock", "signs"], deductible: 100_000 },
    Policy { name: "C", order: 2, covers: ["signs"], deductible: 100_000 },
    Policy { name: "D", order: 2, covers: ["stock", "cash"], deductible: 100_000 },
    Policy { name: "E", order: 2, covers: ["cash"], deductible: 100_000 },
  ]
  items = [("stock", 10_000), ("tools", 10_000), ("signs", 500_000), ("cash", 500_000)].map(
    ((category, cost)) => Item { name: category, category, replacement_cost: cost }
  )
  expect totals_by_name(policies, items.reversed()) == totals_by_name(policies, items)
}

test "with released depreciation too, listing and names move only odd cents" (seed: u64) {
  shapes: List<List<Int>> = [[1, 1], [1, 2, 2], [1, 1, 2], [1, 1, 2, 2], [1, 1, 1, 1, 2]]
  var rng = random.new(seed)
  for _ in 0..20 {
    var drawn = List<Policy>()
    for at, order in shapes[rng.below(shapes.size)] {
      drawn.push(Policy { ..samples.policies(edit rng, last_order: 1)[0], name: "{at}", order })
    }

    policies = samples.of_both_kinds(edit rng, drawn)
    items = samples.replaced(edit rng, samples.items(edit rng))
    var other_policies = policies.reversed(), other_items = copy items
    rng.shuffle(edit other_items)
    if policies.count(policy => policy.order == 1) <= 2 {
      other_policies = other_policies.map(with_aliases)
      other_items = other_items.map(item => Item { ..item, category: alias(item.category) })
    }

    before = totals_by_name(policies, items)
    after = totals_by_name(other_policies, other_items)
    for name, paid in before { expect (paid - after[name]).abs() <= 2 * categories.size }
  }
}
