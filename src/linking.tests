import random
import ./itemizing { Item }
import ./samples { alias, with_aliases, with_later_policy }
import ./settlement { totals_by_name }

test "whether an unrelated policy may absorb doesn't change what a later one pays" {
  policies = [
    Policy { name: "A", covers: ["tools"], deductible: 150_000 },
    Policy { name: "B", covers: ["stock", "tools"], limit: 650_000, deductible: 250_000 },
    Policy { name: "C", order: 2, covers: ["stock"] },
    Policy {
      name: "D",
      covers: ["signs"],
      deductible: 150_000,
      absorbs_deductible: each(false, true),
    },
  ]
  items = [("stock", 850_000), ("tools", 100_000), ("signs", 400_000)].map(
    ((category, cost)) => Item { name: category, category, replacement_cost: cost }
  )
  expect totals_by_name(policies, items)["C"] == 242_105
}

test "policies with no category in common don't change each other's payments" (seed: u64) {
  var rng = random.new(seed)
  for _ in 0..30 {
    first = samples.close_call(edit rng)
    second = samples.close_call(edit rng)
    policies = with_later_policy(edit rng, first.policies)
    others = with_later_policy(edit rng, second.policies)
      .map(policy => Policy { ..with_aliases(policy), name: "other {policy.name}" })
    other_items = second.items().map(item => Item { ..item, category: alias(item.category) })

    all = policies + others
    together = totals_by_name(all, first.items() + other_items)
    for apart in [totals_by_name(policies, first.items()), totals_by_name(others, other_items)] {
      for name, paid in apart { expect (paid - together[name]).abs() <= 4 }
    }
  }
}
