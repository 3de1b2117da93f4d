import random
import ./samples

const primary = Policy {
  name: "primary",
  covers: ["stock"],
  limit: 10_000,
  deductible: 500,
  absorbs_deductible: true,
}

const excess = Policy { name: "excess", order: 2, covers: ["stock", "tools"], deductible: 1000 }

fn payments(policies: [Policy], stock: Cents, tools: Cents) -> List<(Text, Int)> {
  settle(policies, ["stock", "tools"], [stock, tools])
    .map(account => (account.policy.name, account.paid.sum()))
}

test "the lower order pays first, however the policies are listed" {
  expect payments([excess, primary], 8000, 0) == [("primary", 7500), ("excess", 0)]
}

test "a later policy pays what's over the earlier limit, less both deductibles" {
  expect payments([primary, excess], 30_000, 0) == [("primary", 10_000), ("excess", 18_500)]
}

test "a later policy pays what the earlier one doesn't cover" {
  expect payments([primary, excess], 8000, 3000) == [("primary", 7500), ("excess", 2000)]
}

test "with no policies, nothing is paid" { expect payments([], 8000, 3000).is_empty() }

test "a later policy never changes an earlier one's account" (seed: u64) {
  var rng = random.new(seed)
  for _ in 0..20 {
    policies = samples.policies(edit rng, last_order: 3)
    losses = samples.categories.map(_ => samples.amount(edit rng))
    without = settle(policies.filter(policy => policy.order < 3), samples.categories, losses)
    expect settle(policies, samples.categories, losses)[..without.size] == without
  }
}
