import random
import ./model { Outcome }
import ./samples

const primary = Policy {
  name: "primary",
  covers: ["stock"],
  limit: 10_000,
  deductible: 500,
  absorbs_deductible: true,
}

const excess = Policy { name: "excess", order: 2, covers: ["stock", "tools"], deductible: 1000 }

fn payments(policies: [Policy], stock: Cents, tools: Cents) -> List<(Text, Int)> {
  settle_each_order(policies, ["stock", "tools"], [stock, tools], [stock, tools])
    .map(account => (account.policy.name, account.paid.sum()))
}

test "the lower order pays first, however the policies are listed" {
  expect payments([excess, primary], 8000, 0) == [("primary", 7500), ("excess", 0)]
}

test "a later policy pays what's over the earlier limit, less both deductibles" {
  expect payments([primary, excess], 30_000, 0) == [("primary", 10_000), ("excess", 18_500)]
}

test "a later policy pays what the earlier one doesn't cover" {
  expect payments([primary, excess], 8000, 3000) == [("primary", 7500), ("excess", 2000)]
}

test "with no policies, nothing is paid" { expect payments([], 8000, 3000).is_empty() }

test "a later policy never changes an earlier one's account" (seed: u64) {
  var rng = random.new(seed)
  for _ in 0..20 {
    policies = samples.policies(edit rng, last_order: 3)
    losses = samples.categories.map(_ => samples.amount(edit rng))
    without = settle_each_order(
      policies.filter(policy => policy.order < 3),
      samples.categories,
      losses,
      losses,
    )
    expect settle_each_order(policies, samples.categories, losses, losses)[..without.size]
      == without
  }
}

fn outcome(account: Account) -> Outcome {
  Outcome { paid: account.paid, withheld: account.withheld, absorbed: account.absorbed }
}

test "with an order for each policy, every amount is what the plain model says" (seed: u64) {
  var rng = random.new(seed)
  for _ in 0..50 {
    var policies = samples.policies(edit rng, last_order: 1)
    for at in 0..policies.size { policies[at].order = 1 + 2 * at }
    var listed = copy policies
    rng.shuffle(edit listed)

    var left = samples.categories.map(_ => samples.amount(edit rng))
    accounts = settle_each_order(listed, samples.categories, left, left)
    for at, policy in policies {
      expected = model.settle_alone(policy, left)
      expect accounts[at].policy == policy and outcome(accounts[at]) == expected
      left = expected.leaves(left)
    }
  }
}

// Draws claims, and checks the accounts of each order with the losses that the earlier ones left.
fn for_random_orders(seed: u64, check: fn([Account], [Cents])) {
  var rng = random.new(seed)
  for _ in 0..50 {
    policies = samples.policies(edit rng, last_order: 3) + samples.policies(edit rng, last_order: 3)
    var left = samples.categories.map(_ => Cents(3 * samples.amount(edit rng)))
    all = settle_each_order(policies, samples.categories, left, left)
    for order in 1..=3 {
      accounts = all.filter(account => account.policy.order == order)
      expect accounts.map(account => account.policy)
        == policies.filter(policy => policy.order == order)
      check(accounts, left)
      for account in accounts { left = outcome(account).leaves(left) }
    }
  }
}

test "an order settles what's left as if it were the whole loss" (seed: u64) {
  for_random_orders(seed, (accounts, left) => {
    expect accounts
      == settle_each_order(accounts.map(account => account.policy), samples.categories, left, left)
    if accounts is [only] {
      expect outcome(only) == model.settle_alone(only.policy, left)
    }
  })
}

test "in any order, sharing leaves neither the customer nor an insurer worse off" (seed: u64) {
  for_random_orders(seed, (accounts, left) => {
    total = accounts.sum(account => account.paid.sum())
    for account in accounts {
      expect account.paid.sum() <= model.pays_alone(account.policy, left) <= total
    }
  })
}

test "with both kinds, each policy gets what the model leaves of its own loss" (seed: u64) {
  var rng = random.new(seed)
  for _ in 0..50 {
    var order = samples.mixed_order(edit rng)
    for at in 0..order.policies.size { order.policies[at].order = 1 + at }
    for account in settle_each_order(
      order.policies, samples.categories, order.losses, order.values,
    ) {
      expected = model.settle_alone(account.policy, order.loss_of(account.policy))
      expect outcome(account) == expected

      // All of it comes out of the value first.
      left = expected.leaves(order.losses)
      order.values = money.excess_over(order.values, model.less(order.losses, left))
      order.losses = left
    }
  }
}
