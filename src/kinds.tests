import random
import ./model { pays_alone }
import ./samples { MixedOrder, categories }
import ./sharing { Cover }
import ./terms { absorbing, insurer, replacing, shop, with_stock_limit }

fn paid(policies: [Policy], losses: [Cents], values: [Cents]) -> List<List<Cents>> {
  settle_by_kind(policies, shop, losses, values).map(account => account.paid)
}

test "a depreciated-value policy pays what it did, and the other pays all that's released" {
  policies = [replacing(insurer(1000)), insurer(4000)]
  expect paid(policies, [10_000, 0], [10_000, 0]) == [[5400, 0], [3600, 0]]
  expect paid(policies, [13_600, 0], [10_000, 0]) == [[9000, 0], [3600, 0]]
}

test "replacement-cost policies divide the rest by what each would pay alone" {
  policies = [replacing(insurer(0)), replacing(insurer(0, limit: 5000)), insurer(0)]
  expect paid(policies, [15_000, 0], [10_000, 0]) == [[8250, 0], [2750, 0], [4000, 0]]
}

test "depreciated-value policies take over in proportion, and no more than the value" {
  policies = [replacing(insurer(0, limit: 5000)), insurer(0), insurer(0, limit: 5000)]
  expect paid(policies, [13_000, 0], [10_000, 0]) == [[5000, 0], [5333, 0], [2667, 0]]
  expect paid(policies, [19_000, 0], [10_000, 0]) == [[5000, 0], [6667, 0], [3333, 0]]
}

test "a depreciated-value policy pays no more in all, if the other can take over elsewhere" {
  policies = [with_stock_limit(replacing(insurer(0)), 4000), insurer(0)]
  expect paid(policies, [4000, 4000], [4000, 4000]) == [[2000, 2000], [2000, 2000]]
  expect paid(policies, [7000, 4000], [4000, 4000]) == [[4000, 3000], [3000, 1000]]
}

test "a release in one category doesn't move a held policy's payments for another" {
  policies = [replacing(insurer(0, ["tools"], 4000)), insurer(0, limit: 4000)]
  expect paid(policies, [4000, 4000], [4000, 4000]) == [[0, 4000], [4000, 0]]
  expect paid(policies, [4000, 9000], [4000, 4000]) == [[0, 4000], [4000, 0]]
}

test "depreciated-value policies don't pay their own deductible because of a release" {
  policies = [replacing(insurer(1000, limit: 2000)), insurer(1000), insurer(1000)]
  accounts = settle_by_kind(policies, shop, [13_000, 0], [10_000, 0])
  expect accounts.map(account => account.paid.sum()) == [1000, 4500, 4500]
  expect accounts.map(account => account.withheld.sum()) == [1000, 500, 500]
}

test "depreciated-value policies don't pay their own deductible when an idle one links them to other damage" {
  policies = [
    replacing(insurer(1000, ["stock"], 2000)),
    insurer(1000, ["stock"]),
    insurer(1000, ["stock"]),
    replacing(insurer(0, ["tools"])),
    insurer(0, ["tools"]),
    insurer(50_000),
  ]
  expect paid(policies, [13_000, 6000], [10_000, 6000])[..3] == [[1000, 0], [4500, 0], [4500, 0]]
}

test "released depreciation alone doesn't make the two kinds overlap" {
  policies = [replacing(insurer(1000, ["tools"])), insurer(1000), insurer(1000)]
  expect paid(policies, [5000, 3000], [5000, 0]) == [[0, 2000], [2000, 0], [2000, 0]]
}

test "a deductible that the earlier payments leave no room for goes to another policy" {
  policies = [
    replacing(insurer(3985, ["tools", "signs", "cash"])),
    insurer(2026, ["tools", "cash"]),
    replacing(insurer(3985, categories)),
    insurer(2026, ["tools", "signs", "cash"]),
  ]
  accounts = settle_by_kind(policies, categories, [9232, 3760, 175, 1441], [4621, 1591, 23, 1441])
  expect accounts.sum(account => account.withheld.sum()) == 2026
  expect accounts[1].paid.sum() == 964 and accounts[3].paid.sum() == 995
}

test "an insurer that dividing leaves with room pays what was over its limit" {
  policies: List<Policy> = [
    absorbing(insurer(6, limit: 9)),
    insurer(6, ["stock", "tools", "cash"]),
    absorbing(replacing(insurer(0, ["tools", "signs"], 10))),
  ]
  accounts = settle_by_kind(policies, categories, [6, 11, 8, 4], [1, 9, 3, 3])
  expect accounts.map(account => account.paid) == [[1, 2, 0, 0], [0, 3, 0, 3], [0, 2, 8, 0]]
}

test "what's left in a policy's cover is its deductible, whichever kind it is" {
  policies = [
    insurer(0, ["signs", "cash"], 2500),
    replacing(insurer(0, ["stock", "cash"], 5500)),
    each(insurer(2500, ["cash"]), replacing(insurer(2500, ["cash"]))),
  ]
  accounts = settle_by_kind(policies, categories, [3500, 0, 3000, 3000], [3000, 0, 3000, 3000])
  expect accounts.sum(account => account.settles(3)) == 3000
}

fn for_mixed_orders(seed: u64, check: fn(MixedOrder)) {
  var rng = random.new(seed)
  for _ in 0..30 { check(samples.mixed_order(edit rng)) }
}

fn settle_order(order: MixedOrder) -> List<Account> {
  settle_by_kind(order.policies, categories, order.losses, order.values)
}

fn unreleased(order: MixedOrder) -> List<Account> {
  ledger.settle_one_loss(order.policies, categories, order.values).accounts
}

test "no depreciated-value policy pays less than with nothing released, and nobody is worse off" (
  seed: u64,
) {
  for_mixed_orders(seed, order => {
    accounts = settle_order(order)
    for at, before in unreleased(order) {
      account = accounts[at]
      expect account.paid.sum()
        <= pays_alone(account.policy, order.loss_of(account.policy))
        <= total_paid(accounts)
      if account.is_depreciated() { expect account.paid.sum() >= before.paid.sum() }
    }
  })
}

// The most that could be paid, if each depreciated-value policy paid no more than its budget.
fn most_payable(order: MixedOrder, budgets: [Int]) -> Int {
  covers = List.filled_by(budgets.size, number => {
    policy = order.policies[number]
    own = order.loss_of(policy)
    Cover {
      caps: List.filled_by(own.size, at => model.within_limit(policy, own, at)),
      budget: if policy.pays_replacement_cost { pays_alone(policy, own) } else { budgets[number] },
      is_depreciated: not policy.pays_replacement_cost,
    }
  })

  model.most_payable_within(covers, order.losses, order.values)
}

test "with no deductibles, the customer gets the most, and the least of it is taken over" (
  seed: u64,
) {
  for_mixed_orders(seed, drawn => {
    order = MixedOrder {
      ..drawn,
      policies: drawn.policies.map(policy => Policy { ..policy, deductible: 0 }),
    }

    accounts = settle_order(order)
    before = unreleased(order).map(account => Int(account.paid.sum()))
    most = most_payable(order, order.policies.map(policy => pays_alone(policy, order.values)))
    extra = List.filled_by(before.size, at => if accounts[at].is_depreciated() {
      accounts[at].paid.sum() - before[at]
    } else {
      0
    })

    expect total_paid(accounts) == most
    expect extra.sum() == most - most_payable(order, before)
  })
}

test "with no limits and the same cover, a release changes nothing that a depreciated-value policy pays" (
  seed: u64,
) {
  for_mixed_orders(seed, drawn => {
    policies = drawn.policies.map(policy => Policy {
      ..policy,
      covers: categories,
      limit: none,
      category_limits: Map(),
    })

    order = MixedOrder { ..drawn, policies }
    accounts = settle_order(order)
    for at, before in unreleased(order) {
      if before.is_depreciated() { expect accounts[at].paid == before.paid }
    }

    // The customer bears just the smallest deductible, if that leaves a replacement-cost policy
    // anything to pay.
    smallest = policies.map(policy => policy.deductible).min() else never
    if policies.any(policy => policy.pays_replacement_cost and policy.deductible == smallest) {
      expect total_paid(accounts) == max(order.losses.sum() - smallest, 0)
    }
  })
}

test "a release that no replacement-cost policy of the order covers changes nothing" (seed: u64) {
  for_mixed_orders(seed, drawn => {
    losses = List.filled_by(categories.size, at => {
      is_covered = drawn.policies.any(
        policy => policy.pays_replacement_cost and policy.covers.has(categories[at])
      )
      if is_covered { drawn.values[at] } else { drawn.losses[at] }
    })

    expect settle_order(MixedOrder { ..drawn, losses }) == unreleased(drawn)
  })
}

test "loss is only left over where no policy of either kind has room for it" (seed: u64) {
  for_mixed_orders(seed, order => {
    accounts = settle_order(order)
    for at, loss in order.losses {
      if accounts.sum(account => account.settles(at)) == loss { continue }
      of_value =
        accounts.filter(account => account.is_depreciated()).sum(account => account.settles(at))
      for account in accounts {
        own = order.loss_of(account.policy)
        used = account.paid[at] + accounts.sum(other => other.withheld[at])
        expect account.paid.sum() == pays_alone(account.policy, own)
          or used >= model.within_limit(account.policy, own, at)
          or (account.is_depreciated() and of_value == order.values[at])
      }
    }
  })
}

test "none of a policy's own loss is left over, unless it has reached a limit" (seed: u64) {
  var rng = random.new(seed)
  for _ in 0..50 {
    // It's hardest where a release changes how an insurer at its limit spreads its payment.
    var order = samples.close_call(edit rng)
    if rng.below(4) > 0 {
      order.policies.truncate(1 + rng.below(2))
      order.policies[0].limit = none
      order.policies[0].pays_replacement_cost = true
      order.policies.push(insurer(0, categories, 50_000 * rng.below(20)))
    }

    accounts = settle_order(order)
    for at, category in categories {
      settled_here = accounts.sum(account => account.settles(at))
      for account in accounts.filter(account => account.policy.covers.has(category)) {
        expect settled_here >= order.loss_of(account.policy)[at]
          or model.is_at_a_limit(account, accounts, category, at)
      }
    }
  }
}

test "with both kinds, a policy limit that can't be reached changes nothing" (
  seed: u64,
  margin: u8,
) {
  for_mixed_orders(seed, drawn => {
    var order = copy drawn
    order.policies[0].limit = none
    without = settle_order(order).map(account => [account.paid, account.withheld, account.absorbed])
    policy = drawn.policies[0]
    order.policies[0].limit = List
        .filled_by(categories.size, at => model.within_limit(policy, drawn.loss_of(policy), at))
        .sum()
      + margin
    expect settle_order(order).map(account => [account.paid, account.withheld, account.absorbed])
      == without
  })
}

test "both kinds share among many policies, with tiny or huge amounts" (seed: u64) {
  var rng = random.new(seed)
  for ceiling in [6, 20, 1_000_000, Int.max_value() / 4] {
    tied = rng.below(ceiling)
    policies = List.filled_by(3 + rng.below(6), _ => Policy {
      name: "",
      covers: categories.filter(_ => rng.below(3) > 0),
      limit: if rng.below(3) == 0 { rng.below(ceiling) } else { none },
      deductible: [0, tied, rng.below(ceiling)][rng.below(3)],
      absorbs_deductible: rng.below(2) == 0,
      pays_replacement_cost: rng.below(2) == 0,
    })

    losses = categories.map(_ => Cents(rng.below(ceiling)))
    order = MixedOrder { policies, losses, values: losses.map(loss => Cents(rng.below(loss + 1))) }
    accounts = settle_order(order)
    for at, before in unreleased(order) {
      if before.is_depreciated() { expect accounts[at].paid.sum() >= before.paid.sum() }
    }
  }
}
