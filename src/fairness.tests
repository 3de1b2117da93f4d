// Checks each insurer's share on random claims, as an insurer who doubted the statement would.
import random
import ./lists { positions_of }
import ./model { pays_alone, within_limit }
import ./money { Cents }
import ./policy { Policy }
import ./orders
import ./samples { categories, with_later_policy }
import ./settlement
import ./ledger { Ledger }

fn settle(policies: [Policy], losses: [Cents]) -> Ledger {
  ledger.settle_one_loss(policies, categories, losses)
}

// What each policy would pay for each category, if it were the only one.
fn paid_alone(policies: [Policy], losses: [Cents]) -> List<List<Cents>> {
  policies.map(policy => settle([policy], losses).accounts[0].paid)
}

// Divides each category's total in proportion to those amounts. Returns none if that would take an
// insurer past a limit or past what it would pay alone, or within a cent for each category of that.
fn proportional(policies: [Policy], losses: [Cents], totals: [F64]) -> List<List<F64>>? {
  alone = paid_alone(policies, losses)
  var rows = List<List<F64>>()
  for number, policy in policies {
    var row = List<F64>()
    for at, total in totals {
      weight = alone.sum(other => other[at])
      if total < 0.0 or (total > 0.0 and weight == 0) { return none }
      share = if weight == 0 { 0.0 } else { total * F64(alone[number][at]) / F64(weight) }
      if share > F64(within_limit(policy, losses, at)) { return none }
      row.push(share)
    }

    if row.sum() > F64(pays_alone(policy, losses) - categories.size) { return none }
    rows.push(row)
  }

  rows
}

fn expect_near(amounts: [Cents], exact: [F64], cents: Int) {
  for at, amount in amounts { expect (F64(amount) - exact[at]).abs() <= F64(cents) }
}

test "with no limits, a category is divided in proportion if each insurer can bear that" (
  seed: u64,
) {
  var rng = random.new(seed)
  for _ in 0..50 {
    losses = categories.map(_ => samples.amount(edit rng))
    policies = samples.policies(edit rng, last_order: 1)
      .map(policy => Policy { ..policy, limit: none, category_limits: Map() })
    accounts = settle(policies, losses).accounts
    totals = List.filled_by(losses.size, at => F64(accounts.sum(account => account.paid[at])))
    shares = proportional(policies, losses, totals) else continue
    for at, account in accounts { expect_near(account.paid, shares[at], 1) }
  }
}

test "a later order divides what reaches it in that proportion too" (seed: u64) {
  var rng = random.new(seed)
  for _ in 0..50 {
    losses = categories.map(_ => samples.amount(edit rng))
    first = samples.policies(edit rng, last_order: 1)[0]
    later = samples.policies(edit rng, last_order: 1)
      .map(policy => Policy { ..policy, order: 2, limit: none, category_limits: Map() })
    accounts =
      orders.settle_each_order(later + [first], categories, losses, losses).last_items(later.size)
    totals = List.filled_by(losses.size, at => F64(accounts.sum(account => account.paid[at])))
    left = model.settle_alone(first, losses).leaves(losses)
    shares = proportional(later, left, totals) else continue
    for at, account in accounts { expect_near(account.paid, shares[at], 1) }
  }
}

// Two or three policies that all cover stock. Some have category limits, and none absorbs.
fn overlapping_policies(edit rng: random.Rng) -> List<Policy> {
  var policies = List<Policy>()
  for number in 0..2 + rng.below(2) {
    var policy = Policy { name: "", covers: ["stock"], deductible: rng.below(4) * 50_000 }
    for category in categories[1..] {
      if rng.below(2) == 0 { continue }
      policy.covers.push(category)
      if rng.below(4) == 0 { policy.category_limits[category] = rng.below(1_000_000) }
    }

    policies.push(policy)
  }

  policies
}

// The part of the deductible that belongs under a policy, when the customer bears just one.
fn proper_part(policy: Policy, policies: [Policy]) -> F64 {
  if policies.any(other => other.deductible < policy.deductible) { return 0.0 }
  F64(policy.deductible) / F64(policies.count(other => other.deductible == policy.deductible))
}

test "where nothing forces a departure, every amount is what the rules give" (seed: u64) {
  var rng = random.new(seed)
  for _ in 0..50 {
    losses = categories.map(_ => Cents(1 + rng.below(1_000_000)))
    policies = overlapping_policies(edit rng)
    if policies.any(policy => pays_alone(policy, losses) == 0) { continue }

    withheld = policies.map(policy => {
      caps = List.filled_by(losses.size, at => within_limit(policy, losses, at))
      caps.map(cap => proper_part(policy, policies) * F64(cap) / F64(caps.sum()))
    })

    totals = List.filled_by(losses.size, at => {
      covered = min(losses[at], policies.sum(policy => within_limit(policy, losses, at)))
      F64(covered) - withheld.sum(row => row[at])
    })

    shares = proportional(policies, losses, totals) else continue
    accounts = settle(policies, losses).accounts

    // With three policies, the customer may have to bear more than the smallest deductible.
    borne = accounts.sum(account => account.withheld.sum())
    if policies.size > 2 and policies.any(policy => policy.deductible < borne) { continue }

    // Each policy's part, its spread and the division can each be rounded by a cent.
    for at, account in accounts {
      expect_near(account.withheld, withheld[at], 2)
      expect_near(account.paid, shares[at], 2 + policies.size)
    }
  }
}

test "sharing settles as much of each category as its policies would pay for it alone" (seed: u64) {
  var rng = random.new(seed)
  for _ in 0..50 {
    losses = categories.map(_ => Cents(rng.below(10_000)))
    var policies = samples.crowded(edit rng)
    policies.truncate(2 + rng.below(2))

    // Limits leave a choice of which loss is over them.
    if rng.below(4) > 0 {
      deductible = rng.below(2000)
      for edit policy in policies {
        policy.covers.push_unique("stock")
        policy.limit = 2000 + rng.below(8000)
        policy.deductible = deductible
      }
    }

    alone = policies.map(policy => model.settle_alone(policy, losses).paid)
    for at, left in settle(policies, losses).unsettled {
      expect left <= max(losses[at] - alone.sum(row => row[at]), 0)
    }
  }
}

// Draws claims of two to five sharing policies, most of which have a policy limit.
fn for_limited_policies(seed: u64, check: fn([Policy], [Cents])) {
  var rng = random.new(seed)
  for _ in 0..50 {
    losses = categories.map(_ => Cents(rng.below(1_000_000)))
    deductibles = [0, rng.below(100_000), rng.below(300_000)]
    var policies = samples.crowded(edit rng)
    policies.truncate(2 + rng.below(4))
    for edit policy in policies {
      policy.covers.push_unique(categories[rng.below(categories.size)])
      policy.limit = if rng.below(4) > 0 { rng.below(1_000_000) } else { none }
      policy.deductible = deductibles[rng.below(3)]
      for _, edit limit in policy.category_limits { limit *= 200 }
    }

    check(policies, losses)
  }
}

// An insurer that's held by its policy limit pays for the categories with loss left over in the
// proportions that it would alone, whatever was taken over from it elsewhere.
fn expect_spread_as_alone(policies: [Policy], losses: [Cents]) {
  settled = settle(policies, losses)
  unpaid = positions_of(losses.size).filter(at => settled.unsettled[at] > 0)
  for account in settled.accounts {
    caps = List.filled_by(losses.size, at => within_limit(account.policy, losses, at))
    limit = account.policy.limit else continue
    whole = unpaid.sum(at => caps[at])
    if limit >= caps.sum() or whole == 0 { continue }

    // If the others take over so much that it has budget to spare, its limit no longer holds it.
    if account.paid.sum() < pays_alone(account.policy, losses) { continue }

    // With three or more, another's equal part of a deductible can have nowhere else to fall.
    is_displaced = policies.size > 2 and settled.accounts.any(other => {
      other != account
        and policies.count(policy => policy.deductible == other.policy.deductible) > 1
        and unpaid.any(at => caps[at] > 0 and other.withheld[at] > 0)
    })

    if is_displaced { continue }

    paid = unpaid.map(at => account.paid[at])
    exact = unpaid.map(at => F64(paid.sum()) * F64(caps[at]) / F64(whole))
    expect_near(paid, exact, 2 * categories.size)
  }
}

test "an insurer at its limit spreads its payment over unpaid categories as it would alone" (
  seed: u64,
) {
  for_limited_policies(seed, (policies, losses) => {
    expect_spread_as_alone(policies.map(policy => Policy { ..policy, deductible: 0 }), losses)
    expect_spread_as_alone(policies, losses)
  })
}

fn amounts(settled: Ledger) -> List<List<List<Cents>>> {
  settled.accounts.map(account => [account.paid, account.withheld, account.absorbed])
}

test "a policy limit that can't be reached changes nothing" (seed: u64, margin: u8) {
  set_time_limit(120s)
  for_limited_policies(seed, (policies, losses) => {
    for number, policy in policies {
      var changed = copy policies
      changed[number].limit = none
      without = amounts(settle(changed, losses))

      most = List.filled_by(losses.size, at => within_limit(policy, losses, at)).sum()
      changed[number].limit = most + margin
      expect amounts(settle(changed, losses)) == without
    }
  })
}

test "with equal deductibles, policies that would pay nothing move nothing between the others" (
  seed: u64,
) {
  for_limited_policies(seed, (drawn, losses) => {
    policies = drawn.map(policy => Policy { ..policy, deductible: drawn[0].deductible + 100_000 })
    paying = policies.filter(policy => pays_alone(policy, losses) > 0)
    all = settle(policies, losses).accounts
    without = settle(paying, losses).accounts

    // What the customer bears under them counts toward a deductible that the others are short of.
    gain = all.sum(account => account.paid.sum()) - without.sum(account => account.paid.sum())
    counted = all
      .filter(account => not paying.has(account.policy))
      .sum(account => account.withheld.sum() + account.absorbed.sum())
    expect 0 <= gain <= counted
    if gain == 0 {
      expect all.filter(account => paying.has(account.policy)) == without
    }
  })
}

test "a policy with the largest deductible, that would pay nothing, only has what the others leave" (
  seed: u64,
) {
  var rng = random.new(seed)
  for _ in 0..50 {
    order = samples.close_call(edit rng)
    idle = Policy { ..order.policies[0], deductible: 10_000_000 }
    others = order.policies[1..]
    all = settle([idle][..] + others, order.losses).accounts
    rest = all[1..]
    without = settle(others, order.losses).accounts

    // What the customer bears under it counts toward a deductible that the others are short of.
    gain = rest.sum(account => account.paid.sum()) - without.sum(account => account.paid.sum())
    expect 0 <= gain <= all[0].withheld.sum() + all[0].absorbed.sum()
    if gain == 0 { expect rest == without }
  }
}

test "where the others bear just one deductible, no larger one that would pay nothing moves it" (
  seed: u64,
) {
  var rng = random.new(seed)
  for _ in 0..100 {
    order = samples.close_call(edit rng)
    paying = order.policies.filter(policy => pays_alone(policy, order.losses) > 0)
    smallest = paying.map(policy => policy.deductible).min() else continue
    without = settle(paying, order.losses)
    borne = without.accounts.sum(account => account.withheld.sum() + account.absorbed.sum())
    if borne != smallest or without.groups().size > 1 { continue }

    // It covers a category in which the others leave nothing over a limit.
    at = rng.below(categories.size)
    if without.unsettled[at] > 0 { continue }
    idle = Policy {
      name: "",
      covers: [categories[at]],
      deductible: max(smallest, order.losses[at]),
    }

    expect settle(paying + [idle], order.losses).accounts[..paying.size] == without.accounts
  }
}

test "absorbed deductibles are spread by what was over the limits, if they all fit" (seed: u64) {
  for_limited_policies(seed, (drawn, losses) => {
    settled = settle(drawn.filter(policy => pays_alone(policy, losses) > 0), losses)
    absorbed: List<Cents> =
      List.filled_by(losses.size, at => settled.accounts.sum(each => each.absorbed[at]))
    over = money.plus(settled.unsettled, absorbed)
    var exact = losses.map(_ => 0.0)
    for account in settled.accounts {
      own = account.policy.covered_parts(categories, over)
      for at, amount in own {
        if amount > 0 {
          exact[at] += F64(account.absorbed.sum() * amount) / F64(own.sum())
        }
      }
    }

    if List.filled_by(losses.size, at => exact[at] <= F64(over[at])).has(false) { return }
    expect_near(absorbed, exact, settled.accounts.size)
  })
}

test "two that share leave the same loss for a later order, whichever is first" (seed: u64) {
  for_limited_policies(seed, (policies, losses) => {
    first = policies[0]
    for deductible in [first.deductible, policies[1].deductible] {
      second = Policy { ..policies[1], deductible }
      left = settle([first, second], losses).unsettled.map(amount => F64(amount))
      expect_near(settle([second, first], losses).unsettled, left, categories.size)
    }
  })
}

test "whether a policy with no limits may absorb changes no figure" (seed: u64) {
  var rng = random.new(seed)
  for _ in 0..30 {
    order = samples.close_call(edit rng)
    var policies = with_later_policy(edit rng, order.policies)
    at = rng.below(order.policies.size)
    policies[at].limit = none
    policies[at].category_limits = Map()
    before = settlement.settle(policies, order.items()).sections
    policies[at].absorbs_deductible = not policies[at].absorbs_deductible
    expect settlement.settle(policies, order.items()).sections == before
  }
}
