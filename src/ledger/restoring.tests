import random
import /src/model
import /src/samples
import /src/terms { absorbing, insurer, replacing, shop, with_limits, with_stock_limit }

test "a small policy with no deductible waives no more of the others' than it could pay" {
  ledger =
    settle_one_loss([insurer(1000), insurer(1000), insurer(0, ["tools"])], shop, [50_000, 10])
  expect ledger.accounts.sum(account => account.withheld.sum()) == 990
}

test "a policy waives no more of the others' deductible than it could pay of their loss" {
  twin = insurer(1000, ["tools", "signs"])
  ledger =
    settle_one_loss([insurer(0), twin, twin], ["stock", "tools", "signs"], [50_000, 10, 10_000])
  expect ledger.accounts.map(account => account.withheld.sum()) == [0, 495, 495]
}

test "a limit that's spent on other loss waives none of the others' deductible" {
  twin = insurer(1000, ["tools"])
  ledger = settle_one_loss([insurer(0, limit: 1000), twin, twin], shop, [5000, 5000])
  expect ledger.accounts.map(account => account.withheld.sum()) == [0, 500, 500]
  expect ledger.accounts[0].paid == [1000, 0] and payments(ledger) == 5000
}

test "paying what's over the others' limits waives their deductible only if it's absorbed there" {
  small = insurer(0, ["stock"], 1500)
  limited = with_stock_limit(insurer(2500), 2000)
  tools = insurer(2500, ["tools"])
  expect payments(settle_one_loss([small, limited, tools], shop, [6000, 10_000])) == 11_000
  expect payments(settle_one_loss([small, absorbing(limited), tools], shop, [6000, 10_000]))
    == 13_500
}

test "what's withheld inside a category limit isn't waived there too" {
  limited = with_limits(insurer(2000), [("stock", 3000), ("tools", 2000)])
  policies = [limited, insurer(0, ["tools"], 7000), insurer(2000, ["stock"])]
  expect payments(settle_one_loss(policies, shop, [9000, 9000])) == 16_000
}

test "the others' deductible doesn't come out of a limit that the customer still needs" {
  shared = [insurer(2000, ["tools"]), absorbing(insurer(2000, ["tools"], 1000))]
  ledger = settle_one_loss([insurer(0, limit: 500)] + shared, shop, [5000, 10_000])
  expect ledger.unsettled[0] > 0 and ledger.accounts[0].paid.sum() == 500
  expect payments(ledger) == 8500
}

test "depreciated-value policies waive no more of a deductible than the value, all together" {
  twin = replacing(insurer(1000))
  expect payments(settle_stock([insurer(0), insurer(0), twin, twin], 3500, 500)) == 3000
}

test "what's paid of released depreciation waives no depreciated-value policy's deductible" {
  policies = [insurer(1000), insurer(1000), replacing(insurer(0, limit: 3000))]
  expect payments(settle_stock(policies, 13_000, 10_000)) == 12_000
}

test "only policies with smaller deductibles relieve the customer of a deductible" (seed: u64) {
  for_random_ledgers(seed, ledger => {
    borne = ledger.accounts.sum(account => account.withheld.sum() + account.absorbed.sum())
    policies = ledger.accounts.map(account => account.policy)
    for policy in policies {
      if model.pays_alone(policy, ledger.losses) == 0 { continue }
      smaller = policies.filter(other => other.deductible < policy.deductible)
      expect borne + smaller.sum(other => model.pays_alone(other, ledger.losses))
        >= policy.deductible
    }
  })
}

// Which categories had a loss that's covered by this policy, or by those of the others that overlap
// with it, directly or through each other.
fn reach(policy: Policy, others: [Policy], losses: [Cents]) -> List<Text> {
  damaged = samples.categories.filter(name => losses[samples.categories.find(name) else never] > 0)
  var reached = damaged.filter(name => policy.covers.has(name))
  for _ in others {
    joined = others.filter(other => other.covers.any(name => reached.has(name)))
    reached = damaged.filter(name => joined.any(other => other.covers.has(name)))
  }

  reached
}

// The loss that a deductible comes out of. If it may be absorbed, it comes before the limits.
fn subject_to_deductible(policy: Policy, losses: [Cents], at: Size) -> Int {
  unlimited = Policy { ..policy, category_limits: Map() }
  model.within_limit(if policy.absorbs_deductible { unlimited } else { policy }, losses, at)
}

// Overlapping policies have at most their loss to pay, less the smallest of their deductibles. What
// the customer bears under other policies counts toward that. Any more has to come from the other
// policies.
test "no more is paid than if only smaller deductibles' policies paid a larger one" (seed: u64) {
  var rng = random.new(seed)
  for _ in 0..50 {
    losses = samples.categories.map(_ => samples.amount(edit rng))
    policies = samples.crowded(edit rng)
    found = settle_totals(policies, samples.categories, losses, losses)
    paying = policies.filter(policy => model.pays_alone(policy, losses) > 0)
    for policy in paying {
      as_large = paying.filter(other => other.deductible >= policy.deductible)
      reached = reach(policy, as_large, losses)
      peers = as_large.filter(other => other.covers.any(name => reached.has(name)))
      others = paying.filter(other => not peers.has(other))
      var most = model.most_paid_by(others, losses) - policy.deductible
      for at, loss in losses {
        theirs = peers.sum(peer => subject_to_deductible(peer, losses, at))
        borne = found.accounts
          .filter(account => not peers.has(account.policy))
          .sum(account => account.withheld[at] + account.absorbed[at])
        most += min(loss, theirs + borne)
      }

      expect payments(found) <= most
    }
  }
}

test "policies with no deductible waive just as much of the others' as they can pay" (seed: u64) {
  var rng = random.new(seed)
  for _ in 0..50 {
    losses = samples.categories.map(_ => Cents(1 + samples.amount(edit rng)))
    [first, second, ..] = samples.crowded(edit rng) else never
    small = samples.crowded(edit rng).first_items(2).map(each => Policy { ..each, deductible: 0 })
    deductible = 1 + rng.below(3000)
    tied = [first, second].map(policy => insurer(deductible, policy.covers + ["stock"]))
    if tied.any(policy => model.pays_alone(policy, losses) == 0) { continue }

    policies = small + tied
    theirs = model.pays_alone(insurer(deductible, tied[0].covers + tied[1].covers), losses)
    expect payments(settle_one_loss(policies, samples.categories, losses))
      == min(model.most_paid_by(policies, losses), model.most_paid_by(small, losses) + theirs)
  }
}
