import random
import ./model
import ./samples
import ./terms { absorbing, insurer, replacing, shop, with_limits, with_stock_limit }

// Each policy's payment, and its deductible as withheld and as absorbed.
fn figures(policies: [Policy], stock: Cents, tools: Cents) -> List<(Int, Int, Int)> {
  settle_one_loss(policies, shop, [stock, tools]).accounts.map(account => {
    (account.paid.sum(), account.withheld.sum(), account.absorbed.sum())
  })
}

test "a deductible is spread over the categories" {
  account = settle_one_loss([insurer(100)], shop, [3000, 1000]).accounts[0]
  expect account.paid == [2925, 975] and account.withheld == [75, 25]
}

test "a deductible is absorbed as far as the loss is over a limit" {
  limited = with_stock_limit(insurer(500), 5000)
  expect figures([absorbing(limited)], 5200, 1000) == [(5700, 300, 200)]
  expect figures([absorbing(limited)], 8000, 1000) == [(6000, 0, 500)]
  expect figures([limited], 8000, 1000) == [(5500, 500, 0)]
  expect settle_one_loss([absorbing(limited)], shop, [8000, 1000]).unsettled == [2500, 0]
}

test "a loss below the deductible is all the customer's" {
  expect figures([insurer(500)], 300, 100) == [(0, 400, 0)]
}

test "two policies share all but the smaller deductible" {
  expect figures([insurer(1000), insurer(500)], 10_000, 0) == [(4622, 0, 0), (4878, 500, 0)]
  expect figures([insurer(500), insurer(500)], 6000, 4000) == [(4750, 250, 0), (4750, 250, 0)]
}

test "a second policy with a large deductible costs the customer nothing" {
  expect figures([insurer(25_000), insurer(500)], 10_000, 0) == [(0, 0, 0), (9500, 500, 0)]
}

test "once the smaller deductible's policy is used up, the larger deductible applies" {
  policies = [absorbing(insurer(100, limit: 1000)), insurer(5000)]
  expect figures(policies, 10_000, 0) == [(1000, 0, 0), (5000, 4000, 0)]
}

test "a deductible isn't absorbed by an excess that another sharing policy pays" {
  policies = [absorbing(with_stock_limit(insurer(1000), 5000)), insurer(1000)]
  ledger = settle_one_loss(policies, shop, [10_000, 10_000])
  expect ledger.accounts.sum(account => account.paid.sum()) == 19_000
  expect ledger.accounts.sum(account => account.withheld.sum()) == 1000
}

test "policies that don't overlap each take their own deductible" {
  policies = [insurer(500, ["stock"]), insurer(200, ["tools"]), insurer(300, ["tools"])]
  expect figures(policies, 1000, 1000) == [(500, 500, 0), (427, 200, 0), (373, 0, 0)]
}

test "a deductible that's absorbed elsewhere isn't taken again from a shared category" {
  policies = [insurer(500, ["tools"]), absorbing(with_stock_limit(insurer(1000), 5000))]
  expect figures(policies, 8000, 10_000) == [(4872, 0, 0), (10_128, 0, 1000)]
}

fn paid_and_withheld(ledger: Ledger) -> List<(List<Cents>, List<Cents>)> {
  ledger.accounts.map(account => (account.paid, account.withheld))
}

test "one deductible goes under the smallest, even where a larger one could explain some of it" {
  policies = [insurer(1000, ["stock", "tools"]), insurer(1200, ["tools", "signs"])]
  ledger = settle_one_loss(policies, ["stock", "tools", "signs"], [100, 2100, 10_000])
  expect paid_and_withheld(ledger) == [([55, 432, 0], [45, 955, 0]), ([0, 713, 10_000], [0, 0, 0])]
}

test "an insurer that proportion would cost more than it pays alone hands over the difference" {
  // In proportion, the second would pay 784 for tools, which is 284 more in all than alone.
  policies = [insurer(1000), insurer(1500, ["tools", "signs"])]
  expect paid_and_withheld(
    settle_one_loss(policies, ["stock", "tools", "signs"], [1000, 2000, 30_000])
  ) == [([667, 833, 0], [333, 667, 0]), ([0, 500, 30_000], [0, 0, 0])]
}

test "a deductible moves off a shared category if the customer would otherwise get less" {
  policies = [insurer(1000, limit: 10_000), insurer(0, ["tools"])]
  expect paid_and_withheld(settle_one_loss(policies, shop, [20_000, 5000]))
    == [([9000, 0], [1000, 0]), ([0, 5000], [0, 0])]
}

test "a policy at its limit doesn't displace one with room, where loss is over the limits" {
  policies = [insurer(0, limit: 2000), with_stock_limit(insurer(1000), 3000)]
  account = settle_one_loss(policies, shop, [10_000, 1000]).accounts[1]
  expect account.paid[0] + account.withheld[0] == 3000
}

// The first policy has a limit of 15,000, and both are at their limits.
fn at_limits(second_limit: Cents) -> List<(List<Cents>, List<Cents>)> {
  policies = [insurer(1000, limit: 15_000), insurer(500, ["tools", "signs"], second_limit)]
  paid_and_withheld(settle_one_loss(policies, ["stock", "tools", "signs"], [20_000, 5000, 20_000]))
}

test "policies at their limits settle as they would alone, if a shared category has room" {
  expect at_limits(8000) == [([11_200, 2800, 0], [800, 200, 0]), ([0, 1500, 6000], [0, 100, 400])]
}

test "policies at their limits divide a shared category in proportion, if it hasn't" {
  // Alone, they would pay 2,800 and 2,300 for tools.
  expect at_limits(12_000) == [([11_420, 2580, 0], [800, 200, 0]), ([0, 2120, 9380], [0, 100, 400])]
}

test "a policy at its limit hands over no more of a shared category than the other takes" {
  // Alone, they would pay 4,235 and 5,000 for tools, so none of it is over their limits.
  policies = [insurer(1000, limit: 10_000), insurer(1000, ["tools"], 6000)]
  ledger = settle_one_loss(policies, shop, [9000, 8000])
  expect ledger.accounts.map(account => account.paid.sum()) == [9000, 5000]
  expect ledger.unsettled[1] == 0
}

test "the odd cent of a tied deductible goes to the policy that's listed first" {
  expect figures([insurer(501), insurer(501)], 1001, 0) == [(250, 251, 0), (250, 250, 0)]
}

test "tied policies absorb equal parts too" {
  limited = absorbing(insurer(1000, limit: 5000))
  expect figures([limited, limited], 10_600, 0) == [(4800, 200, 300), (4800, 200, 300)]
}

test "an absorbed deductible leaves a category to an equal one that has nowhere else to go" {
  both = absorbing(insurer(1000, limit: 2000))
  tools = absorbing(insurer(1000, ["tools"], 4000))
  for policies in [[both, tools], [tools, both]] {
    expect settle_one_loss(policies, shop, [6000, 6000]).unsettled == [4000, 0]
  }
}

test "a tied deductible stays where it's absorbed, if the customer would otherwise get less" {
  policies = [insurer(1000, ["tools"]), absorbing(with_stock_limit(insurer(1000), 5000))]
  expect figures(policies, 8000, 9500) == [(4486, 0, 0), (10_014, 0, 1000)]
}

test "where the customer has to bear more than a tied deductible, the parts are still equal" {
  policies = [insurer(1000), insurer(1000, ["tools", "signs"])]
  expect paid_and_withheld(
    settle_one_loss(policies, ["stock", "tools", "signs"], [9900, 100, 9900])
  ) == [([8959, 41, 0], [941, 9, 0]), ([0, 40, 8960], [0, 10, 940])]
}

test "a part that's larger than its policy's limits is still spread in proportion to them" {
  limits: Map<Text, Cents> = Map.of_pairs([("stock", 300), ("tools", 100)])
  policies = [Policy { ..absorbing(insurer(1000)), category_limits: limits }, insurer(1000)]
  expect settle_one_loss(policies, shop, [5000, 5000]).accounts[0].withheld == [375, 125]
}

test "tied policies that cover too little for their parts leave the rest to another" {
  policies = [insurer(1000, ["tools"]), insurer(1000, ["tools"]), insurer(1000, limit: 5000)]
  expect figures(policies, 20_000, 1100) == [(100, 450, 0), (100, 450, 0), (4000, 791, 0)]
}

fn for_random_ledgers(seed: u64, check: fn(Ledger)) {
  var rng = random.new(seed)
  for _ in 0..50 {
    losses = samples.categories.map(_ => samples.amount(edit rng))
    check(settle_one_loss(samples.policies(edit rng, last_order: 1), samples.categories, losses))
  }
}

test "sharing leaves neither the customer nor an insurer worse off" (seed: u64) {
  for_random_ledgers(seed, ledger => {
    total = ledger.accounts.sum(account => account.paid.sum())
    for account in ledger.accounts {
      expect account.paid.sum() <= model.pays_alone(account.policy, ledger.losses) <= total
    }
  })
}

fn payments(ledger: Ledger) -> Int { ledger.accounts.sum(account => account.paid.sum()) }

test "dividing changes no total, and nothing of a policy that shares with no other" (seed: u64) {
  for_random_ledgers(seed, ledger => {
    policies = ledger.accounts.map(account => account.policy)
    found = settle_totals(policies, ledger.categories, ledger.losses, ledger.losses)
    expect payments(ledger) == payments(found) and ledger.unsettled == found.unsettled
    for at, account in ledger.accounts {
      sharers = ledger.accounts.count(other => {
        other.alone.payable > 0
          and account.policy.covers.any(category => other.policy.covers.has(category))
      })

      if account.alone.payable == 0 or sharers == 1 { expect account == found.accounts[at] }
    }
  })
}

test "if anything is paid, the customer bears a whole deductible of a policy that isn't idle" (
  seed: u64,
) {
  for_random_ledgers(seed, ledger => {
    borne = ledger.accounts.sum(account => account.withheld.sum() + account.absorbed.sum())
    paying = ledger.accounts.filter(account => model.pays_alone(account.policy, ledger.losses) > 0)
    expect paying.is_empty() or paying.any(account => borne >= account.policy.deductible)
  })
}

test "with the same cover and no limits, the customer bears just the smallest deductible" (
  deductibles: [u16; 3],
  stock: u16,
  tools: u16,
) {
  ledger = settle_one_loss(deductibles.map(deductible => insurer(deductible)), shop, [stock, tools])
  smallest = min(deductibles[0], min(deductibles[1], deductibles[2]))
  expect ledger.accounts.sum(account => account.paid.sum()) == max(Int(stock) + tools - smallest, 0)
  expect ledger.unsettled == [0, 0]
}

test "a loss is only left over where each policy that covers it has reached a limit" (seed: u64) {
  for_random_ledgers(seed, ledger => {
    for at, category in samples.categories {
      for account in ledger.accounts {
        if ledger.unsettled[at] == 0 or not account.policy.covers.has(category) { continue }
        expect model.is_at_a_limit(account, ledger.accounts, category, at)
      }
    }
  })
}

// An insurer that pays less than it would alone could still pay, unless a category limit stops it.
test "a loss is only left over if its insurers pay all that they would alone" (seed: u64) {
  var rng = random.new(seed)
  for _ in 0..100 {
    losses = samples.categories.map(_ => Cents(rng.below(10_000)))
    var policies = samples.crowded(edit rng)

    // It's hardest where one has a small limit, and the others have larger deductibles.
    if rng.below(4) > 0 {
      for edit policy in policies { policy.deductible = 2000 + 500 * rng.below(3) }
      policies[0].deductible = 100 * rng.below(2)
      policies[0].limit = rng.below(1500)
    }

    ledger = settle_one_loss(policies, samples.categories, losses)
    for account in ledger.accounts {
      if account.paid.sum() == model.pays_alone(account.policy, losses) { continue }
      for at, left in ledger.unsettled {
        used = account.paid[at] + ledger.accounts.sum(other => other.withheld[at])
        expect left == 0 or used >= model.within_limit(account.policy, losses, at)
      }
    }
  }
}

// This doesn't hold for any number of policies, as NOTES.md says.
test "a higher loss never lowers what two policies pay together" (seed: u64, rise: u8) {
  for_random_ledgers(seed, ledger => {
    policies = ledger.accounts.first_items(2).map(account => account.policy)
    before = settle_one_loss(policies, ledger.categories, ledger.losses)
    for category in 0..ledger.losses.size {
      var higher = copy ledger.losses
      higher[category] += rise
      expect settle_one_loss(policies, ledger.categories, higher).accounts
          .sum(account => account.paid.sum())
        >= before.accounts.sum(account => account.paid.sum())
    }
  })
}

// Settling panics if placing a deductible gets stuck or changes a total, so the tests below check
// that too.
fn expect_same_totals(policies: [Policy], categories: [Text], losses: [Cents]) {
  found = settle_totals(policies, categories, losses, losses)
  ledger = settle_one_loss(policies, categories, losses)
  expect payments(ledger) == payments(found) and ledger.unsettled.sum() == found.unsettled.sum()
}

test "a deductible is placed even if that takes four rounds" {
  policies = [
    with_limits(insurer(6666, ["a", "d"], 10_000), [("a", 10_000), ("d", 40_000)]),
    with_limits(insurer(0, ["b", "c"], 90_000), [("b", 20_000), ("c", 50_000)]),
    with_limits(absorbing(insurer(23_333, ["a", "b", "d"], 40_000)), [
      ("a", 90_000),
      ("d", 70_000),
    ]),
    with_limits(insurer(23_333, ["a", "b", "c"], 40_000), [("a", 0), ("b", 90_000), ("c", 30_000)]),
    with_limits(insurer(23_333, ["b", "c"], 80_000), [("b", 10_000)]),
  ]
  expect_same_totals(policies, ["a", "b", "c", "d"], [50_000, 60_000, 50_000, 80_000])
}

// Several rounds are mostly needed where many policies have patchy cover and tied deductibles.
test "a deductible is placed among many policies, with tiny or huge amounts" (seed: u64) {
  var rng = random.new(seed)
  for ceiling in [6, 20, 1_000_000, Int.max_value() / 8] {
    categories: List<Text> = List.filled_by(2 + rng.below(7), at => "category {at}")
    tied = rng.below(ceiling)
    var policies = List<Policy>()
    for _ in 0..3 + rng.below(8) {
      var policy = insurer(if rng.below(2) == 0 { tied } else { rng.below(ceiling) }, [])
      policy.absorbs_deductible = rng.below(2) == 0
      if rng.below(3) == 0 { policy.limit = rng.below(ceiling) }
      for category in categories {
        if rng.below(2) == 0 { continue }
        policy.covers.push(category)
        if rng.below(4) == 0 { policy.category_limits[category] = rng.below(ceiling) }
      }

      policies.push(policy)
    }

    expect_same_totals(policies, categories, categories.map(_ => Cents(rng.below(ceiling))))
  }
}

fn settle_stock(policies: [Policy], loss: Cents, value: Cents) -> Ledger {
  settle_within_values(policies, ["stock"], [loss], [value])
}

test "a depreciated-value policy doesn't absorb its deductible into released depreciation" {
  policies = [absorbing(insurer(1000)), replacing(insurer(0, limit: 0))]
  account = settle_stock(policies, 13_000, 10_000).accounts[0]
  expect (account.paid, account.withheld, account.absorbed) == ([9000], [1000], [0])
}

test "depreciated-value policies share one value, however much is released" {
  ledger =
    settle_stock([insurer(0), insurer(0), replacing(insurer(0, limit: 1000))], 13_000, 10_000)
  expect ledger.accounts.map(account => account.paid) == [[5000], [5000], [1000]]
}

test "a deductible stays withheld if the excess is where no policy that's dividing absorbs it" {
  policies: List<Policy> = [
    replacing(absorbing(insurer(2391, ["a", "d"]))),
    replacing(with_limits(insurer(962, ["b", "c", "d"]), [("b", 1253)])),
    with_limits(absorbing(insurer(962, ["a", "b", "d"], 1674)), [("b", 787), ("d", 2846)]),
    with_limits(absorbing(insurer(2391, ["b", "c"])), [("b", 2088)]),
  ]
  ledger = settle_within_values(
    policies,
    ["a", "b", "c", "d"],
    [4741, 5142, 3006, 5567],
    [951, 1361, 3006, 1823],
  )
  expect totals(ledger.accounts) == (14_966, 962) and ledger.accounts[1].withheld.sum() == 962
}

test "released depreciation that's over a limit doesn't hold a depreciated-value policy" {
  policies: List<Policy> = [
    with_limits(absorbing(insurer(916, ["a", "c"])), [("c", 2842)]),
    replacing(with_limits(absorbing(insurer(965, ["a", "c"])), [("c", 2678)])),
    absorbing(insurer(965, ["a", "b", "c"], 2207)),
  ]
  ledger = settle_within_values(policies, ["a", "b", "c"], [3051, 1181, 7473], [1773, 1165, 4867])
  expect totals(ledger.accounts) == (10_773, 916) and ledger.unsettled == [0, 16, 0]
}

test "with both kinds, nobody is worse off, and the values are kept to" (seed: u64) {
  var rng = random.new(seed)
  for _ in 0..100 {
    order = samples.mixed_order(edit rng)
    ledger = settle_within_values(order.policies, samples.categories, order.losses, order.values)
    for account in ledger.accounts {
      alone = model.pays_alone(account.policy, order.loss_of(account.policy))
      expect account.paid.sum() <= alone <= payments(ledger)
    }

    depreciated = ledger.accounts.filter(account => not account.policy.pays_replacement_cost)
    for at, value in order.values {
      expect depreciated.sum(account => account.settles(at)) <= value
    }
  }
}
