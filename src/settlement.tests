import random
import ./model
import ./samples

fn item(category: Str, replacement_cost: Cents, depreciation: Cents = 0) -> Item {
  Item { name: "", category, replacement_cost, depreciation }
}

fn Section.paid_by(self, policy: Size) -> Int { @lines.sum(line => line.payments[policy]) }

fn Settlement.paid_by(self, policy: Size) -> Int {
  @sections.sum(section => section.paid_by(policy))
}

test "a limit applies to all of a category's items, wherever they're listed" {
  policy = Policy {
    name: "A",
    covers: ["stock", "tools"],
    category_limits: Map.of_pairs([("stock", 1000)]),
    deductible: 100,
    absorbs_deductible: true,
  }

  items = [item("stock", 900), item("tools", 500, 200), item("cash", 40), item("stock", 600)]
  lines = settle([policy], items).sections.flat_map(section => section.lines)
  expect lines.map(line => line.payments[0]) == [600, 400, 300, 0]
  expect lines.map(line => line.absorbed) == [60, 40, 0, 0]
  expect lines.map(line => line.over_limit) == [240, 160, 0, 0]
  expect lines.map(line => line.not_covered) == [0, 0, 0, 40]
}

test "an event with no items, or only worthless ones, pays nothing" {
  policy = Policy { name: "A", covers: ["stock"], deductible: 100 }
  expect settle([policy], []).paid_by(0) == 0
  expect settle([policy], [item("stock", 0), item("stock", 70, 70)]).paid_by(0) == 0
}

test "a loss below two equal deductibles is shown under the policy that's listed first" {
  policies = each(["A", "B"], ["B", "A"])
    .map(name => { Policy { name, covers: ["stock"], deductible: 1000 } })

  accounts = settle(policies, [item("stock", 800)]).accounts
  expect accounts.map(account => account.withheld) == [[800], [0]]
}

test "the largest loss can be shared" {
  most = Int.max_value()
  policies = ["A", "B", "C"].map(name => Policy { name, covers: ["stock"], deductible: 1 })
  settlement = settle(policies, [item("stock", most - 5), item("stock", 5)])
  expect settlement.accounts.map(account => account.paid.sum()) == [most / 3, most / 3, most / 3]
}

test "a single policy pays what the plain model says" (seed: u64) {
  var rng = random.new(seed)
  for _ in 0..20 {
    policy = samples.policies(edit rng, last_order: 1)[0]
    items = samples.items(edit rng)
    expect settle([policy], items).paid_by(0) == model.pays_alone(policy, model.losses(items))
  }
}

test "an item's payment is within a few cents of its proportion of the category's" (seed: u64) {
  var rng = random.new(seed)
  for _ in 0..20 {
    policies = samples.policies(edit rng, last_order: 2)
    for section in settle(policies, samples.items(edit rng)).sections {
      whole = section.lines.sum(line => line.item.value())
      for line in section.lines {
        for at, payment in line.payments {
          // Each amount that was drawn before it can add a cent of error.
          expect (payment * whole - section.paid_by(at) * line.item.value()).abs()
            <= (at + 3) * whole
        }
      }
    }
  }
}

test "no item is over a limit or not covered while a policy of any order has room" (seed: u64) {
  var rng = random.new(seed)
  for _ in 0..50 {
    settlement = settle(samples.policies(edit rng, last_order: 3), samples.items(edit rng))
    for at, section in settlement.sections {
      covering = settlement.accounts.filter(account => account.policy.covers.has(section.category))
      for line in section.lines {
        if line.not_covered > 0 { expect covering.is_empty() }
        if line.over_limit == 0 { continue }
        expect covering.size > 0
        for account in covering {
          expect model.is_at_a_limit(account, settlement.accounts, section.category, at)
        }
      }
    }
  }
}

// Every amount of a settlement that isn't just copied from the claim.
fn Settlement.figures(self) -> List<List<Cents>> {
  @sections.flat_map(section => section.lines).map(line => {
    line.payments
      + [line.depreciation(), line.withheld, line.absorbed, line.over_limit, line.not_covered]
  }) + @accounts.flat_map(account => [account.paid, account.withheld, account.absorbed])
}

test "with nothing released, the kinds of the policies change no figure" (seed: u64) {
  var rng = random.new(seed)
  for _ in 0..20 {
    policies = samples.policies(edit rng, last_order: 2)
    items = samples.items(edit rng)
    cheap = items.map(each => Item { ..each, replaced_for: rng.below(each.value() + 1) })
    expect settle(samples.of_both_kinds(edit rng, policies), cheap).figures()
      == settle(policies, items).figures()
  }
}

test "if every policy pays replacement cost, a release is the same as lower depreciation" (
  seed: u64,
) {
  var rng = random.new(seed)
  for _ in 0..20 {
    policies = samples.policies(edit rng, last_order: 2)
    replacing = policies.map(policy => Policy { ..policy, pays_replacement_cost: true })
    items = samples.replaced(edit rng, samples.items(edit rng))
    lowered = items.map(each => {
      item(
        each.category,
        each.replacement_cost,
        each.depreciation - model.released(each, replacing),
      )
    })

    expect settle(replacing, items).figures() == settle(policies, lowered).figures()
  }
}

test "a depreciated-value policy's payment is spread by value, whatever is released" (seed: u64) {
  var rng = random.new(seed)
  for _ in 0..20 {
    policies = samples.of_both_kinds(edit rng, samples.policies(edit rng, last_order: 2))
    settlement = settle(policies, samples.replaced(edit rng, samples.items(edit rng)))
    for section in settlement.sections {
      whole = section.lines.sum(line => line.item.value())
      for line in section.lines {
        expect line.released == model.released(line.item, policies)
        for at, payment in line.payments {
          if settlement.accounts[at].policy.pays_replacement_cost { continue }
          expect (payment * whole - section.paid_by(at) * line.item.value()).abs()
            <= (at + 3) * whole
        }
      }
    }
  }
}

test "a clean-up allowance changes nobody's figure for any item" (seed: u64) {
  var rng = random.new(seed)
  for _ in 0..10 {
    drawn = if rng.below(2) == 0 {
      samples.crowded(edit rng)
    } else {
      samples.policies(edit rng, last_order: 3)
    }

    policies = samples.of_both_kinds(edit rng, drawn)
    unreplaced = samples.items(edit rng)
    items = samples.replaced(edit rng, unreplaced)
    expect settle(samples.with_allowances(edit rng, policies), items).sections
      == settle(policies, items).sections
  }
}

// What each policy pays, by its name.
pub fn totals_by_name(policies: [Policy], items: [Item]) -> Map<Text, Int> {
  accounts = settle(policies, items).accounts
  Map.of(accounts, account => (account.policy.name, account.paid.sum()))
}
