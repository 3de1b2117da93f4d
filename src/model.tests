// Slow, plain models, exact to the cent: of a policy that has its order to itself, of the most that
// several could pay, and of releases and allowances. They're written from README.md and NOTES.md,
// and call none of the program's code.
import ./account { Account }
import ./itemizing { Item }
import ./money { Cents }
import ./policy { Policy }
import ./samples { categories }
import ./sharing { Cover }

// Divides an amount by the weights. Odd cents go to the largest remainders, and in a tie to the
// first.
pub fn spread(amount: Int, weights: [Cents]) -> List<Cents> {
  if amount == 0 { return weights.map(_ => Cents(0)) }

  var shares = weights.map(weight => Cents(amount * weight / weights.sum()))
  var remainders = weights.map(weight => amount * weight % weights.sum())
  while shares.sum() < amount {
    largest = remainders.find(remainders.max() else never) else never
    shares[largest] += 1
    remainders[largest] = -1
  }

  shares
}

pub fn less(amounts: [Cents], taken: [Cents]) -> List<Cents> {
  List.filled_by(amounts.size, at => amounts[at] - taken[at])
}

// Each list has an amount for each category.
pub data Outcome { paid: List<Cents>, withheld: List<Cents>, absorbed: List<Cents> }

// What a later order gets of the losses: neither what was paid, nor any of the deductible.
pub fn Outcome.leaves(self, losses: [Cents]) -> List<Cents> {
  less(less(less(losses, @paid), @withheld), @absorbed)
}

// Settles the loss in each of `categories`.
pub fn settle_alone(policy: Policy, losses: [Cents]) -> Outcome {
  var covered = List<Cents>(), caps = List<Cents>()
  for at, category in categories {
    loss = if policy.covers.has(category) { losses[at] } else { 0 }
    covered.push(loss)
    caps.push(min(loss, policy.category_limits.get(category) else loss))
  }

  without_deductible = min(caps.sum(), policy.limit else caps.sum())
  paid = spread(pays_alone(policy, losses), caps)
  withheld = spread(without_deductible - paid.sum(), less(caps, paid))
  over_limits = less(less(covered, paid), withheld)
  absorbable = if policy.absorbs_deductible { over_limits.sum() } else { 0 }
  absorbed = spread(min(policy.deductible - withheld.sum(), absorbable), over_limits)
  Outcome { paid, withheld, absorbed }
}

// The most that any sharing could pay. Each set of policies gives a bound: the budgets of those in
// it, and for each category, the smaller of its loss and the caps of the others. By the max-flow
// min-cut theorem, the lowest of those bounds can be reached.
pub fn most_payable(covers: [Cover], losses: [Cents]) -> Int {
  most_payable_within(covers, losses, losses)
}

// The same, where the depreciated covers' caps only count up to a category's value.
pub fn most_payable_within(covers: [Cover], losses: [Cents], values: [Cents]) -> Int {
  var lowest = Int.max_value()
  for chosen in 0..(1 << covers.size) {
    var bound = 0, caps = List.filled(losses.size, 0), of_value = List.filled(losses.size, 0)
    for policy, each_cover in covers {
      if ((chosen >> policy) & 1) == 1 {
        bound += each_cover.budget
      } else if each_cover.is_depreciated {
        for category, cap in each_cover.caps { of_value[category] += cap }
      } else {
        for category, cap in each_cover.caps { caps[category] += cap }
      }
    }

    for at, loss in losses { bound += min(loss, caps[at] + min(of_value[at], values[at])) }
    lowest = min(lowest, bound)
  }

  lowest
}

// The most that these policies could pay together, if none paid more than it would alone.
pub fn most_paid_by(policies: [Policy], losses: [Cents]) -> Int {
  covers = policies.map(policy => Cover {
    caps: List.filled_by(losses.size, at => within_limit(policy, losses, at)),
    budget: pays_alone(policy, losses),
  })

  most_payable(covers, losses)
}

// What a policy with no policy limit would pay for a category, if it had no deductible.
pub fn within_limit(policy: Policy, losses: [Cents], at: Size) -> Int {
  if not policy.covers.has(categories[at]) { return 0 }
  min(losses[at], policy.category_limits.get(categories[at]) else losses[at])
}

// What a policy pays alone, given the loss in each of `categories`. Absorbing comes to the same as
// taking the deductible before the limits, and not absorbing, as taking it after them.
pub fn pays_alone(policy: Policy, losses: [Cents]) -> Int {
  var covered = 0, limited = 0
  for at, category in categories {
    if not policy.covers.has(category) { continue }
    covered += losses[at]
    limited += min(losses[at], policy.category_limits.get(category) else losses[at])
  }

  if policy.limit is some(limit) { limited = min(limited, limit) }
  if policy.absorbs_deductible {
    max(0, min(limited, covered - policy.deductible))
  } else {
    max(0, limited - policy.deductible)
  }
}

// The depreciated loss in each of `categories`.
pub fn losses(all: [Item]) -> List<Cents> {
  categories.map(category => {
    all
      .filter(item => item.category == category)
      .sum(item => item.replacement_cost - item.depreciation)
  })
}

// What an item releases.
pub fn released(item: Item, all: [Policy]) -> Cents {
  if not all.any(policy => policy.pays_replacement_cost and policy.covers.has(item.category)) {
    return 0
  }

  max(
    min(item.replaced_for else 0, item.replacement_cost)
      - (item.replacement_cost - item.depreciation),
    0,
  )
}

// What an insurer sends, if it pays this much for the items. It adds a cent at a
// time, until it has reached the percentage or the limit.
pub fn with_cleanup(policy: Policy, paid: Int) -> Int {
  var sent = paid
  while (sent - paid) * 1_000_000 < paid * policy.cleanup_percent.units and policy.limit != sent {
    sent += 1
  }

  sent
}

// Whether a policy has reached a limit that applies to a category, which is at this position in the
// accounts. The limits come before the deductible, so what its order withholds counts toward them.
pub fn is_at_a_limit(account: Account, accounts: [Account], category: Str, at: Size) -> Bool {
  policy = account.policy
  peers = accounts.filter(other => other.policy.order == policy.order)
  (policy.limit is some(limit)
      and account.paid.sum() + peers.sum(peer => peer.withheld.sum()) >= limit)
    or (policy.category_limits.get(category) is some(limit)
      and account.paid[at] + peers.sum(peer => peer.withheld[at]) >= limit)
}
