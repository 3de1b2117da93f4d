// Slow, plain models, exact to the cent: of a policy that has its order to itself, and of the most
// that several could pay. They're written from README.md and NOTES.md, and call none of the
// program's code.
import ./money { Cents }
import ./policy { Policy }
import ./samples { categories, pays_alone }
import ./sharing { Cover }

// Divides an amount by the weights. Odd cents go to the largest remainders, and in a tie to the
// first.
pub fn spread(amount: Int, weights: [Cents]) -> List<Cents> {
  if amount == 0 { return weights.map(_ => Cents(0)) }

  var shares = weights.map(weight => Cents(amount * weight / weights.sum()))
  var remainders = weights.map(weight => amount * weight % weights.sum())
  while shares.sum() < amount {
    largest = remainders.find(remainders.max() else never) else never
    shares[largest] += 1
    remainders[largest] = -1
  }

  shares
}

pub fn less(amounts: [Cents], taken: [Cents]) -> List<Cents> {
  List.filled_by(amounts.size, at => amounts[at] - taken[at])
}

// Each list has an amount for each category.
pub data Outcome { paid: List<Cents>, withheld: List<Cents>, absorbed: List<Cents> }

// What a later order gets of the losses: neither what was paid, nor any of the deductible.
pub fn Outcome.leaves(self, losses: [Cents]) -> List<Cents> {
  less(less(less(losses, @paid), @withheld), @absorbed)
}

// Settles the loss in each of `categories`.
pub fn settle_alone(policy: Policy, losses: [Cents]) -> Outcome {
  var covered = List<Cents>(), caps = List<Cents>()
  for at, category in categories {
    loss = if policy.covers.has(category) { losses[at] } else { 0 }
    covered.push(loss)
    caps.push(min(loss, policy.category_limits.get(category) else loss))
  }

  without_deductible = min(caps.sum(), policy.limit else caps.sum())
  paid = spread(pays_alone(policy, losses), caps)
  withheld = spread(without_deductible - paid.sum(), less(caps, paid))
  over_limits = less(less(covered, paid), withheld)
  absorbable = if policy.absorbs_deductible { over_limits.sum() } else { 0 }
  absorbed = spread(min(policy.deductible - withheld.sum(), absorbable), over_limits)
  Outcome { paid, withheld, absorbed }
}

// The most that any sharing could pay. Each set of policies gives a bound: the budgets of those in
// it, and for each category, the smaller of its loss and the caps of the others. By the max-flow
// min-cut theorem, the lowest of those bounds can be reached.
pub fn most_payable(covers: [Cover], losses: [Cents]) -> Int {
  most_payable_within(covers, losses, losses)
}

// The same, where the depreciated covers' caps only count up to a category's value.
pub fn most_payable_within(covers: [Cover], losses: [Cents], values: [Cents]) -> Int {
  var lowest = Int.max_value()
  for chosen in 0..(1 << covers.size) {
    var bound = 0, caps = List.filled(losses.size, 0), of_value = List.filled(losses.size, 0)
    for policy, each_cover in covers {
      if ((chosen >> policy) & 1) == 1 {
        bound += each_cover.budget
      } else if each_cover.is_depreciated {
        for category, cap in each_cover.caps { of_value[category] += cap }
      } else {
        for category, cap in each_cover.caps { caps[category] += cap }
      }
    }

    for at, loss in losses { bound += min(loss, caps[at] + min(of_value[at], values[at])) }
    lowest = min(lowest, bound)
  }

  lowest
}

// The most that these policies could pay together, if none paid more than it would alone.
pub fn most_paid_by(policies: [Policy], losses: [Cents]) -> Int {
  covers = policies.map(policy => Cover {
    caps: List.filled_by(losses.size, at => within_limit(policy, losses, at)),
    budget: pays_alone(policy, losses),
  })

  most_payable(covers, losses)
}

// What a policy with no policy limit would pay for a category, if it had no deductible.
pub fn within_limit(policy: Policy, losses: [Cents], at: Size) -> Int {
  if not policy.covers.has(categories[at]) { return 0 }
  min(losses[at], policy.category_limits.get(categories[at]) else losses[at])
}
