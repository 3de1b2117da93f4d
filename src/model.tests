// A slow, plain model of a policy that has its order to itself, exact to the cent. It's written
// from README.md and NOTES.md, and calls none of the program's code.
import ./money { Cents }
import ./policy { Policy }
import ./samples { categories, pays_alone }

// Divides an amount by the weights. Odd cents go to the largest remainders, and in a tie to the
// first.
pub fn spread(amount: Int, weights: [Cents]) -> List<Cents> {
  if amount == 0 { return weights.map(_ => Cents(0)) }

  var shares = weights.map(weight => Cents(amount * weight / weights.sum()))
  var remainders = weights.map(weight => amount * weight % weights.sum())
  while shares.sum() < amount {
    largest = remainders.find(remainders.max() else never) else never
    shares[largest] += 1
    remainders[largest] = -1
  }

  shares
}

pub fn less(amounts: [Cents], taken: [Cents]) -> List<Cents> {
  List.filled_by(amounts.size, at => amounts[at] - taken[at])
}

// Each list has an amount for each category.
pub data Outcome { paid: List<Cents>, withheld: List<Cents>, absorbed: List<Cents> }

// What a later order gets of the losses: neither what was paid, nor any of the deductible.
pub fn Outcome.leaves(self, losses: [Cents]) -> List<Cents> {
  less(less(less(losses, @paid), @withheld), @absorbed)
}

// Settles the loss in each of `categories`.
pub fn settle_alone(policy: Policy, losses: [Cents]) -> Outcome {
  var covered = List<Cents>(), caps = List<Cents>()
  for at, category in categories {
    loss = if policy.covers.has(category) { losses[at] } else { 0 }
    covered.push(loss)
    caps.push(min(loss, policy.category_limits.get(category) else loss))
  }

  without_deductible = min(caps.sum(), policy.limit else caps.sum())
  paid = spread(pays_alone(policy, losses), caps)
  withheld = spread(without_deductible - paid.sum(), less(caps, paid))
  over_limits = less(less(covered, paid), withheld)
  absorbable = if policy.absorbs_deductible { over_limits.sum() } else { 0 }
  absorbed = spread(min(policy.deductible - withheld.sum(), absorbable), over_limits)
  Outcome { paid, withheld, absorbed }
}
