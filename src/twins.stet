// Says what it is for policies with the same terms to pay the same.
import ./policy { Policy }
import ./tier { Account }

pub spec fn are_twins(first: Policy, second: Policy) -> Bool {
  first.order == second.order
    and (every name in first.covers { second.covers.has(name) })
    and (every name in second.covers { first.covers.has(name) })
    and first.category_limits == second.category_limits
    and first.limit == second.limit
    and first.deductible == second.deductible
    and first.absorbs_deductible == second.absorbs_deductible
    and first.pays_replacement_cost == second.pays_replacement_cost
}

// Whether any two policies with the same order and terms pay within 4 cents of each other.
pub spec fn pay_alike(accounts: [Account]) -> Bool {
  every first in accounts {
    every second in accounts {
      if are_twins(first.policy, second.policy) { first.paid.sum() - second.paid.sum() <= 4 }
    }
  }
}
