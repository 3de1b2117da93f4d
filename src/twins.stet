// Holds policies with the same terms to the same payment. Sharing treats them alike, but it can
// take many rounds, and the odd cents of each round go to the one that's first.
import ./account { Account, policies_of, settled, settled_of_value }
import ./kinds { is_settled }
import ./money { Cents, excess_over, minus, odd_cents, plus, prorate }
import ./policy { Policy, is_assessed, loss_for }

pub spec fn are_twins(first: Policy, second: Policy) -> Bool {
  first.order == second.order
    and (every name in first.covers { second.covers.has(name) })
    and (every name in second.covers { first.covers.has(name) })
    and first.category_limits == second.category_limits
    and first.limit == second.limit
    and first.deductible == second.deductible
    and first.absorbs_deductible == second.absorbs_deductible
    and first.pays_replacement_cost == second.pays_replacement_cost
}

// Whether any two policies with the same order and terms pay within 4 cents of each other.
pub spec fn pay_alike(accounts: [Account]) -> Bool {
  every first in accounts {
    every second in accounts {
      if are_twins(first.policy, second.policy) { first.paid.sum() - second.paid.sum() <= 4 }
    }
  }
}

// Wherever two such policies are more than odd cents apart, has them split the difference.
pub fn even_out(
  accounts: [Account],
  categories: [Text],
  losses: [Cents],
  values: [Cents],
) -> List<Account> {
  proved require is_settled(accounts, categories, losses, values)
  claim identical(policies_of(result), policies_of(accounts))
  claim is_settled(result, categories, losses, values) and pay_alike(result)

  var evened = copy accounts
  while uneven_pair(evened, is_released: losses != values) is some((giver, taker)) {
    invariant identical(policies_of(evened), policies_of(accounts))

    // Money only moves between policies that stand alike, so every term is still kept.
    invariant is_settled(evened, categories, losses, values)

    evened = split_difference(evened, giver, taker, categories, losses, values)
  }

  prove every first in evened {
    every second in evened {
      if are_twins(first.policy, second.policy) { first.alone == second.alone }
    }
  } by {
    are_assessed_alike(first, second, categories, loss_for(first.policy, losses, values))
  }

  evened
}

proof fn are_assessed_alike(first: Account, second: Account, categories: [Text], losses: [Int]) {
  require are_twins(first.policy, second.policy)
  require is_assessed(first.alone, first.policy, categories, losses)
  require is_assessed(second.alone, second.policy, categories, losses)
  claim first.alone == second.alone

  prove every name in categories {
    first.policy.covers.has(name) == second.policy.covers.has(name)
      and first.policy.category_limits.get(name) == second.policy.category_limits.get(name)
  }

  prove first.alone.caps == second.alone.caps
}

// Finds a policy that pays too much more than another that stands just as it does.
fn uneven_pair(accounts: [Account], is_released: Bool) -> (Size, Size)? {
  claim if result is some((giver, taker)) {
    giver < accounts.size
      and taker < accounts.size
      and is_uneven(accounts[giver], accounts[taker], is_released)
  } else {
    every first in accounts {
      every second in accounts { not is_uneven(first, second, is_released) }
    }
  }

  for giver, first in accounts {
    if accounts.find_where(second => is_uneven(first, second, is_released)) is some(taker) {
      return (giver, taker)
    }
  }

  none
}

// This goes by what the terms make of the loss, so that one that can't matter changes no cent.
fn is_uneven(first: Account, second: Account, is_released: Bool) -> Bool {
  first.alone == second.alone
    and first.policy.deductible == second.policy.deductible
    and first.absorbs() == second.absorbs()
    and (first.is_depreciated() == second.is_depreciated() or not is_released)
    and first.paid.sum() - second.paid.sum() > odd_cents
}

fn split_difference(
  accounts: [Account],
  giver: Size,
  taker: Size,
  categories: [Text],
  losses: [Cents],
  values: [Cents],
) -> List<Account> {
  proved require giver < accounts.size and taker < accounts.size
  proved require is_settled(accounts, categories, losses, values)
  proved require is_uneven(accounts[giver], accounts[taker], losses != values)
  require every at, paid in accounts[giver].paid { paid <= accounts[giver].alone.caps[at] }
  claim identical(policies_of(result), policies_of(accounts))
  claim is_settled(result, categories, losses, values)

  more = accounts[giver].paid
  less = accounts[taker].paid
  moved = prorate((more.sum() - less.sum()) / 2, excess_over(more, less))
  var evened = copy accounts
  evened[giver].paid = minus(more, moved)
  evened[taker].paid = plus(less, moved)
  prove every at, value in values { settled_of_value(evened, at) <= value } by {
    if losses == values {
      prove settled_of_value(evened, at) <= evened.sum(account => settled(account, at))
    } else {
      prove settled_of_value(evened, at) == settled_of_value(accounts, at)
    }
  }

  evened
}
