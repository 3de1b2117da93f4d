// Settles one order, whose policies may be of either kind. Those that pay replacement cost get the
// whole of each loss, and the others only its depreciated value.
import ./account {
  Account, is_deductible_taken, is_matched, keeps_terms, policies_of, settled, settled_of_value,
  total_paid,
}
import ./anchoring
import ./lists { positions_of }
import ./money { Cents }
import ./policy { Policy, are_values, holds_back, is_assessed, loss_for }
import ./ledger

// Whether the accounts of one order keep their terms, settle no more than was lost, pay enough and
// take their deductibles.
pub spec fn is_settled(
  accounts: [Account],
  categories: [Text],
  losses: [Int],
  values: [Int],
) -> Bool {
  losses.size == categories.size
    and are_values(values, losses)
    and (every account in accounts { keeps_terms(account, categories) })
    and (every account in accounts {
      is_assessed(
        account.alone,
        account.policy,
        categories,
        loss_for(account.policy, losses, values),
      )
    })
    and (every at, loss in losses { accounts.sum(account => settled(account, at)) <= loss })
    and (every at, value in values { settled_of_value(accounts, at) <= value })
    and every account in accounts {
      is_deductible_taken(account, accounts) and is_matched(account, accounts)
    }
}

pub fn settle_by_kind(
  policies: [Policy],
  categories: [Text],
  losses: [Cents],
  values: [Cents],
) -> List<Account> {
  proved require categories.size == losses.size and are_values(values, losses)
  claim identical(policies_of(result), policies)
  claim is_settled(result, categories, losses, values)

  if losses == values or policies.all(policy => not policy.pays_replacement_cost) {
    return ledger.settle_one_loss(policies, categories, values).accounts
  }

  if policies.all(policy => policy.pays_replacement_cost) {
    return ledger.settle_one_loss(policies, categories, losses).accounts
  }

  unreleased = ledger.settle_one_loss(policies, categories, values).accounts
  (found, groups) = settle_together(policies, categories, losses, values)
  accounts = anchoring.divide(found, unreleased, groups, categories, losses, values)

  // Dividing can change the totals here, so what's proved of those that were found doesn't carry
  // over.
  for account in accounts {
    if not keeps_bounds(account, accounts) {
      panic("dividing pays enough, and takes the deductible")
    }
  }

  accounts
}

fn keeps_bounds(account: Account, accounts: [Account]) -> Bool {
  claim result == (is_deductible_taken(account, accounts) and is_matched(account, accounts))

  deductible = account.policy.deductible
  borne = accounts.sum(other => i128(other.deductible_borne()))
  relief = accounts.sum(other => if other.policy.deductible < deductible {
    i128(other.alone.payable)
  } else {
    0
  })

  account.alone.payable <= total_paid(accounts)
    and (account.is_idle() or borne + relief >= deductible)
}

// Settles both kinds as any policies share. Released depreciation only counts where it's covered,
// and it doesn't make a depreciated-value policy overlap with another. Returns the accounts, and
// the groups that overlap.
fn settle_together(
  policies: [Policy],
  categories: [Text],
  losses: [Cents],
  values: [Cents],
) -> (List<Account>, List<List<Int>>) {
  proved require categories.size == losses.size and are_values(values, losses)
  claim identical(policies_of(result.0), policies)
  claim every account in result.0 {
    anchoring.is_divisible(account, categories)
      and is_assessed(
        account.alone,
        account.policy,
        categories,
        loss_for(account.policy, losses, values),
      )
  }

  reached: List<Cents> = List.filled_by(losses.size, at => {
    if holds_back(policies, categories[at]) { losses[at] } else { values[at] }
  })

  only_released = positions_of(losses.size)
    .filter(at => values[at] == 0 and reached[at] > 0)
    .map(at => categories[at])
  narrowed = policies.map(policy => Policy {
    ..policy,
    covers: policy.covers.filter(
      name => policy.pays_replacement_cost or not only_released.has(name)
    ),
  })

  together = ledger.settle_within_values(narrowed, categories, reached, values)
  accounts = List.filled_by(policies.size, at => Account {
    ..together.accounts[at],
    policy: policies[at],
    alone: policies[at].assess(categories, policies[at].own_loss(losses, values)),
  })

  (accounts, together.groups())
}
