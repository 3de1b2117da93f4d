// Applies the policies in their order. Each order gets only what the earlier ones left unsettled,
// so a later policy never changes an earlier one's payment, or pays its deductible.
import ./account {
  Account, has_size, is_deductible_taken, is_matched, keeps_terms, left_by, policies_of, settled,
  settled_of_value,
}
import ./linking
import ./money { Cents, excess_over, minus }
import ./policy { Policy, are_values, is_assessed, loss_for }
import ./twins { pay_alike }

// What the policies that come before an order leave of each category's loss, or of its value. All
// that they settle comes out of the value first.
pub spec fn reaching(order: Int, accounts: [Account], losses: [Int]) -> [Int] {
  earlier = accounts.filter(account => account.policy.order < order)
  range_list(0, losses.size)
    .map(at => max(losses[at] - earlier.sum(account => settled(account, at)), 0))
}

pub spec fn of_order(order: Int, accounts: [Account]) -> [Account] {
  accounts.filter(account => account.policy.order == order)
}

// Whether the accounts of all the orders keep their terms, settle no more than was lost, pay alike
// where their terms are alike, and are each settled in turn.
pub spec fn is_settlement(
  accounts: [Account],
  categories: [Text],
  losses: [Int],
  values: [Int],
) -> Bool {
  (every account in accounts { keeps_terms(account, categories) })
    and losses.size == categories.size
    and values.size == categories.size
    and (every at, value in values { settled_of_value(accounts, at) <= value })
    and (every at, loss in losses { accounts.sum(account => settled(account, at)) <= loss })
    and pay_alike(accounts)
    and every account in accounts {
      is_in_turn(account, accounts, categories, loss_for(account.policy, losses, values))
    }
}

// Whether what a policy would pay alone follows from its terms and the loss that reaches its order,
// and that order pays enough and takes its deductible.
pub spec fn is_in_turn(
  account: Account,
  accounts: [Account],
  categories: [Text],
  losses: [Int],
) -> Bool {
  order = account.policy.order
  (every each in accounts { has_size(each, losses.size) })
    and is_assessed(account.alone, account.policy, categories, reaching(order, accounts, losses))
    and is_deductible_taken(account, of_order(order, accounts))
    and is_matched(account, of_order(order, accounts))
}

// Returns an account for each policy, in the order in which they pay.
pub fn settle_each_order(
  policies: [Policy],
  categories: [Text],
  losses: [Cents],
  values: [Cents],
) -> List<Account> {
  proved require categories.size == losses.size and are_values(values, losses)
  claim identical(policies_of(result), by_order(policies))
  claim is_settlement(result, categories, losses, values)

  var accounts = List<Account>(), unsettled = copy losses
  released = minus(losses, values)
  in_order = by_order(policies)
  while accounts.size < in_order.size {
    invariant every category, loss in losses {
      accounts.sum(account => settled(account, category)) + unsettled[category] == loss
    }

    invariant every category, value in values { settled_of_value(accounts, category) <= value }
    invariant identical(policies_of(accounts), in_order[..accounts.size])
    invariant every account in accounts { keeps_terms(account, categories) }
    invariant every account in accounts {
      every policy in in_order[accounts.size..] { account.policy.order < policy.order }
    }

    invariant every account in accounts {
      left = reaching(account.policy.order, accounts, loss_for(account.policy, losses, values))
      is_assessed(account.alone, account.policy, categories, left)
    }

    invariant every account in accounts {
      is_deductible_taken(account, of_order(account.policy.order, accounts))
    }

    invariant every account in accounts {
      is_matched(account, of_order(account.policy.order, accounts))
    }

    invariant pay_alike(accounts)

    waiting = in_order[accounts.size..]
    order_size = waiting.count(policy => policy.order == waiting[0].order)
    value_left = excess_over(unsettled, released)
    next = linking.settle_each_set(waiting[..order_size], categories, unsettled, value_left)
    proof first_order(waiting, order_size)
    spec before = accounts
    prove every account in next { account.policy.order == waiting[0].order }
    prove reaching(waiting[0].order, before, losses) == unsettled
    prove reaching(waiting[0].order, before, values) == value_left
    accounts.extend(next)
    prove every at, value in values { settled_of_value(accounts, at) <= value } by {
      prove settled_of_value(accounts, at)
        == settled_of_value(before, at) + settled_of_value(next, at)
      prove settled_of_value(before, at) <= before.sum(account => settled(account, at))
    }

    prove every account in accounts {
      own = loss_for(account.policy, losses, values)
      reaching(account.policy.order, accounts, own) == reaching(account.policy.order, before, own)
    } by {
      later_ones_change_nothing(
        account.policy.order,
        before,
        next,
        loss_for(account.policy, losses, values),
      )
    }

    prove every account in next {
      reaching(account.policy.order, before, loss_for(account.policy, losses, values))
        == loss_for(account.policy, unsettled, value_left)
    }

    prove identical(of_order(waiting[0].order, accounts), next) by {
      prove of_order(waiting[0].order, before).size == 0
      prove identical(of_order(waiting[0].order, next), next)
    }

    prove every account in before {
      identical(of_order(account.policy.order, accounts), of_order(account.policy.order, before))
    }

    unsettled = left_by(next, unsettled)
  }

  accounts
}

proof fn later_ones_change_nothing(order: Int, before: [Account], later: [Account], losses: [Int]) {
  require every account in before + later { has_size(account, losses.size) }
  require every account in later { account.policy.order >= order }
  claim reaching(order, before + later, losses) == reaching(order, before, losses)
}

// In a list that's sorted by order, the policies of the first order come before all the others.
proof fn first_order(waiting: [Policy], size: Int) {
  require every at, policy in waiting {
    every before in 0..at { waiting[before].order <= policy.order }
  }

  require waiting.size > 0 and size == waiting.count(policy => policy.order == waiting[0].order)
  claim every at, policy in waiting { (at < size) == (policy.order == waiting[0].order) }
}

pub spec fn is_by_order(policies: [Policy]) -> Bool {
  every at, policy in policies {
    every before in 0..at { policies[before].order <= policy.order }
  }
}

// Policies of equal order stay as they were listed.
pub fn by_order(policies: [Policy]) -> List<Policy> {
  claim is_permutation(result, policies)
  claim every at, policy in result {
    every before in 0..at { result[before].order <= policy.order }
  }

  claim if is_by_order(policies) { identical(result, policies) }

  policies.sorted_by(policy => policy.order)
}
