// Lemmas for proving that an order is settled once each of its linked sets is.
part of linking

// Whether each policy that covers one of the linked categories covers no damage outside them.
spec fn is_closed(linked: [Text], policies: [Policy], categories: [Text], losses: [Int]) -> Bool {
  losses.size == categories.size and every policy in policies {
    if covers_any(policy, linked) {
      every at, name in categories {
        linked.has(name) or losses[at] == 0 or not policy.covers.has(name)
      }
    }
  }
}

// A policy that covers some of a group's damage is in that group, so the rest of its own is there
// too.
proof fn group_is_closed(
  groups: [List<Int>],
  number: Int,
  linked: [Text],
  policies: [Policy],
  categories: [Text],
  losses: [Int],
) {
  require 0 <= number < groups.size and losses.size == categories.size
  require every group in groups {
    every at in group { 0 <= at < policies.size }
  }

  require every at in 0..policies.size {
    any group in groups { group.has(at) }
  }

  require every other, second in groups {
    other == number or every at in groups[number] {
      every rival in second {
        not overlap.meet(policies[at].covers, policies[rival].covers, categories, losses)
      }
    }
  }

  require every name in linked {
    (any at, each in categories { each == name and losses[at] > 0 })
      and any member in groups[number] { policies[member].covers.has(name) }
  }

  require every at, name in categories {
    every member in groups[number] {
      losses[at] == 0 or linked.has(name) or not policies[member].covers.has(name)
    }
  }

  claim is_closed(linked, policies, categories, losses)
}

spec fn is_assessed_on(account: Account, categories: [Text], losses: [Int], values: [Int]) -> Bool {
  is_assessed(account.alone, account.policy, categories, loss_for(account.policy, losses, values))
}

// Loss that a policy doesn't cover makes no difference to what it would pay alone.
proof fn same_in_cover(
  account: Account,
  categories: [Text],
  own_losses: [Int],
  own_values: [Int],
  losses: [Int],
  values: [Int],
) {
  require categories.size == own_losses.size == own_values.size == losses.size == values.size
  require is_assessed_on(account, categories, own_losses, own_values)
  require every at, name in categories {
    if account.policy.covers.has(name) {
      own_losses[at] == losses[at] and own_values[at] == values[at]
    }
  }

  claim is_assessed_on(account, categories, losses, values)
}

proof fn both_are_settled(
  inside: [Account],
  outside: [Account],
  accounts: [Account],
  categories: [Text],
  losses: [Int],
  values: [Int],
) {
  require is_permutation(accounts, inside + outside)
  require losses.size == categories.size and are_values(values, losses)
  require every account in inside + outside {
    keeps_terms(account, categories) and is_assessed_on(account, categories, losses, values)
  }

  require every at, loss in losses {
    inside.sum(account => settled(account, at)) + outside.sum(account => settled(account, at))
      <= loss
  }

  require every at, value in values {
    settled_of_value(inside, at) + settled_of_value(outside, at) <= value
  }

  require every account in inside {
    is_deductible_taken(account, inside) and is_matched(account, inside)
  }

  require every account in outside {
    is_deductible_taken(account, outside) and is_matched(account, outside)
  }

  claim is_settled(accounts, categories, losses, values)

  prove accounts.sum(borne) == inside.sum(borne) + outside.sum(borne)
  prove accounts.sum(other => other.paid.sum())
    == inside.sum(other => other.paid.sum()) + outside.sum(other => other.paid.sum())
  prove every account in accounts {
    relief(account.policy, accounts)
      == relief(account.policy, inside) + relief(account.policy, outside)
  }

  prove every account in inside { relief(account.policy, outside) >= 0 }
  prove every account in outside { relief(account.policy, inside) >= 0 }
  prove inside.sum(borne) >= 0 and outside.sum(borne) >= 0
  prove every account in accounts { is_matched(account, accounts) }
  prove every account in accounts { is_deductible_taken(account, accounts) } by {
    cases inside.has(account)
  }
}

// Twins have the same cover, so they're in the same set.
proof fn both_pay_alike(
  inside: [Account],
  outside: [Account],
  accounts: [Account],
  linked: [Text],
) {
  require is_permutation(accounts, inside + outside) and pay_alike(inside) and pay_alike(outside)
  require every account in inside {
    any name in linked { account.policy.covers.has(name) }
  }

  require every account in outside {
    every name in linked { not account.policy.covers.has(name) }
  }

  claim pay_alike(accounts)
}
