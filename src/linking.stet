// Keeps the policies of one order from affecting each other, unless damage links them. Each set of
// linked policies is settled by itself, and sees no loss but its own. Unlike a ledger's groups, a
// set includes the idle policies.
part proofs/linking

import ./account {
  Account, borne, is_deductible_taken, is_matched, keeps_terms, policies_of, relief, settled,
  settled_of_value,
}
import ./kinds { is_settled }
import ./lists { positions_of }
import ./money { Cents, minus }
import ./overlap
import ./policy { Policy, are_values, is_assessed, loss_for }
import ./twins { pay_alike }

pub fn settle_each_set(
  policies: [Policy],
  categories: [Text],
  losses: [Cents],
  values: [Cents],
) -> List<Account> {
  proved require categories.size == losses.size and are_values(values, losses)
  claim identical(policies_of(result), policies)
  claim is_settled(result, categories, losses, values) and pay_alike(result)

  settle_sets(linked_categories(policies, categories, losses), policies, categories, losses, values)
}

// For each set of linked policies, the damaged categories that they cover.
fn linked_categories(policies: [Policy], categories: [Text], losses: [Cents]) -> List<List<Text>> {
  proved require categories.size == losses.size
  claim every linked in result { is_closed(linked, policies, categories, losses) }

  damaged = positions_of(losses.size).filter(at => losses[at] > 0).map(at => categories[at])
  covers = policies.map(policy => policy.covers[..])
  groups = overlap.groups(positions_of(policies.size), covers, categories, losses)
  sets = groups.map(group => damaged.filter(name => group.any(at => covers[at].has(name))))

  prove every at, name in categories { losses[at] == 0 or damaged.has(name) }
  prove every number, linked in sets { is_closed(linked, policies, categories, losses) } by {
    prove every name in linked {
      damaged.has(name) and any member in groups[number] { policies[member].covers.has(name) }
    }

    prove every name in damaged {
      every member in groups[number] { linked.has(name) or not policies[member].covers.has(name) }
    }

    group_is_closed(groups, number, linked, policies, categories, losses)
  }

  sets.filter(linked => not linked.is_empty())
}

// Settles the policies that cover the first set of categories, and then the others. Those that are
// left at the end cover no damage.
fn settle_sets(
  sets: [List<Text>],
  policies: [Policy],
  categories: [Text],
  losses: [Cents],
  values: [Cents],
) -> List<Account> {
  proved require categories.size == losses.size and are_values(values, losses)
  proved require every linked in sets { is_closed(linked, policies, categories, losses) }
  claim identical(policies_of(result), policies)
  claim is_settled(result, categories, losses, values) and pay_alike(result)

  linked = sets.first() else return settle_one_set(policies, categories, losses, values)
  own_losses = only_in(linked, categories, losses)
  own_values = only_in(linked, categories, values)
  inside = settle_one_set(
    policies.filter(policy => covers_any(policy, linked)),
    categories,
    own_losses,
    own_values,
  )

  other_losses = minus(losses, own_losses)
  other_values = minus(values, own_values)
  outside = settle_sets(
    sets[1..],
    policies.filter(policy => not covers_any(policy, linked)),
    categories,
    other_losses,
    other_values,
  )

  accounts = as_listed(policies, linked, inside, outside)
  prove every account in outside { not covers_any(account.policy, linked) }
  prove every account in inside { is_assessed_on(account, categories, losses, values) } by {
    same_in_cover(account, categories, own_losses, own_values, losses, values)
  }

  prove every account in outside { is_assessed_on(account, categories, losses, values) } by {
    same_in_cover(account, categories, other_losses, other_values, losses, values)
  }

  proof both_are_settled(inside, outside, accounts, categories, losses, values)
  proof both_pay_alike(inside, outside, accounts, linked)
  accounts
}

fn settle_one_set(
  policies: [Policy],
  categories: [Text],
  losses: [Cents],
  values: [Cents],
) -> List<Account> {
  proved require categories.size == losses.size and are_values(values, losses)
  claim identical(policies_of(result), policies)
  claim is_settled(result, categories, losses, values) and pay_alike(result)

  twins.even_out(
    kinds.settle_by_kind(policies, categories, losses, values),
    categories,
    losses,
    values,
  )
}

fn covers_any(policy: Policy, categories: [Text]) -> Bool {
  categories.any(name => policy.covers.has(name))
}

// The amounts, with 0 for each category that isn't linked.
fn only_in(linked: [Text], categories: [Text], amounts: [Cents]) -> List<Cents> {
  List.filled_by(amounts.size, at => if linked.has(categories[at]) { amounts[at] } else { 0 })
}

// Puts the accounts of the policies inside and outside a linked set back in the policies' order.
fn as_listed(
  policies: [Policy],
  linked: [Text],
  inside: [Account],
  outside: [Account],
) -> List<Account> {
  proved require identical(
    policies_of(inside),
    policies.filter(policy => covers_any(policy, linked)),
  )
  proved require identical(
    policies_of(outside),
    policies.filter(policy => not covers_any(policy, linked)),
  )
  claim identical(policies_of(result), policies) and is_permutation(result, inside + outside)

  var accounts = List<Account>(), taken = 0
  for at, policy in policies {
    invariant 0 <= taken <= at and taken <= inside.size and at - taken <= outside.size
    invariant identical(
      policies_of(inside)[taken..],
      policies[at..].filter(each => covers_any(each, linked)),
    )
    invariant identical(
      policies_of(outside)[at - taken..],
      policies[at..].filter(each => not covers_any(each, linked)),
    )
    invariant identical(policies_of(accounts), policies[..at])
    invariant identical(
      accounts.filter(account => covers_any(account.policy, linked)),
      inside[..taken],
    )
    invariant identical(
      accounts.filter(account => not covers_any(account.policy, linked)),
      outside[..at - taken],
    )

    if covers_any(policy, linked) {
      accounts.push(inside[taken])
      taken += 1
    } else {
      accounts.push(outside[at - taken])
    }
  }

  accounts
}
