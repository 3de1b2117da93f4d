// Settles the policies that have the same order, category by category: what each pays, and which
// part of the rest is the customer's deductible. It takes these steps:
//
//   1. `share_payments` has each policy pay what it can, up to what it would alone.
//   2. ledger/turns.stet decides whose deductible goes first.
//   3. ledger/recording.stet puts the loss that's unpaid down to the deductibles, in those turns.
//   4. ledger/restoring.stet takes back what overlapping policies paid of each other's deductibles.
//      The totals are then final.
//   5. ledger/groups.stet divides those totals among the policies that overlap.
part ledger/turns, ledger/recording, ledger/restoring, ledger/groups, proofs/ledger

import ./account {
  Account, borne, borne_at, has_size, is_deductible_taken, is_matched, keeps_terms, policies_of,
  relief, settled, settled_of_value, total_borne, total_paid, values_left, without_idle,
}
import ./dividing { LeftOver }
import ./lists { positions_of }
import ./money { Cents, excess_over, minus, plus, prorate }
import ./overlap
import ./policy { Policy, are_values, is_assessed, loss_for }
import ./sharing { Cover, Shares }

// The accounts of some policies that have the same order, and the loss that they leave.
pub type Ledger {
  pub readonly categories: List<Text>,
  pub readonly losses: List<Cents>,
  pub readonly values: List<Cents>,  // The losses, without their released depreciation.
  pub readonly accounts: List<Account>,
  // This is over the policies' limits, or outside their cover.
  pub readonly unsettled: List<Cents>,
  is_late: List<Bool>,  // For each policy, whether its deductible waits for all the others.
}
  claim @losses.size == @categories.size and @unsettled.size == @categories.size
  claim are_values(@values, @losses)
  claim every account in @accounts { keeps_terms(account, @categories) }
  claim every account in @accounts {
    is_assessed(
      account.alone,
      account.policy,
      @categories,
      loss_for(account.policy, @losses, @values),
    )
  }
  claim every category, loss in @losses {
    @accounts.sum(account => settled(account, category)) + @unsettled[category] == loss
  }
  claim every method {
    identical(policies_of(@accounts), policies_of(old @accounts)) and has_same_terms(old self, self)
  }

// Settles a loss that's the same for every policy.
pub fn settle_one_loss(policies: [Policy], categories: [Text], losses: [Cents]) -> Ledger {
  proved require categories.size == losses.size

  settle_within_values(policies, categories, losses, losses)
}

// Settles a loss of which the depreciated-value policies, all together, only get the values.
pub fn settle_within_values(
  policies: [Policy],
  categories: [Text],
  losses: [Cents],
  values: [Cents],
) -> Ledger {
  proved require categories.size == losses.size and are_values(values, losses)
  claim result.categories == categories and result.losses == losses and result.values == values
  claim identical(policies_of(result.accounts), policies)
  claim every account in result.accounts { is_deductible_taken(account, result.accounts) }
  claim every account in result.accounts { is_matched(account, result.accounts) }

  var ledger = settle_totals(policies, categories, losses, values)
  spec found = ledger
  undivided = totals(ledger.accounts)
  for group in ledger.groups() {
    invariant has_same_terms(found, ledger)

    ledger.divide_group(group)
  }

  // What's proved of the totals only carries over because of this check.
  if totals(ledger.accounts) != undivided { panic("dividing changes no total") }

  prove every at, account in ledger.accounts {
    relief(account.policy, ledger.accounts) == relief(found.accounts[at].policy, found.accounts)
  }

  ledger
}

// All that the policies pay, and all the deductible that the customer bears.
fn totals(accounts: [Account]) -> (Cents, Cents) {
  claim result.0 == accounts.sum(account => account.paid.sum()) and result.1 == accounts.sum(borne)

  (total_paid(accounts), total_borne(accounts))
}

// Finds how much the policies pay, and how much deductible the customer bears. Where policies
// overlap, only their totals are final.
fn settle_totals(
  policies: [Policy],
  categories: [Text],
  losses: [Cents],
  values: [Cents],
) -> Ledger {
  proved require categories.size == losses.size and are_values(values, losses)
  claim result.categories == categories and result.losses == losses and result.values == values
  claim identical(policies_of(result.accounts), policies)
  claim every account in result.accounts { is_deductible_taken(account, result.accounts) }
  claim every account in result.accounts { is_matched(account, result.accounts) }

  nothing = List.filled(losses.size, Cents(0))
  found = settle_sparing(policies, categories, losses, values, nothing)
  at_limits = found.accounts.filter(account => account.has_spent_limit())
  if at_limits.size < 2 { return found }

  // Their deductibles come before their payments. So if they compete for a category, they share
  // what those leave of it, unless that would change a total.
  var spared = nothing
  for account in at_limits {
    spared = plus(spared, prorate(account.withheld.sum(), account.alone.unpaid()))
  }

  if spared == nothing { return found }
  again = settle_sparing(policies, categories, losses, values, spared)
  keeps_totals = totals(without_idle(again.accounts)) == totals(without_idle(found.accounts))
  if keeps_totals { again } else { found }
}

// Shares the payments, leaving the spared loss until last, and then takes the deductibles.
fn settle_sparing(
  policies: [Policy],
  categories: [Text],
  losses: [Cents],
  values: [Cents],
  spared: [Cents],
) -> Ledger {
  proved require categories.size == losses.size and are_values(values, losses)
  claim result.categories == categories and result.losses == losses and result.values == values
  claim identical(policies_of(result.accounts), policies)
  claim every account in result.accounts { is_deductible_taken(account, result.accounts) }
  claim every account in result.accounts { is_matched(account, result.accounts) }

  var ledger = share_payments(policies, categories, losses, values, spared)
  spec shared = ledger

  ledger.is_late = ledger.late_ones()
  ledger.record_deductibles()

  smallest_first = positions_of(policies.size).sorted_by(at => policies[at].deductible)
  prove every at in smallest_first { smallest_first.count_of(at) == 1 }
  groups = ledger.overlapping_groups(smallest_first)
  spec found = ledger
  prove every group in groups { pays_enough(group, ledger) } by {
    starts_with_enough(shared, ledger, group)
  }

  for done, group in groups {
    invariant has_same_terms(found, ledger) and ledger.unsettled == found.unsettled
    invariant every at in 0..policies.size { has_room(ledger, at) }
    invariant every earlier in groups[..done] {
      every at in earlier { is_deductible_taken(ledger.accounts[at], ledger.accounts) }
    }

    invariant every each in groups { pays_enough(each, ledger) }

    spec before = ledger
    ledger.restore_deductibles(group)
    prove every number, other in groups {
      if number != done { pays_enough(other, ledger) }
    } by {
      prove are_apart(group, other, found)
      others_keep_enough(before, ledger, group, other)
    }
  }

  prove every group in groups {
    every at in group { is_matched(ledger.accounts[at], ledger.accounts) }
  } by {
    paid_in_is_part(group, ledger)
  }

  ledger
}

// Each policy pays at most what it would alone, so its own deductible is already allowed for.
fn share_payments(
  policies: [Policy],
  categories: [Text],
  losses: [Cents],
  values: [Cents],
  spared: [Cents],
) -> Ledger {
  proved require categories.size == losses.size and are_values(values, losses)
  claim result.categories == categories and result.losses == losses and result.values == values
  claim identical(policies_of(result.accounts), policies)
  claim has_surplus(result) and every account in result.accounts { borne(account) == 0 }

  assessments = policies.map(policy => policy.assess(categories, policy.own_loss(losses, values)))
  covers = List.filled_by(policies.size, at => Cover {
    caps: assessments[at].caps,
    budget: assessments[at].payable,
    is_depreciated: not policies[at].pays_replacement_cost,
  })

  shares = sharing.share_spared_last(covers, losses, spared).held_to(values)
  nothing = List.filled(losses.size, Cents(0))
  accounts = List.filled_by(policies.size, at => Account {
    policy: policies[at],
    alone: assessments[at],
    paid: shares.paid[at],
    withheld: nothing,
    absorbed: nothing,
  })

  is_late = List.filled(policies.size, false)
  ledger = Ledger { categories, losses, values, accounts, unsettled: shares.unpaid, is_late }
  prove every at, account in ledger.accounts { surplus(ledger, at) >= 0 } by {
    spec part = cover_of(account.policy, categories)
    prove every category in 0..losses.size {
      account.paid[category] <= settled_by_category(ledger)[category]
    }

    if account.paid.sum() == account.alone.payable {
      reaches_caps(part, account.paid, settled_by_category(ledger))
    } else {
      reaches_caps(part, account.alone.caps, settled_by_category(ledger))
    }
  }

  ledger
}
