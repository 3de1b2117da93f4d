// Settles the remainder: the loss that's still unpaid once anchoring has divided a settlement.
//
// Anchoring only hands out the amounts that were first found, but it changes who has room. Whatever
// it leaves would be called over a limit, and a later order would pay it. So where no limit
// explains it, it's paid by an insurer with room, or failing that, withheld as deductible.
part proofs/remainder

import ./account {
  Account, borne, borne_at, has_size, left_by, settled, settled_of_value, values_left,
}
import ./money { Cents, excess_over, plus }
import ./sharing { Shares, share_as_wanted }
import ./ledger

// Whether the accounts keep within their caps and deductibles, and settle no more than was lost.
spec fn fits(accounts: [Account], losses: [Int], values: [Int]) -> Bool {
  values.size == losses.size
    and (every account in accounts { keeps_caps(account, losses.size) })
    and (every at, loss in losses { accounts.sum(account => settled(account, at)) <= loss })
    and every at, value in values { settled_of_value(accounts, at) <= value }
}

spec fn keeps_caps(account: Account, size: Int) -> Bool {
  has_size(account, size)
    and account.paid.sum() <= account.alone.payable
    and borne(account) <= account.policy.deductible
    and every at, paid in account.paid { paid <= account.alone.caps[at] }
}

// Whether the accounts differ only in what's paid and withheld.
spec fn are_redivided(after: [Account], before: [Account]) -> Bool {
  after.size == before.size and every at, account in after {
    identical(account, Account { ..before[at], paid: account.paid, withheld: account.withheld })
  }
}

// Gives the accounts these payments, and then pays or withholds all that no limit explains.
pub fn pay_or_withhold(
  accounts: [Account],
  payments: [List<Cents>],
  losses: [Cents],
  values: [Cents],
) -> List<Account> {
  proved require values.size == losses.size
  proved require every account in accounts {
    has_size(account, losses.size) and borne(account) <= account.policy.deductible
  }

  claim are_redivided(result, accounts) and fits(result, losses, values)

  withhold_in_full(pay_in_full(accounts, payments, losses, values), losses, values)
}

// Gives the accounts these payments. If that leaves loss over the limits that an insurer now has
// room for, it pays that too. What's withheld counts toward its category limit.
fn pay_in_full(
  accounts: [Account],
  payments: [List<Cents>],
  losses: [Cents],
  values: [Cents],
) -> List<Account> {
  proved require values.size == losses.size
    and every account in accounts { has_size(account, losses.size) }
  claim result.size == accounts.size
  claim every at, account in result {
    identical(account, Account { ..accounts[at], paid: account.paid })
      and account.paid.size == losses.size
      and account.paid.sum() <= account.alone.payable
      and every category, paid in account.paid { paid <= account.alone.caps[category] }
  }

  claim every at, loss in losses { result.sum(account => settled(account, at)) <= loss }
  claim every at, value in values { settled_of_value(result, at) <= value }

  size = losses.size
  withheld: List<Cents> = List.filled_by(size, at => accounts.sum(account => account.withheld[at]))
  payable: List<Cents> = List.filled_by(
    size,
    at => losses[at] - withheld[at] - accounts.sum(account => account.absorbed[at]),
  )
  value_left: List<Cents> =
    List.filled_by(size, at => values[at] - deductible_of_value(accounts, at))
  is_left_over = List.filled_by(size, at => payments.sum(row => row[at]) < payable[at])
  payers = List.filled_by(accounts.size, number => {
    alone = accounts[number].alone
    caps: List<Cents> = List.filled_by(size, at => {
      most = if is_left_over[at] { alone.caps[at] - withheld[at] } else { 0 }
      min(alone.caps[at], max(payments[number][at], most))
    })

    accounts[number].cover(caps, alone.payable)
  })

  shares = share_as_wanted(payers, payable, value_left, payments)
  paid = List.filled_by(accounts.size, at => Account { ..accounts[at], paid: shares.paid[at] })

  prove every at, value in values { settled_of_value(paid, at) <= value } by {
    adds_payments(accounts, paid, shares, at)
  }

  paid
}

// The deductible that the customer bears in a category, under the depreciated-value policies.
fn deductible_of_value(accounts: [Account], at: Size) -> Cents {
  claim result == borne_of_value(accounts, at)

  accounts.sum(account => if account.is_depreciated() {
    account.deductible_borne_in(at)
  } else {
    0
  })
}

// Withholds the unpaid loss that a policy would pay but for its deductible, in order of precedence.
fn withhold_in_full(accounts: [Account], losses: [Cents], values: [Cents]) -> List<Account> {
  proved require fits(accounts, losses, values)
  claim are_redivided(result, accounts) and fits(result, losses, values)

  var precedences = accounts.map(account => ledger.precedence(account)).sorted()
  var raised = copy accounts
  precedences.dedup()
  for precedence in precedences {
    invariant are_redivided(raised, accounts) and fits(raised, losses, values)

    raised = withhold_under(precedence, raised, losses, values)
  }

  // A depreciated-value policy's payments stay where they'd be with nothing released. And a
  // deductible stays wherever loss is left over, since it counts toward the others' limits there.
  is_free = left_by(raised, losses).map(left => left == 0)
  spread = List.filled_by(raised.size, at => {
    account = raised[at]
    if account.is_depreciated() or account.withheld == accounts[at].withheld {
      account
    } else {
      account.respread(:deductible, is_free)
    }
  })

  proof settles_the_same(raised, spread, losses.size)
  spread
}

// Withholds what it can of the unpaid loss, under the policies of one precedence. All that's
// withheld already counts toward their limits.
fn withhold_under(
  precedence: (Cents, Bool),
  accounts: [Account],
  losses: [Cents],
  values: [Cents],
) -> List<Account> {
  proved require fits(accounts, losses, values)
  claim are_redivided(result, accounts) and fits(result, losses, values)

  withheld: List<Cents> =
    List.filled_by(losses.size, at => accounts.sum(account => account.withheld[at]))
  covers = accounts.map(account => {
    caps = excess_over(excess_over(account.alone.caps, account.paid), withheld)
    room = if account.alone.is_limited() {
      max(account.alone.within_limits - account.paid.sum() - withheld.sum(), 0)
    } else {
      caps.sum()
    }

    account.cover(
      caps,
      if ledger.precedence(account) == precedence {
        min(room, account.deductible_left())
      } else {
        0
      },
    )
  })

  if covers.all(cover => cover.budget == 0) { return copy accounts }

  wanted = covers.map(cover => cover.caps)
  shares = share_as_wanted(covers, left_by(accounts, losses), values_left(accounts, values), wanted)
  raised = List.filled_by(accounts.size, at => Account {
    ..accounts[at],
    withheld: plus(accounts[at].withheld, shares.paid[at]),
  })

  prove every at, value in values { settled_of_value(raised, at) <= value } by {
    adds_shares(accounts, raised, shares, at)
  }

  raised
}
