// Withholds the loss that anchoring leaves unpaid, where only a deductible explains it. Otherwise
// it would be called over a limit, and a later order would pay it.
import ./account { Account, borne, has_size, left_by, settled, settled_of_value, values_left }
import ./money { Cents, excess_over, plus }
import ./sharing { Shares, share_within }
import ./ledger

// Whether the accounts keep within their caps and deductibles, and settle no more than was lost.
pub spec fn fits(accounts: [Account], losses: [Int], values: [Int]) -> Bool {
  values.size == losses.size
    and (every account in accounts { keeps_caps(account, losses.size) })
    and (every at, loss in losses { accounts.sum(account => settled(account, at)) <= loss })
    and every at, value in values { settled_of_value(accounts, at) <= value }
}

spec fn keeps_caps(account: Account, size: Int) -> Bool {
  has_size(account, size)
    and account.paid.sum() <= account.alone.payable
    and borne(account) <= account.policy.deductible
    and every at, paid in account.paid { paid <= account.alone.caps[at] }
}

// Whether the accounts differ only in what's paid and withheld.
spec fn are_redivided(after: [Account], before: [Account]) -> Bool {
  after.size == before.size and every at, account in after {
    identical(account, Account { ..before[at], paid: account.paid, withheld: account.withheld })
  }
}

// Withholds the unpaid loss that a policy would pay but for its deductible, in order of precedence.
pub fn withhold_in_full(accounts: [Account], losses: [Cents], values: [Cents]) -> List<Account> {
  proved require fits(accounts, losses, values)
  claim are_redivided(result, accounts) and fits(result, losses, values)

  var precedences = accounts.map(account => ledger.precedence(account)).sorted()
  var raised = copy accounts
  precedences.dedup()
  for precedence in precedences {
    invariant are_redivided(raised, accounts) and fits(raised, losses, values)

    raised = withhold_under(precedence, raised, losses, values)
  }

  // A depreciated-value policy's payments stay where they'd be with nothing released. And a
  // deductible stays wherever loss is left over, since it counts toward the others' limits there.
  is_free = left_by(raised, losses).map(left => left == 0)
  spread = List.filled_by(raised.size, at => {
    account = raised[at]
    if account.is_depreciated() or account.withheld == accounts[at].withheld {
      account
    } else {
      account.respread(:deductible, is_free)
    }
  })

  proof settles_the_same(raised, spread, losses.size)
  spread
}

// Withholds what it can of the unpaid loss, under the policies of one precedence. All that's
// withheld already counts toward their limits.
fn withhold_under(
  precedence: (Cents, Bool),
  accounts: [Account],
  losses: [Cents],
  values: [Cents],
) -> List<Account> {
  proved require fits(accounts, losses, values)
  claim are_redivided(result, accounts) and fits(result, losses, values)

  withheld: List<Cents> =
    List.filled_by(losses.size, at => accounts.sum(account => account.withheld[at]))
  covers = accounts.map(account => {
    caps = excess_over(excess_over(account.alone.caps, account.paid), withheld)
    room = if account.alone.is_limited() {
      max(account.alone.within_limits - account.paid.sum() - withheld.sum(), 0)
    } else {
      caps.sum()
    }

    account.cover(
      caps,
      if ledger.precedence(account) == precedence {
        min(room, account.deductible_left())
      } else {
        0
      },
    )
  })

  if covers.all(cover => cover.budget == 0) { return copy accounts }

  wanted = covers.map(cover => cover.caps)
  shares = share_within(covers, left_by(accounts, losses), values_left(accounts, values), wanted)
  raised = List.filled_by(accounts.size, at => Account {
    ..accounts[at],
    withheld: plus(accounts[at].withheld, shares.paid[at]),
  })

  prove every at, value in values { settled_of_value(raised, at) <= value } by {
    adds_shares(accounts, raised, shares, at)
  }

  raised
}

proof fn settles_the_same(before: [Account], after: [Account], size: Int) {
  require after.size == before.size and every number, account in after {
    has_size(account, size)
      and has_size(before[number], size)
      and identical(account.policy, before[number].policy)
      and every at in 0..size { settled(account, at) == settled(before[number], at) }
  }

  claim every at in 0..size {
    after.sum(account => settled(account, at)) == before.sum(account => settled(account, at))
      and settled_of_value(after, at) == settled_of_value(before, at)
  }
}

proof fn adds_shares(before: [Account], after: [Account], shares: Shares, at: Int) {
  require before.size == after.size == shares.paid.size and 0 <= at < shares.losses.size
  require every number, account in after {
    has_size(before[number], shares.losses.size)
      and has_size(account, shares.losses.size)
      and identical(account.policy, before[number].policy)
      and settled(account, at) == settled(before[number], at) + shares.paid[number][at]
      and shares.covers[number].is_depreciated == not account.policy.pays_replacement_cost
  }

  claim settled_of_value(after, at)
    == sharing.paid_of_value(shares.covers, shares.paid, at) + settled_of_value(before, at)
}
