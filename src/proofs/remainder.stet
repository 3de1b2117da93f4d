// Lemmas for proving that settling the remainder keeps within the losses and the values.
part of remainder

spec fn borne_of_value(accounts: [Account], at: Int) -> Int {
  accounts.sum(account => if account.policy.pays_replacement_cost {
    0
  } else {
    borne_at(account, at)
  })
}

proof fn adds_payments(before: [Account], after: [Account], shares: Shares, at: Int) {
  require before.size == after.size == shares.paid.size and 0 <= at < shares.losses.size
  require every number, account in after {
    has_size(before[number], shares.losses.size)
      and identical(account, Account { ..before[number], paid: shares.paid[number] })
      and shares.covers[number].is_depreciated == not account.policy.pays_replacement_cost
  }

  claim settled_of_value(after, at)
    == sharing.paid_of_value(shares.covers, shares.paid, at) + borne_of_value(before, at)

  payments = range_list(0, after.size).map(number => if shares.covers[number].is_depreciated {
    shares.paid[number].get(at) else 0
  } else {
    0
  })

  deductibles = before.map(account => if account.policy.pays_replacement_cost {
    0
  } else {
    borne_at(account, at)
  })

  both = after.map(account => if account.policy.pays_replacement_cost {
    0
  } else {
    settled(account, at)
  })

  prove every number, amount in both { amount == payments[number] + deductibles[number] }
}

proof fn adds_shares(before: [Account], after: [Account], shares: Shares, at: Int) {
  require before.size == after.size == shares.paid.size and 0 <= at < shares.losses.size
  require every number, account in after {
    has_size(before[number], shares.losses.size)
      and has_size(account, shares.losses.size)
      and identical(account.policy, before[number].policy)
      and settled(account, at) == settled(before[number], at) + shares.paid[number][at]
      and shares.covers[number].is_depreciated == not account.policy.pays_replacement_cost
  }

  claim settled_of_value(after, at)
    == sharing.paid_of_value(shares.covers, shares.paid, at) + settled_of_value(before, at)
}

proof fn settles_the_same(before: [Account], after: [Account], size: Int) {
  require after.size == before.size and every number, account in after {
    has_size(account, size)
      and has_size(before[number], size)
      and identical(account.policy, before[number].policy)
      and every at in 0..size { settled(account, at) == settled(before[number], at) }
  }

  claim every at in 0..size {
    after.sum(account => settled(account, at)) == before.sum(account => settled(account, at))
      and settled_of_value(after, at) == settled_of_value(before, at)
  }
}
