// What one policy pays, and how much of its deductible the customer bears, category by category.
// Every step of a settlement returns accounts, so the terms for claims about them are here too.
import ./money { Cents, excess_over, minus, plus }
import ./policy { Assessment, Policy, allows, with_allowance }
import ./sharing { Cover }

// One policy's part in a settlement. Each list has an amount for each category.
pub data Account {
  policy: Policy,
  alone: Assessment,
  paid: List<Cents>,
  // The deductible that the customer bears out of what would have been paid.
  withheld: List<Cents>,
  absorbed: List<Cents>,  // The deductible that the customer bears out of what's over a limit.
}

pub fn Account.is_depreciated(self) -> Bool { not @policy.pays_replacement_cost }

// An idle policy would pay nothing alone.
pub fn Account.is_idle(self) -> Bool { @alone.payable == 0 }

// Whether a policy may absorb its deductible, and has loss over its own limits to absorb it in.
pub fn Account.absorbs(self) -> Bool { @policy.absorbs_deductible and @alone.has_excess() }

// Whether a policy limit is used up by that policy's own payments and deductible.
pub fn Account.has_spent_limit(self) -> Bool {
  not @is_idle() and @alone.is_limited() and @paid.sum() + @withheld.sum() == @alone.within_limits
}

// All that it settles of a category's loss, which no later policy may pay.
pub fn Account.settles(self, category: Size) -> Cents {
  @paid[category] + @withheld[category] + @absorbed[category]
}

// All of the deductible that the customer bears under the policy.
pub fn Account.deductible_borne(self) -> Cents { @withheld.sum() + @absorbed.sum() }

pub fn Account.deductible_borne_in(self, category: Size) -> Cents {
  @withheld[category] + @absorbed[category]
}

pub fn Account.deductible_left(self) -> Cents { @policy.deductible - @deductible_borne() }

pub fn Account.allowance(self) -> Cents { @policy.cleanup_allowance(@paid.sum()) }

// All that the insurer owes for the event. With its allowance, that may not fit in an Int.
pub fn Account.owed(self) -> i128 {
  claim result == with_allowance(@policy, @paid.sum())

  i128(@paid.sum()) + @allowance()
}

// Amounts that fall under an account's policy, up to these caps and this budget.
pub fn Account.cover(self, take caps: List<Cents>, budget: Cents) -> Cover {
  Cover { caps, budget, is_depreciated: @is_depreciated() }
}

// How much of its deductible a policy withholds now, and where that may fall.
pub fn Account.withholding(self, is_due: Bool) -> Cover {
  wanted = min(@alone.within_limits - @alone.payable, @deductible_left())
  @cover(
    List.filled_by(@paid.size, category => @alone.caps[category] - @paid[category]),
    if is_due { wanted } else { 0 },
  )
}

// One of the two amounts that a policy's caps are divided into.
pub type Portion = payments | deductible

// Trades a policy's payments against what's withheld under it, in the categories that are free to
// change, so that one of those portions is in proportion to its caps. The other takes what that
// leaves, with the odd cents. No total changes, for the policy or for a category.
pub fn Account.respread(self, portion: Portion, is_free: [Bool]) -> Account {
  proved require has_size(self, is_free.size)
  proved require every at, paid in @paid { paid <= @alone.caps[at] }
  claim identical(result, Account { ..self, paid: result.paid, withheld: result.withheld })
  claim has_size(result, is_free.size)
  claim result.paid.sum() == @paid.sum() and result.withheld.sum() == @withheld.sum()
  claim every at, paid in result.paid { paid <= @alone.caps[at] }
  claim every at in 0..is_free.size { settled(result, at) == settled(self, at) }

  whole = plus(@paid, @withheld)
  movable: List<Cents> = List.filled_by(whole.size, at => if is_free[at] { @paid[at] } else { 0 })
  room: List<Cents> = List.filled_by(whole.size, at => {
    if is_free[at] { min(whole[at], @alone.caps[at]) } else { 0 }
  })

  moved = match portion {
    :payments => money.divide(movable.sum(), @alone.caps, room)
    :deductible => minus(room, money.divide(room.sum() - movable.sum(), @alone.caps, room))
  }

  paid = plus(minus(@paid, movable), moved)
  Account { ..self, paid, withheld: minus(whole, paid) }
}

// The same account, with nothing paid and no deductible borne.
pub fn Account.blank(self) -> Account {
  nothing = List.filled(@paid.size, Cents(0))
  Account { ..self, paid: nothing, withheld: nothing, absorbed: nothing }
}

pub fn without_idle(accounts: [Account]) -> List<Account> {
  accounts.filter(account => not account.is_idle())
}

pub fn total_paid(accounts: [Account]) -> Cents { accounts.sum(account => account.paid.sum()) }

pub fn total_borne(accounts: [Account]) -> Cents {
  accounts.sum(account => account.deductible_borne())
}

// What's left of each category's loss, after all that the accounts settle.
pub fn left_by(accounts: [Account], losses: [Cents]) -> List<Cents> {
  proved require every account in accounts { has_size(account, losses.size) }
  claim result.size == losses.size
  claim every at, left in result {
    accounts.sum(account => settled(account, at)) + left == losses[at]
  }

  List.filled_by(losses.size, at => losses[at] - accounts.sum(account => account.settles(at)))
}

// What's left of each category's value, after all that the depreciated-value policies settle.
pub fn values_left(accounts: [Account], values: [Cents]) -> List<Cents> {
  proved require every account in accounts { has_size(account, values.size) }
  claim result.size == values.size
  claim every at, left in result { left == max(values[at] - settled_of_value(accounts, at), 0) }

  excess_over(values, List.filled_by(values.size, at => {
    accounts.sum(account => if account.is_depreciated() { account.settles(at) } else { 0 })
  }))
}

pub spec fn policies_of(accounts: [Account]) -> [Policy] { accounts.map(account => account.policy) }

// All that an account settles of a category's loss, which no later policy may pay.
pub spec fn settled(account: Account, category: Int) -> Int {
  account.paid[category] + account.withheld[category] + account.absorbed[category]
}

// All that the depreciated-value policies settle of a category's loss.
pub spec fn settled_of_value(accounts: [Account], category: Int) -> Int {
  accounts.sum(account => if account.policy.pays_replacement_cost {
    0
  } else {
    settled(account, category)
  })
}

// All of the deductible that the customer bears under a policy.
pub spec fn borne(account: Account) -> Int { account.withheld.sum() + account.absorbed.sum() }

pub spec fn borne_at(account: Account, category: Int) -> Int {
  account.withheld[category] + account.absorbed[category]
}

pub spec fn has_size(account: Account, size: Int) -> Bool {
  account.paid.size == size
    and account.withheld.size == size
    and account.absorbed.size == size
    and account.alone.caps.size == size
}

pub spec fn keeps_terms(account: Account, categories: [Text]) -> Bool {
  policy = account.policy
  account.paid.size == categories.size
    and account.withheld.size == categories.size
    and account.absorbed.size == categories.size
    and account.alone.caps.size == categories.size
    and (every at, cap in account.alone.caps { allows(policy, categories[at], cap) })
    and (if policy.limit is some(limit) { account.alone.payable <= limit })
    and (every at, payment in account.paid { allows(policy, categories[at], payment) })
    and (if policy.limit is some(limit) { account.paid.sum() <= limit })
    and account.paid.sum() <= account.alone.payable
    and account.withheld.sum() + account.absorbed.sum() <= policy.deductible
    and (policy.absorbs_deductible or account.absorbed.sum() == 0)
}

// The most of a policy's deductible that others may pay: what those with smaller ones would alone.
pub spec fn relief(policy: Policy, accounts: [Account]) -> Int {
  accounts.sum(other => if other.policy.deductible < policy.deductible {
    other.alone.payable
  } else {
    0
  })
}

// Whether the customer bears the deductible of a policy that would pay something, under it or under
// another of these accounts, apart from that relief.
pub spec fn is_deductible_taken(account: Account, accounts: [Account]) -> Bool {
  account.alone.payable == 0
    or accounts.sum(borne) + relief(account.policy, accounts) >= account.policy.deductible
}

// Whether these accounts pay at least as much together as this one's policy would alone.
pub spec fn is_matched(account: Account, accounts: [Account]) -> Bool {
  account.alone.payable <= accounts.sum(other => other.paid.sum())
}
