// Decides whose deductible goes first, where several could explain the same unpaid loss.
//
// They go by `precedence`, which is mostly the smallest first. But an idle policy shares with
// nobody, so it mustn't take loss that a deductible no larger than its own would explain. One that
// could is *late*, and waits for all the policies that aren't.
part of ledger

// The lowest goes first: the smallest deductible, and in a tie, a policy that isn't idle.
pub fn precedence(account: Account) -> (Cents, Bool) {
  (account.policy.deductible, account.is_idle())
}

// For each policy, how many take their turn before it. Those of equal precedence go together,
// except where a policy is idle and no limit holds it back. It takes all that's unpaid under its
// caps whenever it goes, so those go as they're listed, and the first shows the loss.
fn Ledger.turns(self) -> List<Int> {
  claim result.size == @accounts.size and every turn in result { 0 <= turn < @accounts.size }

  keys = List.filled_by(@accounts.size, at => {
    account = @accounts[at]
    goes_alone = account.is_idle() and not account.alone.is_limited()
    (@is_late[at], precedence(account), goes_alone, if goes_alone { at } else { 0 })
  })

  keys.map(key => keys.count(other => other < key))
}

// Whether a policy is idle, and has its turn after all of a group's.
fn Ledger.is_idle_after(self, at: Size, group: [Int]) -> Bool {
  account = @accounts[at]
  @is_late[at]
    or (account.is_idle()
      and group.all(member => precedence(@accounts[member]) < precedence(account)))
}

spec fn are_idle(is_late: [Bool], accounts: [Account]) -> Bool {
  is_late.size == accounts.size
    and every at, account in accounts { not is_late[at] or account.alone.payable == 0 }
}

// For each policy, whether it's late.
fn Ledger.late_ones(self) -> List<Bool> {
  proved require has_surplus(self) and every account in @accounts { borne(account) == 0 }
  claim are_idle(result, @accounts)

  groups = if @accounts.any(account => account.is_idle()) { @groups_without_idle() } else { [] }

  // Once a policy is late, the idle ones behind it would pass it, so they have to be late too, and
  // so on. A round keeps all that the last one found, so it's done when the count stays the same.
  var late = List<Account>()
  loop {
    is_late = @accounts.map(account => {
      account.is_idle()
        and (@waits_for_another(account, late)
          or groups.any(group => @waits_for_group(account, group)))
    })

    if is_late.count(waits => waits) == late.size { return is_late }
    late = positions_of(is_late.size).filter(at => is_late[at]).map(at => @accounts[at])
  }
}

// The accounts of each group, with the deductibles that they'd have without the idle policies.
//
// Who is late depends on how much deductible a group bears. That's only known once it's recorded,
// and recording needs to know who is late. A trial without the idle policies breaks the circle,
// since nobody is late there.
fn Ledger.groups_without_idle(self) -> List<List<Account>> {
  proved require has_surplus(self) and every account in @accounts { borne(account) == 0 }

  accounts = without_idle(@accounts)
  prove every category in 0..@losses.size {
    accounts.sum(account => settled(account, category))
      == @accounts.sum(account => settled(account, category))
  } by {
    prove every account in @accounts {
      if account.is_idle() { settled(account, category) == 0 }
    }
  }

  var trial = Ledger { ..self, accounts, is_late: List.filled(accounts.size, false) }
  trial.record_deductibles()
  trial.groups().map(group => group.map(at => trial.accounts[at]))
}

// An idle policy waits for one that precedes it and absorbs, since absorbing comes after all that's
// withheld on time. Nor can it pass one that's late.
fn Ledger.waits_for_another(self, account: Account, late: [Account]) -> Bool {
  absorbing = @accounts.filter(other => other.absorbs() and precedence(other) < precedence(account))
  absorbing.any(other => @compete(account, other))
    or late.any(other => precedence(other) <= precedence(account) and @compete(account, other))
}

// Whether an idle policy waits for a group, given what that would bear without it. It does if one
// of them has an equal deductible. It also does if they bear just one, which is smaller, since
// dividing then moves all that they withhold under that one.
fn Ledger.waits_for_group(self, account: Account, group: [Account]) -> Bool {
  deductibles = group.map(other => other.policy.deductible)
  smallest = deductibles.min() else return false
  in_all = total_borne(group)
  own = account.policy.deductible
  group.any(other => @compete(account, other))
    and (deductibles.has(own) or 0 < in_all <= smallest < own)
}

// Whether two policies both cover some loss that's unsettled.
fn Ledger.compete(self, first: Account, second: Account) -> Bool {
  for at, name in @categories {
    if @unsettled[at] > 0 and first.policy.covers.has(name) and second.policy.covers.has(name) {
      return true
    }
  }

  false
}
