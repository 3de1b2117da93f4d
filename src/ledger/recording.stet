// Records the loss that the payments leave as deductible, one turn at a time. No payment changes.
part of ledger

// Puts unpaid loss down to the policies' deductibles. Where several could explain the same loss, it
// goes to the lowest precedence. All that's withheld comes before anything is absorbed, except
// under the late ones.
fn Ledger.record_deductibles(edit self) {
  proved require are_idle(@is_late, @accounts)
  proved require has_surplus(self) and every account in @accounts { borne(account) == 0 }
  claim every at in 0..@accounts.size { has_room(self, at) }
  claim paid_by_category(self) == paid_by_category(old self)

  count = @accounts.size
  turns = @turns()
  is_late = copy @is_late
  for turn in 0..count {
    invariant every at, account in @accounts { turns[at] < turn or borne(account) == 0 }
    invariant every at, account in @accounts {
      turns[at] >= turn or account.absorbs() or has_room(self, at)
    }

    @withhold_deductibles(List.filled_by(count, at => turns[at] == turn and not is_late[at]))
  }

  value_over = minus(@unsettled, excess_over(@unsettled, values_left(@accounts, @values)))
  over_limits = @accounts.map(account => {
    account.policy.covered_parts(@categories, account.policy.own_loss(@unsettled, value_over))
  })

  for turn in 0..count {
    invariant every at, account in @accounts {
      (turns[at] >= turn and account.absorbs()) or has_room(self, at)
    }

    @withhold_deductibles(List.filled_by(count, at => turns[at] == turn and is_late[at]))
    @absorb_deductibles(turns.map(each => each == turn), over_limits)
  }
}

// Marks as deductible the unpaid loss that the policies that are due would have paid with none.
fn Ledger.withhold_deductibles(edit self, is_due: [Bool]) {
  proved require is_due.size == @accounts.size and has_surplus(self) and is_within_subjects(self)
  proved require every at, account in @accounts {
    not is_due[at] or account.alone.payable == 0 or borne(account) == 0
  }

  claim has_surplus(self) and is_within_subjects(self) and keeps_room(old self, self)
  claim every at, account in @accounts {
    if is_due[at] {
      account.absorbs() or has_room(self, at)
    } else {
      borne(account) == borne((old @accounts)[at])
    }
  }

  claim paid_by_category(self) == paid_by_category(old self)

  if not is_due.has(true) { return }

  covers = List.filled_by(is_due.size, at => @accounts[at].withholding(is_due[at]))
  weights = @accounts.map(account => account.alone.unpaid())
  shares = @share_unsettled(covers, weights)
  prove every at, row in shares.paid {
    every category, amount in row {
      amount <= @accounts[at].alone.caps[category]
        and (is_due[at] or amount == 0)
        and (borne(@accounts[at]) > 0 or borne_at(@accounts[at], category) == 0)
    }
  }

  @record(shares, is_absorbed: false)

  prove every at, account in @accounts {
    if is_due[at] and account.alone.payable > 0 and not account.absorbs() { has_room(self, at) }
  } by {
    prove covers[at].budget == account.policy.deductible
    prove @unsettled == shares.unpaid
    prove every category, amount in shares.paid[at] {
      amount + shares.unpaid[category] <= (old @unsettled)[category]
    }

    prove surplus(self, at) >= shares.paid[at].sum()
    withholds_enough(old self, self, at, shares.paid[at])
  }
}

// Counts what's over the limits toward the rest of the deductibles that are due, where the terms
// allow. Each is spread by its `over_limits`, which is what it had before any was absorbed.
fn Ledger.absorb_deductibles(edit self, is_due: [Bool], over_limits: [List<Cents>]) {
  proved require is_due.size == @accounts.size and has_surplus(self) and is_within_subjects(self)
  claim has_surplus(self) and is_within_subjects(self) and keeps_room(old self, self)
  claim every at, account in @accounts {
    if is_due[at] and account.absorbs() { has_room(self, at) }
  }

  claim paid_by_category(self) == paid_by_category(old self)

  if not is_due.has(true) { return }

  covers = List.filled_by(is_due.size, at => {
    account = @accounts[at]
    absorbs = is_due[at] and account.absorbs()
    account.cover(
      account.policy.covered_parts(@categories, @unsettled),
      if absorbs { account.deductible_left() } else { 0 },
    )
  })

  shares = @share_unsettled(covers, over_limits)
  proof absorbs_within_subjects(self, shares)
  @record(shares, is_absorbed: true)

  prove every at, account in @accounts {
    if is_due[at] and account.absorbs() { has_room(self, at) }
  } by {
    prove covers[at].budget == account.policy.deductible - borne((old @accounts)[at])
    prove @unsettled == shares.unpaid
    prove if shares.paid[at].sum() != covers[at].budget {
      every category, name in @categories {
        is_used_up(self, account.policy, category) or not account.policy.covers.has(name)
      }
    } by {
      prove every category, amount in shares.paid[at] {
        amount + shares.unpaid[category] <= (old @unsettled)[category]
      }
    }

    absorbs_enough(self, at)
  }
}

// Shares out what's unsettled. The depreciated-value policies only have the values that are left.
fn Ledger.share_unsettled(self, covers: [Cover], weights: [List<Cents>]) -> Shares {
  proved require covers.size == @accounts.size
  proved require every at, cover in covers {
    cover.is_depreciated == not @accounts[at].policy.pays_replacement_cost
  }

  claim result.covers == covers and result.losses == @unsettled
  claim keeps_to_values(result, self)
  claim every at, row in result.paid {
    own = loss_for(@accounts[at].policy, @losses, @values)
    row.sum() == covers[at].budget or every category, amount in row {
      amount == covers[at].caps[category]
        or @losses[category] - result.unpaid[category] >= own[category]
    }
  }

  prove every at, left in @unsettled { settled_of_value(@accounts, at) + left <= @losses[at] }
  sharing.share_by_weights(covers, @unsettled, weights).held_to(values_left(@accounts, @values))
}

// Records each policy's share as its deductible.
fn Ledger.record(edit self, shares: Shares, is_absorbed: Bool) {
  proved require shares.losses == @unsettled and has_surplus(self)
  proved require has_room_in_subjects(self, shares.paid)
  proved require every at, row in shares.paid {
    policy = @accounts[at].policy
    row.sum() + borne(@accounts[at]) <= policy.deductible
      and (policy.absorbs_deductible or not is_absorbed or row.sum() == 0)
      and every category, amount in row { amount == 0 or policy.covers.has(@categories[category]) }
  }

  claim has_surplus(self) and is_within_subjects(self) and keeps_room(old self, self)
  claim @unsettled == shares.unpaid and paid_by_category(self) == paid_by_category(old self)
  claim every at, account in @accounts {
    borne(account) == borne((old @accounts)[at]) + shares.paid[at].sum()
  }

  for at, amounts in shares.paid {
    invariant is_recording(old self, self, shares, at)
    invariant is_added(old @accounts, @accounts, shares.paid, at)

    spec before = self
    if is_absorbed { @absorb(at, amounts) } else { @withhold(at, amounts) }
    proof surplus_grows(before, self, at, amounts)
  }

  proof stays_within_subjects(old self, self, shares.paid)
}

fn Ledger.withhold(edit self, at: Size, amounts: [Cents]) {
  proved require at < @accounts.size and amounts.size == @unsettled.size
  proved require every category, amount in amounts { amount <= @unsettled[category] }
  proved require amounts.sum() + borne(@accounts[at]) <= @accounts[at].policy.deductible
  claim @accounts.sum(borne) == (old @accounts).sum(borne) + amounts.sum()
  claim paid_by_category(self) == paid_by_category(old self)

  @accounts[at].withheld = plus(@accounts[at].withheld, amounts)
  @unsettled = minus(@unsettled, amounts)
}

fn Ledger.absorb(edit self, at: Size, amounts: [Cents]) {
  proved require at < @accounts.size and amounts.size == @unsettled.size
  proved require every category, amount in amounts { amount <= @unsettled[category] }
  proved require amounts.sum() + borne(@accounts[at]) <= @accounts[at].policy.deductible
  proved require @accounts[at].policy.absorbs_deductible or amounts.sum() == 0
  claim paid_by_category(self) == paid_by_category(old self)

  @accounts[at].absorbed = plus(@accounts[at].absorbed, amounts)
  @unsettled = minus(@unsettled, amounts)
}
