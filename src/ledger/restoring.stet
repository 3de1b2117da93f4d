// Gives back to the customer the deductibles that overlapping policies have paid for each other.
//
// Each pays no more than it would alone, but together they can pay the whole loss. So payments are
// cut until each deductible is borne, apart from what smaller deductibles' policies may waive.
part of ledger

// Restores a group's deductibles one at a time, in the order in which it lists them.
fn Ledger.restore_deductibles(edit self, group: [Int]) {
  proved require is_group(group, @accounts) and every at in group { has_room(self, at) }
  claim @unsettled == old @unsettled and @accounts.sum(borne) >= (old @accounts).sum(borne)
  claim every at in group { is_deductible_taken(@accounts[at], @accounts) }
  claim changes_only(group, old self, self)
  claim if pays_enough(group, old self) { pays_enough(group, self) }

  // These come first, since each cut lowers the payments that they're worked out from.
  waived = group.map(at => @waivable(at, group))
  for done, at in group {
    invariant every earlier in group[..done] { is_deductible_taken(@accounts[earlier], @accounts) }
    invariant has_same_terms(old self, self) and @unsettled == old @unsettled

    prove is_fair_waiver(waived[done], at, group, old self)
    prove settled_in(group, self) == settled_in(group, old self)
    @restore_deductible(at, group, waived[done])
  }
}

// Cuts its peers' payments for a policy's categories in proportion, by what's short of its
// deductible.
fn Ledger.restore_deductible(edit self, at: Size, group: [Int], waived: Cents) {
  proved require is_group(group, @accounts) and group.has(at) and has_room(self, at)
  proved require is_fair_waiver(waived, at, group, self)
  claim @unsettled == old @unsettled and @accounts.sum(borne) >= (old @accounts).sum(borne)
  claim is_deductible_taken(@accounts[at], @accounts)
  claim changes_only(group, old self, self)
  claim if pays_enough(group, old self) { pays_enough(group, self) }

  shortfall = @deductible_shortfall(at, group, waived)
  paid: List<Cents> =
    List.filled_by(@losses.size, category => @accounts.sum(account => account.paid[category]))
  payable = @accounts[at].policy.covered_parts(@categories, paid)
  by_peers: List<Cents> =
    List.filled_by(@losses.size, category => @paid_by_peers(at, category).sum())
  cuts = money.divide(shortfall, by_peers, payable)
  prove cuts.sum() == shortfall by {
    spec own = cover_of(@accounts[at].policy, @categories)
    settled_is_paid_or_borne(self, own, group_cover(group, policies_of(@accounts), @categories))
    total_is_sum(own, paid_by_category(self), payable)
  }

  @turn_into_deductible(at, cuts)
  proof cut_leaves_enough(old self, self, group, at, waived, cuts)
}

// How much more of a policy's deductible the customer has to bear, if some of it is waived.
fn Ledger.deductible_shortfall(self, at: Size, group: [Int], waived: Cents) -> Cents {
  proved require is_group(group, @accounts) and group.has(at)
  claim result <= @accounts[at].deductible_left()
  claim result + @accounts.sum(borne) + waived >= @accounts[at].policy.deductible
  claim result == 0 or result + borne_in(group, self) + waived <= @accounts[at].policy.deductible

  account = @accounts[at]

  // Another policy's deductible counts toward this one, anywhere in the group's cover. Otherwise
  // the customer could bear both, and be worse off than with one policy.
  var shortfall = i128(account.deductible_left()) - waived
  spec part = group_cover(group, policies_of(@accounts), @categories)
  spec others = borne_elsewhere(self, at)
  spec start = shortfall
  for category, name in @categories {
    invariant shortfall
      == start - range_list(0, category).sum(done => if part[done] { others[done] } else { 0 })

    prove part[category] == @is_covered_by(group, name)
    if not @is_covered_by(group, name) { continue }
    spec before = shortfall
    for position, other in @accounts {
      invariant shortfall
        == before
          - @accounts[..position].sum(each => each.withheld[category] + each.absorbed[category])
          + if at < position { own_by_category(account)[category] } else { 0 }

      if position != at { shortfall -= other.deductible_borne_in(category) }
    }
  }

  proof borne_is_between(self, at, part)
  if shortfall > 0 { Int(shortfall) } else { 0 }
}

// How much of a policy's deductible the insurers may pay. Only a policy with a smaller deductible
// may pay part of it, and no more than that policy would pay alone, or has to spare.
fn Ledger.waivable(self, at: Size, group: [Int]) -> Cents {
  proved require is_group(group, @accounts) and group.has(at)
  proved require every member in group { has_room(self, member) }
  claim is_fair_waiver(result, at, group, self)

  account = @accounts[at]
  smaller = group.filter(other => @accounts[other].policy.deductible < account.policy.deductible)
  relieved = smaller.sum(other => i128(@accounts[other].alone.payable))
  prove relieved <= relief(account.policy, @accounts) by {
    spec amounts = @accounts.map(other => if other.policy.deductible < account.policy.deductible {
      other.alone.payable
    } else {
      0
    })

    members_add_up_to_less(smaller, amounts)
  }

  prove every member in smaller { @accounts[member].alone.payable <= relieved }
  prove every member in group { has_group_room(member, group, self) } by {
    room_in_group(self, group, member)
  }

  if relieved == 0 { return 0 }
  Int(min(relieved, i128(@spare_for(at, group))))
}

// A policy's peers overlap with it, directly or through each other, and have deductibles at least
// as large, so they mustn't pay its own. This is what the rest of the group could pay of the loss
// that the peers' deductibles come out of, on top of all that's paid outside that.
fn Ledger.spare_for(self, at: Size, group: [Int]) -> Cents {
  proved require is_group(group, @accounts) and group.has(at) and has_room(self, at)
  claim every member in group {
    if @accounts[member].policy.deductible < @accounts[at].policy.deductible {
      @accounts[member].alone.payable + @accounts[at].policy.deductible
        <= settled_in(group, self) + result
    }
  }

  deductible = @accounts[at].policy.deductible
  as_large = group.filter(other => @accounts[other].policy.deductible >= deductible)
  peers = @overlapping_groups(as_large).first_where(each => each.has(at)) else never
  rest = group.filter(other => not peers.has(other))
  covers = rest.map(other => {
    @accounts[other].cover(@accounts[other].alone.caps, @accounts[other].alone.payable)
  })

  outside: List<Cents> = List.filled_by(@losses.size, category => {
    if @is_covered_by(group, @categories[category]) { @paid_beyond(peers, category) } else { 0 }
  })

  most = sharing.capacity(covers, @losses, @values)
  prove peers.has(at)
  prove every category, amount in outside {
    amount <= max(settled_by_category(self)[category] - subject(self, at)[category], 0)
  }

  proof room_beside(self, group, at, outside)
  prove every number, member in rest { @accounts[member].alone.payable <= most } by {
    prove covers[number].budget <= covers[number].caps.sum()
  }

  most - outside.sum()
}

// What's paid for a category, beyond the loss that these policies' deductibles come out of.
fn Ledger.paid_beyond(self, peers: [Int], category: Size) -> Cents {
  proved require category < @losses.size and every at in peers { 0 <= at < @accounts.size }
  claim every at in peers {
    result <= max(settled_by_category(self)[category] - subject(self, at)[category], 0)
  }

  var whole = i128(0), of_value = i128(0)
  for at in peers {
    amount = @subject_to_deductible(at, category)
    if @accounts[at].is_depreciated() { of_value += amount } else { whole += amount }
  }

  // The depreciated-value policies have one value among them.
  theirs = whole + min(of_value, i128(@values[category]))
  borne_under_others = positions_of(@accounts.size)
    .filter(at => not peers.has(at))
    .sum(at => @accounts[at].deductible_borne_in(category))
  beyond = i128(@losses[category] - @unsettled[category]) - borne_under_others - theirs
  if beyond > 0 { Int(beyond) } else { 0 }
}

// The loss that a policy's deductible comes out of. If it absorbs, that's before its limits.
fn Ledger.subject_to_deductible(self, at: Size, category: Size) -> Cents {
  proved require at < @accounts.size and category < @losses.size
  claim result == subject(self, at)[category]

  policy = @accounts[at].policy
  if @accounts[at].absorbs() and policy.covers.has(@categories[category]) {
    policy.own_loss(@losses, @values)[category]
  } else {
    @accounts[at].alone.caps[category]
  }
}

fn Ledger.is_covered_by(self, positions: [Int], category: Text) -> Bool {
  proved require every at in positions { 0 <= at < @accounts.size }

  positions.any(at => @accounts[at].policy.covers.has(category))
}

// What each policy pays for a category, or 0 if its deductible is smaller than this one's. Those
// are spared a cut, since they may have spent a limit that the customer needs.
fn Ledger.paid_by_peers(self, at: Size, category: Size) -> List<Cents> {
  claim result.size == @accounts.size

  deductible = @accounts[at].policy.deductible
  @accounts.map(other => if other.policy.deductible >= deductible {
    other.paid[category]
  } else {
    0
  })
}

// Takes an amount back from the payments for each category, and withholds it under this policy.
fn Ledger.turn_into_deductible(edit self, at: Size, cuts: [Cents]) {
  proved require at < @accounts.size and cuts.size == @losses.size
  proved require cuts.sum() <= @accounts[at].deductible_left()
  proved require every category, cut in cuts {
    cut <= @accounts.sum(account => account.paid[category])
  }

  claim @unsettled == old @unsettled
  claim @accounts.sum(borne) == (old @accounts).sum(borne) + cuts.sum()
  claim every category, cut in cuts {
    paid_by_category(self)[category] + cut == paid_by_category(old self)[category]
  }

  for category, cut in cuts {
    invariant every position, amount in @unsettled {
      amount == (old @unsettled)[position] + if position < category { cuts[position] } else { 0 }
    }

    invariant every position, amount in paid_by_category(self) {
      amount
        == paid_by_category(old self)[position]
          - if position < category { cuts[position] } else { 0 }
    }

    @cut_payments(category, cut, @paid_by_peers(at, category))
  }

  @withhold(at, cuts)
}

// Takes an amount back from those who pay for a category, in proportion to the weights.
fn Ledger.cut_payments(edit self, category: Size, amount: Cents, weights: [Cents]) {
  proved require category < @unsettled.size and weights.size == @accounts.size
  proved require amount <= @accounts.sum(account => account.paid[category])
  claim @unsettled == (old @unsettled).with_item_at(category, old @unsettled[category] + amount)
  claim every other, paid in paid_by_category(self) {
    paid == paid_by_category(old self)[other] - if other == category { amount } else { 0 }
  }

  claim every at, account in @accounts {
    account.withheld == (old @accounts)[at].withheld
      and account.absorbed == (old @accounts)[at].absorbed
  }

  cuts = money.divide(amount, weights, @accounts.map(account => account.paid[category]))
  for at, cut in cuts {
    invariant @unsettled[category] == old @unsettled[category] + cuts[..at].sum()
    invariant @losses == old @losses
      and every other, left in @unsettled { other == category or left == (old @unsettled)[other] }

    @accounts[at].paid[category] -= cut
    @unsettled[category] += cut
  }

  prove borne_by_category(self) == borne_by_category(old self)
  prove every other in 0..@losses.size {
    paid_by_category(self)[other] + @unsettled[other]
      == paid_by_category(old self)[other] + (old @unsettled)[other]
  } by {
    columns_are_parts(self, other)
    columns_are_parts(old self, other)
  }
}
