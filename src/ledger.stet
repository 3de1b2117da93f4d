// Settles the policies that have the same order, category by category: what each pays, and which
// part of the rest is the customer's deductible.
part ledger/turns, ledger/recording, proofs/ledger

import ./account {
  Account, borne, borne_at, has_size, is_deductible_taken, is_matched, keeps_terms, policies_of,
  relief, settled, settled_of_value, total_borne, total_paid, values_left, without_idle,
}
import ./dividing { LeftOver }
import ./lists { positions_of }
import ./money { Cents, excess_over, minus, plus, prorate }
import ./policy { Policy, are_values, is_assessed, loss_for }
import ./sharing { Cover, Shares }

// The accounts of some policies that have the same order, and the loss that they leave.
pub type Ledger {
  pub readonly categories: List<Text>,
  pub readonly losses: List<Cents>,
  pub readonly values: List<Cents>,  // The losses, without their released depreciation.
  pub readonly accounts: List<Account>,
  // This is over the policies' limits, or outside their cover.
  pub readonly unsettled: List<Cents>,
  is_late: List<Bool>,  // For each policy, whether its deductible waits for all the others.
}
  claim @losses.size == @categories.size and @unsettled.size == @categories.size
  claim are_values(@values, @losses)
  claim every account in @accounts { keeps_terms(account, @categories) }
  claim every account in @accounts {
    is_assessed(
      account.alone,
      account.policy,
      @categories,
      loss_for(account.policy, @losses, @values),
    )
  }
  claim every category, loss in @losses {
    @accounts.sum(account => settled(account, category)) + @unsettled[category] == loss
  }
  claim every method {
    identical(policies_of(@accounts), policies_of(old @accounts)) and has_same_terms(old self, self)
  }

// Settles a loss that's the same for every policy.
pub fn settle_one_loss(policies: [Policy], categories: [Text], losses: [Cents]) -> Ledger {
  proved require categories.size == losses.size

  settle_within_values(policies, categories, losses, losses)
}

// Settles a loss of which the depreciated-value policies, all together, only get the values.
pub fn settle_within_values(
  policies: [Policy],
  categories: [Text],
  losses: [Cents],
  values: [Cents],
) -> Ledger {
  proved require categories.size == losses.size and are_values(values, losses)
  claim result.categories == categories and result.losses == losses and result.values == values
  claim identical(policies_of(result.accounts), policies)
  claim every account in result.accounts { is_deductible_taken(account, result.accounts) }
  claim every account in result.accounts { is_matched(account, result.accounts) }

  var ledger = settle_totals(policies, categories, losses, values)
  spec found = ledger
  undivided = totals(ledger.accounts)
  for group in ledger.groups() {
    invariant has_same_terms(found, ledger)

    ledger.divide_group(group)
  }

  // What's proved of the totals only carries over because of this check.
  if totals(ledger.accounts) != undivided { panic("dividing changes no total") }

  prove every at, account in ledger.accounts {
    relief(account.policy, ledger.accounts) == relief(found.accounts[at].policy, found.accounts)
  }

  ledger
}

// All that the policies pay, and all the deductible that the customer bears.
fn totals(accounts: [Account]) -> (Cents, Cents) {
  claim result.0 == accounts.sum(account => account.paid.sum()) and result.1 == accounts.sum(borne)

  (total_paid(accounts), total_borne(accounts))
}

// Finds how much the policies pay, and how much deductible the customer bears. Where policies
// overlap, only their totals are final.
fn settle_totals(
  policies: [Policy],
  categories: [Text],
  losses: [Cents],
  values: [Cents],
) -> Ledger {
  proved require categories.size == losses.size and are_values(values, losses)
  claim result.categories == categories and result.losses == losses and result.values == values
  claim identical(policies_of(result.accounts), policies)
  claim every account in result.accounts { is_deductible_taken(account, result.accounts) }
  claim every account in result.accounts { is_matched(account, result.accounts) }

  nothing = List.filled(losses.size, Cents(0))
  found = settle_sparing(policies, categories, losses, values, nothing)
  at_limits = found.accounts.filter(account => account.has_spent_limit())
  if at_limits.size < 2 { return found }

  // Their deductibles come before their payments. So if they compete for a category, they share
  // what those leave of it, unless that would change a total.
  var spared = nothing
  for account in at_limits {
    spared = plus(spared, prorate(account.withheld.sum(), account.alone.unpaid()))
  }

  if spared == nothing { return found }
  again = settle_sparing(policies, categories, losses, values, spared)
  keeps_totals = totals(without_idle(again.accounts)) == totals(without_idle(found.accounts))
  if keeps_totals { again } else { found }
}

// Shares the payments, leaving the spared loss until last, and then takes the deductibles.
fn settle_sparing(
  policies: [Policy],
  categories: [Text],
  losses: [Cents],
  values: [Cents],
  spared: [Cents],
) -> Ledger {
  proved require categories.size == losses.size and are_values(values, losses)
  claim result.categories == categories and result.losses == losses and result.values == values
  claim identical(policies_of(result.accounts), policies)
  claim every account in result.accounts { is_deductible_taken(account, result.accounts) }
  claim every account in result.accounts { is_matched(account, result.accounts) }

  var ledger = share_payments(policies, categories, losses, values, spared)
  spec shared = ledger

  ledger.is_late = ledger.late_ones()
  ledger.record_deductibles()

  smallest_first = positions_of(policies.size).sorted_by(at => policies[at].deductible)
  prove every at in smallest_first { smallest_first.count_of(at) == 1 }
  groups = ledger.overlapping_groups(smallest_first)
  spec found = ledger
  prove every group in groups { pays_enough(group, ledger) } by {
    starts_with_enough(shared, ledger, group)
  }

  for done, group in groups {
    invariant has_same_terms(found, ledger) and ledger.unsettled == found.unsettled
    invariant every at in 0..policies.size { has_room(ledger, at) }
    invariant every earlier in groups[..done] {
      every at in earlier { is_deductible_taken(ledger.accounts[at], ledger.accounts) }
    }

    invariant every each in groups { pays_enough(each, ledger) }

    spec before = ledger
    ledger.restore_deductibles(group)
    prove every number, other in groups {
      if number != done { pays_enough(other, ledger) }
    } by {
      prove are_apart(group, other, found)
      others_keep_enough(before, ledger, group, other)
    }
  }

  prove every group in groups {
    every at in group { is_matched(ledger.accounts[at], ledger.accounts) }
  } by {
    paid_in_is_part(group, ledger)
  }

  ledger
}

// Each policy pays at most what it would alone, so its own deductible is already allowed for.
fn share_payments(
  policies: [Policy],
  categories: [Text],
  losses: [Cents],
  values: [Cents],
  spared: [Cents],
) -> Ledger {
  proved require categories.size == losses.size and are_values(values, losses)
  claim result.categories == categories and result.losses == losses and result.values == values
  claim identical(policies_of(result.accounts), policies)
  claim has_surplus(result) and every account in result.accounts { borne(account) == 0 }

  assessments = policies.map(policy => policy.assess(categories, policy.own_loss(losses, values)))
  covers = List.filled_by(policies.size, at => Cover {
    caps: assessments[at].caps,
    budget: assessments[at].payable,
    is_depreciated: not policies[at].pays_replacement_cost,
  })

  shares = sharing.share_sparing(covers, losses, spared).held_to(values)
  nothing = List.filled(losses.size, Cents(0))
  accounts = List.filled_by(policies.size, at => Account {
    policy: policies[at],
    alone: assessments[at],
    paid: shares.paid[at],
    withheld: nothing,
    absorbed: nothing,
  })

  is_late = List.filled(policies.size, false)
  ledger = Ledger { categories, losses, values, accounts, unsettled: shares.unpaid, is_late }
  prove every at, account in ledger.accounts { surplus(ledger, at) >= 0 } by {
    spec part = cover_of(account.policy, categories)
    prove every category in 0..losses.size {
      account.paid[category] <= settled_by_category(ledger)[category]
    }

    if account.paid.sum() == account.alone.payable {
      reaches_caps(part, account.paid, settled_by_category(ledger))
    } else {
      reaches_caps(part, account.alone.caps, settled_by_category(ledger))
    }
  }

  ledger
}

// Groups the policies that cover some damaged category in common, directly or through others. It
// leaves out those that would pay nothing alone.
fn Ledger.overlapping_groups(self, positions: [Int]) -> List<List<Int>> {
  proved require every at in positions { 0 <= at < @accounts.size and positions.count_of(at) == 1 }
  claim every group in result { is_group(group, @accounts) }
  claim every at in positions {
    @accounts[at].alone.payable == 0 or any group in result { group.has(at) }
  }

  claim every number, group in result {
    every other, second in result { other == number or are_apart(group, second, self) }
  }

  paying = positions.filter(at => not @accounts[at].is_idle())
  labels = @group_labels(paying)
  by_label = paying.group_by(at => labels[at])
  groups = by_label.values()
  spec keys = by_label.keys()
  prove every number, group in groups {
    every at in group { paying.has(at) and labels[at] == keys[number] }
  }

  prove every at in paying {
    any group in groups { group.has(at) }
  } by {
    if keys.find(labels[at]) is some(number) { prove groups[number].has(at) }
  }

  prove every number, group in groups {
    every other, second in groups {
      if other != number { are_apart(group, second, self) }
    }
  }

  groups
}

// The positions of the policies in each of those groups, as they're listed.
pub fn Ledger.groups(self) -> List<List<Int>> { @overlapping_groups(positions_of(@accounts.size)) }

// Gives each policy a label, which it has in common with the others of its group.
fn Ledger.group_labels(self, paying: [Int]) -> List<Int> {
  proved require every at in paying { 0 <= at < @accounts.size }
  claim result.size == @accounts.size
  claim every category, name in @categories {
    @losses[category] == 0 or has_one_label(paying, result, @accounts, name)
  }

  var labels = positions_of(@accounts.size)
  for category, name in @categories {
    invariant labels.size == @accounts.size
    invariant every done in 0..category {
      @losses[done] == 0 or has_one_label(paying, labels, @accounts, @categories[done])
    }

    if @losses[category] == 0 { continue }
    joined = paying.filter(at => @accounts[at].policy.covers.has(name)).map(at => labels[at])

    labels = labels.map(label => if joined.has(label) { joined[0] } else { label })
  }

  labels
}

// How much of a policy's deductible the insurers may pay. Only a policy with a smaller deductible
// may pay part of it, and no more than that policy would pay alone, or has to spare.
fn Ledger.waivable(self, at: Size, group: [Int]) -> Cents {
  proved require is_group(group, @accounts) and group.has(at)
  proved require every member in group { has_room(self, member) }
  claim is_fair_waiver(result, at, group, self)

  account = @accounts[at]
  smaller = group.filter(other => @accounts[other].policy.deductible < account.policy.deductible)
  relieved = smaller.sum(other => i128(@accounts[other].alone.payable))
  prove relieved <= relief(account.policy, @accounts) by {
    spec amounts = @accounts.map(other => if other.policy.deductible < account.policy.deductible {
      other.alone.payable
    } else {
      0
    })

    members_add_up_to_less(smaller, amounts)
  }

  prove every member in smaller { @accounts[member].alone.payable <= relieved }
  prove every member in group { has_group_room(member, group, self) } by {
    room_in_group(self, group, member)
  }

  if relieved == 0 { return 0 }
  Int(min(relieved, i128(@spare_for(at, group))))
}

// A policy's peers overlap with it, directly or through each other, and have deductibles at least
// as large, so they mustn't pay its own. This is what the rest of the group could pay of the loss
// that the peers' deductibles come out of, on top of all that's paid outside that.
fn Ledger.spare_for(self, at: Size, group: [Int]) -> Cents {
  proved require is_group(group, @accounts) and group.has(at) and has_room(self, at)
  claim every member in group {
    if @accounts[member].policy.deductible < @accounts[at].policy.deductible {
      @accounts[member].alone.payable + @accounts[at].policy.deductible
        <= settled_in(group, self) + result
    }
  }

  deductible = @accounts[at].policy.deductible
  as_large = group.filter(other => @accounts[other].policy.deductible >= deductible)
  labels = @group_labels(as_large)
  peers = as_large.filter(other => labels[other] == labels[at])
  rest = group.filter(other => not peers.has(other))
  covers = rest.map(other => {
    @accounts[other].cover(@accounts[other].alone.caps, @accounts[other].alone.payable)
  })

  outside: List<Cents> = List.filled_by(@losses.size, category => {
    if @is_covered_by(group, @categories[category]) { @paid_beyond(peers, category) } else { 0 }
  })

  most = sharing.capacity(covers, @losses, @values)
  prove peers.has(at)
  prove every category, amount in outside {
    amount <= max(settled_by_category(self)[category] - subject(self, at)[category], 0)
  }

  proof room_beside(self, group, at, outside)
  prove every number, member in rest { @accounts[member].alone.payable <= most } by {
    prove covers[number].budget <= covers[number].caps.sum()
  }

  most - outside.sum()
}

// What's paid for a category, beyond the loss that these policies' deductibles come out of.
fn Ledger.paid_beyond(self, peers: [Int], category: Size) -> Cents {
  proved require category < @losses.size and every at in peers { 0 <= at < @accounts.size }
  claim every at in peers {
    result <= max(settled_by_category(self)[category] - subject(self, at)[category], 0)
  }

  var whole = i128(0), of_value = i128(0)
  for at in peers {
    amount = @subject_to_deductible(at, category)
    if @accounts[at].is_depreciated() { of_value += amount } else { whole += amount }
  }

  // The depreciated-value policies have one value among them.
  theirs = whole + min(of_value, i128(@values[category]))
  borne_under_others = positions_of(@accounts.size)
    .filter(at => not peers.has(at))
    .sum(at => @accounts[at].deductible_borne_in(category))
  beyond = i128(@losses[category] - @unsettled[category]) - borne_under_others - theirs
  if beyond > 0 { Int(beyond) } else { 0 }
}

// The loss that a policy's deductible comes out of. If it absorbs, that's before its limits.
fn Ledger.subject_to_deductible(self, at: Size, category: Size) -> Cents {
  proved require at < @accounts.size and category < @losses.size
  claim result == subject(self, at)[category]

  policy = @accounts[at].policy
  if @accounts[at].absorbs() and policy.covers.has(@categories[category]) {
    policy.own_loss(@losses, @values)[category]
  } else {
    @accounts[at].alone.caps[category]
  }
}

fn Ledger.is_covered_by(self, positions: [Int], category: Text) -> Bool {
  proved require every at in positions { 0 <= at < @accounts.size }

  positions.any(at => @accounts[at].policy.covers.has(category))
}

// How much more of a policy's deductible the customer has to bear, if some of it is waived.
fn Ledger.deductible_shortfall(self, at: Size, group: [Int], waived: Cents) -> Cents {
  proved require is_group(group, @accounts) and group.has(at)
  claim result <= @accounts[at].deductible_left()
  claim result + @accounts.sum(borne) + waived >= @accounts[at].policy.deductible
  claim result == 0 or result + borne_in(group, self) + waived <= @accounts[at].policy.deductible

  account = @accounts[at]

  // Another policy's deductible counts toward this one, anywhere in the group's cover. Otherwise
  // the customer could bear both, and be worse off than with one policy.
  var shortfall = i128(account.deductible_left()) - waived
  spec part = group_cover(group, policies_of(@accounts), @categories)
  spec others = borne_elsewhere(self, at)
  spec start = shortfall
  for category, name in @categories {
    invariant shortfall
      == start - range_list(0, category).sum(done => if part[done] { others[done] } else { 0 })

    prove part[category] == @is_covered_by(group, name)
    if not @is_covered_by(group, name) { continue }
    spec before = shortfall
    for position, other in @accounts {
      invariant shortfall
        == before
          - @accounts[..position].sum(each => each.withheld[category] + each.absorbed[category])
          + if at < position { own_by_category(account)[category] } else { 0 }

      if position != at { shortfall -= other.deductible_borne_in(category) }
    }
  }

  proof borne_is_between(self, at, part)
  if shortfall > 0 { Int(shortfall) } else { 0 }
}

// Overlapping policies can end up paying each other's deductibles. This leaves them with the
// customer.
fn Ledger.restore_deductibles(edit self, group: [Int]) {
  proved require is_group(group, @accounts) and every at in group { has_room(self, at) }
  claim @unsettled == old @unsettled and @accounts.sum(borne) >= (old @accounts).sum(borne)
  claim every at in group { is_deductible_taken(@accounts[at], @accounts) }
  claim changes_only(group, old self, self)
  claim if pays_enough(group, old self) { pays_enough(group, self) }

  // These come first, since each cut lowers the payments that they're worked out from.
  waived = group.map(at => @waivable(at, group))
  for done, at in group {
    invariant every earlier in group[..done] { is_deductible_taken(@accounts[earlier], @accounts) }
    invariant has_same_terms(old self, self) and @unsettled == old @unsettled

    prove is_fair_waiver(waived[done], at, group, old self)
    prove settled_in(group, self) == settled_in(group, old self)
    @restore_deductible(at, group, waived[done])
  }
}

// Cuts its peers' payments for a policy's categories in proportion, by what's short of its
// deductible.
fn Ledger.restore_deductible(edit self, at: Size, group: [Int], waived: Cents) {
  proved require is_group(group, @accounts) and group.has(at) and has_room(self, at)
  proved require is_fair_waiver(waived, at, group, self)
  claim @unsettled == old @unsettled and @accounts.sum(borne) >= (old @accounts).sum(borne)
  claim is_deductible_taken(@accounts[at], @accounts)
  claim changes_only(group, old self, self)
  claim if pays_enough(group, old self) { pays_enough(group, self) }

  shortfall = @deductible_shortfall(at, group, waived)
  paid: List<Cents> =
    List.filled_by(@losses.size, category => @accounts.sum(account => account.paid[category]))
  payable = @accounts[at].policy.covered_parts(@categories, paid)
  by_peers: List<Cents> =
    List.filled_by(@losses.size, category => @paid_by_peers(at, category).sum())
  cuts = money.divide(shortfall, by_peers, payable)
  prove cuts.sum() == shortfall by {
    spec own = cover_of(@accounts[at].policy, @categories)
    settled_is_paid_or_borne(self, own, group_cover(group, policies_of(@accounts), @categories))
    total_is_sum(own, paid_by_category(self), payable)
  }

  @turn_into_deductible(at, cuts)
  proof cut_leaves_enough(old self, self, group, at, waived, cuts)
}

// What each policy pays for a category, or 0 if its deductible is smaller than this one's. Those
// are spared a cut, since they may have spent a limit that the customer needs.
fn Ledger.paid_by_peers(self, at: Size, category: Size) -> List<Cents> {
  claim result.size == @accounts.size

  deductible = @accounts[at].policy.deductible
  @accounts.map(other => if other.policy.deductible >= deductible {
    other.paid[category]
  } else {
    0
  })
}

// Takes an amount back from the payments for each category, and withholds it under this policy.
fn Ledger.turn_into_deductible(edit self, at: Size, cuts: [Cents]) {
  proved require at < @accounts.size and cuts.size == @losses.size
  proved require cuts.sum() <= @accounts[at].deductible_left()
  proved require every category, cut in cuts {
    cut <= @accounts.sum(account => account.paid[category])
  }

  claim @unsettled == old @unsettled
  claim @accounts.sum(borne) == (old @accounts).sum(borne) + cuts.sum()
  claim every category, cut in cuts {
    paid_by_category(self)[category] + cut == paid_by_category(old self)[category]
  }

  for category, cut in cuts {
    invariant every position, amount in @unsettled {
      amount == (old @unsettled)[position] + if position < category { cuts[position] } else { 0 }
    }

    invariant every position, amount in paid_by_category(self) {
      amount
        == paid_by_category(old self)[position]
          - if position < category { cuts[position] } else { 0 }
    }

    @cut_payments(category, cut, @paid_by_peers(at, category))
  }

  @withhold(at, cuts)
}

// Takes an amount back from those who pay for a category, in proportion to the weights.
fn Ledger.cut_payments(edit self, category: Size, amount: Cents, weights: [Cents]) {
  proved require category < @unsettled.size and weights.size == @accounts.size
  proved require amount <= @accounts.sum(account => account.paid[category])
  claim @unsettled == (old @unsettled).with_item_at(category, old @unsettled[category] + amount)
  claim every other, paid in paid_by_category(self) {
    paid == paid_by_category(old self)[other] - if other == category { amount } else { 0 }
  }

  claim every at, account in @accounts {
    account.withheld == (old @accounts)[at].withheld
      and account.absorbed == (old @accounts)[at].absorbed
  }

  cuts = money.divide(amount, weights, @accounts.map(account => account.paid[category]))
  for at, cut in cuts {
    invariant @unsettled[category] == old @unsettled[category] + cuts[..at].sum()
    invariant @losses == old @losses
      and every other, left in @unsettled { other == category or left == (old @unsettled)[other] }

    @accounts[at].paid[category] -= cut
    @unsettled[category] += cut
  }

  prove borne_by_category(self) == borne_by_category(old self)
  prove every other in 0..@losses.size {
    paid_by_category(self)[other] + @unsettled[other]
      == paid_by_category(old self)[other] + (old @unsettled)[other]
  } by {
    columns_are_parts(self, other)
    columns_are_parts(old self, other)
  }
}

// Divides what a group settles. If that would leave loss over the limits that an insurer could
// still pay, that insurer keeps the account that was found for it, and the others divide the rest.
fn Ledger.divide_group(edit self, group: [Int]) {
  var members = copy group
  while members.size > 1 {
    var divided = copy self
    divided.divide_among(members)
    rest = members.filter(at => not divided.could_pay_more(at))
    if rest.size == members.size {
      self = divided
      return
    }

    members = rest
  }
}

// Whether a policy has room for some of the loss that's unsettled.
fn Ledger.could_pay_more(self, at: Size) -> Bool {
  account = @accounts[at]
  if account.paid.sum() == account.alone.payable { return false }

  value_left = values_left(@accounts, @values)
  own_left = account.policy.own_loss(@unsettled, value_left)
  for category, left in @unsettled {
    used = account.paid[category] + @accounts.sum(other => other.withheld[category])
    if min(left, own_left[category]) > 0 and used < account.alone.caps[category] { return true }
  }

  false
}

// Gives overlapping policies their proper shares of what they settle together.
fn Ledger.divide_among(edit self, group: [Int]) {
  left_over = @left_over_by(group)
  var members = List<Account>()
  for at in group {
    members.push(@accounts[at])
    @enter(at, @accounts[at].blank())
  }

  divided =
    dividing.divide(members, @categories, @unsettled, values_left(@accounts, @values), left_over)
  for member, at in group {
    invariant every category, amount in @unsettled {
      divided[member..].sum(account => settled(account, category)) <= amount
    }

    @enter(at, divided[member])
  }
}

// For each category, which loss a group leaves over. It still does if that only went to a
// policy that would pay nothing, after the group's deductibles.
fn Ledger.left_over_by(self, group: [Int]) -> List<LeftOver> {
  claim result.size == @unsettled.size

  afterwards =
    positions_of(@accounts.size).filter(at => @is_idle_after(at, group)).map(at => @accounts[at])
  value_left = values_left(@accounts.filter(account => not afterwards.has(account)), @values)
  List.filled_by(@unsettled.size, category => {
    if @unsettled[category] == 0 and afterwards.all(account => account.settles(category) == 0) {
      LeftOver.nothing
    } else if value_left[category] == 0 {
      :released
    } else {
      :value
    }
  })
}

// Replaces a policy's account, and takes the difference out of what's unsettled.
fn Ledger.enter(edit self, at: Size, account: Account) {
  proved require at < @accounts.size and identical(account.policy, @accounts[at].policy)
  proved require account.alone == @accounts[at].alone and keeps_terms(account, @categories)
  proved require every category, amount in @unsettled { settled(account, category) <= amount }
  claim every category, amount in @unsettled {
    amount >= old @unsettled[category] - settled(account, category)
  }

  before = @accounts[at]
  @unsettled = List.filled_by(@unsettled.size, category => {
    @unsettled[category] - account.settles(category) + before.settles(category)
  })

  @accounts[at] = account
}
