// Terms and lemmas for proving that a ledger takes its deductible, and still pays enough.
//
// Once the deductibles are first recorded, enough is settled in each policy's cover for both what
// it would pay alone and its deductible (`has_room`). So what's still short of a deductible can
// always be cut from the payments. Enough of it is waived (`is_fair_waiver`) that a cut leaves
// enough paid (`cut_leaves_enough`). Groups have no loss in common, so one group's cuts don't touch
// another's payments.
//
// Most of these add up amounts over a part of the categories, which is given as a Bool for each.
part of ledger

spec fn total_in(part: [Bool], amounts: [Int]) -> Int {
  range_list(0, min(part.size, amounts.size)).sum(at => if part[at] { amounts[at] } else { 0 })
}

spec fn cover_of(policy: Policy, categories: [Text]) -> [Bool] {
  categories.map(name => policy.covers.has(name))
}

spec fn group_cover(group: [Int], policies: [Policy], categories: [Text]) -> [Bool] {
  categories.map(name => {
    any member in group {
      policies.get(member) is some(policy) and policy.covers.has(name)
    }
  })
}

spec fn paid_by_category(ledger: Ledger) -> [Int] {
  range_list(0, ledger.losses.size).map(at => ledger.accounts.sum(account => account.paid[at]))
}

spec fn borne_by_category(ledger: Ledger) -> [Int] {
  range_list(0, ledger.losses.size)
    .map(at => ledger.accounts.sum(account => account.withheld[at] + account.absorbed[at]))
}

spec fn settled_by_category(ledger: Ledger) -> [Int] {
  range_list(0, ledger.losses.size).map(at => ledger.losses[at] - ledger.unsettled[at])
}

// How much more is settled in a policy's cover, by anyone, than it would pay alone.
spec fn surplus(ledger: Ledger, at: Int) -> Int {
  require 0 <= at < ledger.accounts.size

  account = ledger.accounts[at]
  total_in(cover_of(account.policy, ledger.categories), settled_by_category(ledger))
    - account.alone.payable
}

// The deductible that's recorded under a policy comes on top of all that it would pay alone.
spec fn has_surplus(ledger: Ledger) -> Bool {
  every at, account in ledger.accounts { surplus(ledger, at) >= borne(account) }
}

// The loss that a policy's deductible comes out of.
spec fn subject(ledger: Ledger, at: Int) -> [Int] {
  require 0 <= at < ledger.accounts.size

  account = ledger.accounts[at]
  range_list(0, ledger.losses.size).map(category => {
    if account.absorbs() and account.policy.covers.has(ledger.categories[category]) {
      loss_for(account.policy, ledger.losses, ledger.values)[category]
    } else {
      account.alone.caps[category]
    }
  })
}

spec fn in_both(first: [Int], second: [Int]) -> Int {
  range_list(0, min(first.size, second.size)).sum(at => min(first[at], second[at]))
}

// How much of that loss is settled, by anyone.
spec fn settled_subject(ledger: Ledger, at: Int) -> Int {
  require 0 <= at < ledger.accounts.size

  in_both(subject(ledger, at), settled_by_category(ledger))
}

proof fn within_subject(ledger: Ledger, at: Int, amounts: [Int]) {
  require 0 <= at < ledger.accounts.size and amounts.size == ledger.losses.size
  require every category, amount in amounts {
    amount <= subject(ledger, at)[category] and amount <= settled_by_category(ledger)[category]
  }

  claim amounts.sum() <= settled_subject(ledger, at)
}

// Enough is settled in a policy's cover for all that it would pay alone, and for its deductible.
// There's also enough for the deductible within the loss that it comes out of.
spec fn has_room(ledger: Ledger, at: Int) -> Bool {
  require 0 <= at < ledger.accounts.size

  account = ledger.accounts[at]
  account.alone.payable == 0
    or (surplus(ledger, at) >= account.policy.deductible
      and settled_subject(ledger, at) >= account.policy.deductible)
}

spec fn keeps_room(before: Ledger, after: Ledger) -> Bool {
  after.accounts.size == before.accounts.size and every at in 0..before.accounts.size {
    surplus(after, at) >= surplus(before, at)
      and settled_subject(after, at) >= settled_subject(before, at)
  }
}

proof fn total_grows(part: [Bool], amounts: [Int], more: [Int]) {
  require part.size == amounts.size == more.size
  require every at, amount in amounts {
    if part[at] { amount <= more[at] }
  }

  claim total_in(part, amounts) <= total_in(part, more)
}

proof fn total_widens(part: [Bool], wider: [Bool], amounts: [Int]) {
  require part.size == wider.size == amounts.size
  require every at, amount in amounts {
    amount >= 0 and if part[at] { wider[at] }
  }

  claim total_in(part, amounts) <= total_in(wider, amounts)
}

proof fn total_adds(part: [Bool], first: [Int], second: [Int], both: [Int]) {
  require part.size == first.size == second.size == both.size
  require every at, amount in both { amount == first[at] + second[at] }
  claim total_in(part, both) == total_in(part, first) + total_in(part, second)
}

proof fn total_is_whole(part: [Bool], amounts: [Int]) {
  require part.size == amounts.size
  require every at, amount in amounts { part[at] or amount == 0 }
  claim total_in(part, amounts) == amounts.sum()
}

proof fn total_is_sum(part: [Bool], amounts: [Int], kept: [Int]) {
  require part.size == amounts.size == kept.size
  require every at, amount in kept {
    amount == if part[at] { amounts[at] } else { 0 }
  }

  claim total_in(part, amounts) == kept.sum()
}

proof fn total_is_part(part: [Bool], amounts: [Int]) {
  require part.size == amounts.size
  require every amount in amounts { amount >= 0 }
  claim 0 <= total_in(part, amounts) <= amounts.sum()
}

// Recording some more of a policy's deductible, within its cover, adds that much to its surplus.
proof fn surplus_grows(before: Ledger, after: Ledger, at: Int, amounts: [Int]) {
  require has_same_terms(before, after) and 0 <= at < before.accounts.size
  require amounts.size == before.losses.size
  require every category, amount in amounts {
    amount >= 0
      and after.unsettled[category] == before.unsettled[category] - amount
      and (amount == 0 or before.accounts[at].policy.covers.has(before.categories[category]))
  }

  claim surplus(after, at) == surplus(before, at) + amounts.sum()
  claim keeps_room(before, after)

  cover = cover_of(before.accounts[at].policy, before.categories)
  total_adds(cover, settled_by_category(before), amounts, settled_by_category(after))
  total_is_whole(cover, amounts)
  prove every other, account in before.accounts {
    surplus(after, other) >= surplus(before, other)
  } by {
    total_grows(
      cover_of(account.policy, before.categories),
      settled_by_category(before),
      settled_by_category(after),
    )
  }

  prove every other in 0..before.accounts.size {
    settled_subject(after, other) >= settled_subject(before, other)
  }
}

// Whether the first `done` rows of these shares have been recorded as deductible, and nothing else
// has changed.
spec fn is_recording(before: Ledger, after: Ledger, shares: Shares, done: Int) -> Bool {
  require 0 <= done <= shares.paid.size == before.accounts.size
  require shares.losses.size == before.losses.size

  has_same_terms(before, after)
    and has_surplus(after)
    and keeps_room(before, after)
    and paid_by_category(after) == paid_by_category(before)
    and (every category, left in after.unsettled {
      left == shares.unpaid[category] + shares.paid[done..].sum(row => row[category])
    })
    and every at, account in after.accounts {
      borne(account)
        == borne(before.accounts[at]) + if at < done { shares.paid[at].sum() } else { 0 }
    }
}

// The same, category by category.
spec fn is_added(before: [Account], after: [Account], rows: [List<Cents>], done: Int) -> Bool {
  after.size == before.size == rows.size and every at, row in rows {
    has_size(before[at], row.size)
      and has_size(after[at], row.size)
      and every category, amount in row {
        borne_at(after[at], category)
          == borne_at(before[at], category) + if at < done { amount } else { 0 }
      }
  }
}

// What's recorded under a policy that would pay something is part of the loss that it comes out of.
spec fn is_within_subjects(ledger: Ledger) -> Bool {
  every at, account in ledger.accounts {
    account.alone.payable == 0 or every category in 0..ledger.losses.size {
      borne_at(account, category) <= subject(ledger, at)[category]
    }
  }
}

spec fn has_room_in_subjects(ledger: Ledger, rows: [List<Cents>]) -> Bool {
  rows.size == ledger.accounts.size and every at, account in ledger.accounts {
    rows[at].size == ledger.losses.size
      and (account.alone.payable == 0 or every category, amount in rows[at] {
        borne_at(account, category) + amount <= subject(ledger, at)[category]
      })
  }
}

proof fn stays_within_subjects(before: Ledger, after: Ledger, rows: [List<Cents>]) {
  require has_same_terms(before, after) and has_room_in_subjects(before, rows)
  require is_added(before.accounts, after.accounts, rows, rows.size)
  claim is_within_subjects(after)
}

// Whether each depreciated-value policy's shares fit in the values that are left.
spec fn keeps_to_values(shares: Shares, ledger: Ledger) -> Bool {
  shares.losses == ledger.unsettled
    and shares.paid.size == ledger.accounts.size
    and every at, row in shares.paid {
      ledger.accounts[at].policy.pays_replacement_cost or every category, amount in row {
        amount == 0
          or settled_of_value(ledger.accounts, category) + amount <= ledger.values[category]
      }
    }
}

proof fn absorbs_within_subjects(ledger: Ledger, shares: Shares) {
  require is_within_subjects(ledger) and keeps_to_values(shares, ledger)
  require every at, row in shares.paid {
    policy = ledger.accounts[at].policy
    every category, amount in row {
      amount == 0
        or (ledger.accounts[at].absorbs() and policy.covers.has(ledger.categories[category]))
    }
  }

  claim has_room_in_subjects(ledger, shares.paid)

  prove every at, account in ledger.accounts {
    every category, amount in shares.paid[at] {
      amount <= ledger.unsettled[category]
        and settled(account, category) + ledger.unsettled[category] <= ledger.losses[category]
        and (account.policy.pays_replacement_cost
          or settled(account, category) <= settled_of_value(ledger.accounts, category))
    }
  }
}

// Whether as much of a category is settled as the loss that counts for a policy.
spec fn is_used_up(ledger: Ledger, policy: Policy, category: Int) -> Bool {
  require 0 <= category < ledger.losses.size

  ledger.losses[category] - ledger.unsettled[category]
    >= loss_for(policy, ledger.losses, ledger.values)[category]
}

// A policy has room once it has withheld its whole deductible, or all that's unpaid under its caps.
proof fn withholds_enough(before: Ledger, after: Ledger, at: Int, amounts: [Int]) {
  require has_same_terms(before, after) and 0 <= at < before.accounts.size
  require amounts.size == before.losses.size and surplus(after, at) >= amounts.sum()
  require not before.accounts[at].absorbs()
  require every category, amount in amounts {
    0 <= amount <= before.accounts[at].alone.caps[category]
      and after.unsettled[category] + amount <= before.unsettled[category]
  }

  require amounts.sum() == before.accounts[at].policy.deductible
    or every category, amount in amounts {
      is_used_up(after, before.accounts[at].policy, category)
        or before.accounts[at].paid[category] + amount == before.accounts[at].alone.caps[category]
    }

  claim has_room(after, at)

  account = before.accounts[at]
  prove every category, paid in account.paid { paid <= settled_by_category(before)[category] } by {
    columns_are_parts(before, category)
  }

  if amounts.sum() == account.policy.deductible {
    within_subject(after, at, amounts)
  } else {
    within_subject(after, at, account.alone.caps)
    reaches_caps(
      cover_of(account.policy, after.categories),
      account.alone.caps,
      settled_by_category(after),
    )
  }
}

// A policy that absorbs has room once it bears its whole deductible, or all its cover is settled.
proof fn absorbs_enough(ledger: Ledger, at: Int) {
  require 0 <= at < ledger.accounts.size and has_surplus(ledger) and is_within_subjects(ledger)
  require ledger.accounts[at].absorbs()
  require borne(ledger.accounts[at]) == ledger.accounts[at].policy.deductible
    or every category, name in ledger.categories {
      is_used_up(ledger, ledger.accounts[at].policy, category)
        or not ledger.accounts[at].policy.covers.has(name)
    }

  claim has_room(ledger, at)

  if borne(ledger.accounts[at]) != ledger.accounts[at].policy.deductible {
    total_grows(
      cover_of(ledger.accounts[at].policy, ledger.categories),
      loss_for(ledger.accounts[at].policy, ledger.losses, ledger.values),
      settled_by_category(ledger),
    )
    within_subject(ledger, at, subject(ledger, at))
  } else if ledger.accounts[at].alone.payable > 0 {
    prove every category in 0..ledger.losses.size {
      borne_at(ledger.accounts[at], category) <= settled_by_category(ledger)[category]
    }

    within_subject(ledger, at, own_by_category(ledger.accounts[at]))
  }
}

// Whether two ledgers have the same losses, policies and assessments.
spec fn has_same_terms(before: Ledger, after: Ledger) -> Bool {
  after.categories == before.categories
    and after.losses == before.losses
    and after.values == before.values
    and after.accounts.size == before.accounts.size
    and every at, account in after.accounts {
      identical(account.policy, before.accounts[at].policy)
        and account.alone == before.accounts[at].alone
    }
}

// Amounts that reach a policy's cap in every category come to at least its caps' total.
proof fn reaches_caps(part: [Bool], caps: [Int], amounts: [Int]) {
  require part.size == caps.size == amounts.size
  require every at, cap in caps { cap <= amounts[at] and (part[at] or cap == 0) }
  claim caps.sum() <= total_in(part, amounts)
}

// A group names each of its members once, and each would pay something alone.
spec fn is_group(group: [Int], accounts: [Account]) -> Bool {
  every member in group {
    0 <= member < accounts.size
      and accounts[member].alone.payable > 0
      and group.count_of(member) == 1
  }
}

// Whether two groups have no damaged category in common.
spec fn are_apart(first: [Int], second: [Int], ledger: Ledger) -> Bool {
  policies = policies_of(ledger.accounts)
  every at, loss in ledger.losses {
    loss == 0
      or not group_cover(first, policies, ledger.categories)[at]
      or not group_cover(second, policies, ledger.categories)[at]
  }
}

proof fn members_add_up_to_less(members: [Int], amounts: [Int]) {
  require every member in members { 0 <= member < amounts.size and members.count_of(member) <= 1 }
  require every amount in amounts { amount >= 0 }
  claim members.sum(member => amounts[member]) <= amounts.sum()

  if members.last() is some(last) {
    rest = members[..members.size - 1]
    members_add_up_to_less(rest, amounts.with_item_at(last, 0))
  }
}

// What's borne under one policy.
spec fn own_by_category(account: Account) -> [Int] {
  range_list(0, min(account.withheld.size, account.absorbed.size))
    .map(at => account.withheld[at] + account.absorbed[at])
}

// What's borne under the other policies.
spec fn borne_elsewhere(ledger: Ledger, at: Int) -> [Int] {
  require 0 <= at < ledger.accounts.size

  range_list(0, ledger.losses.size).map(
    category => borne_by_category(ledger)[category] - own_by_category(ledger.accounts[at])[category]
  )
}

// The amounts come to the same whether they're added up by category or by policy.
proof fn columns_add_up(ledger: Ledger) {
  claim borne_by_category(ledger).sum() == ledger.accounts.sum(borne)
  claim paid_by_category(ledger).sum() == ledger.accounts.sum(account => account.paid.sum())

  first_columns_add_up(ledger, ledger.losses.size)
}

proof fn first_columns_add_up(ledger: Ledger, size: Int) {
  require 0 <= size <= ledger.losses.size
  claim borne_by_category(ledger)[..size].sum() == ledger.accounts.sum(
    account => account.withheld[..size].sum() + account.absorbed[..size].sum()
  )
  claim paid_by_category(ledger)[..size].sum()
    == ledger.accounts.sum(account => account.paid[..size].sum())

  if size > 0 { first_columns_add_up(ledger, size - 1) }
}

// A policy's own deductible and the others' in a part are at least all that's borne in that part,
// and at most all that's borne anywhere.
proof fn borne_is_between(ledger: Ledger, at: Int, part: [Bool]) {
  require 0 <= at < ledger.accounts.size and part.size == ledger.losses.size
  claim total_in(part, borne_by_category(ledger))
    <= borne(ledger.accounts[at]) + total_in(part, borne_elsewhere(ledger, at))
    <= ledger.accounts.sum(borne)

  own = own_by_category(ledger.accounts[at])
  others = borne_elsewhere(ledger, at)
  columns_add_up(ledger)
  prove own.sum() + others.sum() == borne_by_category(ledger).sum()
  total_adds(part, own, others, borne_by_category(ledger))
  total_is_part(part, own)
  total_is_part(part, others)
}

// All that's settled in a policy's cover is either paid there, or borne in its group's cover.
proof fn settled_is_paid_or_borne(ledger: Ledger, part: [Bool], wider: [Bool]) {
  require part.size == wider.size == ledger.losses.size
  require every at, is_in in part {
    if is_in { wider[at] }
  }

  claim total_in(part, settled_by_category(ledger))
    <= total_in(part, paid_by_category(ledger)) + total_in(wider, borne_by_category(ledger))

  total_adds(part, paid_by_category(ledger), borne_by_category(ledger), settled_by_category(ledger))
  total_widens(part, wider, borne_by_category(ledger))
}

// What's paid in a group's cover.
spec fn paid_in(group: [Int], ledger: Ledger) -> Int {
  total_in(
    group_cover(group, policies_of(ledger.accounts), ledger.categories),
    paid_by_category(ledger),
  )
}

spec fn borne_in(group: [Int], ledger: Ledger) -> Int {
  total_in(
    group_cover(group, policies_of(ledger.accounts), ledger.categories),
    borne_by_category(ledger),
  )
}

spec fn settled_in(group: [Int], ledger: Ledger) -> Int {
  cover = group_cover(group, policies_of(ledger.accounts), ledger.categories)
  total_in(cover, settled_by_category(ledger))
}

// Whether a group pays at least what any one of its members would alone.
spec fn pays_enough(group: [Int], ledger: Ledger) -> Bool {
  every at in group {
    0 <= at < ledger.accounts.size and ledger.accounts[at].alone.payable <= paid_in(group, ledger)
  }
}

// Whether the payments are as they were, except for damaged categories in the group's cover.
spec fn changes_only(group: [Int], before: Ledger, after: Ledger) -> Bool {
  cover = group_cover(group, policies_of(before.accounts), before.categories)
  before.losses == after.losses and every at, loss in before.losses {
    (loss > 0 and cover[at]) or paid_by_category(after)[at] == paid_by_category(before)[at]
  }
}

// Before any deductible is recorded, all that's settled is paid.
proof fn starts_with_enough(shared: Ledger, ledger: Ledger, group: [Int]) {
  require has_surplus(shared) and every account in shared.accounts { borne(account) == 0 }
  require has_same_terms(shared, ledger) and paid_by_category(ledger) == paid_by_category(shared)
  require is_group(group, ledger.accounts)
  claim pays_enough(group, ledger)

  cover = group_cover(group, policies_of(ledger.accounts), ledger.categories)
  prove every at in 0..shared.losses.size { borne_by_category(shared)[at] == 0 }
  prove settled_by_category(shared) == paid_by_category(shared)
  prove every at in group { ledger.accounts[at].alone.payable <= paid_in(group, ledger) } by {
    prove surplus(shared, at) >= 0
    total_widens(
      cover_of(ledger.accounts[at].policy, ledger.categories),
      cover,
      paid_by_category(ledger),
    )
  }
}

// A cut leaves no more borne than one member's deductible, less what's waived. A fair waiver allows
// for that, so enough is still paid.
proof fn cut_leaves_enough(
  before: Ledger,
  after: Ledger,
  group: [Int],
  at: Int,
  waived: Int,
  cuts: [Int],
) {
  require has_same_terms(before, after) and is_group(group, before.accounts) and group.has(at)
  require cuts.size == before.losses.size and is_fair_waiver(waived, at, group, before)
  require cuts.sum() == 0
    or cuts.sum() + borne_in(group, before) + waived <= before.accounts[at].policy.deductible
  require every category, cut in cuts {
    cut >= 0
      and paid_by_category(after)[category] + cut == paid_by_category(before)[category]
      and (cut == 0 or before.accounts[at].policy.covers.has(before.categories[category]))
  }

  claim changes_only(group, before, after)
  claim if pays_enough(group, before) { pays_enough(group, after) }

  cover = group_cover(group, policies_of(before.accounts), before.categories)
  prove cover == group_cover(group, policies_of(after.accounts), after.categories)
  total_adds(cover, paid_by_category(after), cuts, paid_by_category(before))
  total_is_whole(cover, cuts)
  total_adds(
    cover,
    paid_by_category(before),
    borne_by_category(before),
    settled_by_category(before),
  )
  prove paid_in(group, after) == paid_in(group, before) - cuts.sum()
  prove every category, cut in cuts {
    cut == 0 or (before.losses[category] > 0 and cover[category])
  } by {
    columns_are_parts(before, category)
    columns_are_parts(after, category)
  }
}

// As `has_room`, but over the whole of a group's cover.
spec fn has_group_room(at: Int, group: [Int], ledger: Ledger) -> Bool {
  require 0 <= at < ledger.accounts.size

  ledger.accounts[at].alone.payable + ledger.accounts[at].policy.deductible
    <= settled_in(group, ledger)
}

proof fn room_in_group(ledger: Ledger, group: [Int], at: Int) {
  require is_group(group, ledger.accounts) and group.has(at) and has_room(ledger, at)
  claim has_group_room(at, group, ledger)

  own = cover_of(ledger.accounts[at].policy, ledger.categories)
  cover = group_cover(group, policies_of(ledger.accounts), ledger.categories)

  total_widens(own, cover, settled_by_category(ledger))
}

// A group's cover has room for a member's deductible, besides what's settled beyond the loss that
// it comes out of.
proof fn room_beside(ledger: Ledger, group: [Int], at: Int, outside: [Int]) {
  require is_group(group, ledger.accounts) and group.has(at) and has_room(ledger, at)
  require outside.size == ledger.losses.size
  require every category, amount in outside {
    0 <= amount <= max(settled_by_category(ledger)[category] - subject(ledger, at)[category], 0)
      and (amount == 0
        or group_cover(group, policies_of(ledger.accounts), ledger.categories)[category])
  }

  claim ledger.accounts[at].policy.deductible + outside.sum() <= settled_in(group, ledger)
}

// A category's loss is paid, borne as deductible, or unsettled.
proof fn columns_are_parts(ledger: Ledger, at: Int) {
  require 0 <= at < ledger.losses.size
  claim paid_by_category(ledger)[at] >= 0 and borne_by_category(ledger)[at] >= 0
  claim paid_by_category(ledger)[at] + borne_by_category(ledger)[at] + ledger.unsettled[at]
    == ledger.losses[at]
}

// Whether a waiver of part of a policy's deductible is within its relief, and yet so large that the
// customer can bear the rest and still get what any member of the group would pay alone.
spec fn is_fair_waiver(waived: Int, at: Int, group: [Int], ledger: Ledger) -> Bool {
  require 0 <= at < ledger.accounts.size and is_group(group, ledger.accounts)

  policy = ledger.accounts[at].policy
  waived <= relief(policy, ledger.accounts) and every member in group {
    ledger.accounts[member].alone.payable + policy.deductible <= settled_in(group, ledger) + waived
  }
}

// Cutting one group's payments leaves another's alone.
proof fn others_keep_enough(before: Ledger, after: Ledger, group: [Int], other: [Int]) {
  require has_same_terms(before, after) and changes_only(group, before, after)
  require are_apart(group, other, before) and pays_enough(other, before)
  claim pays_enough(other, after)

  cover = group_cover(other, policies_of(before.accounts), before.categories)
  prove cover == group_cover(other, policies_of(after.accounts), after.categories)
  total_grows(cover, paid_by_category(before), paid_by_category(after))
}

proof fn paid_in_is_part(group: [Int], ledger: Ledger) {
  claim paid_in(group, ledger) <= ledger.accounts.sum(account => account.paid.sum())

  columns_add_up(ledger)
  total_is_part(
    group_cover(group, policies_of(ledger.accounts), ledger.categories),
    paid_by_category(ledger),
  )
}
