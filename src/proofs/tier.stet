// Terms and lemmas for proving that a tier takes its deductible, and still pays enough.
//
// Once the deductibles are first recorded, enough is settled in each policy's cover for both what
// it would pay alone and its deductible (`has_room`). So what's still short of a deductible can
// always be cut from the payments. Enough of it is waived (`is_fair_waiver`) that a cut leaves
// enough paid (`cut_leaves_enough`). Groups have no loss in common, so one group's cuts don't touch
// another's payments.
//
// Most of these add up amounts over a part of the categories, which is given as a Bool for each.
part of tier

spec fn total_in(part: [Bool], amounts: [Int]) -> Int {
  range_list(0, min(part.size, amounts.size)).sum(at => if part[at] { amounts[at] } else { 0 })
}

spec fn cover_of(policy: Policy, categories: [Text]) -> [Bool] {
  categories.map(name => policy.covers.has(name))
}

spec fn group_cover(group: [Int], policies: [Policy], categories: [Text]) -> [Bool] {
  categories.map(name => {
    any member in group {
      policies.get(member) is some(policy) and policy.covers.has(name)
    }
  })
}

spec fn paid_by_category(tier: Tier) -> [Int] {
  range_list(0, tier.losses.size).map(at => tier.accounts.sum(account => account.paid[at]))
}

spec fn borne_by_category(tier: Tier) -> [Int] {
  range_list(0, tier.losses.size)
    .map(at => tier.accounts.sum(account => account.withheld[at] + account.absorbed[at]))
}

spec fn settled_by_category(tier: Tier) -> [Int] {
  range_list(0, tier.losses.size).map(at => tier.losses[at] - tier.unsettled[at])
}

// How much more is settled in a policy's cover, by anyone, than it would pay alone.
spec fn surplus(tier: Tier, at: Int) -> Int {
  require 0 <= at < tier.accounts.size

  account = tier.accounts[at]
  total_in(cover_of(account.policy, tier.categories), settled_by_category(tier))
    - account.alone.payable
}

// The deductible that's recorded under a policy comes on top of all that it would pay alone.
spec fn has_surplus(tier: Tier) -> Bool {
  every at, account in tier.accounts { surplus(tier, at) >= borne(account) }
}

// The loss that a policy's deductible comes out of.
spec fn subject(tier: Tier, at: Int) -> [Int] {
  require 0 <= at < tier.accounts.size

  account = tier.accounts[at]
  range_list(0, tier.losses.size).map(category => {
    if account.absorbs() and account.policy.covers.has(tier.categories[category]) {
      loss_for(account.policy, tier.losses, tier.values)[category]
    } else {
      account.alone.caps[category]
    }
  })
}

spec fn overlap(first: [Int], second: [Int]) -> Int {
  range_list(0, min(first.size, second.size)).sum(at => min(first[at], second[at]))
}

// How much of that loss is settled, by anyone.
spec fn settled_subject(tier: Tier, at: Int) -> Int {
  require 0 <= at < tier.accounts.size

  overlap(subject(tier, at), settled_by_category(tier))
}

proof fn within_subject(tier: Tier, at: Int, amounts: [Int]) {
  require 0 <= at < tier.accounts.size and amounts.size == tier.losses.size
  require every category, amount in amounts {
    amount <= subject(tier, at)[category] and amount <= settled_by_category(tier)[category]
  }

  claim amounts.sum() <= settled_subject(tier, at)
}

// Enough is settled in a policy's cover for all that it would pay alone, and for its deductible.
// There's also enough for the deductible within the loss that it comes out of.
spec fn has_room(tier: Tier, at: Int) -> Bool {
  require 0 <= at < tier.accounts.size

  account = tier.accounts[at]
  account.alone.payable == 0
    or (surplus(tier, at) >= account.policy.deductible
      and settled_subject(tier, at) >= account.policy.deductible)
}

spec fn keeps_room(before: Tier, after: Tier) -> Bool {
  after.accounts.size == before.accounts.size and every at in 0..before.accounts.size {
    surplus(after, at) >= surplus(before, at)
      and settled_subject(after, at) >= settled_subject(before, at)
  }
}

proof fn total_grows(part: [Bool], amounts: [Int], more: [Int]) {
  require part.size == amounts.size == more.size
  require every at, amount in amounts {
    if part[at] { amount <= more[at] }
  }

  claim total_in(part, amounts) <= total_in(part, more)
}

proof fn total_widens(part: [Bool], wider: [Bool], amounts: [Int]) {
  require part.size == wider.size == amounts.size
  require every at, amount in amounts {
    amount >= 0 and if part[at] { wider[at] }
  }

  claim total_in(part, amounts) <= total_in(wider, amounts)
}

proof fn total_adds(part: [Bool], first: [Int], second: [Int], both: [Int]) {
  require part.size == first.size == second.size == both.size
  require every at, amount in both { amount == first[at] + second[at] }
  claim total_in(part, both) == total_in(part, first) + total_in(part, second)
}

proof fn total_is_whole(part: [Bool], amounts: [Int]) {
  require part.size == amounts.size
  require every at, amount in amounts { part[at] or amount == 0 }
  claim total_in(part, amounts) == amounts.sum()
}

proof fn total_is_sum(part: [Bool], amounts: [Int], kept: [Int]) {
  require part.size == amounts.size == kept.size
  require every at, amount in kept {
    amount == if part[at] { amounts[at] } else { 0 }
  }

  claim total_in(part, amounts) == kept.sum()
}

proof fn total_is_part(part: [Bool], amounts: [Int]) {
  require part.size == amounts.size
  require every amount in amounts { amount >= 0 }
  claim 0 <= total_in(part, amounts) <= amounts.sum()
}

// Recording some more of a policy's deductible, within its cover, adds that much to its surplus.
proof fn surplus_grows(before: Tier, after: Tier, at: Int, amounts: [Int]) {
  require has_same_terms(before, after) and 0 <= at < before.accounts.size
  require amounts.size == before.losses.size
  require every category, amount in amounts {
    amount >= 0
      and after.unsettled[category] == before.unsettled[category] - amount
      and (amount == 0 or before.accounts[at].policy.covers.has(before.categories[category]))
  }

  claim surplus(after, at) == surplus(before, at) + amounts.sum()
  claim keeps_room(before, after)

  cover = cover_of(before.accounts[at].policy, before.categories)
  total_adds(cover, settled_by_category(before), amounts, settled_by_category(after))
  total_is_whole(cover, amounts)
  prove every other, account in before.accounts {
    surplus(after, other) >= surplus(before, other)
  } by {
    total_grows(
      cover_of(account.policy, before.categories),
      settled_by_category(before),
      settled_by_category(after),
    )
  }

  prove every other in 0..before.accounts.size {
    settled_subject(after, other) >= settled_subject(before, other)
  }
}

// Whether the first `done` rows of these shares have been recorded as deductible, and nothing else
// has changed.
spec fn is_recording(before: Tier, after: Tier, shares: Shares, done: Int) -> Bool {
  require 0 <= done <= shares.paid.size == before.accounts.size
  require shares.losses.size == before.losses.size

  has_same_terms(before, after)
    and has_surplus(after)
    and keeps_room(before, after)
    and paid_by_category(after) == paid_by_category(before)
    and (every category, left in after.unsettled {
      left == shares.unpaid[category] + shares.paid[done..].sum(row => row[category])
    })
    and every at, account in after.accounts {
      borne(account)
        == borne(before.accounts[at]) + if at < done { shares.paid[at].sum() } else { 0 }
    }
}

// The same, category by category.
spec fn is_added(before: [Account], after: [Account], rows: [List<Cents>], done: Int) -> Bool {
  after.size == before.size == rows.size and every at, row in rows {
    has_size(before[at], row.size)
      and has_size(after[at], row.size)
      and every category, amount in row {
        borne_at(after[at], category)
          == borne_at(before[at], category) + if at < done { amount } else { 0 }
      }
  }
}

// What's recorded under a policy that would pay something is part of the loss that it comes out of.
spec fn is_within_subjects(tier: Tier) -> Bool {
  every at, account in tier.accounts {
    account.alone.payable == 0 or every category in 0..tier.losses.size {
      borne_at(account, category) <= subject(tier, at)[category]
    }
  }
}

spec fn has_room_in_subjects(tier: Tier, rows: [List<Cents>]) -> Bool {
  rows.size == tier.accounts.size and every at, account in tier.accounts {
    rows[at].size == tier.losses.size
      and (account.alone.payable == 0 or every category, amount in rows[at] {
        borne_at(account, category) + amount <= subject(tier, at)[category]
      })
  }
}

proof fn stays_within_subjects(before: Tier, after: Tier, rows: [List<Cents>]) {
  require has_same_terms(before, after) and has_room_in_subjects(before, rows)
  require is_added(before.accounts, after.accounts, rows, rows.size)
  claim is_within_subjects(after)
}

// Whether each depreciated-value policy's shares fit in the values that are left.
spec fn keeps_to_values(shares: Shares, tier: Tier) -> Bool {
  shares.losses == tier.unsettled
    and shares.paid.size == tier.accounts.size
    and every at, row in shares.paid {
      tier.accounts[at].policy.pays_replacement_cost or every category, amount in row {
        amount == 0 or settled_of_value(tier.accounts, category) + amount <= tier.values[category]
      }
    }
}

proof fn absorbs_within_subjects(tier: Tier, shares: Shares) {
  require is_within_subjects(tier) and keeps_to_values(shares, tier)
  require every at, row in shares.paid {
    policy = tier.accounts[at].policy
    every category, amount in row {
      amount == 0 or (tier.accounts[at].absorbs() and policy.covers.has(tier.categories[category]))
    }
  }

  claim has_room_in_subjects(tier, shares.paid)

  prove every at, account in tier.accounts {
    every category, amount in shares.paid[at] {
      amount <= tier.unsettled[category]
        and settled(account, category) + tier.unsettled[category] <= tier.losses[category]
        and (account.policy.pays_replacement_cost
          or settled(account, category) <= settled_of_value(tier.accounts, category))
    }
  }
}

// Whether as much of a category is settled as the loss that counts for a policy.
spec fn is_used_up(tier: Tier, policy: Policy, category: Int) -> Bool {
  require 0 <= category < tier.losses.size

  tier.losses[category] - tier.unsettled[category]
    >= loss_for(policy, tier.losses, tier.values)[category]
}

// A policy has room once it has withheld its whole deductible, or all that's unpaid under its caps.
proof fn withholds_enough(before: Tier, after: Tier, at: Int, amounts: [Int]) {
  require has_same_terms(before, after) and 0 <= at < before.accounts.size
  require amounts.size == before.losses.size and surplus(after, at) >= amounts.sum()
  require not before.accounts[at].absorbs()
  require every category, amount in amounts {
    0 <= amount <= before.accounts[at].alone.caps[category]
      and after.unsettled[category] + amount <= before.unsettled[category]
  }

  require amounts.sum() == before.accounts[at].policy.deductible
    or every category, amount in amounts {
      is_used_up(after, before.accounts[at].policy, category)
        or before.accounts[at].paid[category] + amount == before.accounts[at].alone.caps[category]
    }

  claim has_room(after, at)

  account = before.accounts[at]
  prove every category, paid in account.paid { paid <= settled_by_category(before)[category] } by {
    columns_are_parts(before, category)
  }

  if amounts.sum() == account.policy.deductible {
    within_subject(after, at, amounts)
  } else {
    within_subject(after, at, account.alone.caps)
    reaches_caps(
      cover_of(account.policy, after.categories),
      account.alone.caps,
      settled_by_category(after),
    )
  }
}

// A policy that absorbs has room once it bears its whole deductible, or all its cover is settled.
proof fn absorbs_enough(tier: Tier, at: Int) {
  require 0 <= at < tier.accounts.size and has_surplus(tier) and is_within_subjects(tier)
  require tier.accounts[at].absorbs()
  require borne(tier.accounts[at]) == tier.accounts[at].policy.deductible
    or every category, name in tier.categories {
      is_used_up(tier, tier.accounts[at].policy, category)
        or not tier.accounts[at].policy.covers.has(name)
    }

  claim has_room(tier, at)

  if borne(tier.accounts[at]) != tier.accounts[at].policy.deductible {
    total_grows(
      cover_of(tier.accounts[at].policy, tier.categories),
      loss_for(tier.accounts[at].policy, tier.losses, tier.values),
      settled_by_category(tier),
    )
    within_subject(tier, at, subject(tier, at))
  } else if tier.accounts[at].alone.payable > 0 {
    prove every category in 0..tier.losses.size {
      borne_at(tier.accounts[at], category) <= settled_by_category(tier)[category]
    }

    within_subject(tier, at, own_by_category(tier.accounts[at]))
  }
}

// Whether two tiers have the same losses, policies and assessments.
spec fn has_same_terms(before: Tier, after: Tier) -> Bool {
  after.categories == before.categories
    and after.losses == before.losses
    and after.values == before.values
    and after.accounts.size == before.accounts.size
    and every at, account in after.accounts {
      identical(account.policy, before.accounts[at].policy)
        and account.alone == before.accounts[at].alone
    }
}

// Amounts that reach a policy's cap in every category come to at least its caps' total.
proof fn reaches_caps(part: [Bool], caps: [Int], amounts: [Int]) {
  require part.size == caps.size == amounts.size
  require every at, cap in caps { cap <= amounts[at] and (part[at] or cap == 0) }
  claim caps.sum() <= total_in(part, amounts)
}

// A group names each of its members once, and each would pay something alone.
spec fn is_group(group: [Int], accounts: [Account]) -> Bool {
  every member in group {
    0 <= member < accounts.size
      and accounts[member].alone.payable > 0
      and group.count_of(member) == 1
  }
}

// Whether the policies at these positions that cover a category all have the same label.
spec fn has_one_label(positions: [Int], labels: [Int], accounts: [Account], name: Text) -> Bool {
  every first in positions {
    every second in positions {
      if accounts[first].policy.covers.has(name) and accounts[second].policy.covers.has(name) {
        labels[first] == labels[second]
      }
    }
  }
}

// Whether two groups have no damaged category in common.
spec fn are_apart(first: [Int], second: [Int], tier: Tier) -> Bool {
  policies = policies_of(tier.accounts)
  every at, loss in tier.losses {
    loss == 0
      or not group_cover(first, policies, tier.categories)[at]
      or not group_cover(second, policies, tier.categories)[at]
  }
}

proof fn members_add_up_to_less(members: [Int], amounts: [Int]) {
  require every member in members { 0 <= member < amounts.size and members.count_of(member) <= 1 }
  require every amount in amounts { amount >= 0 }
  claim members.sum(member => amounts[member]) <= amounts.sum()

  if members.last() is some(last) {
    rest = members[..members.size - 1]
    members_add_up_to_less(rest, amounts.with_item_at(last, 0))
  }
}

// What's borne under one policy.
spec fn own_by_category(account: Account) -> [Int] {
  range_list(0, min(account.withheld.size, account.absorbed.size))
    .map(at => account.withheld[at] + account.absorbed[at])
}

// What's borne under the other policies.
spec fn borne_elsewhere(tier: Tier, at: Int) -> [Int] {
  require 0 <= at < tier.accounts.size

  range_list(0, tier.losses.size).map(
    category => borne_by_category(tier)[category] - own_by_category(tier.accounts[at])[category]
  )
}

// The amounts come to the same whether they're added up by category or by policy.
proof fn columns_add_up(tier: Tier) {
  claim borne_by_category(tier).sum() == tier.accounts.sum(borne)
  claim paid_by_category(tier).sum() == tier.accounts.sum(account => account.paid.sum())

  first_columns_add_up(tier, tier.losses.size)
}

proof fn first_columns_add_up(tier: Tier, size: Int) {
  require 0 <= size <= tier.losses.size
  claim borne_by_category(tier)[..size].sum()
    == tier.accounts.sum(account => account.withheld[..size].sum() + account.absorbed[..size].sum())
  claim paid_by_category(tier)[..size].sum()
    == tier.accounts.sum(account => account.paid[..size].sum())

  if size > 0 { first_columns_add_up(tier, size - 1) }
}

// A policy's own deductible and the others' in a part are at least all that's borne in that part,
// and at most all that's borne anywhere.
proof fn borne_is_between(tier: Tier, at: Int, part: [Bool]) {
  require 0 <= at < tier.accounts.size and part.size == tier.losses.size
  claim total_in(part, borne_by_category(tier))
    <= borne(tier.accounts[at]) + total_in(part, borne_elsewhere(tier, at))
    <= tier.accounts.sum(borne)

  own = own_by_category(tier.accounts[at])
  others = borne_elsewhere(tier, at)
  columns_add_up(tier)
  prove own.sum() + others.sum() == borne_by_category(tier).sum()
  total_adds(part, own, others, borne_by_category(tier))
  total_is_part(part, own)
  total_is_part(part, others)
}

// All that's settled in a policy's cover is either paid there, or borne in its group's cover.
proof fn settled_is_paid_or_borne(tier: Tier, part: [Bool], wider: [Bool]) {
  require part.size == wider.size == tier.losses.size
  require every at, is_in in part {
    if is_in { wider[at] }
  }

  claim total_in(part, settled_by_category(tier))
    <= total_in(part, paid_by_category(tier)) + total_in(wider, borne_by_category(tier))

  total_adds(part, paid_by_category(tier), borne_by_category(tier), settled_by_category(tier))
  total_widens(part, wider, borne_by_category(tier))
}

// What's paid in a group's cover.
spec fn paid_in(group: [Int], tier: Tier) -> Int {
  total_in(group_cover(group, policies_of(tier.accounts), tier.categories), paid_by_category(tier))
}

spec fn borne_in(group: [Int], tier: Tier) -> Int {
  total_in(group_cover(group, policies_of(tier.accounts), tier.categories), borne_by_category(tier))
}

spec fn settled_in(group: [Int], tier: Tier) -> Int {
  cover = group_cover(group, policies_of(tier.accounts), tier.categories)
  total_in(cover, settled_by_category(tier))
}

// Whether a group pays at least what any one of its members would alone.
spec fn pays_enough(group: [Int], tier: Tier) -> Bool {
  every at in group {
    0 <= at < tier.accounts.size and tier.accounts[at].alone.payable <= paid_in(group, tier)
  }
}

// Whether the payments are as they were, except for damaged categories in the group's cover.
spec fn changes_only(group: [Int], before: Tier, after: Tier) -> Bool {
  cover = group_cover(group, policies_of(before.accounts), before.categories)
  before.losses == after.losses and every at, loss in before.losses {
    (loss > 0 and cover[at]) or paid_by_category(after)[at] == paid_by_category(before)[at]
  }
}

// Before any deductible is recorded, all that's settled is paid.
proof fn starts_with_enough(shared: Tier, tier: Tier, group: [Int]) {
  require has_surplus(shared) and every account in shared.accounts { borne(account) == 0 }
  require has_same_terms(shared, tier) and paid_by_category(tier) == paid_by_category(shared)
  require is_group(group, tier.accounts)
  claim pays_enough(group, tier)

  cover = group_cover(group, policies_of(tier.accounts), tier.categories)
  prove every at in 0..shared.losses.size { borne_by_category(shared)[at] == 0 }
  prove settled_by_category(shared) == paid_by_category(shared)
  prove every at in group { tier.accounts[at].alone.payable <= paid_in(group, tier) } by {
    prove surplus(shared, at) >= 0
    total_widens(cover_of(tier.accounts[at].policy, tier.categories), cover, paid_by_category(tier))
  }
}

// A cut leaves no more borne than one member's deductible, less what's waived. A fair waiver allows
// for that, so enough is still paid.
proof fn cut_leaves_enough(
  before: Tier,
  after: Tier,
  group: [Int],
  at: Int,
  waived: Int,
  cuts: [Int],
) {
  require has_same_terms(before, after) and is_group(group, before.accounts) and group.has(at)
  require cuts.size == before.losses.size and is_fair_waiver(waived, at, group, before)
  require cuts.sum() == 0
    or cuts.sum() + borne_in(group, before) + waived <= before.accounts[at].policy.deductible
  require every category, cut in cuts {
    cut >= 0
      and paid_by_category(after)[category] + cut == paid_by_category(before)[category]
      and (cut == 0 or before.accounts[at].policy.covers.has(before.categories[category]))
  }

  claim changes_only(group, before, after)
  claim if pays_enough(group, before) { pays_enough(group, after) }

  cover = group_cover(group, policies_of(before.accounts), before.categories)
  prove cover == group_cover(group, policies_of(after.accounts), after.categories)
  total_adds(cover, paid_by_category(after), cuts, paid_by_category(before))
  total_is_whole(cover, cuts)
  total_adds(
    cover,
    paid_by_category(before),
    borne_by_category(before),
    settled_by_category(before),
  )
  prove paid_in(group, after) == paid_in(group, before) - cuts.sum()
  prove every category, cut in cuts {
    cut == 0 or (before.losses[category] > 0 and cover[category])
  } by {
    columns_are_parts(before, category)
    columns_are_parts(after, category)
  }
}

// As `has_room`, but over the whole of a group's cover.
spec fn has_group_room(at: Int, group: [Int], tier: Tier) -> Bool {
  require 0 <= at < tier.accounts.size

  tier.accounts[at].alone.payable + tier.accounts[at].policy.deductible <= settled_in(group, tier)
}

proof fn room_in_group(tier: Tier, group: [Int], at: Int) {
  require is_group(group, tier.accounts) and group.has(at) and has_room(tier, at)
  claim has_group_room(at, group, tier)

  own = cover_of(tier.accounts[at].policy, tier.categories)
  cover = group_cover(group, policies_of(tier.accounts), tier.categories)

  total_widens(own, cover, settled_by_category(tier))
}

// A group's cover has room for a member's deductible, besides what's settled beyond the loss that
// it comes out of.
proof fn room_beside(tier: Tier, group: [Int], at: Int, outside: [Int]) {
  require is_group(group, tier.accounts) and group.has(at) and has_room(tier, at)
  require outside.size == tier.losses.size
  require every category, amount in outside {
    0 <= amount <= max(settled_by_category(tier)[category] - subject(tier, at)[category], 0)
      and (amount == 0 or group_cover(group, policies_of(tier.accounts), tier.categories)[category])
  }

  claim tier.accounts[at].policy.deductible + outside.sum() <= settled_in(group, tier)
}

// A category's loss is paid, borne as deductible, or unsettled.
proof fn columns_are_parts(tier: Tier, at: Int) {
  require 0 <= at < tier.losses.size
  claim paid_by_category(tier)[at] >= 0 and borne_by_category(tier)[at] >= 0
  claim paid_by_category(tier)[at] + borne_by_category(tier)[at] + tier.unsettled[at]
    == tier.losses[at]
}

// Whether a waiver of part of a policy's deductible is within its relief, and yet so large that the
// customer can bear the rest and still get what any member of the group would pay alone.
spec fn is_fair_waiver(waived: Int, at: Int, group: [Int], tier: Tier) -> Bool {
  require 0 <= at < tier.accounts.size and is_group(group, tier.accounts)

  policy = tier.accounts[at].policy
  waived <= relief(policy, tier.accounts) and every member in group {
    tier.accounts[member].alone.payable + policy.deductible <= settled_in(group, tier) + waived
  }
}

// Cutting one group's payments leaves another's alone.
proof fn others_keep_enough(before: Tier, after: Tier, group: [Int], other: [Int]) {
  require has_same_terms(before, after) and changes_only(group, before, after)
  require are_apart(group, other, before) and pays_enough(other, before)
  claim pays_enough(other, after)

  cover = group_cover(other, policies_of(before.accounts), before.categories)
  prove cover == group_cover(other, policies_of(after.accounts), after.categories)
  total_grows(cover, paid_by_category(before), paid_by_category(after))
}

proof fn paid_in_is_part(group: [Int], tier: Tier) {
  claim paid_in(group, tier) <= tier.accounts.sum(account => account.paid.sum())

  columns_add_up(tier)
  total_is_part(
    group_cover(group, policies_of(tier.accounts), tier.categories),
    paid_by_category(tier),
  )
}
