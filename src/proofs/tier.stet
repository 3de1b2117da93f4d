// Terms and lemmas for proving that a tier takes its deductible.
//
// They add up amounts over a part of the categories, which is given as a Bool for each.
part of tier

spec fn total_in(part: [Bool], amounts: [Int]) -> Int {
  range_list(0, min(part.size, amounts.size)).sum(at => if part[at] { amounts[at] } else { 0 })
}

spec fn cover_of(policy: Policy, categories: [Text]) -> [Bool] {
  categories.map(name => policy.covers.has(name))
}

spec fn group_cover(group: [Int], policies: [Policy], categories: [Text]) -> [Bool] {
  categories.map(name => {
    any member in group {
      policies.get(member) is some(policy) and policy.covers.has(name)
    }
  })
}

spec fn paid_by_category(tier: Tier) -> [Int] {
  range_list(0, tier.losses.size).map(at => tier.accounts.sum(account => account.paid[at]))
}

spec fn borne_by_category(tier: Tier) -> [Int] {
  range_list(0, tier.losses.size)
    .map(at => tier.accounts.sum(account => account.withheld[at] + account.absorbed[at]))
}

spec fn settled_by_category(tier: Tier) -> [Int] {
  range_list(0, tier.losses.size).map(at => tier.losses[at] - tier.unsettled[at])
}

// How much more is settled in a policy's cover, by anyone, than it would pay alone.
spec fn surplus(tier: Tier, at: Int) -> Int {
  require 0 <= at < tier.accounts.size

  account = tier.accounts[at]
  total_in(cover_of(account.policy, tier.categories), settled_by_category(tier))
    - account.alone.payable
}

// The deductible that's recorded under a policy comes on top of all that it would pay alone.
spec fn has_surplus(tier: Tier) -> Bool {
  every at, account in tier.accounts { surplus(tier, at) >= borne(account) }
}

// Enough is settled in a policy's cover for all that it would pay alone, and for its deductible.
spec fn has_room(tier: Tier, at: Int) -> Bool {
  require 0 <= at < tier.accounts.size

  account = tier.accounts[at]
  account.alone.payable == 0 or surplus(tier, at) >= account.policy.deductible
}

proof fn total_grows(part: [Bool], amounts: [Int], more: [Int]) {
  require part.size == amounts.size == more.size
  require every at, amount in amounts {
    if part[at] { amount <= more[at] }
  }

  claim total_in(part, amounts) <= total_in(part, more)
}

proof fn total_widens(part: [Bool], wider: [Bool], amounts: [Int]) {
  require part.size == wider.size == amounts.size
  require every at, amount in amounts {
    amount >= 0 and if part[at] { wider[at] }
  }

  claim total_in(part, amounts) <= total_in(wider, amounts)
}

proof fn total_adds(part: [Bool], first: [Int], second: [Int], both: [Int]) {
  require part.size == first.size == second.size == both.size
  require every at, amount in both { amount == first[at] + second[at] }
  claim total_in(part, both) == total_in(part, first) + total_in(part, second)
}

proof fn total_is_whole(part: [Bool], amounts: [Int]) {
  require part.size == amounts.size
  require every at, amount in amounts { part[at] or amount == 0 }
  claim total_in(part, amounts) == amounts.sum()
}

proof fn total_is_sum(part: [Bool], amounts: [Int], kept: [Int]) {
  require part.size == amounts.size == kept.size
  require every at, amount in kept {
    amount == if part[at] { amounts[at] } else { 0 }
  }

  claim total_in(part, amounts) == kept.sum()
}

proof fn total_is_part(part: [Bool], amounts: [Int]) {
  require part.size == amounts.size
  require every amount in amounts { amount >= 0 }
  claim 0 <= total_in(part, amounts) <= amounts.sum()
}

// Recording some more of a policy's deductible, within its cover, adds that much to its surplus.
proof fn surplus_grows(before: Tier, after: Tier, at: Int, amounts: [Int]) {
  require is_same_claim(before, after) and 0 <= at < before.accounts.size
  require amounts.size == before.losses.size
  require every category, amount in amounts {
    amount >= 0
      and after.unsettled[category] == before.unsettled[category] - amount
      and (amount == 0 or before.accounts[at].policy.covers.has(before.categories[category]))
  }

  claim surplus(after, at) == surplus(before, at) + amounts.sum()
  claim every other in 0..before.accounts.size { surplus(after, other) >= surplus(before, other) }

  cover = cover_of(before.accounts[at].policy, before.categories)
  total_adds(cover, settled_by_category(before), amounts, settled_by_category(after))
  total_is_whole(cover, amounts)
  prove every other, account in before.accounts {
    surplus(after, other) >= surplus(before, other)
  } by {
    total_grows(
      cover_of(account.policy, before.categories),
      settled_by_category(before),
      settled_by_category(after),
    )
  }
}

spec fn is_same_claim(before: Tier, after: Tier) -> Bool {
  after.categories == before.categories
    and after.losses == before.losses
    and after.accounts.size == before.accounts.size
    and every at, account in after.accounts {
      identical(account.policy, before.accounts[at].policy)
        and account.alone == before.accounts[at].alone
    }
}

// Amounts that reach a policy's cap in every category come to at least its caps' total.
proof fn reaches_caps(part: [Bool], caps: [Int], amounts: [Int]) {
  require part.size == caps.size == amounts.size
  require every at, cap in caps { cap <= amounts[at] and (part[at] or cap == 0) }
  claim caps.sum() <= total_in(part, amounts)

  total_is_whole(part, caps)
  total_grows(part, caps, amounts)
}

// A group names each of its members once, and each would pay something alone.
spec fn is_group(group: [Int], accounts: [Account]) -> Bool {
  every member in group {
    0 <= member < accounts.size
      and accounts[member].alone.payable > 0
      and group.count_of(member) == 1
  }
}

// Whether the policies at these positions that cover a category all have the same label.
spec fn has_one_label(positions: [Int], labels: [Int], accounts: [Account], name: Text) -> Bool {
  every first in positions {
    every second in positions {
      if accounts[first].policy.covers.has(name) and accounts[second].policy.covers.has(name) {
        labels[first] == labels[second]
      }
    }
  }
}

// Whether two groups have no damaged category in common.
spec fn are_apart(first: [Int], second: [Int], tier: Tier) -> Bool {
  policies = policies_of(tier.accounts)
  every at, loss in tier.losses {
    loss == 0
      or not group_cover(first, policies, tier.categories)[at]
      or not group_cover(second, policies, tier.categories)[at]
  }
}

proof fn labeled_apart(
  tier: Tier,
  liable: [Int],
  labels: [Int],
  first: [Int],
  second: [Int],
  label: Int,
  other_label: Int,
) {
  require labels.size == tier.accounts.size and every at in liable { 0 <= at < labels.size }
  require every at, name in tier.categories {
    tier.losses[at] == 0 or has_one_label(liable, labels, tier.accounts, name)
  }

  require every at in first { liable.has(at) and labels[at] == label }
  require every at in second { liable.has(at) and labels[at] == other_label }
  claim if label != other_label { are_apart(first, second, tier) }
}

proof fn members_add_up_to_less(members: [Int], amounts: [Int]) {
  require every member in members { 0 <= member < amounts.size and members.count_of(member) <= 1 }
  require every amount in amounts { amount >= 0 }
  claim members.sum(member => amounts[member]) <= amounts.sum()

  if members.last() is some(last) {
    rest = members[..members.size - 1]
    members_add_up_to_less(rest, amounts.with_item_at(last, 0))
    prove not rest.has(last)
    prove rest.sum(member => amounts.with_item_at(last, 0)[member])
      == rest.sum(member => amounts[member])
  }
}

spec fn borne_under(account: Account) -> [Int] {
  range_list(0, min(account.withheld.size, account.absorbed.size))
    .map(at => account.withheld[at] + account.absorbed[at])
}

// What's borne under the other policies.
spec fn borne_elsewhere(tier: Tier, at: Int) -> [Int] {
  require 0 <= at < tier.accounts.size

  range_list(0, tier.losses.size)
    .map(category => borne_by_category(tier)[category] - borne_under(tier.accounts[at])[category])
}

// The amounts come to the same whether they're added up by category or by policy.
proof fn columns_add_up(tier: Tier) {
  claim borne_by_category(tier).sum() == tier.accounts.sum(borne)
  claim paid_by_category(tier).sum() == tier.accounts.sum(account => account.paid.sum())

  first_columns_add_up(tier, tier.losses.size)
}

proof fn first_columns_add_up(tier: Tier, size: Int) {
  require 0 <= size <= tier.losses.size
  claim borne_by_category(tier)[..size].sum()
    == tier.accounts.sum(account => account.withheld[..size].sum() + account.absorbed[..size].sum())
  claim paid_by_category(tier)[..size].sum()
    == tier.accounts.sum(account => account.paid[..size].sum())

  if size > 0 { first_columns_add_up(tier, size - 1) }
}

// A policy's own deductible and the others' in a part are at least all that's borne in that part,
// and at most all that's borne anywhere.
proof fn borne_is_between(tier: Tier, at: Int, part: [Bool]) {
  require 0 <= at < tier.accounts.size and part.size == tier.losses.size
  claim total_in(part, borne_by_category(tier))
    <= borne(tier.accounts[at]) + total_in(part, borne_elsewhere(tier, at))
    <= tier.accounts.sum(borne)

  own = borne_under(tier.accounts[at])
  others = borne_elsewhere(tier, at)
  columns_add_up(tier)
  prove own.sum() == borne(tier.accounts[at])
  prove own.sum() + others.sum() == borne_by_category(tier).sum()
  total_adds(part, own, others, borne_by_category(tier))
  total_is_part(part, own)
  total_is_part(part, others)
}

// All that's settled in a policy's cover is either paid there, or borne in its group's cover.
proof fn settled_is_paid_or_borne(tier: Tier, part: [Bool], wider: [Bool]) {
  require part.size == wider.size == tier.losses.size
  require every at, is_in in part {
    if is_in { wider[at] }
  }

  claim total_in(part, settled_by_category(tier))
    <= total_in(part, paid_by_category(tier)) + total_in(wider, borne_by_category(tier))

  total_adds(part, paid_by_category(tier), borne_by_category(tier), settled_by_category(tier))
  total_widens(part, wider, borne_by_category(tier))
}
