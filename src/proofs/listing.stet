// Lemmas for proving that a settlement is still one when its policies or categories are reordered.
part of listing

// Whether these are the positions of a list of their size, each once.
spec fn is_reordering(positions: [Int]) -> Bool {
  is_permutation(positions, range_list(0, positions.size))
    and every at in positions { 0 <= at < positions.size }
}

// Sorting the positions by a reordering of them gives its inverse.
proof fn sorting_inverts(sorted: [Int], restored: [Int]) {
  require is_reordering(sorted) and is_reordering(restored) and sorted.size == restored.size
  require every at, position in restored {
    every before in 0..at { sorted[restored[before]] <= sorted[position] }
  }

  claim every at, position in restored { sorted[position] == at }

  both = restored.map(position => sorted[position])
  picking_permutes(both, sorted, restored)
  permutation_sorted(both, range_list(0, sorted.size), (a, b) => a < b)
}

spec fn is_picked<T: Exact>(picked: [T], all: [T], positions: [Int]) -> Bool {
  picked.size == positions.size == all.size and every at, position in positions {
    0 <= position < all.size and identical(picked[at], all[position])
  }
}

proof fn picking_permutes<T: Exact>(picked: [T], all: [T], positions: [Int]) {
  require is_reordering(positions) and is_picked(picked, all, positions)
  claim is_permutation(picked, all)

  if all.size > 0 {
    prove identical(positions.map(at => all.get(at) else all[0]), picked)
    prove identical(range_list(0, all.size).map(at => all.get(at) else all[0]), all)
  }
}

proof fn picking_keeps_sum(picked: [Int], all: [Int], positions: [Int]) {
  require is_reordering(positions) and is_picked(picked, all, positions)
  claim picked.sum() == all.sum()

  picking_permutes(picked, all, positions)
}

proof fn any_order_is_settled(
  before: [Account],
  after: [Account],
  categories: [Text],
  losses: [Int],
  values: [Int],
) {
  require is_permutation(after, before) and is_settlement(before, categories, losses, values)
  claim is_settlement(after, categories, losses, values)

  prove every account in after {
    is_in_turn(account, after, categories, loss_for(account.policy, losses, values))
  } by {
    any_order_is_in_turn(
      account,
      before,
      after,
      categories,
      loss_for(account.policy, losses, values),
    )
  }
}

proof fn any_order_is_in_turn(
  account: Account,
  before: [Account],
  after: [Account],
  categories: [Text],
  losses: [Int],
) {
  require is_permutation(after, before)
  require every each in after { has_size(each, losses.size) }
  require is_in_turn(account, before, categories, losses)
  claim is_in_turn(account, after, categories, losses)

  order = account.policy.order
  permutation_filter(after, before, each => each.policy.order < order)
  prove reaching(order, after, losses) == reaching(order, before, losses)
}

spec fn is_relisted(after: Account, before: Account, positions: [Int]) -> Bool {
  identical(after.policy, before.policy)
    and after.alone.covered == before.alone.covered
    and after.alone.within_limits == before.alone.within_limits
    and after.alone.payable == before.alone.payable
    and is_picked(after.alone.caps, before.alone.caps, positions)
    and is_picked(after.paid, before.paid, positions)
    and is_picked(after.withheld, before.withheld, positions)
    and is_picked(after.absorbed, before.absorbed, positions)
    and after.alone.caps.sum() == before.alone.caps.sum()
    and after.paid.sum() == before.paid.sum()
    and after.withheld.sum() == before.withheld.sum()
    and after.absorbed.sum() == before.absorbed.sum()
}

spec fn are_relisted(after: [Account], before: [Account], positions: [Int]) -> Bool {
  after.size == before.size
    and every at, account in after { is_relisted(account, before[at], positions) }
}

proof fn any_listing_is_settled(
  before: [Account],
  categories: [Text],
  losses: [Int],
  values: [Int],
  positions: [Int],
  after: [Account],
  new_categories: [Text],
  new_losses: [Int],
  new_values: [Int],
) {
  require is_reordering(positions) and are_relisted(after, before, positions)
  require is_picked(new_categories, categories, positions)
  require is_picked(new_losses, losses, positions) and is_picked(new_values, values, positions)
  require is_settlement(before, categories, losses, values)
  claim is_settlement(after, new_categories, new_losses, new_values)

  prove every account in after { keeps_terms(account, new_categories) }
  prove every at, position in positions {
    after.sum(account => settled(account, at)) == before.sum(account => settled(account, position))
      and settled_of_value(after, at) == settled_of_value(before, position)
  }

  prove every at, account in after {
    is_in_turn(account, after, new_categories, loss_for(account.policy, new_losses, new_values))
  } by {
    own = loss_for(account.policy, losses, values)
    order = account.policy.order
    relisting_keeps_turns(after, before, positions, account.policy)
    prove is_in_turn(before[at], before, categories, own)
    left = reaching(order, before, own)
    new_left = reaching(order, after, loss_for(account.policy, new_losses, new_values))
    relisting_keeps_cover(account.policy, categories, left, positions, new_categories, new_left)
    prove is_assessed(account.alone, account.policy, new_categories, new_left)
  }
}

// Relisting changes none of the sums over a policy's own order, or over those before it.
proof fn relisting_keeps_turns(
  after: [Account],
  before: [Account],
  positions: [Int],
  policy: Policy,
) {
  require are_relisted(after, before, positions)
  claim of_order(policy.order, after).sum(borne) == of_order(policy.order, before).sum(borne)
  claim relief(policy, of_order(policy.order, after))
    == relief(policy, of_order(policy.order, before))
  claim of_order(policy.order, after).sum(other => other.paid.sum())
    == of_order(policy.order, before).sum(other => other.paid.sum())
  claim every at, position in positions {
    after.filter(other => other.policy.order < policy.order).sum(other => settled(other, at))
      == before
        .filter(other => other.policy.order < policy.order)
        .sum(other => settled(other, position))
  }

  if after.size > 0 {
    relisting_keeps_turns(after[..after.size - 1], before[..before.size - 1], positions, policy)
  }
}

proof fn relisting_keeps_cover(
  policy: Policy,
  categories: [Text],
  losses: [Int],
  positions: [Int],
  new_categories: [Text],
  new_losses: [Int],
) {
  require is_reordering(positions) and is_picked(new_categories, categories, positions)
  require is_picked(new_losses, losses, positions)
  claim in_cover(policy, new_categories, new_losses) == in_cover(policy, categories, losses)

  all = range_list(0, positions.size)
  picking_keeps_sum(
    all.map(at => if policy.covers.has(new_categories[at]) { new_losses[at] } else { 0 }),
    all.map(at => if policy.covers.has(categories[at]) { losses[at] } else { 0 }),
    positions,
  )
}
