// Keeps a settlement from depending on how its policies and items are listed.
//
// An odd cent goes to whatever is listed first, and one cent can decide much more, such as whether
// policies overlap. So where policies share, the claim is also settled in a fixed order, and that
// settlement stands unless the two differ only by odd cents.
part proofs/listing

import ./account {
  Account, borne, has_size, is_deductible_taken, is_matched, keeps_terms, policies_of, relief,
  settled, settled_of_value,
}
import ./lists { positions_of }
import ./money { Cents, odd_cents }
import ./policy { Assessment, Policy, are_values, in_cover, is_assessed, loss_for }
import ./orders { is_by_order, is_in_turn, is_settlement, of_order, by_order, reaching }

// Returns an account for each policy, in the order in which they pay.
pub fn settle_however_listed(
  policies: [Policy],
  categories: [Text],
  losses: [Cents],
  values: [Cents],
) -> List<Account> {
  proved require categories.size == losses.size and are_values(values, losses)
  claim identical(policies_of(result), by_order(policies))
  claim is_settlement(result, categories, losses, values)

  as_listed = orders.settle_each_order(policies, categories, losses, values)
  if Set.of(policies.map(policy => policy.order)).size == policies.size { return as_listed }

  fixed = settle_in_fixed_order(by_order(policies), categories, losses, values)
  if differ_by_odd_cents(as_listed, fixed) { as_listed } else { fixed }
}

fn differ_by_odd_cents(first: [Account], second: [Account]) -> Bool {
  theirs = figures(second)
  for at, amount in figures(first) {
    if (amount - theirs[at]).abs() > odd_cents { return false }
  }

  true
}

// What each policy pays for each category and in all, what they pay together, and the deductible
// that's withheld and absorbed in each category.
fn figures(accounts: [Account]) -> List<Cents> {
  totals: List<Cents> = accounts.map(account => account.paid.sum())
  var all = accounts.flat_map(account => account.paid) + totals + [totals.sum()]
  for at in 0..accounts[0].paid.size {
    all.push(accounts.sum(account => account.withheld[at]))
    all.push(accounts.sum(account => account.absorbed[at]))
  }

  all
}

// Settles the categories from the smallest loss up, and the policies of each order by their terms.
// Names only break ties. The accounts come back as they were listed.
fn settle_in_fixed_order(
  policies: [Policy],
  categories: [Text],
  losses: [Cents],
  values: [Cents],
) -> List<Account> {
  proved require categories.size == losses.size and are_values(values, losses)
  claim identical(policies_of(result), policies)
    and is_settlement(result, categories, losses, values)

  by_loss = Sorting.of(positions_of(losses.size).sorted_by(at => (losses[at], categories[at])))
  fixed_categories = pick(categories, by_loss.sorted)
  fixed_losses = pick(losses, by_loss.sorted)
  fixed_values = pick(values, by_loss.sorted)
  keys = policies.map(
    policy => sort_key(policy, fixed_categories, policy.own_loss(fixed_losses, fixed_values))
  )
  by_terms = Sorting.of(
    positions_of(policies.size).sorted_by(at => keys[at]).sorted_by(at => policies[at].order)
  )

  fixed_policies = pick(policies, by_terms.sorted)
  accounts = orders.settle_each_order(fixed_policies, fixed_categories, fixed_losses, fixed_values)
  prove identical(policies_of(accounts), fixed_policies)

  in_order = pick(accounts, by_terms.restored)
  prove identical(policies_of(in_order), policies)
  proof any_order_is_settled(accounts, in_order, fixed_categories, fixed_losses, fixed_values)

  as_listed = in_order.map(account => relisted(account, by_loss.restored))
  proof any_listing_is_settled(
    in_order, fixed_categories, fixed_losses, fixed_values, by_loss.restored, as_listed, categories,
    losses, values,
  )
  as_listed
}

// A policy's terms, as far as they bear on these losses. A limit that can't be reached doesn't,
// and nor does absorbing where nothing is over a limit.
fn sort_key(policy: Policy, categories: [Text], losses: [Cents]) -> (List<Cents>, Bool, Text) {
  require categories.size == losses.size

  alone = policy.assess(categories, losses)
  amounts = [policy.deductible] + alone.caps + [alone.covered, alone.within_limits]
  (amounts, policy.absorbs_deductible and alone.has_excess(), policy.name)
}

// The positions that put a list in order, and those that put it back.
type Sorting { sorted: List<Int>, restored: List<Int> }
  claim is_reordering(@sorted) and is_reordering(@restored) and @sorted.size == @restored.size
  claim every at, position in @restored { @sorted[position] == at }

fn Sorting.of(sorted: [Int]) -> Sorting {
  proved require is_reordering(sorted)
  claim result.sorted == sorted

  restored = positions_of(sorted.size).sorted_by(at => sorted[at])
  proof sorting_inverts(sorted, restored)
  Sorting { sorted, restored }
}

fn pick<T: Copy>(all: [T], positions: [Int]) -> List<T> {
  proved require is_reordering(positions) and positions.size == all.size
  claim is_picked(result, all, positions) and is_permutation(result, all)

  picked = positions.map(at => all[at])
  proof picking_permutes(picked, all, positions)
  picked
}

// The same account, with its categories taken from these positions.
fn relisted(account: Account, positions: [Int]) -> Account {
  proved require is_reordering(positions) and has_size(account, positions.size)
  claim is_relisted(result, account, positions)

  Account {
    policy: account.policy,
    alone: Assessment { ..account.alone, caps: pick(account.alone.caps, positions) },
    paid: pick(account.paid, positions),
    withheld: pick(account.withheld, positions),
    absorbed: pick(account.absorbed, positions),
  }
}
