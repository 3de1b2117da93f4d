// Keeps a settlement from depending on how its policies and items are listed.
//
// An odd cent goes to whatever is listed first, and one cent can decide much more, such as whether
// policies overlap. So where policies share, the claim is also settled in a fixed order, and that
// settlement stands unless the two differ only by odd cents.
import ./money { Cents }
import ./policy { Assessment, Policy, is_assessed }
import ./ranking { of_order, ranked, reaching }
import ./tier { Account, is_deductible_taken, is_matched, keeps_terms, policies_of, settled }

// The furthest that listing may take an amount from what it is in the fixed order.
const odd_cents = 4

// All that `ranking.settle` claims of its accounts, apart from which policies they're for.
pub spec fn is_settlement(accounts: [Account], categories: [Text], losses: [Int]) -> Bool {
  (every account in accounts { keeps_terms(account, categories) })
    and losses.size == categories.size
    and (every at, loss in losses { accounts.sum(account => settled(account, at)) <= loss })
    and every account in accounts {
      order = account.policy.order
      is_assessed(account.alone, account.policy, categories, reaching(order, accounts, losses))
        and is_deductible_taken(account, of_order(order, accounts))
        and is_matched(account, of_order(order, accounts))
    }
}

// Returns an account for each policy, in the order in which they pay.
pub fn settle(policies: [Policy], categories: [Text], losses: [Cents]) -> List<Account> {
  proved require categories.size == losses.size
  claim identical(policies_of(result), ranked(policies))
  claim is_settlement(result, categories, losses)

  as_listed = ranking.settle(policies, categories, losses)
  if Set.of(policies.map(policy => policy.order)).size == policies.size { return as_listed }

  fixed = settle_in_fixed_order(ranked(policies), categories, losses)
  if differ_by_odd_cents(as_listed, fixed) { as_listed } else { fixed }
}

fn differ_by_odd_cents(first: [Account], second: [Account]) -> Bool {
  theirs = figures(second)
  for at, amount in figures(first) {
    if (amount - theirs[at]).abs() > odd_cents { return false }
  }

  true
}

// Every amount in these accounts, with each one's totals and the total that's paid.
fn figures(accounts: [Account]) -> List<Cents> {
  rows = accounts.flat_map(account => [account.paid, account.withheld, account.absorbed])
  rows.flat_map(row => row + [row.sum()]) + [accounts.sum(account => account.paid.sum())]
}

// Settles the categories from the smallest loss up, and the policies of each order by their terms.
// Names only break ties. The accounts come back as they were listed.
fn settle_in_fixed_order(policies: [Policy], categories: [Text], losses: [Cents]) -> List<Account> {
  proved require categories.size == losses.size
  claim identical(policies_of(result), policies) and is_settlement(result, categories, losses)

  by_loss = Sorting.of(List.filled_by(losses.size, at => (losses[at], categories[at])))
  fixed_categories = pick(categories, by_loss.sorted)
  fixed_losses = pick(losses, by_loss.sorted)
  by_terms = Sorting.of(policies.map(policy => {
    alone = policy.assess(fixed_categories, fixed_losses)
    terms = (policy.deductible, policy.absorbs_deductible, alone.caps, alone.payable)
    (policy.order, terms, alone.covered, alone.within_limits, policy.name)
  }))

  accounts = ranking.settle(pick(policies, by_terms.sorted), fixed_categories, fixed_losses)
  pick(accounts, by_terms.restored).map(account => relisted(account, by_loss.restored))
}

// The positions that put a list in order, and those that put it back.
type Sorting { sorted: List<Int>, restored: List<Int> }

fn Sorting.of<K: Ordered + Copy>(keys: [K]) -> Sorting {
  positions = List.filled_by(keys.size, at => at)
  sorted = positions.sorted_by(at => keys[at])
  Sorting { sorted, restored: positions.sorted_by(at => sorted[at]) }
}

fn pick<T: Copy>(all: [T], positions: [Int]) -> List<T> { positions.map(at => all[at]) }

// The same account, with its categories taken from these positions.
fn relisted(account: Account, positions: [Int]) -> Account {
  Account {
    policy: account.policy,
    alone: Assessment { ..account.alone, caps: pick(account.alone.caps, positions) },
    paid: pick(account.paid, positions),
    withheld: pick(account.withheld, positions),
    absorbed: pick(account.absorbed, positions),
  }
}
