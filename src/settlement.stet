// Settles a whole event, from its policies and its items as they stand.
//
// This is the map of a settlement. `settle` adds up the items into a loss for each category, and
// hands those down through the steps below. Each takes care of one thing, calls the next, and
// returns an account for each of its policies.
//
//   1. `listing.settle_however_listed` sees that how things are listed moves only odd cents.
//   2. `orders.settle_each_order` gives each order what the earlier ones leave.
//   3. `linking.settle_each_set` splits an order into the sets of policies that damage links. In
//      each set, twins.stet then evens out the policies that have the same terms.
//   4. `kinds.settle_by_kind` picks the loss that counts, with or without what's released. Where
//      both kinds of policy share a release, anchoring.stet divides what step 5 finds again, and
//      remainder.stet settles what that leaves.
//   5. `ledger.settle_within_values` shares that loss, and takes the deductibles. The top of
//      ledger.stet lists its own steps.
//
// Last, itemizing.stet spreads each category's amounts over its items.
import ./account {
  Account, borne, is_deductible_taken, is_matched, keeps_terms, policies_of, settled,
  settled_of_value,
}
import ./itemizing { Item, Line, Totals, in_all, itemize }
import ./listing
import ./money { Cents, minus, plus }
import ./policy { Policy, allows, holds_back, is_assessed, loss_for }
import ./orders
import ./twins { pay_alike }

pub data Section { category: Text, lines: List<Line> }

// The payments on each line are in the same order as `accounts`.
pub data Settlement { accounts: List<Account>, sections: List<Section> }

// Whether the insurers' payments and the customer's part add up to each item's loss.
spec fn adds_up(section: Section, policy_count: Int) -> Bool {
  every line in section.lines {
    customer = line.item.depreciation
      - line.released
      + line.withheld
      + line.absorbed
      + line.over_limit
      + line.not_covered
    line.payments.size == policy_count
      and line.payments.sum() + customer == line.item.replacement_cost
  }
}

spec fn paid(section: Section, policy: Int) -> Int {
  section.lines.sum(line => line.payments.get(policy) else 0)
}

spec fn withheld(sections: [Section]) -> Int {
  sections.sum(section => section.lines.sum(line => line.withheld))
}

spec fn absorbed(sections: [Section]) -> Int {
  sections.sum(section => section.lines.sum(line => line.absorbed))
}

spec fn value_of(item: Item) -> Int { item.replacement_cost - item.depreciation }

// Each section's loss, less depreciation.
spec fn values_of(sections: [Section]) -> [Int] {
  sections.map(section => section.lines.sum(line => value_of(line.item)))
}

// The same, with what's released.
spec fn claimable(sections: [Section]) -> [Int] {
  sections.map(section => section.lines.sum(line => value_of(line.item) + line.released))
}

// An item that a replacement-cost policy covers releases what was spent above its depreciated
// value, up to its depreciation.
spec fn release(item: Item, policies: [Policy]) -> Int {
  is_covered = any policy in policies {
    policy.pays_replacement_cost and policy.covers.has(item.category)
  }

  if is_covered and item.replaced_for is some(spent) and spent > value_of(item) {
    min(spent - value_of(item), item.depreciation)
  } else {
    0
  }
}

// Whether the insurers pay no more for each item than its value and what's released, and the
// depreciated-value policies together no more than its value.
spec fn keeps_to_values(section: Section, accounts: [Account]) -> Bool {
  every line in section.lines {
    of_value = range_list(0, min(accounts.size, line.payments.size))
      .sum(at => if accounts[at].policy.pays_replacement_cost { 0 } else { line.payments[at] })
    of_value <= value_of(line.item) and line.payments.sum() <= value_of(line.item) + line.released
  }
}

pub fn settle(policies: [Policy], items: [Item]) -> Settlement {
  // Each policy has one account, each category has one section, and each item has one line.
  claim identical(policies_of(result.accounts), orders.by_order(policies))
  claim every at, section in result.sections {
    every before in 0..at { result.sections[before].category != section.category }
  }

  claim every item in items {
    any section in result.sections { section.category == item.category }
  }

  claim every section in result.sections {
    section.lines.map(line => line.item) == items.filter(item => item.category == section.category)
  }

  claim every section in result.sections { adds_up(section, policies.size) }
  claim every section in result.sections {
    every line in section.lines { line.released == release(line.item, policies) }
  }

  claim every section in result.sections { keeps_to_values(section, result.accounts) }

  // The rounded payments for the items keep to every limit.
  claim every at, account in result.accounts {
    every section in result.sections { allows(account.policy, section.category, paid(section, at)) }
  }

  claim every at, account in result.accounts {
    result.sections.sum(section => paid(section, at)) == account.paid.sum()
      and account.paid.sum() <= account.alone.payable
      and if account.policy.limit is some(limit) { account.paid.sum() <= limit }
  }

  // The deductible on the lines is what the accounts took, and none takes its own more than once.
  claim withheld(result.sections) == result.accounts.sum(account => account.withheld.sum())
  claim absorbed(result.sections) == result.accounts.sum(account => account.absorbed.sum())
  claim every account in result.accounts {
    account.withheld.sum() + account.absorbed.sum() <= account.policy.deductible
      and (account.policy.absorbs_deductible or account.absorbed.sum() == 0)
  }

  // Nor is it left out. Each order takes its own.
  claim every account in result.accounts {
    is_deductible_taken(account, orders.of_order(account.policy.order, result.accounts))
  }

  // Each order pays at least what any one of its policies would alone.
  claim every account in result.accounts {
    is_matched(account, orders.of_order(account.policy.order, result.accounts))
  }

  // So a policy that has its order to itself pays exactly that, and takes exactly one deductible.
  claim every account in result.accounts {
    if orders.of_order(account.policy.order, result.accounts).size == 1 {
      account.paid.sum() == account.alone.payable
        and (account.alone.payable == 0 or borne(account) == account.policy.deductible)
    }
  }

  // Neither a name nor a place in the list decides who pays.
  claim pay_alike(result.accounts)

  // Each account's figures for a category are those on its lines.
  claim every at, section in result.sections {
    has_deductibles(section, result.accounts, at)
      and every policy, account in result.accounts { paid(section, policy) == account.paid[at] }
  }

  // What a policy would pay alone follows from its terms, and from what the earlier orders leave of
  // the items' loss. Released depreciation only counts if it pays replacement cost.
  claim every account in result.accounts {
    own = loss_for(account.policy, claimable(result.sections), values_of(result.sections))
    left = orders.reaching(account.policy.order, result.accounts, own)
    names = result.sections.map(section => section.category)
    is_assessed(account.alone, account.policy, names, left)
  }

  by_category = items.group_by(item => item.category)
  categories = by_category.keys()
  groups = by_category.values()
  released =
    List.filled_by(groups.size, at => releases(groups[at], holds_back(policies, categories[at])))
  values: List<Cents> = groups.map(group => group.sum(item => item.value()))
  losses = plus(values, released.map(amounts => amounts.sum()))
  accounts = listing.settle_however_listed(policies, categories, losses, values)
  prove every account in accounts {
    peers = orders.of_order(account.policy.order, accounts)
    if peers.size == 1 { identical(peers, [account]) }
  }

  sections = itemize_categories(categories, groups, released, accounts)
  prove every at, section in sections {
    section.lines.sum(line => value_of(line.item)) == values[at]
      and section.lines.sum(line => line.released) == released[at].sum()
  }

  prove claimable(sections) == losses and values_of(sections) == values
  prove sections.map(section => section.category) == categories
  Settlement { accounts, sections }
}

fn releases(items: [Item], is_held_back: Bool) -> List<Cents> {
  items.map(item => if is_held_back { item.releasable() } else { 0 })
}

// Whether the accounts settle no more of the category at this position than its items have lost.
spec fn fits(accounts: [Account], at: Int, items: [Item], released: [Int]) -> Bool {
  released.size == items.size
    and (every number, item in items { released[number] <= item.depreciation })
    and settled_of_value(accounts, at) <= items.sum(value_of)
    and accounts.sum(account => settled(account, at)) <= items.sum(value_of) + released.sum()
}

fn itemize_categories(
  categories: [Text],
  groups: [List<Item>],
  released: [List<Cents>],
  accounts: [Account],
) -> List<Section> {
  proved require groups.size == categories.size and released.size == categories.size
  proved require every account in accounts { keeps_terms(account, categories) }
  proved require every at, group in groups { fits(accounts, at, group, released[at]) }
  claim result.size == groups.size
  claim every at, section in result {
    section.category == categories[at] and section.lines.map(line => line.item) == groups[at]
  }

  claim every at, section in result { section.lines.map(line => line.released) == released[at] }
  claim every section in result {
    adds_up(section, accounts.size) and keeps_to_values(section, accounts)
  }

  claim every at, section in result {
    every policy, account in accounts { paid(section, policy) == account.paid[at] }
  }

  claim every at, section in result { has_deductibles(section, accounts, at) }
  claim withheld(result) == accounts.sum(account => account.withheld.sum())
  claim absorbed(result) == accounts.sum(account => account.absorbed.sum())

  var sections = List<Section>()
  for at, category in categories {
    invariant sections.size == at

    sections.push(itemize_category(category, at, groups[at], released[at], accounts))
  }

  proof deductibles_add_up(sections, accounts)
  sections
}

fn itemize_category(
  category: Text,
  at: Size,
  items: [Item],
  released: [Cents],
  accounts: [Account],
) -> Section {
  proved require every account in accounts {
    at < account.paid.size and at < account.withheld.size and at < account.absorbed.size
  }

  proved require fits(accounts, at, items, released)
  claim result.category == category and result.lines.map(line => line.item) == items
  claim result.lines.map(line => line.released) == released
  claim adds_up(result, accounts.size) and keeps_to_values(result, accounts)
  claim every policy, account in accounts { paid(result, policy) == account.paid[at] }
  claim has_deductibles(result, accounts, at)

  // With nothing released, the kinds are alike, and even their odd cents don't depend on the kind.
  all = totals_for(accounts, at)
  first = if released.sum() > 0 { totals_of_value(accounts, at) } else { copy all }
  rest = Totals {
    payments: minus(all.payments, first.payments),
    withheld: all.withheld - first.withheld,
    absorbed: all.absorbed - first.absorbed,
  }

  is_covered = accounts.any(account => account.policy.covers.has(category))
  lines = itemize(items, released, first, rest, is_covered)
  prove every policy, account in accounts {
    account.policy.pays_replacement_cost or rest.payments[policy] == 0
  }

  Section { category, lines }
}

// Whether a section's lines bear the deductibles of the category at this position.
spec fn has_deductibles(section: Section, accounts: [Account], at: Int) -> Bool {
  section.lines.sum(line => line.withheld)
      == accounts.sum(account => account.withheld.get(at) else 0)
    and section.lines.sum(line => line.absorbed)
      == accounts.sum(account => account.absorbed.get(at) else 0)
}

// The deductibles come to the same whether they're added up by category or by policy.
proof fn deductibles_add_up(sections: [Section], accounts: [Account]) {
  require every account in accounts {
    sections.size <= account.withheld.size and sections.size <= account.absorbed.size
  }

  require every at, section in sections { has_deductibles(section, accounts, at) }
  claim withheld(sections) == accounts.sum(account => account.withheld[..sections.size].sum())
  claim absorbed(sections) == accounts.sum(account => account.absorbed[..sections.size].sum())

  if sections.size > 0 { deductibles_add_up(sections[..sections.size - 1], accounts) }
}

fn totals_for(accounts: [Account], at: Size) -> Totals {
  claim in_all(result) == accounts.sum(account => settled(account, at))

  Totals {
    payments: accounts.map(account => account.paid[at]),
    withheld: accounts.sum(account => account.withheld[at]),
    absorbed: accounts.sum(account => account.absorbed[at]),
  }
}

// The same, with nothing for the policies that pay replacement cost.
fn totals_of_value(accounts: [Account], at: Size) -> Totals {
  claim in_all(result) == settled_of_value(accounts, at)

  Totals {
    payments: accounts.map(account => if account.is_depreciated() { account.paid[at] } else { 0 }),
    withheld: accounts.sum(account => if account.is_depreciated() {
      account.withheld[at]
    } else {
      0
    }),
    absorbed: accounts.sum(account => if account.is_depreciated() {
      account.absorbed[at]
    } else {
      0
    }),
  }
}
