// Settles a whole event, from its policies and its items as they stand.
import ./itemizing { Item, Line, Totals, itemize }
import ./listing
import ./money { Cents }
import ./policy { Policy, allows, is_assessed }
import ./ranking
import ./tier { Account, is_deductible_taken, is_matched, keeps_terms, policies_of, settled }

pub data Section { category: Text, lines: List<Line> }

// The payments on each line are in the same order as `accounts`.
pub data Settlement { accounts: List<Account>, sections: List<Section> }

// Whether the insurers' payments and the customer's part add up to each item's loss.
spec fn adds_up(section: Section, policy_count: Int) -> Bool {
  every line in section.lines {
    customer =
      line.item.depreciation + line.withheld + line.absorbed + line.over_limit + line.not_covered
    line.payments.size == policy_count
      and line.payments.sum() + customer == line.item.replacement_cost
  }
}

spec fn paid(section: Section, policy: Int) -> Int {
  section.lines.sum(line => line.payments.get(policy) else 0)
}

spec fn withheld(sections: [Section]) -> Int {
  sections.sum(section => section.lines.sum(line => line.withheld))
}

spec fn absorbed(sections: [Section]) -> Int {
  sections.sum(section => section.lines.sum(line => line.absorbed))
}

// Each section's loss, less depreciation.
spec fn claimable(sections: [Section]) -> [Int] {
  sections.map(section => {
    section.lines.sum(line => line.item.replacement_cost - line.item.depreciation)
  })
}

pub fn settle(policies: [Policy], items: [Item]) -> Settlement {
  // Each policy has one account, each category has one section, and each item has one line.
  claim identical(policies_of(result.accounts), ranking.ranked(policies))
  claim every at, section in result.sections {
    every before in 0..at { result.sections[before].category != section.category }
  }

  claim every item in items {
    any section in result.sections { section.category == item.category }
  }

  claim every section in result.sections {
    section.lines.map(line => line.item) == items.filter(item => item.category == section.category)
  }

  claim every section in result.sections { adds_up(section, policies.size) }

  // The rounded payments for the items keep to every limit.
  claim every at, account in result.accounts {
    every section in result.sections { allows(account.policy, section.category, paid(section, at)) }
  }

  claim every at, account in result.accounts {
    result.sections.sum(section => paid(section, at)) == account.paid.sum()
      and account.paid.sum() <= account.alone.payable
      and if account.policy.limit is some(limit) { account.paid.sum() <= limit }
  }

  // The deductible on the lines is what the accounts took, and none takes its own more than once.
  claim withheld(result.sections) == result.accounts.sum(account => account.withheld.sum())
  claim absorbed(result.sections) == result.accounts.sum(account => account.absorbed.sum())
  claim every account in result.accounts {
    account.withheld.sum() + account.absorbed.sum() <= account.policy.deductible
      and (account.policy.absorbs_deductible or account.absorbed.sum() == 0)
  }

  // Nor is it left out. Each order takes its own.
  claim every account in result.accounts {
    is_deductible_taken(account, ranking.of_order(account.policy.order, result.accounts))
  }

  // Each order pays at least what any one of its policies would alone.
  claim every account in result.accounts {
    is_matched(account, ranking.of_order(account.policy.order, result.accounts))
  }

  // So a policy that has its order to itself pays exactly that, and takes exactly one deductible.
  claim every account in result.accounts {
    if ranking.of_order(account.policy.order, result.accounts).size == 1 {
      account.paid.sum() == account.alone.payable
        and (account.alone.payable == 0 or tier.borne(account) == account.policy.deductible)
    }
  }

  // Each account's figures for a category are those on its lines.
  claim every at, section in result.sections {
    has_deductibles(section, result.accounts, at)
      and every policy, account in result.accounts { paid(section, policy) == account.paid[at] }
  }

  // What a policy would pay alone follows from its terms, and from what the earlier orders leave of
  // the items' loss.
  claim every account in result.accounts {
    left = ranking.reaching(account.policy.order, result.accounts, claimable(result.sections))
    names = result.sections.map(section => section.category)
    is_assessed(account.alone, account.policy, names, left)
  }

  by_category = items.group_by(item => item.category)
  categories = by_category.keys()
  groups = by_category.values()
  losses: List<Cents> = groups.map(group => group.sum(item => item.value()))
  accounts = listing.settle(policies, categories, losses)
  prove every account in accounts {
    peers = ranking.of_order(account.policy.order, accounts)
    if peers.size == 1 { identical(peers, [account]) }
  }

  sections = itemize_categories(categories, groups, accounts)
  prove every at, section in sections {
    section.lines.sum(line => line.item.replacement_cost - line.item.depreciation) == losses[at]
  }

  prove claimable(sections) == losses
  prove sections.map(section => section.category) == categories
  Settlement { accounts, sections }
}

fn itemize_categories(
  categories: [Text],
  groups: [List<Item>],
  accounts: [Account],
) -> List<Section> {
  proved require groups.size == categories.size
  proved require every account in accounts { keeps_terms(account, categories) }
  proved require every at, group in groups {
    accounts.sum(account => settled(account, at)) <= group.sum(item => item.value())
  }

  claim result.size == groups.size
  claim every at, section in result {
    section.category == categories[at] and section.lines.map(line => line.item) == groups[at]
  }

  claim every section in result { adds_up(section, accounts.size) }
  claim every at, section in result {
    every policy, account in accounts { paid(section, policy) == account.paid[at] }
  }

  claim every at, section in result { has_deductibles(section, accounts, at) }
  claim withheld(result) == accounts.sum(account => account.withheld.sum())
  claim absorbed(result) == accounts.sum(account => account.absorbed.sum())

  var sections = List<Section>()
  for at, category in categories {
    invariant sections.size == at
    invariant every done, section in sections {
      section.category == categories[done] and section.lines.map(line => line.item) == groups[done]
    }

    invariant every section in sections { adds_up(section, accounts.size) }
    invariant every done, section in sections {
      every policy, account in accounts { paid(section, policy) == account.paid[done] }
    }

    invariant every done, section in sections { has_deductibles(section, accounts, done) }

    sections.push(Section {
      category,
      lines: itemize(groups[at], totals_for(accounts, at, category)),
    })
  }

  proof deductibles_add_up(sections, accounts)
  sections
}

// Whether a section's lines bear the deductibles of the category at this position.
spec fn has_deductibles(section: Section, accounts: [Account], at: Int) -> Bool {
  section.lines.sum(line => line.withheld)
      == accounts.sum(account => account.withheld.get(at) else 0)
    and section.lines.sum(line => line.absorbed)
      == accounts.sum(account => account.absorbed.get(at) else 0)
}

// The deductibles come to the same whether they're added up by category or by policy.
proof fn deductibles_add_up(sections: [Section], accounts: [Account]) {
  require every account in accounts {
    sections.size <= account.withheld.size and sections.size <= account.absorbed.size
  }

  require every at, section in sections { has_deductibles(section, accounts, at) }
  claim withheld(sections) == accounts.sum(account => account.withheld[..sections.size].sum())
  claim absorbed(sections) == accounts.sum(account => account.absorbed[..sections.size].sum())

  if sections.size > 0 { deductibles_add_up(sections[..sections.size - 1], accounts) }
}

fn totals_for(accounts: [Account], at: Size, category: Str) -> Totals {
  claim result.payments.sum() + result.withheld + result.absorbed
    == accounts.sum(account => settled(account, at))

  Totals {
    payments: accounts.map(account => account.paid[at]),
    withheld: accounts.sum(account => account.withheld[at]),
    absorbed: accounts.sum(account => account.absorbed[at]),
    is_covered: accounts.any(account => account.policy.covers.has(category)),
  }
}
