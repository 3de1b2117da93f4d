// Reads the figures back out of a printed statement, and checks them against the claim.
import ./itemizing { Item }
import ./model
import ./money { Cents, Rate }
import ./policy { Policy }
import ./settlement

// A printed table's cells, by the label of their row. The title is the label of the headings.
data Table { rows: Map<Text, List<Text>> }

fn find_table(statement: Str, title: Str) -> Table {
  block = statement.split_text("\n\n").first_where(block => block.starts_with(title))
    else panic("the statement has every table")
  var rows = Map<Text, List<Text>>()
  for line in block.lines() {
    cells = line.split_text("  ").map(cell => Text(cell.trim())).filter(cell => cell != "")
    expect not rows.has(cells[0])
    rows[cells[0]] = copy cells[1..]
  }

  Table { rows }
}

fn cents(cell: Str) -> Int {
  expect cell.find('.') == cell.size - 3
  cell.replace(",", "").replace(".", "").to_int() else panic("a cell holds an amount")
}

fn Table.amounts(self, label: Str) -> List<Int> { @rows[label].map(cell => cents(cell)) }

// Adds up one column over the rows of these items.
fn Table.total(self, items: [Item], column: Size) -> Int {
  items.sum(item => @amounts(item.name)[column])
}

fn Table.expect_totals(self, items: [Item]) {
  for column, total in @amounts("Total") {
    expect total == @total(items, column)
    for category, group in items.group_by(item => item.category) {
      if group.size > 1 {
        expect @amounts("All {category}")[column] == @total(group, column)
      }
    }
  }
}

// The statement has a column for each policy, in this order.
fn by_order(policies: [Policy]) -> List<Policy> { policies.sorted_by(policy => policy.order) }

// Checks rules 1 to 3 and 10 of NOTES.md, from nothing but the claim and what's printed.
pub fn expect_rules(statement: Str, policies: [Policy], items: [Item]) {
  bearers = find_table(statement, "WHO BEARS EACH ITEM")
  reasons = find_table(statement, "WHY THE CUSTOMER BEARS IT")
  terms = find_table(statement, "TERMS APPLIED")
  bearers.expect_totals(items)
  reasons.expect_totals(items)
  for item in items {
    row = bearers.amounts(item.name)
    why = reasons.amounts(item.name)
    expect row[0] == item.replacement_cost and row[1..].sum() == row[0]
    released = model.released(item, policies)
    expect why[0] == item.depreciation - released and why.sum() == row.last()
    expect row.all(amount => amount >= 0) and why.all(amount => amount >= 0)

    var of_value = 0
    for at, policy in by_order(policies) {
      if not policy.pays_replacement_cost { of_value += row[1 + at] }
    }

    value = item.replacement_cost - item.depreciation
    expect of_value <= value and row[1..1 + policies.size].sum() <= value + released
  }

  withheld = terms.amounts("Deductible withheld")
  absorbed = terms.amounts("Deductible absorbed")
  expect withheld.sum() == reasons.total(items, 1) and absorbed.sum() == reasons.total(items, 2)
  for at, policy in by_order(policies) {
    paid = bearers.total(items, 1 + at)
    expect paid == terms.amounts("Pays")[at] and paid <= (policy.limit else paid)
    sent = find_table(statement, "PAYMENTS").amounts("Total")[at]
    expect paid <= sent <= (policy.limit else sent)
    for category, group in items.group_by(item => item.category) {
      most = if policy.covers.has(category) { policy.category_limits.get(category) } else { 0 }
      expect bearers.total(group, 1 + at) <= (most else paid)
    }

    expect withheld[at] + absorbed[at] <= policy.deductible
    if paid > 0 and policies.count(other => other.order == policy.order) == 1 {
      expect withheld[at] + absorbed[at] == policy.deductible
    }
  }
}

// Checks that each figure is the settlement's own, and is under the right heading.
pub fn expect_settlement(statement: Str, policies: [Policy], items: [Item]) {
  settled = settlement.settle(policies, items)
  names = by_order(policies).map(policy => policy.name)
  bearers = find_table(statement, "WHO BEARS EACH ITEM")
  reasons = find_table(statement, "WHY THE CUSTOMER BEARS IT")
  terms = find_table(statement, "TERMS APPLIED")
  expect bearers.rows["WHO BEARS EACH ITEM"][1..1 + names.size] == names
  expect terms.rows["TERMS APPLIED"] == names
  for line in settled.sections.flat_map(section => section.lines) {
    expect bearers.amounts(line.item.name)[1..1 + names.size]
      == line.payments.map(paid => Int(paid))
    expect reasons.amounts(line.item.name)[1..]
      == [Int(line.withheld), line.absorbed, line.over_limit, line.not_covered]
  }

  for at, account in settled.accounts {
    policy = account.policy
    expect terms.rows["Order"][at] == "{policy.order}"
    expect_limit(terms.rows["Policy limit"][at], policy.limit)
    for item in items {
      cell = terms.rows["Limit for {item.category}"][at]
      if policy.covers.has(item.category) {
        expect_limit(cell, policy.category_limits.get(item.category))
      } else {
        expect cell == "not covered"
      }
    }

    expect terms.amounts("Deductible")[at] == policy.deductible
    expect terms.rows["May be absorbed"][at] == if policy.absorbs_deductible { "yes" } else { "no" }
    expect terms.rows.has("Pays replacement cost") == has_replacement_cost(policies)
    if terms.rows.get("Pays replacement cost") is some(cells) {
      expect cells[at] == if policy.pays_replacement_cost { "yes" } else { "no" }
    }

    expect terms.amounts("Covered loss that reaches it")[at] == account.alone.covered
    expect terms.amounts("Would pay without sharing")[at] == account.alone.payable
    expect terms.amounts("Deductible withheld")[at] == account.withheld.sum()
    expect terms.amounts("Deductible absorbed")[at] == account.absorbed.sum()
  }
}

fn has_replacement_cost(policies: [Policy]) -> Bool {
  policies.any(policy => policy.pays_replacement_cost)
}

fn expect_spent(cell: Str, item: Item) {
  if item.replaced_for is some(spent) {
    expect cents(cell) == spent
  } else {
    expect cell == "not yet"
  }
}

// Checks that the items whose depreciation is held back, and no others, are listed in the file's
// order.
pub fn expect_held_back(statement: Str, policies: [Policy], items: [Item]) {
  title = "DEPRECIATION HELD BACK"
  replacing = policies.filter(policy => policy.pays_replacement_cost)
  held = items.filter(
    item => item.depreciation > 0 and replacing.any(policy => policy.covers.has(item.category))
  )
  expect statement.contains(title) == (held.size > 0)
  if held.is_empty() { return }

  rows = find_table(statement, title).rows
  expect rows.keys()[1..] == held.map(item => item.name)
  for item in held {
    [depreciation, spent, released] = rows[item.name] else panic("there are three columns")
    expect cents(depreciation) == item.depreciation
      and cents(released) == model.released(item, policies)
    expect_spent(spent, item)
  }
}

// Checks each policy's clean-up rate and allowance, which are only shown if some policy has one.
pub fn expect_allowances(statement: Str, policies: [Policy]) {
  if policies.all(policy => policy.cleanup_percent == 0) {
    expect not statement.contains("Clean-up")
    return
  }

  terms = find_table(statement, "TERMS APPLIED")
  expect terms.rows.keys().last_items(3) == ["Pays", "Clean-up rate", "Clean-up allowance"]
  for at, policy in by_order(policies) {
    paid = terms.amounts("Pays")[at]
    expect paid + terms.amounts("Clean-up allowance")[at] == model.with_cleanup(policy, paid)

    cell = terms.rows["Clean-up rate"][at]
    expect (cell == "none") == (policy.cleanup_percent == 0)
    if cell == "none" { continue }

    rate = cell.strip_suffix("%") else panic("a rate is a percentage")
    expect Rate.read(rate) == policy.cleanup_percent
    expect not rate.ends_with(".") and not (rate.contains(".") and rate.ends_with("0"))
  }
}

fn expect_limit(cell: Str, limit: Cents?) {
  if limit is some(most) { expect cents(cell) == most } else { expect cell == "no limit" }
}

// What each insurer owes for these items, with its allowance.
fn owed(policies: [Policy], items: [Item]) -> List<Int> {
  settlement.settle(policies, items).accounts
    .map(account => model.with_cleanup(account.policy, account.paid.sum()))
}

// Checks rule 4: each payment takes an insurer to what it owes for the costs as they then stood.
pub fn expect_payments(statement: Str, policies: [Policy], versions: [List<Item>]) {
  payments = find_table(statement, "PAYMENTS")
  names = by_order(policies).map(policy => policy.name)
  expect payments.rows["PAYMENTS"] == names
  expect payments.rows.size == versions.size + if has_replacement_cost(policies) { 3 } else { 2 }

  var paid = names.map(_ => 0), due = List<Int>()
  for number, items in versions {
    label: Text = if number == 0 { "First settlement" } else { "Revision {number}: note {number}" }
    due = payments.amounts(label)
    for at, amount in due { paid[at] += amount }
    expect paid == owed(policies, items)
  }

  expect payments.amounts("Total") == paid
  if has_replacement_cost(policies) {
    var replaced = copy versions[versions.size - 1]
    for edit item in replaced {
      if item.replaced_for is none { item.replaced_for = item.replacement_cost }
    }

    waiting = payments.amounts("Due if the rest is replaced")
    for at, total in owed(policies, replaced) { expect paid[at] + waiting[at] == total }
  }

  kind = if versions.size == 1 { "Payment" } else { "Extra payment" }
  for at, line in statement.lines().last_items(names.size) {
    (words, some(amount)) = line.cut_text(": ") else panic("a line ends with its amount")
    expect cents(amount) == due[at].abs()
    expect words
      == if due[at] < 0 { "Overpaid by {names[at]}" } else { "{kind} due from {names[at]}" }
  }
}

// Checks that the revised items, and no others, are listed with their old and new amounts.
pub fn expect_revised(statement: Str, policies: [Policy], before: [Item], after: [Item]) {
  if before == after {
    expect statement.contains("This revision leaves every item as it was.")
    return
  }

  revised = find_table(statement, "REVISED ITEMS")
  for item in after {
    expect revised.rows.has(item.name) == not before.has(item)
    cells = revised.rows.get(item.name) else continue
    expect cells.size == if has_replacement_cost(policies) { 5 } else { 4 }
    if cells.get(4) is some(spent) { expect_spent(spent, item) }

    [old_cost, cost, old_depreciation, depreciation, ..] = cells else never
    expect cents(cost) == item.replacement_cost and cents(depreciation) == item.depreciation
    if before.first_where(each => each.name == item.name) is some(was) {
      expect cents(old_cost) == was.replacement_cost and cents(old_depreciation) == was.depreciation
    } else {
      expect old_cost == "new item" and old_depreciation == "-"
    }
  }
}
