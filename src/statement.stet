// Writes a settlement as plain-text tables.
import printf
import unicode
import ./account { Account }
import ./history { History, Version }
import ./itemizing { Item, Line }
import ./money { Cents, Percent }
import ./policy { holds_back }
import ./settlement { Settlement }

// The statement for the last of these versions.
pub fn write(title: Str, versions: [Version], history: History) -> Text {
  number = versions.size - 1
  items = versions[number].items
  var parts: List<Text> = [
    plain_line("Settlement for {title}") + plain_line(version_name(number, versions[number])),
  ]
  if number > 0 {
    parts.push(
      revised_items(versions[number - 1].items, items, has_replacement_cost(history.latest))
    )
  }

  parts.extend([who_bears_what(history.latest), customer_parts(history.latest)])
  if held_back(items, history.latest) is some(table_text) { parts.push(table_text) }
  parts.extend([terms_applied(history.latest), payments(versions, history), due_now(history)])
  parts.join("\n")
}

fn version_name(number: Int, version: Version) -> Text {
  if number == 0 { "First settlement" } else { "Revision {number}: {version.note}" }
}

fn has_replacement_cost(settled: Settlement) -> Bool {
  settled.accounts.any(account => account.policy.pays_replacement_cost)
}

fn revised_items(before: [Item], after: [Item], shows_replacements: Bool) -> Text {
  var rows: List<List<Text>> = [
    row("REVISED ITEMS", ["Old cost", "New cost", "Old depreciation", "New depreciation"]),
  ]
  if shows_replacements { rows[0].push("Replaced for") }
  for at, item in after {
    earlier = before.get(at)
    if earlier == item { continue }
    var cells: List<Text> = [
      format_or(earlier?.replacement_cost, "new item"),
      money.format(item.replacement_cost),
      format_or(earlier?.depreciation, "-"),
      money.format(item.depreciation),
    ]
    if shows_replacements { cells.push(replaced_for(item)) }
    rows.push(row(item.name, cells))
  }

  if rows.size == 1 { "This revision leaves every item as it was.\n" } else { lay_out(rows) }
}

fn replaced_for(item: Item) -> Text { format_or(item.replaced_for, "not yet") }

fn who_bears_what(settled: Settlement) -> Text {
  item_table(
    "WHO BEARS EACH ITEM",
    ["Loss"] + policy_names(settled) + ["Customer"],
    settled,
    line => {
      [line.item.replacement_cost] + line.payments + [line.customer_part()]
    },
  )
}

fn customer_parts(settled: Settlement) -> Text {
  headings: List<Text> = ["Depreciation", "Deductible", "Absorbed", "Over limit", "Not covered"]
  reasons = item_table("WHY THE CUSTOMER BEARS IT", headings, settled, line => {
    [line.depreciation(), line.withheld, line.absorbed, line.over_limit, line.not_covered]
  })

  reasons + "Absorbed is loss over a limit that also counts as deductible.\n"
}

// A row for each item, under its category. The totals add up the rows as they're printed.
fn item_table(
  title: Str,
  headings: [Text],
  settled: Settlement,
  amounts_of: fn(Line) -> List<Cents>,
) -> Text {
  var rows: List<List<Text>> = [row(title, headings)], subtotals = List<List<Cents>>()
  for section in settled.sections {
    amounts = section.lines.map(amounts_of)
    subtotal = column_totals(amounts, headings.size)
    rows.push(row(section.category, []))
    for at, line in section.lines { rows.push(row("  {line.item.name}", formatted(amounts[at]))) }
    if section.lines.size > 1 {
      rows.push(row("  All {section.category}", formatted(subtotal)))
    }

    subtotals.push(subtotal)
  }

  rows.push(row("Total", formatted(column_totals(subtotals, headings.size))))
  lay_out(rows)
}

fn column_totals(rows: [List<Cents>], columns: Size) -> List<Cents> {
  List.filled_by(columns, column => rows.sum(amounts => amounts[column]))
}

// Lists the items in the file's order. It's none if no depreciation is held back.
fn held_back(items: [Item], settled: Settlement) -> Text? {
  policies = settled.accounts.map(account => account.policy)
  var released = Map<Text, Cents>()
  for section in settled.sections {
    if not holds_back(policies, section.category) { continue }
    for line in section.lines {
      if line.item.depreciation > 0 { released[line.item.name] = line.released }
    }
  }

  if released.is_empty() { return none }

  var rows: List<List<Text>> = [
    row("DEPRECIATION HELD BACK", ["Depreciation", "Replaced for", "Released"]),
  ]
  for item in items {
    amount = released.get(item.name) else continue
    rows.push(row(item.name, [
      money.format(item.depreciation),
      replaced_for(item),
      money.format(amount),
    ]))
  }

  lay_out(rows)
}

fn terms_applied(settled: Settlement) -> Text {
  accounts = settled.accounts
  var rows: List<List<Text>> = [
    row("TERMS APPLIED", policy_names(settled)),
    row("Order", accounts.map(account => "{account.policy.order}")),
  ]
  for section in settled.sections {
    rows.push(row("Limit for {section.category}", accounts.map(account => {
      if account.policy.covers.has(section.category) {
        format_or(account.policy.category_limits.get(section.category), "no limit")
      } else {
        "not covered"
      }
    })))
  }

  rows.extend([
    row("Policy limit", accounts.map(account => format_or(account.policy.limit, "no limit"))),
    policy_row("Deductible", accounts, account => account.policy.deductible),
    yes_or_no_row("May be absorbed", accounts, account => account.policy.absorbs_deductible),
  ])
  if has_replacement_cost(settled) {
    rows.push(
      yes_or_no_row(
        "Pays replacement cost",
        accounts,
        account => account.policy.pays_replacement_cost,
      )
    )
  }

  rows.extend([
    policy_row("Covered loss that reaches it", accounts, account => account.alone.covered),
    policy_row("Would pay without sharing", accounts, account => account.alone.payable),
    policy_row("Deductible withheld", accounts, account => account.withheld.sum()),
    policy_row("Deductible absorbed", accounts, account => account.absorbed.sum()),
    policy_row("Pays", accounts, account => account.paid.sum()),
  ])
  if accounts.any(account => account.policy.cleanup_percent > 0) {
    rows.extend([
      row("Clean-up rate", accounts.map(account => format_rate(account.policy.cleanup_percent))),
      policy_row("Clean-up allowance", accounts, account => account.allowance()),
    ])
  }

  lay_out(rows)
}

fn payments(versions: [Version], history: History) -> Text {
  var rows: List<List<Text>> = [row("PAYMENTS", policy_names(history.latest))]
  for number, due in history.due {
    rows.push(row(version_name(number, versions[number]), due.map(amount => money.format(amount))))
  }

  rows.push(policy_row("Total", history.latest.accounts, account => account.owed()))
  if history.due_if_replaced is some(due) {
    rows.push(row("Due if the rest is replaced", due.map(amount => money.format(amount))))
  }

  lay_out(rows)
}

fn due_now(history: History) -> Text {
  number = history.due.size - 1
  payment = if number == 0 { "Payment" } else { "Extra payment" }
  var text = ""
  for at, amount in history.due[number] {
    insurer = history.latest.accounts[at].policy.name
    text += plain_line(
      if amount < 0 {
        "Overpaid by {insurer}: {money.format(-amount)}"
      } else {
        "{payment} due from {insurer}: {money.format(amount)}"
      }
    )
  }

  text
}

// Names come from the claim file, so they mustn't break a line or control the terminal. In a table,
// `format_table` sees to that.
fn plain_line(text: Str) -> Text { printf.replace_control_chars(text) + "\n" }

fn format_or(amount: Cents?, missing: Str) -> Text {
  if amount is some(cents) { money.format(cents) } else { missing }
}

fn format_rate(percent: Percent) -> Text {
  if percent == 0 { "none" } else { "{percent.text().without_trailing_zeros()}%" }
}

fn policy_names(settled: Settlement) -> List<Text> {
  settled.accounts.map(account => account.policy.name)
}

fn policy_row(label: Str, accounts: [Account], amount_of: fn(Account) -> i128) -> List<Text> {
  row(label, accounts.map(account => money.format(amount_of(account))))
}

fn yes_or_no_row(label: Str, accounts: [Account], is_so: fn(Account) -> Bool) -> List<Text> {
  row(label, accounts.map(account => if is_so(account) { "yes" } else { "no" }))
}

fn formatted(amounts: [Cents]) -> List<Text> { amounts.map(amount => money.format(amount)) }

fn row(label: Str, cells: [Text]) -> List<Text> { [Text(label)] + cells }

// The first row has the headings, and the first column has the labels.
fn lay_out(rows: [List<Text>]) -> Text {
  unicode.format_table(rows, List.filled_by(rows[0].size, at => if at == 0 {
    unicode.Align.left
  } else {
    :right
  }))
}
