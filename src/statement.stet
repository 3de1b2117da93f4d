// Writes a settlement as plain-text tables.
import printf
import unicode
import ./itemizing { Line }
import ./money { Cents }
import ./settlement { Settlement }
import ./tier { Account }

pub fn write(title: Str, settled: Settlement) -> Text {
  parts: List<Text> = [
    "Settlement for {printf.replace_control_chars(title)}\n",
    who_bears_what(settled),
    customer_parts(settled),
    terms_applied(settled),
  ]
  parts.join("\n")
}

fn who_bears_what(settled: Settlement) -> Text {
  item_table(
    "WHO BEARS EACH ITEM",
    ["Loss"] + policy_names(settled) + ["Customer"],
    settled,
    line => {
      [line.item.replacement_cost] + line.payments + [line.customer_part()]
    },
  )
}

fn customer_parts(settled: Settlement) -> Text {
  headings: List<Text> = ["Depreciation", "Deductible", "Absorbed", "Over limit", "Not covered"]
  reasons = item_table("WHY THE CUSTOMER BEARS IT", headings, settled, line => {
    [line.item.depreciation, line.withheld, line.absorbed, line.over_limit, line.not_covered]
  })

  reasons + "Absorbed is loss over a limit that also counts as deductible.\n"
}

// A row for each item, under a row that totals its category. The totals add up the rows as printed.
fn item_table(
  title: Str,
  headings: [Text],
  settled: Settlement,
  amounts_of: fn(Line) -> List<Cents>,
) -> Text {
  nothing = List.filled(headings.size, Cents(0))
  var rows: List<List<Text>> = [row(title, headings)], total = copy nothing
  for section in settled.sections {
    var item_rows = List<List<Text>>(), subtotal = copy nothing
    for line in section.lines {
      amounts = amounts_of(line)
      item_rows.push(row("  {line.item.name}", formatted(amounts)))
      subtotal = money.plus(subtotal, amounts)
    }

    rows.push(row(section.category, []))
    rows.append(item_rows)
    if section.lines.size > 1 {
      rows.push(row("  All {section.category}", formatted(subtotal)))
    }

    total = money.plus(total, subtotal)
  }

  rows.push(row("Total", formatted(total)))
  lay_out(rows)
}

fn terms_applied(settled: Settlement) -> Text {
  accounts = settled.accounts
  var rows: List<List<Text>> = [
    row("TERMS APPLIED", policy_names(settled)),
    row("Order", accounts.map(account => "{account.policy.order}")),
  ]
  for section in settled.sections {
    rows.push(row("Limit for {section.category}", accounts.map(account => {
      if account.policy.covers.has(section.category) {
        limit_text(account.policy.category_limits.get(section.category))
      } else {
        "not covered"
      }
    })))
  }

  rows.extend([
    row("Policy limit", accounts.map(account => limit_text(account.policy.limit))),
    policy_row("Deductible", accounts, account => account.policy.deductible),
    row("May be absorbed", accounts.map(account => if account.policy.absorbs_deductible {
      "yes"
    } else {
      "no"
    })),
    policy_row("Covered loss that reaches it", accounts, account => account.alone.covered),
    policy_row("Would pay without sharing", accounts, account => account.alone.payable),
    policy_row("Deductible withheld", accounts, account => account.withheld.sum()),
    policy_row("Deductible absorbed", accounts, account => account.absorbed.sum()),
    policy_row("Pays", accounts, account => account.paid.sum()),
  ])
  lay_out(rows)
}

fn limit_text(limit: Cents?) -> Text {
  if limit is some(amount) { money.format(amount) } else { "no limit" }
}

fn policy_names(settled: Settlement) -> List<Text> {
  settled.accounts.map(account => account.policy.name)
}

fn policy_row(label: Str, accounts: [Account], amount_of: fn(Account) -> Int) -> List<Text> {
  row(label, accounts.map(account => money.format(amount_of(account))))
}

fn formatted(amounts: [Cents]) -> List<Text> { amounts.map(amount => money.format(amount)) }

fn row(label: Str, cells: [Text]) -> List<Text> { [Text(label)] + cells }

// The first row has the headings, and the first column has the labels.
fn lay_out(rows: [List<Text>]) -> Text {
  unicode.format_table(rows, List.filled_by(rows[0].size, at => if at == 0 {
    unicode.Align.left
  } else {
    :right
  }))
}
