// Spreads one category's settlement over its items. The limits were applied to the category's
// total, and each amount is divided exactly here, so rounding can't take a payment over one.
import ./money { Cents, minus, prorate }

// A damaged item. Its loss is its replacement cost.
pub data Item {
  name: Text,
  category: Text,
  replacement_cost: Cents,
  depreciation: Cents = 0,
  replaced_for: Cents? = none,  // What was spent on replacing it. With 0, it won't be replaced.
} where depreciation <= replacement_cost

// The part of the loss that can be claimed, which is often called its actual cash value.
pub fn Item.value(self) -> Cents { @replacement_cost - @depreciation }

// Who bears an item's loss. The customer bears its depreciation, and all but `payments`.
pub data Line {
  item: Item,
  payments: List<Cents>,  // One for each policy.
  withheld: Cents,        // The deductible that came out of the payments.
  absorbed: Cents,        // The deductible that came out of what's over a limit.
  over_limit: Cents,
  not_covered: Cents,
}

pub fn Line.customer_part(self) -> Cents {
  @item.depreciation + @withheld + @absorbed + @over_limit + @not_covered
}

// What was settled for a whole category. `is_covered` says whether any policy covers it.
pub data Totals { payments: List<Cents>, withheld: Cents, absorbed: Cents, is_covered: Bool }

pub fn itemize(items: [Item], totals: Totals) -> List<Line> {
  proved require totals.payments.sum() + totals.withheld + totals.absorbed
    <= items.sum(item => item.value())
  claim result.map(line => line.item) == items
  claim every line in result {
    line.payments.size == totals.payments.size
      and line.payments.sum() + line.customer_part() == line.item.replacement_cost
  }

  claim every policy, total in totals.payments {
    result.sum(line => line.payments[policy]) == total
  }

  claim result.sum(line => line.withheld) == totals.withheld
  claim result.sum(line => line.absorbed) == totals.absorbed

  var left: List<Cents> = items.map(item => item.value())
  withheld = draw(edit left, totals.withheld)
  absorbed = draw(edit left, totals.absorbed)
  var payments = List<List<Cents>>()
  for policy, total in totals.payments {
    invariant payments.size == policy and left.size == items.size
    invariant left.sum() >= totals.payments[policy..].sum()
    invariant every done, row in payments {
      row.size == items.size and row.sum() == totals.payments[done]
    }

    invariant every at, item in items {
      payments.sum(row => row[at]) + withheld[at] + absorbed[at] + left[at] == item.value()
    }

    payments.push(draw(edit left, total))
  }

  List.filled_by(items.size, at => Line {
    item: items[at],
    payments: payments.map(row => row[at]),
    withheld: withheld[at],
    absorbed: absorbed[at],
    over_limit: if totals.is_covered { left[at] } else { 0 },
    not_covered: if totals.is_covered { 0 } else { left[at] },
  })
}

// Takes an amount from what's left of the items' values. Going by what's left, and not by the whole
// values, is what stops the odd cents of several amounts from overdrawing one item.
fn draw(edit left: List<Cents>, amount: Cents) -> List<Cents> {
  proved require amount <= left.sum()
  claim result.size == left.size == (old left).size
  claim result.sum() == amount and left.sum() == (old left).sum() - amount
  claim every at, share in result { left[at] + share == (old left)[at] }

  shares = prorate(amount, left)
  left = minus(left, shares)
  shares
}
