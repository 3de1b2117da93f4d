// Spreads one category's settlement over its items. The limits were applied to the category's
// total, and each amount is divided exactly here, so rounding can't take a payment over one.
import ./money { Cents, minus, plus, prorate }

// A damaged item. Its loss is its replacement cost.
pub data Item {
  name: Text,
  category: Text,
  replacement_cost: Cents,
  depreciation: Cents = 0,
  replaced_for: Cents? = none,  // What was spent on replacing it. With 0, it won't be replaced.
} where depreciation <= replacement_cost

// The part of the loss that can be claimed, which is often called its actual cash value.
pub fn Item.value(self) -> Cents { @replacement_cost - @depreciation }

// What it releases if a replacement-cost policy covers it: what was spent above its value, up to
// its depreciation.
pub fn Item.releasable(self) -> Cents {
  spent = @replaced_for else return 0
  (spent - @value()).clamp(0, @depreciation)
}

// Who bears an item's loss. The customer bears all but `payments`.
pub data Line {
  item: Item,
  released: Cents,        // The depreciation that's settled like any other loss.
  payments: List<Cents>,  // One for each policy.
  withheld: Cents,        // The deductible that came out of the payments.
  absorbed: Cents,        // The deductible that came out of what's over a limit.
  over_limit: Cents,
  not_covered: Cents,
} where released <= item.depreciation

// The depreciation that the customer still bears.
pub fn Line.depreciation(self) -> Cents { @item.depreciation - @released }

pub fn Line.customer_part(self) -> Cents {
  @depreciation() + @withheld + @absorbed + @over_limit + @not_covered
}

// What some policies settled for a whole category. There's a payment for every policy.
pub data Totals { payments: List<Cents>, withheld: Cents, absorbed: Cents }

pub spec fn in_all(totals: Totals) -> Int {
  totals.payments.sum() + totals.withheld + totals.absorbed
}

// `first` is spread by the items' values, and then `rest` by what's left of them with what each has
// released. `is_covered` says whether any policy covers the category.
pub fn itemize(
  items: [Item],
  released: [Cents],
  first: Totals,
  rest: Totals,
  is_covered: Bool,
) -> List<Line> {
  proved require released.size == items.size and first.payments.size == rest.payments.size
  proved require every at, item in items { released[at] <= item.depreciation }
  proved require in_all(first) <= items.sum(item => item.value())
  proved require in_all(first) + in_all(rest) <= items.sum(item => item.value()) + released.sum()
  claim result.map(line => line.item) == items and result.map(line => line.released) == released
  claim every line in result {
    line.payments.size == rest.payments.size
      and line.payments.sum() + line.customer_part() == line.item.replacement_cost
  }

  claim every policy, total in rest.payments {
    result.sum(line => line.payments[policy]) == first.payments[policy] + total
  }

  claim result.sum(line => line.withheld) == first.withheld + rest.withheld
  claim result.sum(line => line.absorbed) == first.absorbed + rest.absorbed

  // The policies that have no part in `rest` keep within each item's value.
  claim every line in result {
    range_list(0, rest.payments.size)
        .sum(policy => if rest.payments[policy] == 0 { line.payments[policy] } else { 0 })
      <= line.item.value()
  }

  var left: List<Cents> = items.map(item => item.value())
  early = spread(edit left, first)
  left = plus(left, released)
  late = spread(edit left, rest)
  prove every policy, row in late.payments {
    rest.payments[policy] > 0 or every amount in row { amount == 0 }
  }

  List.filled_by(items.size, at => Line {
    item: items[at],
    released: released[at],
    payments: List.filled_by(
      rest.payments.size,
      policy => early.payments[policy][at] + late.payments[policy][at],
    ),
    withheld: early.withheld[at] + late.withheld[at],
    absorbed: early.absorbed[at] + late.absorbed[at],
    over_limit: if is_covered { left[at] } else { 0 },
    not_covered: if is_covered { 0 } else { left[at] },
  })
}

// Each of some totals, as an amount for each item.
data Spread { payments: List<List<Cents>>, withheld: List<Cents>, absorbed: List<Cents> }

fn spread(edit left: List<Cents>, totals: Totals) -> Spread {
  proved require in_all(totals) <= left.sum()
  claim left.size == (old left).size and left.sum() == (old left).sum() - in_all(totals)
  claim result.withheld.size == left.size and result.withheld.sum() == totals.withheld
  claim result.absorbed.size == left.size and result.absorbed.sum() == totals.absorbed
  claim result.payments.size == totals.payments.size
  claim every policy, row in result.payments {
    row.size == left.size and row.sum() == totals.payments[policy]
  }

  claim every at, amount in old left {
    result.payments.sum(row => row[at]) + result.withheld[at] + result.absorbed[at] + left[at]
      == amount
  }

  withheld = draw(edit left, totals.withheld)
  absorbed = draw(edit left, totals.absorbed)
  var payments = List<List<Cents>>()
  for policy, total in totals.payments {
    invariant payments.size == policy and left.size == (old left).size

    // Each item's amount is either drawn or still left.
    invariant every at, amount in old left {
      payments.sum(row => row[at]) + withheld[at] + absorbed[at] + left[at] == amount
    }

    payments.push(draw(edit left, total))
  }

  Spread { payments, withheld, absorbed }
}

// Takes an amount from what's left of the items' values. Going by what's left, and not by the whole
// values, is what stops the odd cents of several amounts from overdrawing one item.
fn draw(edit left: List<Cents>, amount: Cents) -> List<Cents> {
  proved require amount <= left.sum()
  claim result.size == left.size == (old left).size
  claim result.sum() == amount and left.sum() == (old left).sum() - amount
  claim every at, share in result { left[at] + share == (old left)[at] }

  if amount == 0 { return List.filled(left.size, Cents(0)) }

  shares = prorate(amount, left)
  left = minus(left, shares)
  shares
}
