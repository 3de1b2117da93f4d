fn item(replacement_cost: Cents, depreciation: Cents = 0) -> Item {
  Item { name: "", category: "stock", replacement_cost, depreciation }
}

fn paying(payments: [Cents]) -> Totals { Totals { payments, withheld: 0, absorbed: 0 } }

// Itemizes a category in which nothing is released.
fn lines_for(items: [Item], totals: Totals, is_covered: Bool = true) -> List<Line> {
  itemize(
    items,
    items.map(_ => Cents(0)),
    paying(totals.payments.map(_ => Cents(0))),
    totals,
    is_covered,
  )
}

test "each amount is spread by the depreciated values" {
  totals = Totals { payments: [400, 200], withheld: 80, absorbed: 20 }
  [large, small] = lines_for([item(1000, 400), item(200)], totals) else panic("there are two items")
  expect large.payments == [300, 150] and small.payments == [100, 50]
  expect (large.withheld, large.absorbed, large.over_limit, large.not_covered) == (60, 15, 75, 0)
  expect large.customer_part() == 550 and small.customer_part() == 50
}

test "a limit that doesn't divide evenly is paid exactly" {
  lines = lines_for([item(100), item(100), item(100)], paying([200]))
  expect lines.map(line => line.payments[0]) == [67, 67, 66]
}

test "two insurers' odd cents don't both land on a one-cent item" {
  lines = lines_for([item(1), item(1)], paying([1, 1]))
  expect lines.map(line => line.payments) == [[1, 0], [0, 1]]
}

test "what no policy covers isn't called over a limit" {
  line = lines_for([item(300, 100)], paying([0]), is_covered: false)[0]
  expect line.over_limit == 0 and line.not_covered == 200
}

test "an item releases what was spent above its value, up to its depreciation" {
  spent: List<Cents?> = [none, 0, 600, 601, 900, 1000, 5000]
  expect spent.map(replaced_for => Item { ..item(1000, 400), replaced_for }.releasable())
    == [0, 0, 0, 1, 300, 400, 400]
}

test "the first totals are spread by value, and the rest by what's left with what's released" {
  first = Totals { payments: [0, 400], withheld: 100, absorbed: 0 }
  rest = Totals { payments: [720, 0], withheld: 90, absorbed: 0 }
  [replaced, other] =
    itemize([item(1300, 500), item(250, 50)], [400, 0], first, rest, true) else never
  expect replaced.payments == [640, 320] and other.payments == [80, 80]
  expect (replaced.withheld, replaced.over_limit, replaced.depreciation()) == (160, 80, 100)
  expect (other.withheld, other.over_limit, other.depreciation()) == (30, 10, 50)
}
