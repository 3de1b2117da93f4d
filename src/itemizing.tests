fn item(replacement_cost: Cents, depreciation: Cents = 0) -> Item {
  Item { name: "", category: "stock", replacement_cost, depreciation }
}

fn paying(payments: [Cents]) -> Totals {
  Totals { payments, withheld: 0, absorbed: 0, is_covered: true }
}

test "each amount is spread by the depreciated values" {
  totals = Totals { payments: [400, 200], withheld: 80, absorbed: 20, is_covered: true }
  [large, small] = itemize([item(1000, 400), item(200)], totals) else panic("there are two items")
  expect large.payments == [300, 150] and small.payments == [100, 50]
  expect (large.withheld, large.absorbed, large.over_limit, large.not_covered) == (60, 15, 75, 0)
  expect large.customer_part() == 550 and small.customer_part() == 50
}

test "a limit that doesn't divide evenly is paid exactly" {
  lines = itemize([item(100), item(100), item(100)], paying([200]))
  expect lines.map(line => line.payments[0]) == [67, 67, 66]
}

test "two insurers' odd cents don't both land on a one-cent item" {
  lines = itemize([item(1), item(1)], paying([1, 1]))
  expect lines.map(line => line.payments) == [[1, 0], [0, 1]]
}

test "what no policy covers isn't called over a limit" {
  line = itemize([item(300, 100)], Totals { ..paying([0]), is_covered: false })[0]
  expect line.over_limit == 0 and line.not_covered == 200
}
