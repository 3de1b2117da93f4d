// What a policy with a deductible of 500 and a limit of 5,000 on stock pays.
fn payable(stock: Cents, tools: Cents, limit: Cents?, absorbs_deductible: Bool) -> Int {
  policy = Policy {
    name: "A",
    covers: ["stock", "tools"],
    category_limits: Map.of_pairs([("stock", 5000)]),
    limit,
    deductible: 500,
    absorbs_deductible,
  }

  policy.assess(["stock", "tools", "cash"], [stock, tools, 9000]).payable
}

test "the deductible comes off a loss that's within the limits" {
  expect payable(3000, 1000, none, each(true, false)) == 3500
  expect payable(300, 100, none, each(true, false)) == 0
}

test "what's over a category limit absorbs the deductible, where that's allowed" {
  expect payable(5200, 1000, none, true) == 5700
  expect payable(5500, 1000, none, true) == 6000
  expect payable(8000, 1000, none, true) == 6000
  expect payable(8000, 1000, none, false) == 5500
}

test "so does what's over the policy limit" {
  expect payable(3000, 1200, 4000, true) == 3700
  expect payable(3000, 3000, 4000, true) == 4000
  expect payable(3000, 3000, 4000, false) == 3500
}
