// What a policy with a deductible of 500 and a limit of 5,000 on stock pays.
fn payable(stock: Cents, tools: Cents, limit: Cents?, absorbs_deductible: Bool) -> Int {
  policy = Policy {
    name: "A",
    covers: ["stock", "tools"],
    category_limits: Map.of_pairs([("stock", 5000)]),
    limit,
    deductible: 500,
    absorbs_deductible,
  }

  policy.assess(["stock", "tools", "cash"], [stock, tools, 9000]).payable
}

test "the deductible comes off a loss that's within the limits" {
  expect payable(3000, 1000, none, each(true, false)) == 3500
  expect payable(300, 100, none, each(true, false)) == 0
}

test "what's over a category limit absorbs the deductible, where that's allowed" {
  expect payable(5200, 1000, none, true) == 5700
  expect payable(5500, 1000, none, true) == 6000
  expect payable(8000, 1000, none, true) == 6000
  expect payable(8000, 1000, none, false) == 5500
}

test "so does what's over the policy limit" {
  expect payable(3000, 1200, 4000, true) == 3700
  expect payable(3000, 3000, 4000, true) == 4000
  expect payable(3000, 3000, 4000, false) == 3500
}

fn allowance(paid: Cents, cleanup_percent: Percent, limit: Cents?) -> Int {
  policy = Policy {
    name: "A",
    covers: ["stock"],
    category_limits: Map.of_pairs([("stock", paid)]),
    limit,
    deductible: 500,
    cleanup_percent,
  }

  policy.cleanup_allowance(paid)
}

test "the clean-up allowance is rounded up, and no category limit or deductible lowers it" {
  expect allowance(800_000, 5, none) == 40_000
  expect allowance(800_001, 5, none) == 40_001
  expect allowance(1, 0.0001, none) == 1
  expect allowance(0, 100, none) == 0 and allowance(800_000, 0, none) == 0
  expect allowance(Int.max_value(), 100, none) == Int.max_value()
}

test "the clean-up allowance gets no more than the items leave of the policy limit" {
  expect allowance(800_000, 5, 840_000) == 40_000
  expect allowance(800_001, 5, 840_001) == 40_000
  expect allowance(800_000, 5, 810_000) == 10_000
  expect allowance(800_000, 5, 800_000) == 0
}
