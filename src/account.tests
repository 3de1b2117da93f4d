import ./terms { insurer }

// Its caps are 600, 300 and 100, and all of its deductible of 200 is in the second category.
fn lopsided() -> Account {
  categories: List<Text> = ["stock", "tools", "signs"]
  policy = insurer(200, categories)
  Account {
    policy,
    alone: policy.assess(categories, [600, 300, 100]),
    paid: [300, 100, 100],
    withheld: [0, 200, 0],
    absorbed: [0, 0, 0],
  }
}

test "payments are respread by the caps, and the deductible takes what they leave" {
  account = lopsided().respread(:payments, [true, true, true])
  expect account.paid == [300, 150, 50] and account.withheld == [0, 150, 50]
}

test "a deductible is respread by the caps, but only over the categories that are free" {
  expect lopsided().respread(:deductible, [true, true, true]).withheld == [120, 60, 20]
  expect lopsided().respread(:deductible, [false, true, true]).withheld == [0, 150, 50]
}
