import /src/terms { absorbing, insurer, shop, with_limits, with_stock_limit }

test "a policy that would pay nothing alone has no equal part" {
  expect figures([insurer(500), insurer(500, ["tools"])], 9600, 400) == [(9500, 500, 0), (0, 0, 0)]
}

test "a policy that would pay nothing alone has only what an equal deductible doesn't absorb" {
  policies = [insurer(1000, ["stock"]), absorbing(insurer(1000, limit: 5000))]
  expect figures(policies, 600, 5400) == [(0, 0, 0), (5000, 0, 1000)]
  expect figures(policies, 800, 7200) == [(0, 200, 0), (5000, 0, 1000)]
}

test "a policy that would pay nothing has none of the one deductible that the others bear" {
  policies = [
    Policy { ..insurer(5000, limit: each(none, 3000)), absorbs_deductible: true },
    Policy { ..insurer(2500, ["tools"]), absorbs_deductible: each(false, true) },
    insurer(each(2500, 3000), ["stock"]),
  ]
  expect figures(policies, 2000, 6000) == [(3000, 0, 0), (2500, 2500, 0), (0, 0, 0)]
}

test "a policy that would pay nothing goes before a larger deductible that's borne anyway" {
  limited = with_limits(insurer(each(0, 100)), [("stock", 1000), ("tools", 1000)])
  policies = [insurer(6000, ["stock"]), insurer(3000, limit: 1500), limited]
  expect settle_one_loss(policies, shop, [8000, 4000]).accounts[1].withheld == [1000, 500]
}

test "a smaller deductible's unpaid loss doesn't stop the others from dividing in proportion" {
  limited = with_limits(absorbing(insurer(2500)), [("tools", 4000)])
  policies: List<Policy> = [
    absorbing(insurer(2500, limit: 1500)),
    limited,
    insurer(1500, limit: 1000),
  ]
  for listed in [policies, policies.reversed()] {
    paid = settle_one_loss(listed, shop, [2000, 7500]).accounts[1].paid.sum()
    expect paid == 5573
  }
}

test "what's borne under a policy that would pay nothing counts toward the others' deductible" {
  sharing: List<Policy> = [with_stock_limit(insurer(1500), 1000), insurer(1500, ["tools"])]
  expect payments(settle_one_loss(sharing, shop, [6500, 2500])) == 2000
  expect payments(settle_one_loss(sharing + [insurer(1500, ["stock"], 300)], shop, [6500, 2500]))
    == 2300
}
