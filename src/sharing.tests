import random
import ./model { most_payable, most_payable_within }

fn cover(budget: Cents, caps: [Cents]) -> Cover { Cover { caps, budget } }

test "one policy spreads its budget over the categories, within their caps" {
  shares = share_by_caps([cover(300, [200, 900, 0])], [500, 400, 70])
  expect shares.paid == [[100, 200, 0]]
  expect shares.unpaid == [400, 200, 70]
}

test "two policies share in proportion to what each would pay alone" {
  expect share_by_caps([cover(900, [900]), cover(300, [900])], [600]).paid == [[400], [200]]
  expect share_by_caps([cover(900, [900]), cover(900, [900])], [101]).paid == [[51], [50]]
}

test "budget that sharing saved goes to what's still unpaid" {
  shares = share_by_caps([cover(1000, [1000, 0]), cover(1500, [1000, 1000])], [1000, 1000])
  expect shares.paid == [[571, 0], [429, 1000]]
}

test "a policy takes over a shared category, to free another's budget" {
  shares = share_by_caps([cover(1000, [1000, 0]), cover(1000, [1000, 1000])], [1000, 1000])
  expect shares.paid == [[1000, 0], [0, 1000]]
}

test "a chain can pass through several policies" {
  covers = [cover(60, [60, 0, 0]), cover(60, [60, 60, 0]), cover(60, [0, 60, 60])]
  expect share_by_caps(covers, [60, 60, 60]).paid == [[60, 0, 0], [0, 60, 0], [0, 0, 60]]
}

test "what's taken over goes to the unpaid categories in proportion, as far as they have room" {
  covers = [cover(600, [600, 0, 0]), cover(600, [600, 900, 300])]
  expect share_by_caps(covers, [600, 900, 300]).paid == [[600, 0, 0], [0, 450, 150]]
  expect share_by_caps(covers + [cover(180, [0, 0, 300])], [600, 900, 300]).unpaid == [0, 420, 0]
}

test "no more is taken over than can be spent" {
  covers = [cover(1000, [1000, 0]), cover(1000, [1000, 1000])]
  expect share_by_weights(covers, [1000, 700], [[1000, 0], [1000, 0]]).paid
    == [[700, 0], [300, 700]]
}

test "wanted payments are kept if they fit" {
  wanted: List<List<Cents>> = [[70, 10], [30, 90]]
  expect share_as_wanted(
    [cover(500, [100, 100]), cover(500, [100, 100])],
    [100, 100],
    [100, 100],
    wanted,
  ).paid == wanted
}

test "what a budget can't bear comes off all its shared categories, and goes to all the others" {
  covers = [cover(700, [400, 800, 400]), cover(900, [0, 800, 400]), cover(900, [0, 800, 400])]
  wanted: List<List<Cents>> = [[400, 400, 200], [0, 300, 100], [0, 100, 100]]
  expect share_as_wanted(covers, [400, 800, 400], [400, 800, 400], wanted).paid
    == [[400, 200, 100], [0, 450, 150], [0, 150, 150]]
}

test "a payment is replaceable only where a policy with budget left could take it over" {
  covers = [cover(90, [60, 60, 0]), cover(100, [0, 60, 0]), cover(10, [0, 0, 60])]
  wanted: List<List<Cents>> = [[60, 20, 0], [0, 40, 0], [0, 0, 10]]
  expect share_as_wanted(covers, [60, 60, 60], [60, 60, 60], wanted).replaceable() == [20, 40, 0]
}

test "no other way of sharing would pay more" (seed: u64) {
  var rng = random.new(seed)
  for _ in 0..20 {
    losses = List.filled_by(1 + rng.below(5), _ => Cents(rng.below(1000)))
    covers = List.filled_by(1 + rng.below(5), _ => {
      caps = losses.map(_ => Cents(rng.below(2) * rng.below(1000)))
      cover(rng.below(1000), caps)
    })

    expect share_by_caps(covers, losses).paid.sum(row => row.sum()) == most_payable(covers, losses)

    wanted = covers.map(_ => losses.map(_ => Cents(rng.below(2) * rng.below(1000))))
    expect share_as_wanted(covers, losses, losses, wanted).paid.sum(row => row.sum())
      == most_payable(covers, losses)
  }
}

fn depreciated(budget: Cents, caps: [Cents]) -> Cover {
  Cover { caps, budget, is_depreciated: true }
}

test "depreciated covers are scaled down to the value together, and another pays the rest" {
  covers = [depreciated(600, [600]), depreciated(200, [200]), cover(1000, [1000])]
  expect share_by_caps(covers, [1800]).held_to([400]).paid == [[300], [100], [1000]]
  expect share_by_caps(covers, [900]).held_to([200]).paid == [[150], [50], [700]]
  expect share_by_caps(covers, [900]).held_to([400]).paid == [[300], [100], [500]]
}

test "once a value is all paid, a depreciated cover only takes over from another" {
  covers = [depreciated(100, [100, 0]), depreciated(100, [100, 60]), cover(50, [50, 50])]
  wanted: List<List<Cents>> = [[0, 0], [100, 0], [50, 0]]
  expect share_as_wanted(covers, [150, 200], [100, 200], wanted).paid
    == [[60, 0], [40, 60], [50, 0]]
}

test "no other way of sharing within the values would pay more" (seed: u64) {
  var rng = random.new(seed)
  for _ in 0..20 {
    ceiling = [4, 1000, 1_000_000_000][rng.below(3)]
    losses = List.filled_by(1 + rng.below(5), _ => Cents(rng.below(ceiling)))
    values = losses.map(loss => Cents(rng.below(loss + 1)))
    covers = List.filled_by(1 + rng.below(6), _ => Cover {
      caps: losses.map(_ => Cents(rng.below(2) * rng.below(ceiling))),
      budget: rng.below(ceiling),
      is_depreciated: rng.below(3) > 0,
    })

    most = most_payable_within(covers, losses, values)
    expect share_by_caps(covers, losses).held_to(values).paid.sum(row => row.sum()) == most

    wanted = covers.map(_ => losses.map(_ => Cents(rng.below(2) * rng.below(ceiling))))
    expect share_as_wanted(covers, losses, values, wanted).paid.sum(row => row.sum()) == most
  }
}
