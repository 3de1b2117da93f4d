import random
import ./money { Cents, Percent }
import ./samples

const insurer = Policy {
  name: "A",
  covers: ["stock"],
  limit: 5000,
  deductible: 500,
  absorbs_deductible: true,
}

// What the insurer has to pay as one item's cost goes through these amounts.
fn payments(costs: [Cents], cleanup_percent: Percent = 0) -> List<Int> {
  versions = costs.map(replacement_cost => Version {
    note: "",
    items: [Item { name: "Flour", category: "stock", replacement_cost }],
  })

  settle_versions([Policy { ..insurer, cleanup_percent }], versions).due.map(row => Int(row[0]))
}

test "once the deductible is met, each rise is paid in full" {
  expect payments([2000, 2300, 2301, 3000]) == [1500, 300, 1, 699]
}

test "a deductible that was partly met is only completed" {
  expect payments([300, 400, 900]) == [0, 0, 400]
}

test "a rise past the limit gives back the deductible as it's absorbed, and then nothing" {
  expect payments([5000, 5200, 6000, 9000]) == [4500, 200, 300, 0]
}

test "a lower cost is an overpayment, and raising it again brings no new deductible" {
  expect payments([2000, 0, 2000, 2000]) == [1500, -1500, 1500, 0]
}

test "a thousand revisions take one deductible" {
  expect payments(List.filled_by(1000, at => Cents(at * 3))).sum() == 999 * 3 - 500
}

test "a thousand revisions round the allowance up once" {
  expect payments(List.filled_by(1000, at => Cents(at * 3)), 10).sum() == 2497 + 250
}

test "the allowance gives way to the items at the limit, and comes back if they fall" {
  expect payments([4500, 5200, 5400, 9000, 4500], 10) == [4400, 600, 0, 0, -600]
}

test "after every revision, an insurer has paid what it would have for those costs at first" (
  seed: u64,
) {
  var rng = random.new(seed)
  policies = samples.policies(edit rng, last_order: 2)
  versions = List.filled_by(5, _ => Version { note: "", items: samples.items(edit rng) })
  history = settle_versions(policies, versions)
  for number, version in versions {
    for at, account in settle(policies, version.items).accounts {
      expect account.policy == history.latest.accounts[at].policy
      expect history.due[..number + 1].sum(row => row[at]) == account.paid.sum()
    }
  }
}
