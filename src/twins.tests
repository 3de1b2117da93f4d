import ./itemizing { Item }
import ./settlement { totals_by_name }

test "odd cents don't pile up on one of several policies with the same terms" {
  limited = Policy {
    name: "",
    covers: ["stock", "tools", "signs"],
    category_limits: Map.of_pairs([("tools", 15_153)]),
    deductible: 972_588,
  }

  policies = [Policy { name: "A", covers: ["stock", "tools"], deductible: 20_317 }][..]
    + ["B", "C", "D", "E"].map(name => Policy { ..limited, name })
    + ["F", "G", "H"].map(name => Policy { name, covers: ["signs"] })
  items = [("stock", 170_861), ("tools", 521_247), ("signs", 796_648)].map(
    ((category, cost)) => Item { name: category, category, replacement_cost: cost }
  )
  paid = totals_by_name(policies, items)
  expect (paid["B"] - paid[each("C", "D", "E")]).abs() <= 4
}
