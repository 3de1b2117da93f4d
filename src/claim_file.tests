const sample = """
  \{
    "event": "Flood",
    "policies": [
      \{"name": "A", "order": 1, "covers": ["stock", "tools"], "category_limits": \{"stock": 50},
       "limit": 900, "deductible": 10.50, "absorbs_deductible": true},
      \{"name": "B", "order": 2, "covers": ["tools"], "deductible": 0, "absorbs_deductible": false}
    ],
    "uninsured": ["cash"],
    "items": [
      \{"name": "Flour", "category": "stock", "replacement_cost": 80.25},
      \{"name": "Mixer", "category": "tools", "replacement_cost": 300, "depreciation": 45.10},
      \{"name": "Scale", "category": "tools", "replacement_cost": 0.99, "depreciation_percent": 12.5},
      \{"name": "Till", "category": "cash", "replacement_cost": 20}
    ]
  }
  """

// Why the sample is refused, once one piece of it is replaced.
fn refusal(piece: Str, replacement: Str) -> Text {
  _ = read(sample.replace(piece, replacement)) catch mistake { return mistake.message }
  "it was accepted"
}

test "a file's terms and items are read in cents" {
  event = read(sample)
  expect event.title == "Flood"
  expect event.policies == [
    Policy {
      name: "A",
      covers: ["stock", "tools"],
      category_limits: Map.of_pairs([("stock", 5000)]),
      limit: 90_000,
      deductible: 1050,
      absorbs_deductible: true,
    },
    Policy { name: "B", order: 2, covers: ["tools"] },
  ]
  expect event.items == [
    Item { name: "Flour", category: "stock", replacement_cost: 8025 },
    Item { name: "Mixer", category: "tools", replacement_cost: 30_000, depreciation: 4510 },
    Item { name: "Scale", category: "tools", replacement_cost: 99, depreciation: 12 },
    Item { name: "Till", category: "cash", replacement_cost: 2000 },
  ]
}

test "a wrong value or field is refused, with where it is" {
  expect refusal("80.25", "-1") == `"items[0].replacement_cost": can't be negative`
  expect refusal("80.25", "80.255")
    == `"items[0].replacement_cost": must have at most 2 digits after the point`
  expect refusal("12.5", "100.5") == `"items[2].depreciation_percent": must be from 0 to 100`
  expect refusal(`"order": 2`, `"order": 0`) == `"policies[1].order": must be 1 or more`
  expect refusal(`"Till"`, `" "`) == `"items[3].name": can't be blank`
  expect refusal(`"limit"`, `"limits"`)
    == `"policies[0]": line 5: limits isn't allowed here. Did you mean limit?`
  expect refusal(`"deductible": 0,`, "") == `"policies[1].deductible": is needed`
  expect refusal(`"stock": 50`, `"stock": 50, "stock": 60`)
    == `"policies[0].category_limits.*, line 4": appears twice`
}

test "terms that contradict each other are refused" {
  expect refusal(`"B"`, `"a"`) == `two policies are named "a"`
  expect refusal(`["tools"]`, "[]") == `policy "B" covers nothing`
  expect refusal(`["tools"]`, `["cash"]`)
    == `policy "B" covers "cash", which is listed as uninsured`
  expect refusal(`["tools"]`, `["Tools"]`) == `a category is spelled both "tools" and "Tools"`
  expect refusal(`"stock": 50`, `"stok": 50`)
    == `policy "A" has a limit for "stok", which it doesn't cover`
  expect read(`{"event": "Flood", "policies": [], "items": []}`) fails Mistake {
    message: "there are no policies",
  }
}

test "an item that can't be settled as entered is refused" {
  expect refusal(`"Till"`, `"Flour"`) == `two items are named "Flour"`
  expect refusal(`"category": "stock"`, `"category": "stok"`)
    == `item "Flour": no policy covers "stok". If that's right, list it under "uninsured"`
  expect refusal("45.10", "300.01")
    == `item "Mixer": the depreciation is more than the replacement cost`
  expect refusal("45.10", `45.10, "depreciation_percent": 5`)
    == `item "Mixer" has both depreciation and depreciation_percent`
  expect refusal("80.25", "92233720368547758.07")
    == "the replacement costs add up to more than 92,233,720,368,547,758.07"
}
