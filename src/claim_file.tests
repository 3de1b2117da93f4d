import random
import ./claim_drafts

const sample = """
  \{
    "event": "Flood",
    "policies": [
      \{"name": "A", "order": 1, "covers": ["stock", "tools"], "category_limits": \{"stock": 50},
       "limit": 900, "deductible": 10.50, "absorbs_deductible": true},
      \{"name": "B", "order": 2, "covers": ["tools"], "deductible": 0, "absorbs_deductible": false}
    ],
    "uninsured": ["cash"],
    "items": [
      \{"name": "Flour", "category": "stock", "replacement_cost": 80.25},
      \{"name": "Mixer", "category": "tools", "replacement_cost": 300, "depreciation": 45.10},
      \{"name": "Scale", "category": "tools", "replacement_cost": 0.99, "depreciation_percent": 12.5},
      \{"name": "Till", "category": "cash", "replacement_cost": 20}
    ]
  }
  """

// Why the sample is refused, once one piece of it is replaced.
fn refusal(piece: Str, replacement: Str) -> Text {
  _ = read(sample.replace(piece, replacement)) catch mistake { return mistake.message }
  "it was accepted"
}

test "a file's terms and items are read in cents" {
  event = read(sample)
  expect event.title == "Flood"
  expect event.policies == [
    Policy {
      name: "A",
      covers: ["stock", "tools"],
      category_limits: Map.of_pairs([("stock", 5000)]),
      limit: 90_000,
      deductible: 1050,
      absorbs_deductible: true,
    },
    Policy { name: "B", order: 2, covers: ["tools"] },
  ]
  expect event.versions[0].items == [
    Item { name: "Flour", category: "stock", replacement_cost: 8025 },
    Item { name: "Mixer", category: "tools", replacement_cost: 30_000, depreciation: 4510 },
    Item { name: "Scale", category: "tools", replacement_cost: 99, depreciation: 12 },
    Item { name: "Till", category: "cash", replacement_cost: 2000 },
  ]
}

test "a wrong value or field is refused, with where it is" {
  expect refusal("80.25", "-1") == `"items[0].replacement_cost": can't be negative`
  expect refusal("80.25", "80.255")
    == `"items[0].replacement_cost": must have at most 2 digits after the point`
  expect refusal("12.5", "100.5") == `"items[2].depreciation_percent": must be from 0 to 100`
  expect refusal(`"order": 2`, `"order": 0`) == `"policies[1].order": must be 1 or more`
  expect refusal(`"Till"`, `" "`) == `"items[3].name": can't be blank`
  expect refusal(`"limit"`, `"limits"`)
    == `"policies[0]": line 5: limits isn't allowed here. Did you mean limit?`
  expect refusal(`"deductible": 0,`, "") == `"policies[1].deductible": is needed`
  expect refusal(`"stock": 50`, `"stock": 50, "stock": 60`)
    == `"policies[0].category_limits.*, line 4": appears twice`
}

test "terms that contradict each other are refused" {
  expect refusal(`"B"`, `"a"`) == `two policies are named "a"`
  expect refusal(`["tools"]`, "[]") == `policy "B" covers nothing`
  expect refusal(`["tools"]`, `["cash"]`)
    == `policy "B" covers "cash", which is listed as uninsured`
  expect refusal(`["tools"]`, `["Tools"]`) == `a category is spelled both "tools" and "Tools"`
  expect refusal(`"stock": 50`, `"stok": 50`)
    == `policy "A" has a limit for "stok", which it doesn't cover`
  expect read(`{"event": "Flood", "policies": [], "items": []}`) fails Mistake {
    message: "there are no policies",
  }
}

test "an item that can't be settled as entered is refused" {
  expect refusal(`"Till"`, `"Flour"`) == `two items are named "Flour"`
  expect refusal(`"category": "stock"`, `"category": "stok"`)
    == `item "Flour": no policy covers "stok". If that's right, list it under "uninsured"`
  expect refusal("45.10", "300.01")
    == `item "Mixer": the depreciation is more than the replacement cost`
  expect refusal("45.10", `45.10, "depreciation_percent": 5`)
    == `item "Mixer" has both depreciation and depreciation_percent`
  expect refusal("80.25", "92233720368547758.07")
    == "the replacement costs add up to more than 92,233,720,368,547,758.07"
}

fn with_revisions(revisions: Str) -> Text {
  sample.replace(`"uninsured"`, `"revisions": [` + revisions + `], "uninsured"`)
}

// Each item's cost and depreciation after the last of these revisions.
fn revised(revisions: Str) -> List<(Int, Int)> {
  latest = read(with_revisions(revisions)).versions.last() else panic("there's a first version")
  latest.items.map(item => (Int(item.replacement_cost), Int(item.depreciation)))
}

fn changing(changes: Str) -> Text { `{"note": "Quote", "changes": [` + changes + "]}" }

test "a percentage of depreciation follows a revised cost, and an amount doesn't" {
  costs = `{"name": "Mixer", "replacement_cost": 400}, {"name": "Scale", "replacement_cost": 8}`
  expect revised(changing(costs)) == [(8025, 0), (40_000, 4510), (800, 100), (2000, 0)]
}

test "a new depreciation replaces the old one, of either kind" {
  changes = `{"name": "Mixer", "depreciation_percent": 10}, {"name": "Scale", "depreciation": 0}`
  expect revised(changing(changes)) == [(8025, 0), (30_000, 3000), (99, 0), (2000, 0)]
}

test "revisions build on each other, and leave the earlier versions alone" {
  found =
    `{"note": "Found", "new_items": [{"name": "Salt", "category": "stock", "replacement_cost": 5}]}`
  revisions = found + "," + changing(`{"name": "Salt", "depreciation": 1}`)
  expect revised(revisions)[4] == (500, 100)

  versions = read(with_revisions(revisions)).versions
  expect versions.map(version => version.note) == ["", "Found", "Quote"]
  expect versions[0] == read(sample).versions[0] and versions[1].items[4].depreciation == 0
}

test "a revision that can't be applied is refused, with its number" {
  expect revised(`{"note": "Quote"}`) fails Mistake {
    message: "revision 1: it has no changes and no new items",
  }

  expect revised(changing(`{"name": "Salt", "replacement_cost": 1}`)) fails Mistake {
    message: `revision 1: no item is named "Salt"`,
  }

  expect revised(changing(`{"name": "Till"}`)) fails Mistake {
    message: `revision 1: the change to "Till" has no cost and no depreciation`,
  }

  till = `{"name": "Till", "replacement_cost": 1}`
  expect revised(changing("{till}, {till}")) fails Mistake {
    message: `revision 1: two changes are named "Till"`,
  }

  expect revised(
    changing(till) + "," + changing(`{"name": "Mixer", "replacement_cost": 45}`)
  ) fails Mistake {
    message: `revision 2: item "Mixer": the depreciation is more than the replacement cost`,
  }

  expect revised(
    `{"note": "Found", "new_items": [{"name": "Till", "category": "cash", "replacement_cost": 1}]}`
  ) fails Mistake { message: `revision 1: two items are named "Till"` }
}

// What each item was replaced for after each revision, if the first policy pays replacement cost.
fn replacements(revisions: Str) -> List<List<Cents?>> {
  file = with_revisions(revisions)
    .replace(`"limit"`, `"pays_replacement_cost": true, "limit"`)
    .replace("45.10", `45.10, "replaced_for": 280.50`)
  event = read(file)
  expect event.policies.map(policy => policy.pays_replacement_cost) == [true, false]
  event.versions.map(version => version.items.map(item => item.replaced_for))
}

test "what an item was replaced for stands until a change corrects it" {
  revisions = [
    changing(`{"name": "Mixer", "replacement_cost": 400}, {"name": "Scale", "replaced_for": 1}`),
    changing(`{"name": "Mixer", "replaced_for": 0}`),
    `{"note": "Found", "new_items": [{"name": "Salt", "category": "stock", "replacement_cost": 5, "replaced_for": 6}]}`,
  ]
  expect replacements(revisions.join(",")) == [
    [none, 28_050, none, none],
    [none, 28_050, 100, none],
    [none, 0, 100, none],
    [none, 0, 100, none, 600],
  ]
  expect replacements(changing(`{"name": "Mixer", "replaced_for": -1}`)) fails Mistake {
    message: `"revisions[0].changes[0].replaced_for": can't be negative`,
  }
}

test "a replacement is refused if no policy pays replacement cost" {
  why = `has replaced_for, but no policy has "pays_replacement_cost": true`
  expect refusal("45.10", `45.10, "replaced_for": 0`) == `item "Mixer" ` + why
  expect revised(changing(`{"name": "Till", "replaced_for": 20}`)) fails Mistake {
    message: `revision 1: item "Till" has replaced_for, but no policy has "pays_replacement_cost": true`,
  }
}

fn with_cleanup(percent: Str) -> Text { `"cleanup_percent": ` + percent + `, "limit"` }

// The first policy's rate, if it's written like this.
fn cleanup_percent(written: Str) -> Percent {
  read(sample.replace(`"limit"`, with_cleanup(written))).policies[0].cleanup_percent
}

test cleanup_percent {
  "0"      => 0
  "0.0001" => 0.0001
  "7.50"   => 7.5
  "100"    => 100
}

test "any other clean-up rate is refused, by the field's name" {
  field = `"policies[0].cleanup_percent": `
  expect refusal(`"limit"`, with_cleanup(each("-0.0001", "100.0001", "100.5")))
    == field + "must be from 0 to 100"
  expect refusal(`"limit"`, with_cleanup("5.00001"))
    == field + "must have at most 4 digits after the point"
  expect refusal(`"limit"`, with_cleanup(each("true", "[5]"))) == field + "must be a number"
  expect refusal(`"limit"`, with_cleanup(`"5%"`)) == field + "isn't valid"
  expect refusal(`"limit"`, with_cleanup("1e30")) == field + "is out of range"
}

test "a random file is read as its policies, and its items after each revision" (seed: u64) {
  var rng = random.new(seed)
  for _ in 0..10 {
    draft = claim_drafts.draw(edit rng)
    event = read(draft.file)
    expect event.policies == draft.policies
    expect event.versions.map(version => version.items) == draft.versions
  }
}
