// Random claim files with revisions, each with what README.md says that it means.
import random
import ./itemizing { Item }
import ./money { Cents }
import ./policy { Policy }
import ./samples { categories }

// `versions` has the items as they stand at first, and after each revision.
pub data Draft { file: Text, policies: List<Policy>, versions: List<List<Item>> }

// A percentage is in hundredths of a percent.
type Depreciation = amount(Cents) | percent(Int)

data Entry {
  name: Text,
  category: Text,
  cost: Cents,
  depreciation: Depreciation = :amount(0),
  replaced_for: Cents? = none,
}

pub fn draw(edit rng: random.Rng) -> Draft {
  var policies = samples.policies(edit rng, last_order: 3)

  // A file's policy has to cover something.
  for edit policy in policies {
    if policy.covers.is_empty() { policy.covers.push(categories[0]) }
  }

  if rng.below(2) == 0 { policies = samples.of_both_kinds(edit rng, policies) }
  if rng.below(2) == 0 { policies = samples.with_allowances(edit rng, policies) }
  can_replace = policies.any(policy => policy.pays_replacement_cost)

  var entries = List<Entry>()
  items = add_entries(edit rng, edit entries, 1 + rng.below(6), can_replace)
  var versions: List<List<Item>> = [entries.map(to_item)], revisions = List<Text>()
  for number in 1..=rng.below(5) {
    var changes = List<Text>()
    for edit entry in entries {
      if rng.below(3) == 0 { changes.push(change(edit rng, edit entry, can_replace)) }
    }

    rng.shuffle(edit changes)
    found = add_entries(
      edit rng,
      edit entries,
      if changes.is_empty() { 1 } else { rng.below(3) },
      can_replace,
    )
    note = field("note", quoted("note {number}"))
    revisions.push(object([note, field("changes", list(changes)), field("new_items", found)]))
    versions.push(entries.map(to_item))
  }

  uninsured = categories.filter(name => not policies.any(policy => policy.covers.has(name)))
  file = object([
    field("event", quoted("Flood")),
    field("policies", list(policies.map(write_policy))),
    field("uninsured", list(uninsured.map(name => quoted(name)))),
    field("items", items),
    field("revisions", list(revisions)),
  ])
  Draft { file, policies, versions }
}

fn to_item(entry: Entry) -> Item {
  depreciation = match entry.depreciation {
    :amount(cents) => cents
    :percent(hundredths) => entry.cost * hundredths / 10_000
  }

  Item {
    name: entry.name,
    category: entry.category,
    replacement_cost: entry.cost,
    depreciation,
    replaced_for: entry.replaced_for,
  }
}

// Adds some entries, and returns them as they're written in the file.
fn add_entries(
  edit rng: random.Rng,
  edit entries: List<Entry>,
  count: Int,
  can_replace: Bool,
) -> Text {
  var written = List<Text>()
  for _ in 0..count {
    category = categories[rng.below(categories.size)]
    var entry = Entry { name: "item {entries.size}", category, cost: samples.amount(edit rng) }
    var fields: List<Text> = [
      field("name", quoted(entry.name)),
      field("category", quoted(category)),
      field("replacement_cost", decimal(entry.cost)),
    ]
    if rng.below(3) > 0 { fields.push(depreciate(edit rng, edit entry)) }
    if can_replace and rng.below(2) == 0 { fields.push(spend(edit rng, edit entry)) }

    written.push(object(fields))
    entries.push(entry)
  }

  list(written)
}

// Changes some of the cost, the depreciation and what was spent, and returns the change as it's
// written.
fn change(edit rng: random.Rng, edit entry: Entry, can_replace: Bool) -> Text {
  var fields: List<Text> = [field("name", quoted(entry.name))]
  if can_replace and rng.below(2) == 0 {
    fields.push(spend(edit rng, edit entry))
    if rng.below(2) == 0 { return object(fields) }
  }

  has_new_cost = rng.below(4) > 0
  if has_new_cost {
    entry.cost = samples.amount(edit rng)
    fields.push(field("replacement_cost", decimal(entry.cost)))
  }

  is_too_deep = entry.depreciation is :amount(cents) and cents > entry.cost
  if is_too_deep or not has_new_cost or rng.below(4) == 0 {
    fields.push(depreciate(edit rng, edit entry))
  }

  object(fields)
}

fn depreciate(edit rng: random.Rng, edit entry: Entry) -> Text {
  if rng.below(2) == 0 {
    cents = rng.below(entry.cost + 1)
    entry.depreciation = :amount(cents)
    field("depreciation", decimal(cents))
  } else {
    hundredths = rng.below(10_001)
    entry.depreciation = :percent(hundredths)
    field("depreciation_percent", decimal(hundredths))
  }
}

fn spend(edit rng: random.Rng, edit entry: Entry) -> Text {
  cents = samples.spending(edit rng, entry.cost) else entry.cost
  entry.replaced_for = cents
  field("replaced_for", decimal(cents))
}

fn write_policy(policy: Policy) -> Text {
  limits = policy.category_limits.map((category, limit) => field(category, decimal(limit)))
  var fields: List<Text> = [
    field("name", quoted(policy.name)),
    field("order", "{policy.order}"),
    field("covers", list(policy.covers.map(name => quoted(name)))),
    field("category_limits", object(limits)),
    field("deductible", decimal(policy.deductible)),
    field("absorbs_deductible", "{policy.absorbs_deductible}"),
  ]
  if policy.limit is some(limit) { fields.push(field("limit", decimal(limit))) }
  if policy.pays_replacement_cost { fields.push(field("pays_replacement_cost", "true")) }
  if policy.cleanup_percent > 0 {
    fields.push(field("cleanup_percent", policy.cleanup_percent.text()))
  }

  object(fields)
}

fn decimal(hundredths: Cents) -> Text { "{hundredths / 100}.{(hundredths % 100).zero_pad(2)}" }

fn quoted(text: Str) -> Text { "\"{text}\"" }

fn field(name: Str, value: Str) -> Text { "{quoted(name)}: {value}" }

fn object(fields: [Text]) -> Text { "\{" + fields.join(", ") + "}" }

fn list(values: [Text]) -> Text { "[{values.join(", ")}]" }
