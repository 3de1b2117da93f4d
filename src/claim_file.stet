// Reads the JSON file in which a processor enters an event's policies, items and revisions.
// Whatever could be a slip of the pen is refused, since a guess would move somebody's money.
import json { Json }
import unicode
import ./history { Version }
import ./itemizing { Item }
import ./money { Cents, Money, Percent, Rate }
import ./policy { Policy }

// The first version has the items as entered, and each revision adds one. An item keeps its
// position from one version to the next.
pub data Event { title: Text, policies: List<Policy>, versions: List<Version> }

// Why a file was refused, in words for the processor.
pub data Mistake { message: Text }

type Name = Text where not unicode.trim(it).is_empty(), "can't be blank"
type Amount = Money where it >= 0, "can't be negative"
type Order = Int where it >= 1, "must be 1 or more"

data EventEntry is Json {
  event: Name,
  policies: List<PolicyEntry>,
  uninsured: List<Name> = [],
  items: List<ItemEntry>,
  revisions: List<RevisionEntry> = [],
}

data PolicyEntry {
  name: Name,
  order: Order,
  covers: List<Name>,
  category_limits: Map<Text, Amount> = Map(),
  limit: Amount?,
  deductible: Amount,
  absorbs_deductible: Bool,
  pays_replacement_cost: Bool = false,
  cleanup_percent: Percent?,
}

data ItemEntry {
  name: Name,
  category: Name,
  replacement_cost: Amount,
  depreciation: Amount?,
  depreciation_percent: Percent?,
  replaced_for: Amount?,
}

data RevisionEntry { note: Name, changes: List<ChangeEntry> = [], new_items: List<ItemEntry> = [] }

// What's left out stays as it was.
data ChangeEntry {
  name: Name,
  replacement_cost: Amount?,
  depreciation: Amount?,
  depreciation_percent: Percent?,
  replaced_for: Amount?,
}

pub fn read(contents: [u8]) -> Event {
  entry = json.decode_strict<EventEntry>(contents) catch e { fail Mistake { message: "{e}" } }
  if entry.policies.is_empty() { fail Mistake { message: "there are no policies" } }

  check_distinct("policies", entry.policies.map(policy => Text(policy.name)))
  entry.check_spellings()
  policies = entry.policies.map(policy => policy.to_policy(entry.uninsured))

  var items = copy entry.items
  var versions: List<Version> = [Version { note: "", items: entry.to_items(items) }]
  for revision in entry.revisions {
    revised = {
      revision.apply(edit items)
      entry.to_items(items)
    } catch mistake {
      fail Mistake { message: "revision {versions.size}: {mistake.message}" }
    }

    versions.push(Version { note: revision.note, items: revised })
  }

  Event { title: entry.event, policies, versions }
}

fn RevisionEntry.apply(self, edit items: List<ItemEntry>) {
  if @changes.is_empty() and @new_items.is_empty() {
    fail Mistake { message: "it has no changes and no new items" }
  }

  check_distinct("changes", @changes.map(change => Text(change.name)))
  positions = Map.of_pairs(List.filled_by(items.size, at => (Text(items[at].name), at)))
  for change in @changes {
    at = positions.get(change.name)
      else fail Mistake { message: "no item is named \"{change.name}\"" }
    change.apply(edit items[at])
  }

  items.extend(@new_items)
}

fn ChangeEntry.apply(self, edit item: ItemEntry) {
  has_depreciation = @depreciation is not none or @depreciation_percent is not none
  if @replacement_cost is none and not has_depreciation and @replaced_for is none {
    fail Mistake { message: "the change to \"{@name}\" has no cost and no depreciation" }
  }

  if @replacement_cost is some(cost) { item.replacement_cost = cost }
  if @replaced_for is not none { item.replaced_for = @replaced_for }
  if has_depreciation {
    item.depreciation = @depreciation
    item.depreciation_percent = @depreciation_percent
  }
}

fn check_distinct(kind: Str, names: [Text]) {
  var seen = Set<Text>()
  for name in names {
    if not seen.add(unicode.name_key(name)) {
      fail Mistake { message: "two {kind} are named \"{name}\"" }
    }
  }
}

fn PolicyEntry.to_policy(self, uninsured: [Name]) -> Policy {
  if @covers.is_empty() {
    fail Mistake { message: "policy \"{@name}\" covers nothing" }
  }

  if @covers.first_where(category => uninsured.has(category)) is some(category) {
    fail Mistake {
      message: "policy \"{@name}\" covers \"{category}\", which is listed as uninsured",
    }
  }

  var category_limits = Map<Text, Cents>()
  for category, limit in @category_limits {
    if not @covers.any(covered => covered == category) {
      fail Mistake {
        message: "policy \"{@name}\" has a limit for \"{category}\", which it doesn't cover",
      }
    }

    category_limits[category] = limit.units
  }

  Policy {
    name: @name,
    order: @order,
    covers: @covers.map(category => Text(category)),
    category_limits,
    limit: @limit.map(limit => Cents(limit.units)),
    deductible: @deductible.units,
    absorbs_deductible: @absorbs_deductible,
    pays_replacement_cost: @pays_replacement_cost,
    cleanup_percent: @cleanup_percent else 0,
  }
}

// Two spellings of a category would be settled as two categories, each with part of its cover.
fn EventEntry.check_spellings(self) {
  var spellings = Map<Text, Text>()
  for category in @policies.flat_map(policy => policy.covers) + @uninsured {
    first = spellings.get_or_insert(unicode.name_key(category), category)
    if first != category {
      fail Mistake { message: "a category is spelled both \"{first}\" and \"{category}\"" }
    }
  }
}

fn EventEntry.to_items(self, entries: [ItemEntry]) -> List<Item> {
  check_distinct("items", entries.map(item => Text(item.name)))
  for item in entries {
    if not @uninsured.has(item.category)
        and not @policies.any(policy => policy.covers.has(item.category)) {
      fail Mistake {
        message: "item \"{item.name}\": no policy covers \"{item.category}\". If that's right, list it under \"uninsured\"",
      }
    }

    if item.replaced_for is not none and not @policies.any(policy => policy.pays_replacement_cost) {
      fail Mistake {
        message: "item \"{item.name}\" has replaced_for, but no policy has \"pays_replacement_cost\": true",
      }
    }
  }

  // Every sum in a settlement is a part of this one.
  if entries.sum(item => i128(item.replacement_cost.units)) > Int.max_value() {
    fail Mistake {
      message: "the replacement costs add up to more than {money.format(Int.max_value())}",
    }
  }

  entries.map(item => item.to_item())
}

fn ItemEntry.to_item(self) -> Item {
  cost = @replacement_cost.units
  depreciation = match (@depreciation, @depreciation_percent) {
    (none, none) => 0
    (some(amount), none) => amount.units
    (none, some(percent)) => percent_of(cost, percent)
    (some(_), some(_)) => fail Mistake {
      message: "item \"{@name}\" has both depreciation and depreciation_percent",
    }
  }

  if depreciation > cost {
    fail Mistake { message: "item \"{@name}\": the depreciation is more than the replacement cost" }
  }

  Item {
    name: @name,
    category: @category,
    replacement_cost: cost,
    depreciation,
    replaced_for: @replaced_for.map(spent => Cents(spent.units)),
  }
}

// This rounds down, so that the odd cent goes to the customer.
fn percent_of(cost: Cents, percent: Percent) -> Cents {
  cost.mul_div(percent.units, Rate(100).units, :floor) else never
}
