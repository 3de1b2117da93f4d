// A policy's terms, and what they make of a loss when no other policy is involved.
import ./money { Cents, Percent, Rate, minus, prorate }

pub data Policy {
  name: Text,
  order: Int = 1,  // A lower order pays first, and equal orders share.
  covers: List<Text>,
  category_limits: Map<Text, Cents> = Map(),
  limit: Cents? = none,
  deductible: Cents = 0,
  absorbs_deductible: Bool = false,
  pays_replacement_cost: Bool = false,  // Otherwise it pays only depreciated value.
  cleanup_percent: Percent = 0,
}

// Whether a payment for a category is allowed by the policy's cover and its limit there.
pub spec fn allows(policy: Policy, category: Str, payment: Int) -> Bool {
  (payment == 0 or policy.covers.has(category))
    and if policy.category_limits.get(category) is some(limit) { payment <= limit }
}

// Whether `values` can be the depreciated values of these losses. The rest is released
// depreciation.
pub spec fn are_values(values: [Int], losses: [Int]) -> Bool {
  values.size == losses.size and every at, value in values { value <= losses[at] }
}

// The loss that counts for a policy.
pub spec fn loss_for(policy: Policy, losses: [Int], values: [Int]) -> [Int] {
  if policy.pays_replacement_cost { losses } else { values }
}

pub fn Policy.own_loss(self, losses: [Cents], values: [Cents]) -> [Cents] {
  claim result == loss_for(self, losses, values)

  if @pays_replacement_cost { losses } else { values }
}

// Whether a replacement-cost policy covers a category, so that its items can release depreciation.
pub fn holds_back(policies: [Policy], category: Text) -> Bool {
  policies.any(policy => policy.pays_replacement_cost and policy.covers.has(category))
}

// How a policy would settle a loss by itself.
pub data Assessment {
  caps: List<Cents>,     // For each category, the covered loss that's within its limit.
  covered: Cents,        // The loss in all the categories that the policy covers.
  within_limits: Cents,  // What the policy would pay if it had no deductible.
  payable: Cents,
}

// Whether the policy limit holds back any of the loss. Sharing goes by this, and never by the limit
// itself, so one that can't be reached is the same as none.
pub fn Assessment.is_limited(self) -> Bool { @within_limits < @caps.sum() }

// Whether some of the loss is over a limit of either kind. If none is, there's nothing to absorb.
pub fn Assessment.has_excess(self) -> Bool { @within_limits < @covered }

// What the policy would pay for each category.
pub fn Assessment.paid(self) -> List<Cents> { prorate(@payable, @caps) }

// What it would leave of each category's cap. Its deductible is withheld in these proportions.
pub fn Assessment.unpaid(self) -> List<Cents> { minus(@caps, @paid()) }

// The total of the amounts in the categories that a policy covers.
pub spec fn in_cover(policy: Policy, categories: [Text], amounts: [Int]) -> Int {
  range_list(0, min(categories.size, amounts.size))
    .sum(at => if policy.covers.has(categories[at]) { amounts[at] } else { 0 })
}

spec fn held_to(limit: Cents?, amount: Int) -> Int {
  if limit is some(most) and most < amount { most } else { amount }
}

// Whether every figure of an assessment is what the policy's terms make of these losses. Absorbing
// comes to the same as taking the deductible before the limits, and not absorbing, after them.
pub spec fn is_assessed(
  alone: Assessment,
  policy: Policy,
  categories: [Text],
  losses: [Int],
) -> Bool {
  after_deductible = if policy.absorbs_deductible {
    min(alone.covered - policy.deductible, alone.within_limits)
  } else {
    alone.within_limits - policy.deductible
  }

  alone.caps.size == categories.size
    and losses.size == categories.size
    and (every at, category in categories {
      alone.caps[at]
        == if policy.covers.has(category) {
          held_to(policy.category_limits.get(category), losses[at])
        } else {
          0
        }
    })
    and alone.covered == in_cover(policy, categories, losses)
    and alone.within_limits == held_to(policy.limit, alone.caps.sum())
    and alone.payable == max(after_deductible, 0)
}

pub fn Policy.assess(self, categories: [Text], losses: [Cents]) -> Assessment {
  proved require categories.size == losses.size
  claim is_assessed(result, self, categories, losses)
  claim result.caps.size == losses.size
  claim every at, cap in result.caps { cap <= losses[at] and allows(self, categories[at], cap) }
  claim if @limit is some(limit) { result.within_limits <= limit }
  claim result.payable <= result.within_limits <= result.payable + @deductible

  // Absorbing moves the deductible, but the policy still never pays it.
  claim result.payable == 0 or result.payable + @deductible <= result.covered
  claim result.covered == @covered_parts(categories, losses).sum()

  parts = @covered_parts(categories, losses)
  caps: List<Cents> =
    List.filled_by(parts.size, at => { up_to(@category_limits.get(categories[at]), parts[at]) })
  covered = parts.sum()
  within_limits = up_to(@limit, caps.sum())
  absorbed = if @absorbs_deductible { min(@deductible, covered - within_limits) } else { 0 }
  payable = max(within_limits - (@deductible - absorbed), 0)
  Assessment { caps, covered, within_limits, payable }
}

// Returns the amounts, with 0 for each category that the policy doesn't cover.
pub fn Policy.covered_parts(self, categories: [Text], amounts: [Cents]) -> List<Cents> {
  List.filled_by(amounts.size, at => if @covers.has(categories[at]) { amounts[at] } else { 0 })
}

// What an insurer owes in all, if it pays this much for the items: that and its percentage, rounded
// up, and held to its policy limit. A Percent's units are millionths of the whole.
pub spec fn with_allowance(policy: Policy, paid: Int) -> Int {
  opaque

  claim if policy.limit is some(limit) { result <= limit }
  claim if 0 <= paid <= (policy.limit else paid) { paid <= result }

  held_to(policy.limit, paid + (paid * policy.cleanup_percent.units + 999_999) / 1_000_000)
}

// What the insurer adds for cleaning up, given all that it pays for the items. The items come first
// under the policy limit.
pub fn Policy.cleanup_allowance(self, paid: Cents) -> Cents {
  require paid <= (@limit else paid)

  claim paid + result == with_allowance(self, paid)

  // It's never a whole cent above the percentage, and it's only below it at the limit.
  claim (result - 1) * 1_000_000 < paid * @cleanup_percent.units
  claim result * 1_000_000 >= paid * @cleanup_percent.units or @limit == paid + result

  // Nobody pays past a limit, or for a clean-up that costs more than the items.
  claim if @limit is some(limit) { paid + result <= limit }
  claim result <= paid and if @cleanup_percent == 0 { result == 0 }

  in_full = paid.mul_div(@cleanup_percent.units, Rate(100).units, :ceiling) else never
  up_to(@limit.map(limit => Cents(limit - paid)), in_full)
}

fn up_to(limit: Cents?, amount: Cents) -> Cents {
  if limit is some(most) { min(amount, most) } else { amount }
}
