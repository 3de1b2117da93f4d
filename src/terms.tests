// Short ways to write a policy's terms in a test, as in `absorbing(insurer(500, limit: 9000))`.
import ./money { Cents }
import ./policy { Policy }

pub const shop: List<Text> = ["stock", "tools"]

// A policy of order 1 that pays only depreciated value, and doesn't absorb its deductible.
pub fn insurer(deductible: Cents, covers: [Text] = shop, limit: Cents? = none) -> Policy {
  Policy { name: "", covers, limit, deductible }
}

pub fn absorbing(policy: Policy) -> Policy { Policy { ..policy, absorbs_deductible: true } }

pub fn replacing(policy: Policy) -> Policy { Policy { ..policy, pays_replacement_cost: true } }

pub fn with_limits(policy: Policy, limits: [(Text, Cents)]) -> Policy {
  Policy { ..policy, category_limits: Map.of_pairs(limits) }
}

pub fn with_stock_limit(policy: Policy, limit: Cents) -> Policy {
  with_limits(policy, [("stock", limit)])
}
