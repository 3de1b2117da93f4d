// Applies the policies in their order. Each tier gets only what the earlier ones left unsettled, so
// a later policy never changes an earlier one's payment, or pays its deductible.
import ./money { Cents }
import ./policy { Policy }
import ./tier { Account, keeps_terms, policies_of, settled }

// Returns an account for each policy, in the order in which they pay.
pub fn settle(policies: [Policy], categories: [Text], losses: [Cents]) -> List<Account> {
  proved require categories.size == losses.size
  claim identical(policies_of(result), ranked(policies))
  claim every account in result { keeps_terms(account, categories) }
  claim every category, loss in losses { result.sum(account => settled(account, category)) <= loss }

  var accounts = List<Account>(), unsettled = copy losses
  in_order = ranked(policies)
  while accounts.size < in_order.size {
    invariant every category, loss in losses {
      accounts.sum(account => settled(account, category)) + unsettled[category] == loss
    }

    waiting = in_order[accounts.size..]
    tier_size = waiting.count(policy => policy.order == waiting[0].order)
    next = tier.settle(waiting[..tier_size], categories, unsettled)
    accounts.extend(next.accounts)
    unsettled = next.unsettled
  }

  accounts
}

// Policies of equal order stay as they were listed.
pub fn ranked(policies: [Policy]) -> List<Policy> {
  claim is_permutation(result, policies)

  policies.sorted_by(policy => policy.order)
}
