// Works out what's due after each revision of an event.
//
// A revision isn't settled as a claim of its own. The whole event is settled again with the costs
// as they now stand, and what's due is the difference from what was owed before. That's why no
// revision can bring a second deductible, or a fresh limit. Every payment includes the clean-up
// allowance, so that's worked out on the new total too, and only ever rounded once.
import ./account { Account }
import ./itemizing { Item }
import ./policy { Policy, with_allowance }
import ./settlement { Settlement, settle }

// All of an event's items, as first entered or as they stand after a revision.
pub data Version { note: Text, items: List<Item> }

pub data History {
  latest: Settlement,
  // For each version, what each of `latest`'s accounts has to pay on top of the earlier versions'
  // payments. It's negative if those were too much.
  due: List<List<i128>>,
  // What each would pay on top of that, if the items that are still waiting were replaced at their
  // cost. It's none if no policy pays replacement cost.
  due_if_replaced: List<i128>?,
}

spec fn owes(account: Account) -> Int { with_allowance(account.policy, account.paid.sum()) }

// Whether these payments come to just what each insurer owes under a settlement.
spec fn is_paid_up(due: [List<i128>], settled: Settlement) -> Bool {
  every at, account in settled.accounts { due.sum(row => row.get(at) else 0) == owes(account) }
}

pub fn settle_versions(policies: [Policy], versions: [Version]) -> History {
  require versions.size > 0

  // The earlier versions leave no trace in the settlement.
  claim identical(result.latest, settle(policies, versions[versions.size - 1].items))

  // The payments add up to that one settlement, which takes each deductible once.
  claim result.due.size == versions.size
  claim every row in result.due { row.size == policies.size }
  claim every at, account in result.latest.accounts {
    result.due.sum(row => row[at]) == owes(account)
  }

  // With their allowances, they're never less than what's paid for the items, or over the limit.
  claim every at, account in result.latest.accounts {
    total = result.due.sum(row => row[at])
    account.paid.sum() <= total and if account.policy.limit is some(limit) { total <= limit }
  }

  // The same held after each earlier version, so no payment is shown under the wrong revision.
  claim every number, version in versions {
    is_paid_up(result.due[..number + 1], settle(policies, version.items))
  }

  claim (result.due_if_replaced is none) == policies.all(policy => not policy.pays_replacement_cost)
  claim if result.due_if_replaced is some(extra) {
    replaced = settle(policies, all_replaced(versions[versions.size - 1].items))
    extra.size == policies.size and every at, account in replaced.accounts {
      result.due.sum(row => row[at]) + extra[at] == owes(account)
    }
  }

  var latest = settle(policies, versions[0].items)
  var due: List<List<i128>> = [latest.accounts.map(account => account.owed())]
  for number in 1..versions.size {
    invariant identical(latest, settle(policies, versions[number - 1].items))
    invariant every at, account in latest.accounts { due.sum(row => row[at]) == owes(account) }
    invariant latest.accounts.size == policies.size
    invariant due.size == number and every row in due { row.size == policies.size }
    invariant every done in 0..number {
      is_paid_up(due[..done + 1], settle(policies, versions[done].items))
    }

    revised = settle(policies, versions[number].items)
    prove revised.accounts.size == policies.size
    spec before = due
    due.push(extra_payments(latest, revised))
    prove due[..number] == before
    prove is_paid_up(due[..number + 1], revised)
    prove every done in 0..number { due[..done + 1] == before[..done + 1] }
    latest = revised
  }

  due_if_replaced: List<i128>? = if policies.any(policy => policy.pays_replacement_cost) {
    extra_payments(latest, settle(policies, all_replaced(versions[versions.size - 1].items)))
  } else {
    none
  }

  History { latest, due, due_if_replaced }
}

fn extra_payments(before: Settlement, after: Settlement) -> List<i128> {
  proved require before.accounts.size == after.accounts.size
  claim result.size == after.accounts.size
  claim every at, extra in result {
    owes(before.accounts[at]) + extra == owes(after.accounts[at])
  }

  List.filled_by(before.accounts.size, at => after.accounts[at].owed() - before.accounts[at].owed())
}

fn all_replaced(items: [Item]) -> List<Item> {
  items.map(item => Item { ..item, replaced_for: item.replaced_for else item.replacement_cost })
}
