// Settles the policies that have the same order, category by category: what each pays, and which
// part of the rest is the customer's deductible.
import graph
import ./dividing
import ./money { Cents, minus, plus, prorate }
import ./policy { Assessment, Policy, allows, is_assessed }
import ./sharing { Cover }

// One policy's part in a settlement. Each list has an amount for each category.
pub data Account {
  policy: Policy,
  alone: Assessment,
  paid: List<Cents>,
  // The deductible that the customer bears out of what would have been paid.
  withheld: List<Cents>,
  absorbed: List<Cents>,  // The deductible that the customer bears out of what's over a limit.
}

// All that an account settles of a category's loss, which no later policy may pay.
pub spec fn settled(account: Account, category: Int) -> Int {
  account.paid[category] + account.withheld[category] + account.absorbed[category]
}

pub spec fn keeps_terms(account: Account, categories: [Text]) -> Bool {
  policy = account.policy
  account.paid.size == categories.size
    and account.withheld.size == categories.size
    and account.absorbed.size == categories.size
    and account.alone.caps.size == categories.size
    and (every at, cap in account.alone.caps { allows(policy, categories[at], cap) })
    and (if policy.limit is some(limit) { account.alone.payable <= limit })
    and (every at, payment in account.paid { allows(policy, categories[at], payment) })
    and (if policy.limit is some(limit) { account.paid.sum() <= limit })
    and account.paid.sum() <= account.alone.payable
    and account.withheld.sum() + account.absorbed.sum() <= policy.deductible
    and (policy.absorbs_deductible or account.absorbed.sum() == 0)
}

pub type Tier {
  pub readonly categories: List<Text>,
  pub readonly losses: List<Cents>,
  pub readonly accounts: List<Account>,
  pub readonly unsettled: List<Cents>,  // This is over the tier's limits, or outside its cover.
}
  claim @losses.size == @categories.size and @unsettled.size == @categories.size
  claim every account in @accounts { keeps_terms(account, @categories) }
  claim every account in @accounts {
    is_assessed(account.alone, account.policy, @categories, @losses)
  }
  claim every category, loss in @losses {
    @accounts.sum(account => settled(account, category)) + @unsettled[category] == loss
  }
  claim every method {
    @categories == old @categories
      and @losses == old @losses
      and identical(policies_of(@accounts), policies_of(old @accounts))
  }

pub spec fn policies_of(accounts: [Account]) -> [Policy] { accounts.map(account => account.policy) }

pub fn settle(policies: [Policy], categories: [Text], losses: [Cents]) -> Tier {
  proved require categories.size == losses.size
  claim result.categories == categories and result.losses == losses
  claim identical(policies_of(result.accounts), policies)

  var tier = settle_totals(policies, categories, losses)
  for group in tier.overlapping_groups(List.filled_by(policies.size, at => at)) {
    if group.size > 1 { tier.divide_among(group) }
  }

  tier
}

// Finds how much the policies pay, and how much deductible the customer bears. Where policies
// overlap, only their totals are final.
fn settle_totals(policies: [Policy], categories: [Text], losses: [Cents]) -> Tier {
  proved require categories.size == losses.size
  claim result.categories == categories and result.losses == losses
  claim identical(policies_of(result.accounts), policies)

  var tier = share_payments(policies, categories, losses)

  // Where several deductibles could explain the same unpaid loss, it's put down to the smallest.
  smallest_first = List.filled_by(policies.size, at => at).sorted_by(at => policies[at].deductible)
  for at in smallest_first { tier.withhold_deductible(at) }
  for at in smallest_first { tier.absorb_deductible(at) }
  for group in tier.overlapping_groups(smallest_first) {
    for at in group { tier.restore_deductible(at, group) }
  }

  tier
}

// Each policy pays at most what it would alone, so its own deductible is already allowed for.
fn share_payments(policies: [Policy], categories: [Text], losses: [Cents]) -> Tier {
  proved require categories.size == losses.size
  claim result.categories == categories and result.losses == losses
  claim identical(policies_of(result.accounts), policies)

  assessments = policies.map(policy => policy.assess(categories, losses))
  covers = assessments.map(alone => Cover { caps: alone.caps, budget: alone.payable })
  shares = sharing.share(covers, losses)
  nothing = List.filled(losses.size, Cents(0))
  accounts = List.filled_by(policies.size, at => Account {
    policy: policies[at],
    alone: assessments[at],
    paid: shares.paid[at],
    withheld: nothing,
    absorbed: nothing,
  })

  Tier { categories, losses, accounts, unsettled: shares.unpaid }
}

fn Account.deductible_left(self) -> Cents { @policy.deductible - @withheld.sum() - @absorbed.sum() }

// Marks as deductible the unpaid loss that the policy would have paid if it had none.
fn Tier.withhold_deductible(edit self, at: Size) {
  account = @accounts[at]
  within_caps: List<Cents> = List.filled_by(@unsettled.size, category => {
    min(@unsettled[category], account.alone.caps[category] - account.paid[category])
  })

  wanted = min(account.alone.within_limits - account.alone.payable, account.deductible_left())
  @withhold(at, prorate(wanted, within_caps))
}

fn Tier.withhold(edit self, at: Size, amounts: [Cents]) {
  proved require at < @accounts.size and amounts.size == @unsettled.size
  proved require every category, amount in amounts { amount <= @unsettled[category] }
  proved require amounts.sum() <= @accounts[at].deductible_left()

  @accounts[at].withheld = plus(@accounts[at].withheld, amounts)
  @unsettled = minus(@unsettled, amounts)
}

// Counts what's over the limits toward the rest of the policy's deductible, if its terms allow.
fn Tier.absorb_deductible(edit self, at: Size) {
  account = @accounts[at]
  if not account.policy.absorbs_deductible { return }

  over_limits = account.policy.covered_parts(@categories, @unsettled)
  amounts = prorate(account.deductible_left(), over_limits)
  @accounts[at].absorbed = plus(account.absorbed, amounts)
  @unsettled = minus(@unsettled, amounts)
}

// Groups the policies that cover some damaged category in common, directly or through others. It
// leaves out those that would pay nothing alone.
fn Tier.overlapping_groups(self, positions: [Int]) -> List<List<Int>> {
  liable = positions.filter(at => @accounts[at].alone.payable > 0)
  var links = graph.UnionFind.new()
  for category, name in @categories {
    if @losses[category] == 0 { continue }
    covering = liable.filter(at => @accounts[at].policy.covers.has(name))
    for at in covering { _ = links.union(covering[0], at) }
  }

  labels = links.labels(@accounts.size)
  liable.group_by(at => labels[at]).values()
}

// How much more of a policy's deductible the customer has to bear. Only a policy with a smaller
// deductible may pay part of it, and no more than that policy would pay alone.
fn Tier.deductible_shortfall(self, at: Size, group: [Int]) -> Cents {
  claim result <= @accounts[at].deductible_left()

  account = @accounts[at]
  smaller = group.filter(other => @accounts[other].policy.deductible < account.policy.deductible)
  relief = smaller.sum(other => i128(@accounts[other].alone.payable))

  // Another policy's deductible counts toward this one, anywhere in the group's cover. Otherwise
  // the customer could bear both, and be worse off than with one policy.
  var shortfall = i128(account.deductible_left()) - relief
  for category, name in @categories {
    if not group.any(member => @accounts[member].policy.covers.has(name)) { continue }
    for position, other in @accounts {
      if position != at {
        shortfall -= other.withheld[category] + other.absorbed[category]
      }
    }
  }

  if shortfall > 0 { Int(shortfall) } else { 0 }
}

// Overlapping policies can end up paying each other's deductibles. This cuts the payments for a
// policy's categories in proportion, to leave its deductible with the customer.
fn Tier.restore_deductible(edit self, at: Size, group: [Int]) {
  shortfall = @deductible_shortfall(at, group)
  paid: List<Cents> =
    List.filled_by(@losses.size, category => @accounts.sum(account => account.paid[category]))
  cuts = prorate(shortfall, @accounts[at].policy.covered_parts(@categories, paid))
  for category, cut in cuts {
    invariant @unsettled.size == cuts.size
    invariant cuts.sum() <= @accounts[at].deductible_left()
    invariant every done in 0..category { cuts[done] <= @unsettled[done] }
    invariant every later in category..cuts.size {
      cuts[later] <= @accounts.sum(account => account.paid[later])
    }

    @cut_payments(category, cut)
  }

  @withhold(at, cuts)
}

// Takes an amount back from those who pay for a category, in proportion.
fn Tier.cut_payments(edit self, category: Size, amount: Cents) {
  proved require category < @unsettled.size
  proved require amount <= @accounts.sum(account => account.paid[category])
  claim @unsettled == (old @unsettled).with_item_at(category, old @unsettled[category] + amount)
  claim every at, account in @accounts {
    account.withheld == (old @accounts)[at].withheld
      and account.absorbed == (old @accounts)[at].absorbed
  }

  cuts = prorate(amount, @accounts.map(account => account.paid[category]))
  for at, cut in cuts {
    invariant @unsettled[category] == old @unsettled[category] + cuts[..at].sum()

    @accounts[at].paid[category] -= cut
    @unsettled[category] += cut
  }
}

// Gives overlapping policies their proper shares of what they settle together.
fn Tier.divide_among(edit self, group: [Int]) {
  var members = List<Account>()
  for at in group {
    members.push(@accounts[at])
    @enter(at, @accounts[at].blank())
  }

  bystanders = @accounts.filter(account => account.alone.payable == 0)
  divided = dividing.divide(members, bystanders, @categories, @unsettled)
  for member, at in group {
    invariant every category, amount in @unsettled {
      divided[member..].sum(account => settled(account, category)) <= amount
    }

    @enter(at, divided[member])
  }
}

// Replaces a policy's account, and takes the difference out of what's unsettled.
fn Tier.enter(edit self, at: Size, account: Account) {
  proved require at < @accounts.size and identical(account.policy, @accounts[at].policy)
  proved require account.alone == @accounts[at].alone and keeps_terms(account, @categories)
  proved require every category, amount in @unsettled { settled(account, category) <= amount }
  claim every category, amount in @unsettled {
    amount >= old @unsettled[category] - settled(account, category)
  }

  before = @accounts[at]
  @unsettled = List.filled_by(@unsettled.size, category => {
    @unsettled[category] - account.settles(category) + before.settles(category)
  })

  @accounts[at] = account
}

fn Account.settles(self, category: Size) -> Cents {
  @paid[category] + @withheld[category] + @absorbed[category]
}

fn Account.blank(self) -> Account {
  nothing = List.filled(@paid.size, Cents(0))
  Account { ..self, paid: nothing, withheld: nothing, absorbed: nothing }
}
