// Finds the groups of policies that overlap, and has dividing.stet give each member its proper
// share of what its group settles.
part of ledger

// Groups the policies that cover some damaged category in common, directly or through others. It
// leaves out those that would pay nothing alone.
fn Ledger.overlapping_groups(self, positions: [Int]) -> List<List<Int>> {
  proved require every at in positions { 0 <= at < @accounts.size and positions.count_of(at) == 1 }
  claim every group in result { is_group(group, @accounts) }
  claim every group in result {
    every at in group { positions.has(at) }
  }

  claim every at in positions {
    @accounts[at].alone.payable == 0 or any group in result { group.has(at) }
  }

  claim every number, group in result {
    every other, second in result { other == number or are_apart(group, second, self) }
  }

  paying = positions.filter(at => not @accounts[at].is_idle())
  covers = @accounts.map(account => account.policy.covers[..])
  overlap.groups(paying, covers, @categories, @losses)
}

// The positions of the policies in each of those groups, as they're listed.
pub fn Ledger.groups(self) -> List<List<Int>> { @overlapping_groups(positions_of(@accounts.size)) }

// Divides what a group settles. If that would leave loss over the limits that an insurer could
// still pay, that insurer keeps the account that was found for it, and the others divide the rest.
fn Ledger.divide_group(edit self, group: [Int]) {
  var members = copy group
  while members.size > 1 {
    var divided = copy self
    divided.divide_among(members)
    rest = members.filter(at => not divided.could_pay_more(at))
    if rest.size == members.size {
      self = divided
      return
    }

    members = rest
  }
}

// Whether a policy has room for some of the loss that's unsettled.
fn Ledger.could_pay_more(self, at: Size) -> Bool {
  account = @accounts[at]
  if account.paid.sum() == account.alone.payable { return false }

  value_left = values_left(@accounts, @values)
  own_left = account.policy.own_loss(@unsettled, value_left)
  for category, left in @unsettled {
    used = account.paid[category] + @accounts.sum(other => other.withheld[category])
    if min(left, own_left[category]) > 0 and used < account.alone.caps[category] { return true }
  }

  false
}

// Gives overlapping policies their proper shares of what they settle together.
fn Ledger.divide_among(edit self, group: [Int]) {
  left_over = @left_over_by(group)
  var members = List<Account>()
  for done, at in group {
    invariant has_same_terms(old self, self) and members.size == done
    invariant every number, member in members {
      0 <= group[number] < @accounts.size
        and identical(member.policy, (old @accounts)[group[number]].policy)
        and member.alone == (old @accounts)[group[number]].alone
    }

    members.push(@accounts[at])
    @enter(at, @accounts[at].blank())
  }

  divided =
    dividing.divide(members, @categories, @unsettled, values_left(@accounts, @values), left_over)
  for member, at in group {
    invariant has_same_terms(old self, self)
    invariant every category, amount in @unsettled {
      divided[member..].sum(account => settled(account, category)) <= amount
    }

    @enter(at, divided[member])
  }
}

// For each category, which loss a group leaves over. It still does if that only went to a
// policy that would pay nothing, after the group's deductibles.
fn Ledger.left_over_by(self, group: [Int]) -> List<LeftOver> {
  claim result.size == @unsettled.size

  afterwards =
    positions_of(@accounts.size).filter(at => @is_idle_after(at, group)).map(at => @accounts[at])
  value_left = values_left(@accounts.filter(account => not afterwards.has(account)), @values)
  List.filled_by(@unsettled.size, category => {
    if @unsettled[category] == 0 and afterwards.all(account => account.settles(category) == 0) {
      LeftOver.nothing
    } else if value_left[category] == 0 {
      :released
    } else {
      :value
    }
  })
}

// Replaces a policy's account, and takes the difference out of what's unsettled.
fn Ledger.enter(edit self, at: Size, account: Account) {
  proved require at < @accounts.size and identical(account.policy, @accounts[at].policy)
  proved require account.alone == @accounts[at].alone and keeps_terms(account, @categories)
  proved require every category, amount in @unsettled { settled(account, category) <= amount }
  claim identical(@accounts, (old @accounts).with_item_at(at, account))
  claim every category, amount in @unsettled {
    amount >= old @unsettled[category] - settled(account, category)
  }

  before = @accounts[at]
  @unsettled = List.filled_by(@unsettled.size, category => {
    @unsettled[category] - account.settles(category) + before.settles(category)
  })

  @accounts[at] = account
}
