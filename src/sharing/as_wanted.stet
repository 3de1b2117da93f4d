// Shares as wanted: each category is divided among the policies in the proportions that are wanted.
part of sharing

// Adds what each policy is still wanted to pay, and then as much more as can be paid.
fn Shares.completed(take self, wanted: [List<Cents>]) -> Shares {
  claim result.covers == @covers and result.losses == @losses and result.values == @values
  claim is_spent_within(result, @values)

  var start = self
  start.accept(List.filled_by(start.covers.size, at => {
    prorate(start.budget_left(at), start.room(at, excess_over(wanted[at], start.paid[at])))
  }))

  // The values can leave more unpaid than this. Too much is then moved in trying to pay it, so it's
  // done again.
  least_unpaid = share_by_caps(start.covers, start.losses).unpaid.sum()
  found = start.filled(wanted, least_unpaid)
  if found.unpaid.sum() == least_unpaid { found } else { start.filled(wanted, found.unpaid.sum()) }
}

// Policies first offer what's left of their budgets. Only if that pays nothing do they also offer
// what others could take over from them, one link further away each time.
fn Shares.filled(self, wanted: [List<Cents>], least_unpaid: Cents) -> Shares {
  claim result.covers == @covers and result.losses == @losses and result.values == @values
  claim is_spent_within(result, @values)

  var shares = copy self, openings = @all_closed()
  loop {
    offers = List.filled_by(@covers.size, at => {
      prorate(shares.spare(at, openings), shares.room(at, shares.payable_by(at)))
    })

    if offers.any(offer => offer.sum() > 0) {
      shares.shift(offers, shares.unpaid.sum() - least_unpaid, wanted, openings)
      openings = @all_closed()
    } else {
      openings = shares.open_further(openings) else return shares
    }
  }
}

// What's unpaid of each category, as far as a policy of this kind may pay it.
fn Shares.payable_by(self, policy: Size) -> List<Cents> {
  if not @covers[policy].is_depreciated { return copy @unpaid }
  List.filled_by(@losses.size, at => min(@unpaid[at], @value_left[at]))
}

// Whose payments for a category could be taken over. Once its value is all paid, a depreciated
// cover can only take over from another.
type Opening = closed | depreciated_only | open

fn Shares.all_closed(self) -> List<Opening> { List.filled(@losses.size, Opening.closed) }

fn Shares.paid_where_open(self, policy: Size, openings: [Opening]) -> List<Cents> {
  is_depreciated = @covers[policy].is_depreciated
  @paid_where(
    policy,
    openings.map(opening => opening is :open or (is_depreciated and opening is :depreciated_only)),
  )
}

// What a policy could spend, if others took over its payments for the open categories.
fn Shares.spare(self, policy: Size, openings: [Opening]) -> Cents {
  @budget_left(policy) + @paid_where_open(policy, openings).sum()
}

// A category is open if a policy with something to spare could pay more for it. Returns none if
// that opens no further category.
fn Shares.open_further(self, openings: [Opening]) -> List<Opening>? {
  able = positions_of(@covers.size).filter(policy => @spare(policy, openings) > 0)
  wider: List<Opening> = List.filled_by(@losses.size, at => {
    if not able.any(policy => @cap_left(policy, at) > 0) { return :closed }

    is_open = @value_left[at] > 0
      or able.any(policy => @cap_left(policy, at) > 0 and not @covers[policy].is_depreciated)
    if is_open { :open } else { :depreciated_only }
  })

  if wider == openings { none } else { wider }
}

// Takes up the offers, in the proportions that are wanted. Each policy pays that much less for the
// open categories, which leaves it for the others to take over. An offer can be far more than they
// have room for, so no more is taken up than `gain`, which is all that's still to be gained.
fn Shares.shift(
  edit self,
  offers: [List<Cents>],
  gain: Cents,
  wanted: [List<Cents>],
  openings: [Opening],
) {
  offered: List<Cents> = List.filled_by(@losses.size, at => {
    Int(min(i128(@unpaid[at]), offers.sum(offer => i128(offer[at]))))
  })

  amounts = prorate(gain, offered)
  taken = List.filled_by(@losses.size, at => {
    column = money.divide(amounts[at], wanted.map(row => row[at]), offers.map(offer => offer[at]))
    @fit_to_value(at, column)
  })

  for policy in 0..@covers.size {
    freed = prorate(taken.sum(column => column[policy]), @paid_where_open(policy, openings))
    for category, amount in freed { @take_back(policy, category, amount) }
    for category, column in taken { @pay_up_to(policy, category, column[policy]) }
  }
}
