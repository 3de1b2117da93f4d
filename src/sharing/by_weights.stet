// Shares by weights: each policy spreads its budget over its categories in its own proportions.
part of sharing

// Accepts the first offers, and then shares the rest by the weights.
fn share_from_offers(
  first_offers: [List<Cents>],
  covers: [Cover],
  losses: [Cents],
  weights: [List<Cents>],
) -> Shares {
  proved require every cover in covers { cover.caps.size == losses.size }
  claim result.covers == covers and result.losses == losses and is_spent(result)

  var shares = Shares.new(covers, losses, losses)
  shares.accept(first_offers)
  loop {
    offers = shares.offers(weights)
    if offers.any(offer => offer.sum() > 0) {
      shares.accept(offers)
    } else {
      shares.hand_over(shares.find_chain() else return shares, weights)
    }
  }
}

// How a policy would spend the rest of its budget on these amounts, if no other policy did. It aims
// to have all that it pays for them in proportion, so that odd cents don't add up over the rounds.
fn Shares.offer(self, policy: Size, amounts: [Cents], weights: [Cents]) -> List<Cents> {
  room = @room(policy, amounts)
  paid = @paid_where(policy, room.map(amount => amount > 0))
  aim = money.divide(paid.sum() + @budget_left(policy), weights, plus(paid, room))
  money.divide(@budget_left(policy), excess_over(aim, paid), room)
}

// What each policy offers for the unpaid losses.
fn Shares.offers(self, weights: [List<Cents>]) -> List<List<Cents>> {
  List.filled_by(@covers.size, policy => @offer(policy, @unpaid, weights[policy]))
}

// What these policies pay together for each category.
fn Shares.paid_by(self, policies: [Int]) -> List<Cents> {
  List.filled_by(@losses.size, category => policies.sum(policy => @paid[policy][category]))
}

// Finds the shortest chain. If there's none, no way of sharing would pay the customer more.
//
// Each link is a list of policies. Some in the first have budget left, and can take over what those
// in the next link pay. That frees them to do the same, and so on until the last link, whose
// policies have room for loss that's still unpaid.
fn Shares.find_chain(self) -> List<List<Int>>? {
  var chain = List<List<Int>>(), needed = copy @unpaid
  var others = positions_of(@covers.size)
  loop {
    link = others.filter(policy => @room(policy, needed).sum() > 0)
    if link.is_empty() { return none }

    chain.insert(0, link)
    if link.any(policy => @budget_left(policy) > 0) { return chain }

    others.retain(policy => not link.has(policy))
    needed = @paid_by(link)
  }
}

// Has each link take over all that it can from the next, which gives back what it can't spend.
fn Shares.hand_over(edit self, chain: [List<Int>], weights: [List<Cents>]) {
  [takers, givers, ..] = chain else {
    @accept(@offers(weights))
    return
  }

  before = copy @paid
  theirs = @paid_by(givers)
  offers = takers.map(policy => @offer(policy, theirs, weights[policy]))
  @transfer(takers, offers, givers, givers.map(policy => before[policy]))
  taken = takers.map(policy => excess_over(@paid[policy], before[policy]))
  given = givers.map(policy => excess_over(before[policy], @paid[policy]))

  @hand_over(chain[1..], weights)
  unspent = List.filled_by(givers.size, at => prorate(@budget_left(givers[at]), given[at]))
  @transfer(givers, unspent, takers, taken)
}

// Moves as much of each category as the takers offer and the givers release. Whichever side has
// more is scaled down in proportion.
fn Shares.transfer(
  edit self,
  takers: [Int],
  offers: [List<Cents>],
  givers: [Int],
  released: [List<Cents>],
) {
  for category in 0..@losses.size {
    most = released.map(row => row[category])
    taken = prorate(most.sum(), offers.map(offer => offer[category]))
    for at, amount in prorate(taken.sum(), most) { @take_back(givers[at], category, amount) }
    for at, amount in taken { @pay_up_to(takers[at], category, amount) }
  }
}
