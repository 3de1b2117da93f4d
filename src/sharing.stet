// Shares a loss among policies that rank equally. It works on the total of each category, and knows
// nothing of items or deductibles. Policies and categories are named by their positions.
import graph
import ./money { Cents, prorate }

// The most that a policy may pay for each category, and for all of them together.
pub data Cover { caps: List<Cents>, budget: Cents }

// What each policy pays for each category.
pub type Shares {
  pub readonly covers: List<Cover>,
  pub readonly losses: List<Cents>,
  pub readonly paid: List<List<Cents>>,
  pub readonly unpaid: List<Cents>,
}
  claim @paid.size == @covers.size and @unpaid.size == @losses.size
  claim every policy, row in @paid {
    row.size == @losses.size and @covers[policy].caps.size == @losses.size
  }
  claim every policy, row in @paid { row.sum() <= @covers[policy].budget }
  claim every policy, row in @paid {
    every category, amount in row { amount <= @covers[policy].caps[category] }
  }
  claim every category, loss in @losses {
    @paid.sum(row => row[category]) + @unpaid[category] == loss
  }

// Pays as much of the losses as the covers allow, in proportion wherever that's possible.
pub fn share(covers: [Cover], losses: [Cents]) -> Shares {
  proved require every cover in covers { cover.caps.size == losses.size }
  claim result.covers == covers and result.losses == losses

  // Nothing is left unpaid that some policy has room for.
  claim every policy, row in result.paid {
    row.sum() == covers[policy].budget or every category, amount in row {
      result.unpaid[category] == 0 or amount == covers[policy].caps[category]
    }
  }

  var shares = Shares.new(covers, losses)
  loop {
    offers = List.filled_by(covers.size, policy => shares.offer(policy, shares.budget_left(policy)))
    if offers.any(offer => offer.sum() > 0) {
      shares.accept(offers)
    } else {
      shares.hand_over(shares.find_chain() else return shares)
    }
  }
}

// The most that these policies could pay together.
pub fn capacity(covers: [Cover], losses: [Cents]) -> Cents {
  proved require every cover in covers {
    cover.caps.size == losses.size and every at, cap in cover.caps { cap <= losses[at] }
  }

  claim every cover in covers { min(cover.budget, cover.caps.sum()) <= result }

  shares = share(covers, losses)
  paid = money.minus(losses, shares.unpaid)
  prove every row in shares.paid {
    every at, amount in row { amount <= paid[at] }
  }

  prove every row in shares.paid { row.sum() <= paid.sum() }
  prove every policy, cover in covers { min(cover.budget, cover.caps.sum()) <= paid.sum() } by {
    if shares.paid[policy].sum() != cover.budget {
      prove every at, cap in cover.caps { cap <= paid[at] }
    }
  }

  paid.sum()
}

// Pays as much as `share` does, but starts from what each policy is wanted to pay. It departs from
// that only as caps, budgets and unpaid losses require, and then in proportion over all the
// policies and categories that can help, so that their order decides nothing but odd cents.
pub fn share_like(covers: [Cover], losses: [Cents], wanted: [List<Cents>]) -> Shares {
  require every cover in covers { cover.caps.size == losses.size }
  claim result.covers == covers and result.losses == losses

  var shares = Shares.new(covers, losses)
  shares.accept(List.filled_by(covers.size, policy => {
    cover = covers[policy]
    prorate(
      cover.budget,
      List.filled_by(losses.size, at => min(wanted[policy][at], cover.caps[at])),
    )
  }))

  least_unpaid = share(covers, losses).unpaid.sum()

  // Policies first offer what's left of their budgets. Only if that pays nothing do they also offer
  // what others could take over from them, one link further away each time.
  var is_open = List.filled(losses.size, false)
  loop {
    offers = List.filled_by(covers.size, at => shares.offer(at, shares.spare(at, is_open)))
    if offers.any(offer => offer.sum() > 0) {
      shares.shift(offers, shares.unpaid.sum() - least_unpaid, wanted, is_open)
      is_open = List.filled(losses.size, false)
    } else {
      is_open = shares.open_further(is_open) else return shares
    }
  }
}

// For each policy, how much it pays where others could take over, directly or through a chain.
pub fn Shares.replaceable(self) -> List<Cents> {
  var is_open = List.filled(@losses.size, false)
  while @open_further(is_open) is some(wider) { is_open = wider }
  List.filled_by(@covers.size, policy => @paid_where(policy, is_open).sum())
}

fn Shares.new(covers: [Cover], losses: [Cents]) -> Shares {
  proved require every cover in covers { cover.caps.size == losses.size }
  claim result.covers == covers and result.losses == losses

  nothing = List.filled(losses.size, Cents(0))
  Shares { covers, losses, paid: List.filled(covers.size, nothing), unpaid: losses }
}

fn Shares.budget_left(self, policy: Size) -> Cents { @covers[policy].budget - @paid[policy].sum() }

fn Shares.cap_left(self, policy: Size, category: Size) -> Cents {
  @covers[policy].caps[category] - @paid[policy][category]
}

// How a policy would spend an amount on the unpaid losses, if no other policy paid any more.
fn Shares.offer(self, policy: Size, amount: Cents) -> List<Cents> {
  payable: List<Cents> = List.filled_by(@unpaid.size, category => {
    min(@unpaid[category], @cap_left(policy, category))
  })

  prorate(amount, payable)
}

// Where the offers for a category come to more than is unpaid, each is scaled down in proportion.
fn Shares.accept(edit self, offers: [List<Cents>]) {
  claim @covers == old @covers and @losses == old @losses

  for category in 0..@losses.size {
    for policy, amount in prorate(@unpaid[category], offers.map(offer => offer[category])) {
      @pay_up_to(policy, category, amount)
    }
  }
}

// Every payment is made here, so none can pass a cap, a budget or the loss itself.
fn Shares.pay_up_to(edit self, policy: Size, category: Size, wanted: Cents) {
  claim @covers == old @covers and @losses == old @losses

  if wanted == 0 { return }

  room = min(@budget_left(policy), @cap_left(policy, category))
  amount = min(wanted, min(room, @unpaid[category]))
  @paid[policy][category] += amount
  @unpaid[category] -= amount
}

// Reverses part of a payment, which leaves that much unpaid again.
fn Shares.take_back(edit self, policy: Size, category: Size, amount: Cents) {
  require amount <= @paid[policy][category]
  claim @covers == old @covers and @losses == old @losses

  @paid[policy][category] -= amount
  @unpaid[category] += amount
}

fn Shares.paid_where(self, policy: Size, is_open: [Bool]) -> List<Cents> {
  List.filled_by(@losses.size, at => if is_open[at] { @paid[policy][at] } else { 0 })
}

// What a policy could spend, if others took over its payments for the open categories.
fn Shares.spare(self, policy: Size, is_open: [Bool]) -> Cents {
  @budget_left(policy) + @paid_where(policy, is_open).sum()
}

// A category is open if a policy with something to spare could pay more for it. Returns none if
// that opens no further category.
fn Shares.open_further(self, is_open: [Bool]) -> List<Bool>? {
  able = List.filled_by(@covers.size, at => at).filter(policy => @spare(policy, is_open) > 0)
  wider = List.filled_by(@losses.size, at => able.any(policy => @cap_left(policy, at) > 0))
  if wider == is_open { none } else { wider }
}

// Takes up the offers, in the proportions that are wanted. Each policy pays that much less for the
// open categories, which leaves it for the others to take over. An offer can be far more than they
// have room for, so no more is taken up than `gain`, which is all that's still to be gained.
fn Shares.shift(
  edit self,
  offers: [List<Cents>],
  gain: Cents,
  wanted: [List<Cents>],
  is_open: [Bool],
) {
  claim @covers == old @covers and @losses == old @losses

  offered: List<Cents> = List.filled_by(@losses.size, at => {
    Int(min(i128(@unpaid[at]), offers.sum(offer => i128(offer[at]))))
  })

  amounts = prorate(gain, offered)
  taken = List.filled_by(@losses.size, at => {
    money.divide(amounts[at], wanted.map(row => row[at]), offers.map(offer => offer[at]))
  })

  for policy in 0..@covers.size {
    freed = prorate(taken.sum(column => column[policy]), @paid_where(policy, is_open))
    for category, amount in freed { @take_back(policy, category, amount) }
    for category, column in taken { @pay_up_to(policy, category, column[policy]) }
  }
}

// One link in a chain. The first link's policy has budget left, and takes over some of what the
// next link's policy pays for this category. That frees the next to do the same, and so on until
// the last link, whose category has a loss that's still unpaid.
data Link { policy: Size, category: Size }

// Finds the shortest chain. If there's none, no way of sharing would pay the customer more.
fn Shares.find_chain(self) -> List<Link>? {
  // The nodes are the policies, then the categories, and then the start.
  first_category = @covers.size
  start = first_category + @losses.size
  moves = graph.Graph.filled_by(start + 1, (edges, node) => {
    if node < first_category {
      for category in 0..@losses.size {
        if @cap_left(node, category) > 0 { edges.add(first_category + category) }
      }
    } else {
      for policy, row in @paid {
        spare = if node == start { @budget_left(policy) } else { row[node - first_category] }
        if spare > 0 { edges.add(policy) }
      }
    }
  })

  path = try moves.shortest_path(start, node => {
    first_category <= node < start and @unpaid[node - first_category] > 0
  })

  path[1..].chunks(2).map(pair => Link { policy: pair[0], category: pair[1] - first_category })
}

// Moves as much along a chain as its tightest link allows.
fn Shares.hand_over(edit self, chain: [Link]) {
  claim @covers == old @covers and @losses == old @losses

  var amount = @budget_left(chain[0].policy)
  for at, link in chain {
    available = if chain.get(at + 1) is some(next) {
      @paid[next.policy][link.category]
    } else {
      @unpaid[link.category]
    }

    amount = min(amount, min(available, @cap_left(link.policy, link.category)))
  }

  for at, link in chain {
    if chain.get(at + 1) is some(next) { @take_back(next.policy, link.category, amount) }
    @pay_up_to(link.policy, link.category, amount)
  }
}
