// Shares a loss among policies that rank equally. It works on the total of each category, and knows
// nothing of items or deductibles. Policies and categories are named by their positions.
import graph
import ./money { Cents, prorate }

// The most that a policy may pay for each category, and for all of them together.
pub data Cover { caps: List<Cents>, budget: Cents }

// What each policy pays for each category.
pub type Shares {
  pub readonly covers: List<Cover>,
  pub readonly losses: List<Cents>,
  pub readonly paid: List<List<Cents>>,
  pub readonly unpaid: List<Cents>,
}
  claim @paid.size == @covers.size and @unpaid.size == @losses.size
  claim every policy, row in @paid {
    row.size == @losses.size and @covers[policy].caps.size == @losses.size
  }
  claim every policy, row in @paid { row.sum() <= @covers[policy].budget }
  claim every policy, row in @paid {
    every category, amount in row { amount <= @covers[policy].caps[category] }
  }
  claim every category, loss in @losses {
    @paid.sum(row => row[category]) + @unpaid[category] == loss
  }

// Pays as much of the losses as the covers allow, in proportion wherever that's possible.
pub fn share(covers: [Cover], losses: [Cents]) -> Shares {
  proved require every cover in covers { cover.caps.size == losses.size }
  claim result.covers == covers and result.losses == losses

  // Nothing is left unpaid that some policy has room for.
  claim every policy, row in result.paid {
    row.sum() == covers[policy].budget or every category, amount in row {
      result.unpaid[category] == 0 or amount == covers[policy].caps[category]
    }
  }

  nothing = List.filled(losses.size, Cents(0))
  var shares = Shares { covers, losses, paid: List.filled(covers.size, nothing), unpaid: losses }

  loop {
    offers = List.filled_by(covers.size, policy => shares.offer(policy))
    if offers.any(offer => offer.sum() > 0) {
      shares.accept(offers)
    } else {
      shares.hand_over(shares.find_chain() else return shares)
    }
  }
}

fn Shares.budget_left(self, policy: Size) -> Cents { @covers[policy].budget - @paid[policy].sum() }

fn Shares.cap_left(self, policy: Size, category: Size) -> Cents {
  @covers[policy].caps[category] - @paid[policy][category]
}

// What a policy would pay toward each category's unpaid loss, if no other policy paid any more.
fn Shares.offer(self, policy: Size) -> List<Cents> {
  payable: List<Cents> = List.filled_by(@unpaid.size, category => {
    min(@unpaid[category], @cap_left(policy, category))
  })

  prorate(@budget_left(policy), payable)
}

// Where the offers for a category come to more than is unpaid, each is scaled down in proportion.
fn Shares.accept(edit self, offers: [List<Cents>]) {
  claim @covers == old @covers and @losses == old @losses

  for category in 0..@losses.size {
    for policy, amount in prorate(@unpaid[category], offers.map(offer => offer[category])) {
      @pay_up_to(policy, category, amount)
    }
  }
}

// Every payment is made here, so none can pass a cap, a budget or the loss itself.
fn Shares.pay_up_to(edit self, policy: Size, category: Size, wanted: Cents) {
  claim @covers == old @covers and @losses == old @losses

  room = min(@budget_left(policy), @cap_left(policy, category))
  amount = min(wanted, min(room, @unpaid[category]))
  @paid[policy][category] += amount
  @unpaid[category] -= amount
}

// Reverses part of a payment, which leaves that much unpaid again.
fn Shares.take_back(edit self, policy: Size, category: Size, amount: Cents) {
  require amount <= @paid[policy][category]
  claim @covers == old @covers and @losses == old @losses

  @paid[policy][category] -= amount
  @unpaid[category] += amount
}

// One link in a chain. The first link's policy has budget left, and takes over some of what the
// next link's policy pays for this category. That frees the next to do the same, and so on until
// the last link, whose category has a loss that's still unpaid.
data Link { policy: Size, category: Size }

// Finds the shortest chain. If there's none, no way of sharing would pay the customer more.
fn Shares.find_chain(self) -> List<Link>? {
  // The nodes are the policies, then the categories, and then the start.
  first_category = @covers.size
  start = first_category + @losses.size
  moves = graph.Graph.filled_by(start + 1, (edges, node) => {
    if node < first_category {
      for category in 0..@losses.size {
        if @cap_left(node, category) > 0 { edges.add(first_category + category) }
      }
    } else {
      for policy, row in @paid {
        spare = if node == start { @budget_left(policy) } else { row[node - first_category] }
        if spare > 0 { edges.add(policy) }
      }
    }
  })

  path = try moves.shortest_path(start, node => {
    first_category <= node < start and @unpaid[node - first_category] > 0
  })

  path[1..].chunks(2).map(pair => Link { policy: pair[0], category: pair[1] - first_category })
}

// Moves as much along a chain as its tightest link allows.
fn Shares.hand_over(edit self, chain: [Link]) {
  claim @covers == old @covers and @losses == old @losses

  var amount = @budget_left(chain[0].policy)
  for at, link in chain {
    available = if chain.get(at + 1) is some(next) {
      @paid[next.policy][link.category]
    } else {
      @unpaid[link.category]
    }

    amount = min(amount, min(available, @cap_left(link.policy, link.category)))
  }

  for at, link in chain {
    if chain.get(at + 1) is some(next) { @take_back(next.policy, link.category, amount) }
    @pay_up_to(link.policy, link.category, amount)
  }
}
