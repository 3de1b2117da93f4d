// Shares a loss among policies that have the same order. It works on the total of each category,
// and knows nothing of items or deductibles. Policies and categories are named by their positions.
//
// Each way in pays as much as can be paid. Choose one by what you know of who should pay what:
//
//   `share_by_weights`   How each policy should spread its budget over its categories.
//   `share_spared_last`  Which loss should wait until last. Each policy spreads as it would alone.
//   `share_as_wanted`    What each policy should pay for each category, if that fits.
//   `Shares.extended`    The same, on top of shares that you already have.
//   `capacity`           Nothing, since you only need the total.
//
// The first two ignore depreciated values, so follow them with `held_to` where those matter.
//
// To pay the most, policies have to take over from each other. There are two ways of doing that,
// which reach the same total but keep different proportions, and NOTES.md has rules for both:
//
// - By weights (`find_chain` and `hand_over`) keeps each policy's proportions among its categories.
//   What's taken over from it, it spends by its own weights, and it gives back what it can't spend.
// - As wanted (`open_further` and `shift`) keeps each category's proportions among the policies. It
//   also keeps within the values. It gives nothing back, so it first has to learn how much there is
//   to gain, which it does by sharing the other way.
part sharing/by_weights, sharing/as_wanted

import ./lists { positions_of }
import ./money { Cents, excess_over, minus, plus, prorate }

// The most that a policy may pay for each category, and for all of them together.
pub data Cover {
  caps: List<Cents>,
  budget: Cents,
  is_depreciated: Bool = false,  // Whether it pays only depreciated value.
}

// What each policy pays for each category. The depreciated covers, all together, pay no more for a
// category than its value. Where no values are given, they're the whole losses.
pub type Shares {
  pub readonly covers: List<Cover>,
  pub readonly losses: List<Cents>,
  pub readonly values: List<Cents>,
  pub readonly paid: List<List<Cents>>,
  pub readonly unpaid: List<Cents>,
  pub readonly value_left: List<Cents>,
}
  claim @paid.size == @covers.size and @unpaid.size == @losses.size
  claim @values.size == @losses.size and @value_left.size == @losses.size
  claim every policy, row in @paid {
    row.size == @losses.size and @covers[policy].caps.size == @losses.size
  }
  claim every policy, row in @paid { row.sum() <= @covers[policy].budget }
  claim every policy, row in @paid {
    every category, amount in row { amount <= @covers[policy].caps[category] }
  }
  claim every category, loss in @losses {
    @paid.sum(row => row[category]) + @unpaid[category] == loss
  }
  claim every category, value in @values {
    paid_of_value(@covers, @paid, category) + @value_left[category] == value
  }
  claim every method {
    @covers == old @covers and @losses == old @losses and @values == old @values
  }

// What the depreciated covers pay together for a category.
pub spec fn paid_of_value(covers: [Cover], paid: [List<Cents>], category: Int) -> Int {
  range_list(0, min(covers.size, paid.size))
    .sum(at => if covers[at].is_depreciated { paid[at].get(category) else 0 } else { 0 })
}

// Whether nothing is left unpaid that some policy has room for.
pub spec fn is_spent(shares: Shares) -> Bool {
  every policy, row in shares.paid {
    row.sum() == shares.covers[policy].budget or every category, amount in row {
      shares.unpaid[category] == 0 or amount == shares.covers[policy].caps[category]
    }
  }
}

// The same, where a depreciated cover has no room once as much is paid as a category's value.
pub spec fn is_spent_within(shares: Shares, values: [Int]) -> Bool {
  values.size == shares.losses.size and every policy, row in shares.paid {
    cover = shares.covers[policy]
    row.sum() == cover.budget or every category, amount in row {
      shares.unpaid[category] == 0
        or amount == cover.caps[category]
        or (cover.is_depreciated
          and shares.losses[category] - shares.unpaid[category] >= values[category])
    }
  }
}

// Pays as much of the losses as the covers allow, in the proportions that each would pay alone.
fn share_by_caps(covers: [Cover], losses: [Cents]) -> Shares {
  proved require every cover in covers { cover.caps.size == losses.size }
  claim result.covers == covers and result.losses == losses and is_spent(result)

  weights: List<List<Cents>> = covers.map(cover => {
    List.filled_by(losses.size, at => Cents(min(cover.caps[at], losses[at])))
  })

  share_by_weights(covers, losses, weights)
}

// Pays as much of the losses as the covers allow. Each policy spreads its budget by its weights.
// Whatever others then take over from it, it spreads over what's still unpaid by the same weights.
// All the policies take each step together, so their order decides nothing but odd cents.
pub fn share_by_weights(covers: [Cover], losses: [Cents], weights: [List<Cents>]) -> Shares {
  require every cover in covers { cover.caps.size == losses.size }
  claim result.covers == covers and result.losses == losses and is_spent(result)

  first = List.filled_by(covers.size, at => prorate(covers[at].budget, weights[at]))
  share_from_offers(first, covers, losses, weights)
}

// Pays as much of the losses as the covers allow, with their caps as the weights. It turns to the
// spared part of each loss only when the rest has been shared.
pub fn share_spared_last(covers: [Cover], losses: [Cents], spared: [Cents]) -> Shares {
  proved require every cover in covers { cover.caps.size == losses.size }
  claim result.covers == covers and result.losses == losses and is_spent(result)

  weights = covers.map(cover => cover.caps)
  first = share_by_weights(covers, excess_over(losses, spared), weights).paid
  share_from_offers(first, covers, losses, weights)
}

// The most that these policies could pay together.
pub fn capacity(covers: [Cover], losses: [Cents], values: [Cents]) -> Cents {
  proved require values.size == losses.size
  proved require every cover in covers {
    cover.caps.size == losses.size and every at, cap in cover.caps {
      cap <= losses[at] and (not cover.is_depreciated or cap <= values[at])
    }
  }

  claim every cover in covers { min(cover.budget, cover.caps.sum()) <= result }

  shares = share_by_caps(covers, losses).held_to(values)
  paid = minus(losses, shares.unpaid)
  prove every row in shares.paid {
    every at, amount in row { amount <= paid[at] }
  }

  prove every row in shares.paid { row.sum() <= paid.sum() }

  paid.sum()
}

// Pays as much of the losses as the covers and the values allow, starting from what each policy is
// wanted to pay. It departs from that only as caps, budgets and unpaid losses require, and then in
// proportion over all the policies and categories that can help, so that their order decides
// nothing but odd cents. Where no values apply, pass the losses again.
pub fn share_as_wanted(
  covers: [Cover],
  losses: [Cents],
  values: [Cents],
  wanted: [List<Cents>],
) -> Shares {
  require values.size == losses.size and every cover in covers { cover.caps.size == losses.size }
  claim result.covers == covers and result.losses == losses and result.values == values
  claim is_spent_within(result, values)

  Shares.new(covers, losses, values).completed(wanted)
}

// These shares, departed from only if they take the depreciated covers past a category's value.
pub fn Shares.held_to(take self, values: [Cents]) -> Shares {
  proved require is_spent(self) and values.size == @losses.size
  claim result.covers == @covers and result.losses == @losses and is_spent_within(result, values)
  claim every at, row in result.paid {
    if @covers[at].is_depreciated {
      every category, amount in row { amount <= values[category] }
    }
  }

  for category, value in values {
    if @values[category] - @value_left[category] > value {
      return share_as_wanted(@covers, @losses, values, @paid)
    }
  }

  self
}

// Goes on from these shares with new covers, which have to allow all that's paid so far. No policy
// then pays less in all than it does now.
pub fn Shares.extended(self, covers: [Cover], wanted: [List<Cents>]) -> Shares {
  require every cover in covers { cover.caps.size == @losses.size }
  claim result.covers == covers and result.losses == @losses

  var shares = Shares.new(covers, @losses, @values)
  shares.accept(@paid)
  if shares.unpaid.sum() == 0 { shares } else { shares.completed(wanted) }
}

// For each policy, how much it pays where others could take over, directly or through a chain.
pub fn Shares.replaceable(self) -> List<Cents> {
  var openings = @all_closed()
  while @open_further(openings) is some(wider) { openings = wider }
  List.filled_by(@covers.size, policy => @paid_where_open(policy, openings).sum())
}

fn Shares.new(covers: [Cover], losses: [Cents], values: [Cents]) -> Shares {
  proved require values.size == losses.size
  proved require every cover in covers { cover.caps.size == losses.size }
  claim result.covers == covers and result.losses == losses and result.values == values

  nothing = List.filled(losses.size, Cents(0))
  Shares {
    covers,
    losses,
    values,
    paid: List.filled(covers.size, nothing),
    unpaid: losses,
    value_left: values,
  }
}

fn Shares.budget_left(self, policy: Size) -> Cents { @covers[policy].budget - @paid[policy].sum() }

fn Shares.cap_left(self, policy: Size, category: Size) -> Cents {
  @covers[policy].caps[category] - @paid[policy][category]
}

// Scales down the depreciated covers' new payments for a category, if they're more than the value
// that's left.
fn Shares.fit_to_value(self, category: Size, take amounts: List<Cents>) -> List<Cents> {
  if amounts.sum() <= @value_left[category] { return amounts }

  theirs: List<Cents> =
    List.filled_by(amounts.size, at => if @covers[at].is_depreciated { amounts[at] } else { 0 })
  plus(minus(amounts, theirs), prorate(@value_left[category], theirs))
}

// How much of each of these amounts fits under a policy's caps.
fn Shares.room(self, policy: Size, amounts: [Cents]) -> List<Cents> {
  List.filled_by(@losses.size, category => min(amounts[category], @cap_left(policy, category)))
}

// Where the offers for a category come to more than is unpaid, each is scaled down in proportion.
fn Shares.accept(edit self, offers: [List<Cents>]) {
  for category in 0..@losses.size {
    amounts = prorate(@unpaid[category], offers.map(offer => offer[category]))
    for policy, amount in @fit_to_value(category, amounts) { @pay_up_to(policy, category, amount) }
  }
}

// Every payment is made here, so none can pass a cap, a budget, a value or the loss itself.
fn Shares.pay_up_to(edit self, policy: Size, category: Size, wanted: Cents) {
  if wanted == 0 { return }

  room = min(@budget_left(policy), @cap_left(policy, category))
  var amount = min(wanted, min(room, @unpaid[category]))
  if @covers[policy].is_depreciated {
    amount = min(amount, @value_left[category])
    @value_left[category] -= amount
  }

  @paid[policy][category] += amount
  @unpaid[category] -= amount
}

// Reverses part of a payment, which leaves that much unpaid again.
fn Shares.take_back(edit self, policy: Size, category: Size, amount: Cents) {
  require amount <= @paid[policy][category]

  if @covers[policy].is_depreciated { @value_left[category] += amount }
  @paid[policy][category] -= amount
  @unpaid[category] += amount
}

fn Shares.paid_where(self, policy: Size, is_open: [Bool]) -> List<Cents> {
  List.filled_by(@losses.size, at => if is_open[at] { @paid[policy][at] } else { 0 })
}
