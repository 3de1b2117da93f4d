// Amounts of money, and how to divide them without gaining or losing a cent.

// An amount as people read and write it. All arithmetic is done in cents.
pub type Money = Decimal(2)
pub type Cents = Int where it >= 0

// The furthest that rounding may take two amounts apart, where they ought to be the same.
pub const odd_cents = 4

pub type Rate = Decimal(4)
pub type Percent = Rate where 0 <= it <= 100, "must be from 0 to 100"

// Takes `wanted` out of the amounts, in proportion to their sizes, and returns what each one gives.
// If they don't come to that much, each gives all that it has. Odd cents go to the largest
// remainders, and to the earlier amount in a tie.
pub fn prorate(wanted: Cents, amounts: [Cents]) -> List<Cents> {
  claim result.size == amounts.size
  claim result.sum() == min(wanted, amounts.sum())
  claim every at, share in result { share <= amounts[at] }

  // Each share is less than a cent away from its exact proportion.
  claim if wanted < amounts.sum() {
    every at, share in result {
      (share - 1) * amounts.sum() < wanted * amounts[at] < (share + 1) * amounts.sum()
    }
  }

  if wanted == 0 { return List.filled(amounts.size, Cents(0)) }

  // Several insurers' offers can add up to more than an Int holds.
  if amounts.sum(amount => i128(amount)) <= wanted { return copy amounts }

  shares = Money.units(wanted).split_by_weights(amounts.map(amount => Int(amount)))
    else panic("some amount is positive")
  shares.map(share => Cents(share.units))
}

// Divides an amount in proportion to the weights, but gives nobody more than its room. What doesn't
// fit goes to the others in the same way, and last to those with no weight, by their room.
pub fn divide(amount: Cents, weights: [Cents], room: [Cents]) -> List<Cents> {
  require weights.size == room.size
  claim result.size == room.size and result.sum() == min(amount, room.sum())
  claim every at, share in result { share <= room[at] }

  if room.sum(most => i128(most)) <= amount { return copy room }

  var shares = List.filled(room.size, Cents(0))
  while shares.sum() < amount {
    invariant shares.size == room.size and shares.sum() <= amount
    invariant every at, share in shares { share <= room[at] }

    left = minus(room, shares)
    rest = amount - shares.sum()
    open = List.filled_by(room.size, at => if left[at] > 0 { Int(weights[at]) } else { 0 })
    wanted = Money.units(rest).split_by_weights(open) else return plus(shares, prorate(rest, left))
    shares = plus(shares, List.filled_by(room.size, at => min(Cents(wanted[at].units), left[at])))
  }

  shares
}

// Adds two lists of amounts, position by position.
pub fn plus(amounts: [Cents], more: [Cents]) -> List<Cents> {
  proved require amounts.size == more.size
  claim result.size == amounts.size and result.sum() == amounts.sum() + more.sum()
  claim every at, amount in result { amount == amounts[at] + more[at] }

  List.filled_by(amounts.size, at => amounts[at] + more[at])
}

// Subtracts one list of amounts from another, position by position.
pub fn minus(amounts: [Cents], less: [Cents]) -> List<Cents> {
  proved require amounts.size == less.size
  proved require every at, amount in less { amount <= amounts[at] }
  claim result.size == amounts.size and result.sum() == amounts.sum() - less.sum()
  claim every at, amount in result { amount == amounts[at] - less[at] }

  List.filled_by(amounts.size, at => amounts[at] - less[at])
}

// How far each amount is above the other list's, or 0 where it isn't.
pub fn excess_over(amounts: [Cents], others: [Cents]) -> List<Cents> {
  List.filled_by(amounts.size, at => max(amounts[at] - others[at], 0))
}

pub fn row_totals(rows: [List<Cents>]) -> List<Cents> { rows.map(row => row.sum()) }

// Formats an amount, as in 1,234.50.
pub fn format(cents: i128) -> Text {
  if Int.of(cents) is some(units) { return Money.units(units).text().with_commas() }

  // Only a payment with its allowance can be too large for Money.
  sign = if cents < 0 { "-" } else { "" }
  "{sign}{Int(cents.abs() / 100).with_commas()}.{Int(cents.abs() % 100).zero_pad(2)}"
}
