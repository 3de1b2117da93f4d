// Amounts of money, and how to divide them without gaining or losing a cent.

// An amount as people read and write it. All arithmetic is done in cents.
pub type Money = Decimal(2)
pub type Cents = Int where it >= 0

// Takes `wanted` out of the amounts, in proportion to their sizes, and returns what each one gives.
// If they don't come to that much, each gives all that it has. Odd cents go to the largest
// remainders, and to the earlier amount in a tie.
pub fn prorate(wanted: Cents, amounts: [Cents]) -> List<Cents> {
  claim result.size == amounts.size
  claim result.sum() == min(wanted, amounts.sum())
  claim every at, share in result { share <= amounts[at] }

  // Each share is less than a cent away from its exact proportion.
  claim if wanted < amounts.sum() {
    every at, share in result {
      (share - 1) * amounts.sum() < wanted * amounts[at] < (share + 1) * amounts.sum()
    }
  }

  // Several insurers' offers can add up to more than an Int holds.
  if amounts.sum(amount => i128(amount)) <= wanted { return copy amounts }

  shares = Money.units(wanted).split_by_weights(amounts.map(amount => Int(amount)))
    else panic("some amount is positive")
  shares.map(share => Cents(share.units))
}

// Adds two lists of amounts, position by position.
pub fn plus(amounts: [Cents], more: [Cents]) -> List<Cents> {
  proved require amounts.size == more.size
  claim result.size == amounts.size and result.sum() == amounts.sum() + more.sum()
  claim every at, amount in result { amount == amounts[at] + more[at] }

  List.filled_by(amounts.size, at => amounts[at] + more[at])
}

// Subtracts one list of amounts from another, position by position.
pub fn minus(amounts: [Cents], less: [Cents]) -> List<Cents> {
  proved require amounts.size == less.size
  proved require every at, amount in less { amount <= amounts[at] }
  claim result.size == amounts.size and result.sum() == amounts.sum() - less.sum()
  claim every at, amount in result { amount == amounts[at] - less[at] }

  List.filled_by(amounts.size, at => amounts[at] - less[at])
}

// Formats an amount, as in 1,234.50.
pub fn format(cents: Int) -> Text { Money.units(cents).text().with_commas() }
