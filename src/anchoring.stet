// Divides an order's settlement again, where both kinds of policy share it. Each depreciated-value
// policy starts from what it would pay if nothing were released, and the others pay the rest.
//
// The shares here have a row for each policy's payments, and then one for what each withholds.
// What's absorbed stays as it was found.
import ./account { Account, has_size, keeps_terms, settled, settled_of_value }
import ./lists { positions_of }
import ./money { Cents, excess_over, prorate, row_totals }
import ./policy { allows }
import ./remainder
import ./sharing { Cover, Shares, share_as_wanted }

// The two settlements that anchoring starts from. Each has an account for every policy.
data Anchoring {
  found: List<Account>,       // As they share the whole loss, in the usual proportions.
  unreleased: List<Account>,  // As they share it with nothing released.
  groups: List<List<Int>>,    // The positions of those that overlap, and would pay something.
  categories: List<Text>,
  losses: List<Cents>,
  values: List<Cents>,
}

// Whether an account keeps those of its terms that dividing leaves as they are.
pub spec fn is_divisible(account: Account, categories: [Text]) -> Bool {
  policy = account.policy
  has_size(account, categories.size)
    and (every at, cap in account.alone.caps { allows(policy, categories[at], cap) })
    and (if policy.limit is some(limit) { account.alone.payable <= limit })
    and (policy.absorbs_deductible or account.absorbed.sum() == 0)
}

pub fn divide(
  found: [Account],
  unreleased: [Account],
  groups: [List<Int>],
  categories: [Text],
  losses: [Cents],
  values: [Cents],
) -> List<Account> {
  proved require losses.size == categories.size and values.size == categories.size
  proved require every account in found { is_divisible(account, categories) }
  claim result.size == found.size
  claim every at, account in result {
    identical(account.policy, found[at].policy)
      and account.alone == found[at].alone
      and keeps_terms(account, categories)
  }

  claim every at, loss in losses { result.sum(account => settled(account, at)) <= loss }
  claim every at, value in values { settled_of_value(result, at) <= value }

  count = found.size
  rows = Anchoring { found, unreleased, groups, categories, losses, values }.share().paid
  accounts = List.filled_by(count, at => Account { ..found[at], withheld: rows[count + at] })
  remainder.pay_or_withhold(accounts, rows[..count], losses, values)
}

// Whether what's withheld under each policy fits in its deductible, besides what's absorbed.
spec fn Anchoring.keeps_deductibles(self, shares: Shares) -> Bool {
  shares.paid.size == 2 * @found.size
    and shares.losses.size == @categories.size
    and every at, account in @found {
      shares.paid[@found.size + at].sum() + account.absorbed.sum() <= account.policy.deductible
    }
}

// Each step only pays what the earlier ones leave.
fn Anchoring.share(self) -> Shares {
  claim @keeps_deductibles(result)

  payers = @found.map(account => @payer(account))
  start = @start(payers)

  // The replacement-cost policies pay the rest. Failing that, they take over from the others, if
  // that frees those to pay it.
  var shares = @pay_more(start, by_kind(as_they_stand(start), payers), @with_rest(start))
  shares = @pay_more(shares, by_kind(start.covers, payers), shares.paid)

  // Only then does a depreciated-value policy pay more in all.
  most = @pay_more(shares, payers, shares.paid)
  excesses = @groups.map(group => @not_taken_over(group, most))
  if excesses.sum() == 0 { return most }

  // That much was their deductible, so it's withheld again.
  for at, group in @groups {
    shares = @withhold_more(shares, excesses[at], @depreciated_in(group))
  }

  @pay_more(shares, payers, shares.paid)
}

// The most that an insurer may pay. Where loss is over the limits, one that pays replacement cost
// mustn't displace another, which would then have room for it.
fn Anchoring.payer(self, account: Account) -> Cover {
  caps = if account.is_depreciated() {
    copy account.alone.caps
  } else {
    @held_where_left_over(account.alone.caps, account.paid)
  }

  account.cover(caps, account.alone.payable)
}

fn Anchoring.is_left_over(self, at: Size) -> Bool {
  @found.sum(account => account.settles(at)) < @losses[at]
}

fn Anchoring.held_where_left_over(self, caps: [Cents], amounts: [Cents]) -> List<Cents> {
  List.filled_by(caps.size, at => if @is_left_over(at) { amounts[at] } else { caps[at] })
}

// The depreciated-value policies pay what they would with nothing released, and the customer bears
// the deductible that was found.
fn Anchoring.start(self, payers: [Cover]) -> Shares {
  pool = @pool()
  absorbed = @total(depreciated(@found), (account, at) => account.absorbed[at])
  values: List<Cents> = List.filled_by(pool.size, at => @values[at] - absorbed[at])
  nothing = List.filled(pool.size, Cents(0))
  owed = @unreleased.map(account => if account.is_depreciated() { account.paid } else { nothing })
  owing = List.filled_by(payers.size, at => Cover { ..payers[at], budget: owed[at].sum() })
  withheld = @found.map(account => account.withheld)
  parts = row_totals(withheld)
  paid =
    share_as_wanted(owing + @bearers(pool, parts.map(_ => Cents(0))), pool, values, owed + withheld)
  shares = paid.extended(owing + @bearers(pool, parts), owed + withheld)

  // If those payments leave no room for some of a part, it goes to the other policies.
  short = parts.sum() - row_totals(shares.paid[payers.size..]).sum()
  @withhold_more(shares, short, @groups.flat_map(group => group))
}

// What's to be paid or withheld in each category. A depreciated-value policy that's held by its
// limit may spread it differently with nothing released, so there's room for that too.
fn Anchoring.pool(self) -> List<Cents> {
  found = @total(@found, (account, at) => account.paid[at] + account.withheld[at])
  owed = @total(depreciated(@unreleased), (account, at) => account.paid[at] + account.withheld[at])
  absorbed = @total(@found, (account, at) => account.absorbed[at])
  List.filled_by(found.size, at => min(@losses[at] - absorbed[at], max(found[at], owed[at])))
}

// Where each policy's part of the deductible may be withheld.
fn Anchoring.bearers(self, pool: [Cents], parts: [Cents]) -> List<Cover> {
  List.filled_by(@found.size, at => {
    account = @found[at]
    most = account.policy.deductible - account.absorbed.sum()
    account.cover(account.policy.covered_parts(@categories, pool), min(parts[at], most))
  })
}

// Withholds up to this much more under some of the policies, in proportion to their room.
fn Anchoring.withhold_more(self, shares: Shares, amount: Cents, members: [Int]) -> Shares {
  if amount == 0 { return copy shares }

  count = @found.size
  payers = List.filled_by(count, at => Cover { ..shares.covers[at], budget: shares.paid[at].sum() })
  least = row_totals(shares.paid[count..])
  whole: List<Cents> = List.filled_by(count, at => if members.has(at) {
    @found[at].policy.deductible
  } else {
    least[at]
  })

  most = shares.extended(payers + @bearers(shares.losses, whole), shares.paid).paid[count..]
  more = prorate(amount, excess_over(row_totals(most), least))
  parts: List<Cents> = List.filled_by(count, at => least[at] + more[at])
  shares.extended(payers + @bearers(shares.losses, parts), shares.paid)
}

// Pays more under these covers. The deductible only moves if they can't pay all that it leaves, and
// never to where loss is over the limits.
fn Anchoring.pay_more(self, start: Shares, payers: [Cover], wanted: [List<Cents>]) -> Shares {
  require payers.size == @found.size and start.losses.size == @categories.size
  claim @keeps_deductibles(result)

  count = payers.size
  shares = start.extended(payers + as_they_stand(start)[count..], wanted)
  withheld = start.paid[count..]
  bearers = @bearers(start.losses, row_totals(withheld))
  moving = List.filled_by(count, at => {
    larger: List<Cents> = List.filled_by(
      @losses.size,
      category => max(withheld[at][category], @found[at].withheld[category]),
    )
    Cover { ..bearers[at], caps: @held_where_left_over(bearers[at].caps, larger) }
  })

  shares.extended(payers + moving, shares.paid)
}

// The shares, with what's unpaid divided among the replacement-cost policies in proportion to what
// each would pay alone. If they were found to pay just that much, they keep those payments.
fn Anchoring.with_rest(self, shares: Shares) -> List<List<Cents>> {
  replacing = positions_of(@found.size).filter(at => not @found[at].is_depreciated())
  alone = replacing.map(at => @found[at].alone.paid())
  var rows = copy shares.paid
  for category, rest in shares.unpaid {
    var amounts = replacing.map(at => @found[at].paid[category])
    if amounts.sum() != rest {
      caps = replacing.map(at => shares.covers[at].caps[category])
      amounts = money.divide(rest, alone.map(row => row[category]), caps)
    }

    for number, at in replacing { rows[at][category] = amounts[number] }
  }

  rows
}

// How much more a group's depreciated-value policies pay than all the policies would in their
// cover, with nothing released. That isn't taken over from anyone.
fn Anchoring.not_taken_over(self, group: [Int], shares: Shares) -> Cents {
  members = @depreciated_in(group)
  before = @total(@unreleased, (account, at) => account.paid[at])
  most = positions_of(before.size)
    .filter(at => members.any(member => @found[member].policy.covers.has(@categories[at])))
    .sum(at => before[at])
  max(members.sum(member => shares.paid[member].sum()) - most, 0)
}

fn Anchoring.depreciated_in(self, group: [Int]) -> List<Int> {
  group.filter(at => @found[at].is_depreciated())
}

// Adds up one of the accounts' amounts, for each category.
fn Anchoring.total(
  self,
  accounts: [Account],
  amount_of: fn(Account, Size) -> Cents,
) -> List<Cents> {
  List.filled_by(@categories.size, at => accounts.sum(account => amount_of(account, at)))
}

fn depreciated(accounts: [Account]) -> List<Account> {
  accounts.filter(account => account.is_depreciated())
}

// The payers, with each depreciated one's cover taken from the first list.
fn by_kind(covers: [Cover], payers: [Cover]) -> List<Cover> {
  List.filled_by(payers.size, at => if payers[at].is_depreciated { covers[at] } else { payers[at] })
}

// Covers that keep every amount where it is.
fn as_they_stand(shares: Shares) -> List<Cover> {
  List.filled_by(shares.covers.size, at => Cover { ..shares.covers[at], caps: shares.paid[at] })
}
