// Divides what overlapping policies settle together, without changing how much they pay in all or
// how much deductible the customer bears. The deductible is placed first: under which policies, and
// then on which categories. What's left of each category is divided among the insurers.
//
// A deductible is shared out just as a payment is, with its policy's part as its budget. It has two
// columns for each category: first all those for what's withheld, then those for what's absorbed.
import ./account { Account, keeps_terms, settled, total_borne }
import ./money { Cents, excess_over, minus, plus, prorate, row_totals }
import ./sharing { Cover, Shares, share_as_wanted }

// Which loss in a category is over a group's limits. Released depreciation only counts for a policy
// that pays replacement cost.
pub type LeftOver = nothing | released | value

type Group {
  accounts: List<Account>,  // As they were found, when only their totals were final.
  categories: List<Text>,
  available: List<Cents>,  // For each category, what the group settles and what's over the limits.
  // For each category, the most that its depreciated-value policies may settle.
  values: List<Cents>,
  left_over: List<LeftOver>,
  pool: List<Cents>,      // For each category, what's to be paid or withheld.
  absorbed: List<Cents>,  // For each category, what's to be absorbed.
}
  claim @available.size == @categories.size
  claim @pool.size == @categories.size and @absorbed.size == @categories.size
  claim every account in @accounts { keeps_terms(account, @categories) }
  claim every at, amount in @available { @pool[at] + @absorbed[at] <= amount }
  claim every method {
    identical(@accounts, old @accounts)
      and @categories == old @categories
      and @available == old @available
  }

// Returns new accounts for the policies. `available` is what they settle of each category, and
// what's over the limits there. `values` is what the depreciated-value policies may settle.
pub fn divide(
  accounts: [Account],
  categories: [Text],
  available: [Cents],
  values: [Cents],
  left_over: [LeftOver],
) -> List<Account> {
  proved require available.size == categories.size
  proved require every account in accounts { keeps_terms(account, categories) }
  proved require every at, amount in available {
    accounts.sum(account => settled(account, at)) <= amount
  }

  claim result.size == accounts.size
  claim every at, account in result {
    identical(account.policy, accounts[at].policy)
      and account.alone == accounts[at].alone
      and keeps_terms(account, categories)
  }

  claim every at, amount in available { result.sum(account => settled(account, at)) <= amount }

  size = categories.size
  var group = Group {
    accounts,
    categories,
    available,
    values,
    left_over,
    pool: List.filled_by(size, at => accounts.sum(each => each.paid[at] + each.withheld[at])),
    absorbed: List.filled_by(size, at => accounts.sum(account => account.absorbed[at])),
  }

  as_found = copy group
  if group.bears_one_deductible() { group.absorb_only_excess() }

  // The excess can lie where none of these policies may absorb it.
  payers = accounts.map(account => group.payer(account))
  borne = group.place_deductible(payers) else {
    group = as_found
    group.place_deductible(payers) else panic("the accounts as found show that the deductible fits")
  }

  shares = group.divide_payments(payers, borne)
  divided = List.filled_by(accounts.size, at => Account {
    ..accounts[at],
    paid: shares.paid[at],
    withheld: borne.paid[at][..size],
    absorbed: borne.paid[at][size..],
  })

  prove every at in 0..size {
    divided.sum(account => settled(account, at)) + shares.unpaid[at] + borne.unpaid[size + at]
      == group.pool[at] + group.absorbed[at]
  } by {
    prove divided.sum(account => account.paid[at]) == shares.paid.sum(row => row[at])
    prove divided.sum(account => account.withheld[at]) == borne.paid.sum(row => row[at])
    prove divided.sum(account => account.absorbed[at]) == borne.paid.sum(row => row[size + at])
    prove borne.paid.sum(row => row[at]) + borne.unpaid[at] == group.pool[at]
    prove borne.paid.sum(row => row[size + at]) + borne.unpaid[size + at] == group.absorbed[at]
  }

  spread = List.filled_by(accounts.size, at => group.spread_as_alone(at, divided[at]))
  prove every at in 0..size {
    spread.sum(account => settled(account, at)) == divided.sum(account => settled(account, at))
  } by {
    prove every number, account in spread { settled(account, at) == settled(divided[number], at) }
  }

  spread
}

fn Group.withheld(self) -> Cents { @accounts.sum(account => account.withheld.sum()) }

// Whether something is withheld, but the customer bears no more than the smallest deductible.
fn Group.bears_one_deductible(self) -> Bool {
  deductible = total_borne(@accounts)
  @withheld() > 0 and @accounts.all(account => deductible <= account.policy.deductible)
}

// Counts as absorbed just what the policies couldn't pay even with no deductibles. What was found
// to be absorbed can be more, since each policy's payment allowed for its own deductible.
fn Group.absorb_only_excess(edit self) {
  whole = plus(@pool, @absorbed)
  covers = @accounts.map(account => account.cover(account.alone.caps, account.alone.within_limits))
  @absorbed = share_as_wanted(covers, whole, @values, covers.map(cover => cover.caps)).unpaid
  @pool = minus(whole, @absorbed)
}

// Whether an insurer is at its policy limit, and some of a category's loss is over the limits.
fn Group.is_held(self, account: Account, at: Size) -> Bool {
  (@left_over[at] is :value
      or (@left_over[at] is :released and account.policy.pays_replacement_cost))
    and account.alone.is_limited()
    and account.paid.sum() + @withheld() >= account.alone.within_limits
}

// The most that an insurer may pay. Where some loss is over the limits, one that's at its policy
// limit mustn't displace one that isn't, or the customer would bear loss that the other has room
// for.
fn Group.payer(self, account: Account) -> Cover {
  claim result.budget == account.alone.payable and result.caps.size == @categories.size
  claim every at, cap in result.caps { cap <= account.alone.caps[at] }

  caps: List<Cents> = List.filled_by(@categories.size, at => {
    cap = account.alone.caps[at]
    if @is_held(account, at) { min(cap, account.paid[at] + account.withheld[at]) } else { cap }
  })

  account.cover(caps, account.alone.payable)
}

// The part of the deductible that belongs under each policy. One deductible goes under the
// smallest, and more than that stays where it was found. Either way, equal deductibles get equal
// parts.
fn Group.proper_parts(self) -> List<Cents> {
  is_one = @bears_one_deductible()
  deductibles = @deductibles()
  List.filled_by(deductibles.size, at => {
    own = deductibles[at]
    total = if not is_one {
      total_borne(@accounts.filter(other => other.policy.deductible == own))
    } else if deductibles.min() == own {
      total_borne(@accounts)
    } else {
      0
    }

    prorate(total, deductibles.map(other => if other == own { own } else { 0 }))[at]
  })
}

spec fn are_parts(parts: [Cents], accounts: [Account]) -> Bool {
  parts.size == accounts.size and every at, part in parts { part <= accounts[at].policy.deductible }
}

fn Group.deductibles(self) -> List<Cents> { @accounts.map(account => account.policy.deductible) }

// Where each policy's part of the deductible may fall.
fn Group.bearers(self, parts: [Cents]) -> List<Cover> {
  claim result.size == @accounts.size
  claim every at, cover in result {
    cover.budget == parts[at]
      and cover.caps.size == 2 * @categories.size
      and (@accounts[at].policy.absorbs_deductible or cover.caps[@categories.size..].sum() == 0)
  }

  List.filled_by(@accounts.size, at => {
    policy = @accounts[at].policy
    absorbable = if policy.absorbs_deductible { @absorbed } else { @nothing() }
    caps = policy.covered_parts(@categories, @pool) + policy.covered_parts(@categories, absorbable)
    @accounts[at].cover(caps, parts[at])
  })
}

fn Group.nothing(self) -> List<Cents> { List.filled(@categories.size, Cents(0)) }

// Splits each category's value between its two columns. The depreciated-value policies may absorb
// what they were found to, or whatever value the pool can't use.
fn Group.column_values(self) -> List<Cents> {
  depreciated = @accounts.filter(account => account.is_depreciated())
  absorbable: List<Cents> = List.filled_by(@values.size, at => {
    min(
      @absorbed[at],
      max(depreciated.sum(account => account.absorbed[at]), @values[at] - @pool[at]),
    )
  })

  excess_over(@values, absorbable) + absorbable
}

// Absorbs what it can of each part, and spreads the rest over the policy's categories, in
// proportion to what it would have paid for them without a deductible.
fn Group.spread_deductible(self, parts: [Cents]) -> Shares {
  claim result.losses == @pool + @absorbed
  claim every at, amount in @pool { result.unpaid[at] <= amount }

  bearers = @bearers(parts)
  absorbers = bearers.map(bearer => Cover { ..bearer, caps: bearer.caps[@pool.size..] })

  // What was found to be absorbed is kept, except where the parts may differ from what was found.
  is_one = @bears_one_deductible()
  as_found = @accounts.map(account => {
    is_tied = @accounts.count(other => other.policy.deductible == account.policy.deductible) > 1
    if is_one or is_tied { @nothing() } else { account.absorbed }
  })

  values = @column_values()
  absorbed = share_as_wanted(absorbers, @absorbed, values[@pool.size..], as_found).paid
  wanted = List.filled_by(@accounts.size, at => {
    rest = parts[at] - absorbed[at].sum()
    money.divide(rest, @accounts[at].alone.caps, bearers[at].caps[..@pool.size]) + absorbed[at]
  })

  share_as_wanted(bearers, @pool + @absorbed, values, wanted)
}

// What each policy would pay for each category alone.
fn Group.alone(self) -> List<List<Cents>> { @accounts.map(account => account.alone.paid()) }

// Pays as much as possible of what the deductible leaves.
fn Group.pay_rest(self, payers: [Cover], borne: Shares) -> Shares {
  claim result.unpaid.size == @pool.size
  claim every at, amount in result.unpaid { amount <= borne.unpaid[at] }

  share_as_wanted(payers, borne.unpaid[..@pool.size], borne.value_left[..@pool.size], @alone())
}

// Places the deductible so that the insurers can pay all the rest. If they can't even by taking
// over from each other, it moves between a policy's categories, and failing that, between policies.
//
// The accounts as found are one placing that fits. So while something is short, an insurer with
// room can replace some of a part, and the next round is less short. That isn't proved, so it's
// checked, and the result is none if it fails.
fn Group.place_deductible(self, payers: [Cover]) -> Shares? {
  claim if result is some(borne) {
    borne.losses == @pool + @absorbed
      and borne.paid.size == @accounts.size
      and every at, row in borne.paid {
        policy = @accounts[at].policy
        row.sum() <= policy.deductible
          and (policy.absorbs_deductible or row[@pool.size..].sum() == 0)
      }
  }

  count = @accounts.size
  losses = @pool + @absorbed
  values = @column_values()
  paying = payers.map(payer => Cover { ..payer, caps: payer.caps + @nothing() })
  var parts = @fit_to_cover(@proper_parts())
  var last_short: Int? = none
  loop {
    invariant are_parts(parts, @accounts)

    borne = @spread_deductible(parts)
    wanted = borne.paid + @pay_rest(payers, borne).paid.map(row => row + @nothing())
    shares = share_as_wanted(@bearers(parts) + copy paying, losses, values, wanted)
    short = shares.unpaid.sum()
    if short == 0 {
      return share_as_wanted(@bearers(parts), losses, values, shares.paid[..count])
    }

    if last_short is some(last) and short >= last { return none }
    last_short = short

    // Raise the parts that can bear what's short, and lower those that an insurer can replace.
    widest = share_as_wanted(@bearers(@deductibles()) + copy paying, losses, values, shares.paid)
    raised = row_totals(widest.paid)
    lowering = prorate(short, shares.replaceable()[..count])
    if lowering.sum() < short { return none }

    parts = List.filled_by(count, at => raised[at] - lowering[at])
  }
}

// If some policies cover too little to bear their parts, gives the rest to the others.
fn Group.fit_to_cover(self, parts: [Cents]) -> List<Cents> {
  claim are_parts(result, @accounts)

  borne = @spread_deductible(parts)
  least = row_totals(borne.paid)
  widest = share_as_wanted(@bearers(@deductibles()), borne.losses, borne.values, borne.paid)
  most = row_totals(widest.paid)
  room: List<Cents> = List.filled_by(least.size, at => most[at] - least[at])
  plus(least, prorate(parts.sum() - least.sum(), room))
}

// Divides what the deductible leaves. An insurer that's at its policy limit has already spread it
// over the categories with loss left over, so it keeps those payments if it can.
fn Group.divide_payments(self, payers: [Cover], borne: Shares) -> Shares {
  claim result.covers == payers and result.losses == borne.unpaid[..@pool.size]

  totals = borne.unpaid[..@pool.size]
  var kept = List<List<Cents>>(), rest = List<Cover>()
  for number, account in @accounts {
    held: List<Cents> = List.filled_by(totals.size, at => {
      if @is_held(account, at) { payers[number].caps[at] } else { 0 }
    })

    payments = excess_over(held, borne.paid[number])
    rest.push(Cover {
      caps: excess_over(payers[number].caps, held),
      budget: max(payers[number].budget - payments.sum(), 0),
    })

    kept.push(payments)
  }

  left = excess_over(totals, List.filled_by(totals.size, at => kept.sum(row => row[at])))
  divided = @divide_in_proportion(rest, left).paid
  share_as_wanted(
    payers,
    totals,
    borne.value_left[..@pool.size],
    List.filled_by(kept.size, at => plus(kept[at], divided[at])),
  )
}

// Divides each category's total in proportion to what each policy would pay for it alone.
fn Group.divide_in_proportion(self, payers: [Cover], totals: [Cents]) -> Shares {
  alone = @alone()
  columns = List.filled_by(totals.size, at => {
    money.divide(totals[at], alone.map(row => row[at]), payers.map(payer => payer.caps[at]))
  })

  wanted = List.filled_by(payers.size, at => columns.map(column => column[at]))
  share_as_wanted(payers, totals, totals, wanted)
}

// Placing the deductible can push an insurer that's at its policy limit out of proportion. Where
// loss is left over, its payments come first, so this trades them against its own part.
fn Group.spread_as_alone(self, number: Size, account: Account) -> Account {
  proved require keeps_terms(account, @categories)
  proved require every at, paid in account.paid { paid <= account.alone.caps[at] }
  claim identical(result.policy, account.policy) and result.alone == account.alone
  claim keeps_terms(result, @categories)
  claim every at in 0..@categories.size { settled(result, at) == settled(account, at) }

  is_held = List.filled_by(@categories.size, at => @is_held(@accounts[number], at))
  account.respread(:payments, is_held)
}
