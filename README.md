# Property Claim Cent Allocator

Applies deductibles, category limits and overlapping policies to a property loss. It prints who bears
every cent of every damaged item, and the extra payment that's due when a cost is revised.

    stet build
    tmp/main examples/bakery.json                # the latest statement
    tmp/main examples/bakery.json --revision 0   # the first settlement, before any revision

The first prints [examples/bakery.txt](examples/bakery.txt), which ends with:

    PAYMENTS                     Harbor  Keystone
    First settlement          15,311.17  3,228.82
    Revision 1: Oven invoice     832.76     67.24
    Revision 2: Stock count      573.39     26.61
    Total                     16,717.32  3,322.67

    Extra payment due from Harbor: 573.39
    Extra payment due from Keystone: 26.61

It exits with 1 for a mistake in the file, 2 for a wrong command line or a file that can't be read,
and 3 if the output couldn't be written.

## The claim file

One JSON file holds one event. Start from [examples/bakery.json](examples/bakery.json). Amounts are
numbers with at most two decimal places. A field in italics may be left out.

| In | Field | Meaning |
|-|-|-|
| the file | `event` | a title |
| | `policies`, `items`, *`revisions`* | lists, as below |
| | *`uninsured`* | the categories that no policy covers. Any other unknown category is refused as a misspelling |
| a policy | `name` | |
| | `order` | 1 pays first, then 2, and so on. Policies with the same order share |
| | `covers` | a list of categories |
| | *`category_limits`* | the most that it pays for a category, as in `{"stock": 5000}` |
| | *`limit`* | the most that it pays for the event, with any clean-up allowance |
| | `deductible` | |
| | `absorbs_deductible` | `true` if loss that's over a limit counts toward the deductible |
| | *`pays_replacement_cost`* | `true` if it pays depreciation once an item is replaced. Otherwise it pays only depreciated value |
| | *`cleanup_percent`* | its clean-up allowance, from 0 to 100, with at most four decimal places. With 0, it has none |
| an item | `name`, `category`, `replacement_cost` | |
| | *`depreciation`* or *`depreciation_percent`* | an amount, or a percentage that follows a revised cost |
| | *`replaced_for`* | what was spent on replacing it, or 0 if it won't be replaced. Some policy has to pay replacement cost |
| a revision | `note` | why it was made |
| | *`changes`* | for each item, its `name` and any of a new cost, a new depreciation and `replaced_for` |
| | *`new_items`* | items that were found later |

The program saves nothing, and takes each earlier payment to have been made as it was printed. So once
something is paid, add a revision to the end, and don't edit what's already in the file. To withdraw
an item, revise its cost and its depreciation to 0.

## Depreciation that's held back

A policy with `"pays_replacement_cost": true` pays an item's depreciated value now, and the rest once
it's replaced. Enter what was spent in a revision. It stands until another change corrects it.

    {"note": "Oven replaced", "changes": [{"name": "Oven", "replaced_for": 11600}]}

The item releases what was spent above its depreciated value, up to its depreciation. In
[examples/replacement/shared.json](examples/replacement/shared.json), Harbor pays replacement cost and
Keystone doesn't, so [the statement](examples/replacement/shared.txt) has:

    DEPRECIATION HELD BACK  Depreciation  Replaced for  Released
    Oven                        3,600.00     11,600.00  3,600.00
    Mixer                         500.00       not yet      0.00

    PAYMENTS                       Harbor  Keystone
    First settlement             5,400.00  3,600.00
    Revision 1: Oven replaced    3,600.00      0.00
    Total                        9,000.00  3,600.00
    Due if the rest is replaced    500.00      0.00

The last row is each insurer's extra payment if every item without `replaced_for` were now replaced for
its replacement cost. It can be negative. [examples/replacement](examples/replacement) has more claims.

## The clean-up allowance

A policy with `"cleanup_percent": 7.5` adds 7.5% of all that it pays for the items, rounded up to a cent.
For [examples/cleanup/revised.json](examples/cleanup/revised.json),
[the statement](examples/cleanup/revised.txt) ends with:

    Pays                          4,300.13
    Clean-up rate                     7.5%
    Clean-up allowance              322.51

    PAYMENTS                   Harbor
    First settlement         4,300.11
    Revision 1: Stock count    430.11
    Revision 2: Invoice       -107.58
    Total                    4,622.64

    Overpaid by Harbor: 107.58

"Pays" counts only the items, and every amount from PAYMENTS on includes the allowance. It belongs to no
item or category, bears no deductible, and isn't shared or passed on. **It counts toward the policy
limit,** so it's never more than the items leave of that, and an insurer at its limit has none.

## How a loss is settled

1. An item's loss is its replacement cost. The customer bears the depreciation that isn't released. A
   replacement-cost policy settles the depreciated value and what's released, and any other policy only
   the depreciated value.
2. Each policy works out what it would pay alone: the loss that it covers, held to its limits, less
   its deductible. With a limit of 5,000 and a deductible of 1,000, a loss of 5,400 pays 4,000. If
   the deductible may be absorbed, the 400 over the limit counts toward it, and it pays 4,400.
3. Policies of the same order share, and none pays more than it would alone. The customer still bears
   at least the smallest of their deductibles, and in a tie bears it once, in equal parts, one under
   each policy. A part is spread over its policy's categories, in proportion to what that policy would
   have paid for them without a deductible.
4. What's then paid for a shared category is divided in proportion to what each policy would pay for
   that category alone. An insurer that's held by its policy limit spreads its payment as it would
   alone. [examples/sharing](examples/sharing) has some claims with their statements. But a policy that
   pays only depreciated value pays what it would with nothing released, and more only if the customer
   would otherwise get less.
5. The next order gets what's over those limits or outside that cover, and takes its own deductible.
   All that an earlier order settles comes out of the depreciated value first.
6. Each category's amounts are spread over its items, by their depreciated values. What's under a
   replacement-cost policy comes last, and goes by what's left of each item with what it has released.
7. Each insurer adds its clean-up allowance, as far as its policy limit allows.
8. A revision settles the whole event again, and the difference is what's due.

[NOTES.md](NOTES.md) says when sharing departs from those proportions, and has the other rules.

How policies and items are listed moves only odd cents. Sharing policies take each step together, with
one exception: where three or more share and have paid each other's deductibles, those are taken back
one policy at a time. An odd cent can also decide something larger, such as whether policies overlap.
**In those cases a fixed order decides.** It takes the categories from the smallest loss up, and the
policies of each order from the smallest deductible up, and then by their other terms. Names only break
ties.

## What to watch for

- Replacing an item, one more policy, or a lower deductible can each lower what the customer is paid, or
  raise the deductible that the customer bears.
- Editing an entry that's been paid isn't noticed, and the extra payment is then wrong.
- Trailing zeros aren't counted as decimal places, so `12.500` means 12.50.
- **A known limit:** where both kinds share, depreciated-value policies are in rare cases billed for a
  release that a sharer had room to take over. The customer gets the same. Bug 2 in
  [REVIEWS.md](REVIEWS.md) is an example.

## What's proved, and what's only tested

### Proved

These hold of every settlement. The proofs start from the policies, and the items as they stand after
each revision, and stop at the figures to be printed. Reading the file, applying a revision's changes,
turning a percentage of depreciation into an amount, and printing are only tested. Below, what a policy
*pays* is for the items, and what it *owes* includes its clean-up allowance.

- Every item appears once. The insurers' payments and the customer's part add up exactly to its loss,
  and no part is negative.
- An item that a replacement-cost policy covers releases just what was spent above its depreciated
  value, up to its depreciation. Any other item releases nothing.
- Insurers never pay more for an item than its depreciated value plus what's released. Those that pay
  only depreciated value, all together, never pay more for it than that value.
- An insurer's rounded payments for the items never add up to more than a category limit or its policy
  limit, and it pays nothing for a category that it doesn't cover.
- What a policy would pay alone is just what its terms make of the loss that reaches it. That's the
  items' depreciated loss, with what's released if it pays replacement cost, less what earlier orders
  paid or took as deductible. No insurer pays more.
- No policy charges the customer more than its one deductible, however many revisions follow, and it's
  only absorbed if the terms allow that. Where policies share, the customer can still bear more than
  one policy's deductible in all, and a revision can bring that about.
- A policy that has its order to itself pays exactly what it would alone. If that's anything, the
  customer bears exactly one deductible under it.
- Two policies with the same order and terms pay within 4 cents of each other, whatever their names and
  however many share. That's of their totals, and not of each category.
- A clean-up allowance is just the policy's percentage of what it pays, rounded up to a cent, or what's
  left of its policy limit if that's less. So an insurer never owes more than that limit.
- After each revision, an insurer's first and extra payments add up to exactly what it would owe had
  those costs been known from the start.
- What's due if the rest is replaced takes each insurer's payments to exactly what it would then owe.
  Which items that replaces, and for how much, is only tested.

**Where policies share an order, the amounts aren't proved to be right,** only to keep within the rules
above and the two below. Each insurer's share, how much is deductible and how much is over a limit, and
so what's left for a later order, are only tested.

- Together, the sharing policies pay at least what any one of them would alone.
- If one of them would pay something alone, the customer bears at least its deductible, less what those
  with smaller deductibles would pay alone. So the customer bears at least the smallest. This is a loose
  bound, since it counts all the policies and deductibles of that order, even those for unrelated loss.

These two are proved of the totals, before they're divided among the insurers. That they still hold
afterward is checked on every run.

### Checked on every run

If one of these checks failed, the program would stop before it printed anything. It isn't proved that
none can fail, or that the loops that share a loss always end.

- Dividing in proportion changes neither the total that an order pays nor the deductible that the
  customer bears.
- Where replacement-cost and depreciated-value policies share released depreciation, dividing can
  change those totals. There, the two rules for sharing above are checked on the final amounts.
- A shared deductible is moved in rounds, until the insurers can pay all the rest. Each round has to
  find enough to move, and leave less unpaid than the last, so the rounds can't go on forever. They
  should always succeed, since the first pass has already found one way that fits. That's tested on
  random claims with up to 10 policies, and with tiny or huge amounts.
- Where two policies with the same terms split a difference, the one that pays more is within its
  cover and its category limits.
- No sum overflows, and no index is out of range.

### Only tested

On examples and on random claims:

- What a policy that has its order to itself pays, withholds and absorbs in each category is what a
  plain model says, to the cent, however many orders come before it. Sharing policies settle what
  reaches them as if it were the whole loss.
- How much sharing policies pay and withhold, between the bounds above. With the same cover and no
  limits, the customer bears just the smallest deductible. No more of a deductible is waived than
  policies with smaller ones could pay of the loss that it comes out of.
- The parts of a deductible, their spread and each insurer's share are in the proportions above, where
  nothing forces a departure. Sharing leaves no more of a category over the limits than if each policy
  paid what it would alone. A category's amounts are spread over its items by their values.
- Listing policies or items differently changes no total by more than odd cents, with up to 7 policies.
  Nor does renaming them or their categories, with up to two in each order.
- An insurer that's held by its policy limit spreads its payment over the categories with loss left
  over as it would alone, and a policy limit that can't be reached changes nothing.
- Absorbed deductibles are spread by what was over the limits, where they all fit.
- A policy that would pay nothing moves no money from one of the others to another, if the deductibles
  are all equal, if its own is the largest, or if the others bear just one that's no larger.
- Policies with no category in common, directly or through others, change each other's payments by no
  more than odd cents.
- Nothing is called over a limit while a policy of any order that covers it has room, or called not
  covered if one covers it. So where a policy has no limits, none of its loss in a category is over a
  limit or left for a later order. Whether it may absorb changes no figure.
- If nothing is released, or every policy pays replacement cost, every figure is the same as with each
  item's depreciation lowered by what's released.
- Where both kinds share, no depreciated-value policy pays less than with nothing released. With no
  limits and the same cover, it pays just the same. With no deductibles, the customer gets the most
  that the policies can pay, and those policies take over the least that allows it.
- A clean-up allowance changes nobody's figure for any item, and a claim with none has no rows for it.
- Reading the file and printing the statement. Random files with revisions are run through the command,
  and the figures in each statement are read back and checked. So are the payments for one claim of
  10,000 items, 8 policies and 50 revisions, which takes about a second, with and without
  replacements and allowances.
