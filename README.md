# Property Claim Cent Allocator

This command is for someone who processes property claims. You enter the damaged items and the terms of
each insurer's policy. It applies the deductibles and limits, shares the loss where policies overlap, and
prints who bears every cent of every item. When a cost is revised, it prints the extra payment that's due.

## Settling a claim

A claim is one JSON file. This is the whole of [examples/shop.json](examples/shop.json):

    {
      "event": "Flood at the corner shop",
      "policies": [
        {"name": "Harbor", "order": 1, "covers": ["stock", "equipment"],
         "category_limits": {"stock": 2000}, "deductible": 500, "absorbs_deductible": false}
      ],
      "items": [
        {"name": "Flour", "category": "stock", "replacement_cost": 2400},
        {"name": "Mixer", "category": "equipment", "replacement_cost": 4000, "depreciation": 1000}
      ]
    }

Build the program, and give it the file:

    stet build
    tmp/main examples/shop.json

It prints this statement:

    Settlement for Flood at the corner shop
    First settlement

    WHO BEARS EACH ITEM      Loss    Harbor  Customer
    stock
      Flour              2,400.00  1,800.00    600.00
    equipment
      Mixer              4,000.00  2,700.00  1,300.00
    Total                6,400.00  4,500.00  1,900.00

    WHY THE CUSTOMER BEARS IT  Depreciation  Deductible  Absorbed  Over limit  Not covered
    stock
      Flour                            0.00      200.00      0.00      400.00         0.00
    equipment
      Mixer                        1,000.00      300.00      0.00        0.00         0.00
    Total                          1,000.00      500.00      0.00      400.00         0.00
    Absorbed is loss over a limit that also counts as deductible.

    TERMS APPLIED                   Harbor
    Order                                1
    Limit for stock               2,000.00
    Limit for equipment           no limit
    Policy limit                  no limit
    Deductible                      500.00
    May be absorbed                     no
    Covered loss that reaches it  5,400.00
    Would pay without sharing     4,500.00
    Deductible withheld             500.00
    Deductible absorbed               0.00
    Pays                          4,500.00

    PAYMENTS            Harbor
    First settlement  4,500.00
    Total             4,500.00

    Payment due from Harbor: 4,500.00

The flour is 400.00 over the limit for stock, and the mixer had lost 1,000.00 of its value. That leaves
5,000.00, and Harbor pays it less the deductible of 500.00.

The command exits with 1 for a mistake in the file, with 2 for a wrong command line or a file that can't
be read, and with 3 if the output couldn't be written.

## Revising a claim

The program saves nothing, and takes each earlier payment to have been made as it was printed. So once
something is paid, add a revision to the end of the file, and don't edit what's already there.
[examples/bakery.json](examples/bakery.json) has two insurers and two revisions.

    tmp/main examples/bakery.json                # the latest statement
    tmp/main examples/bakery.json --revision 0   # the first settlement, before any revision

The first command prints [examples/bakery.txt](examples/bakery.txt), which ends with:

    PAYMENTS                     Harbor  Keystone
    First settlement          15,311.17  3,228.82
    Revision 1: Oven invoice     832.76     67.24
    Revision 2: Stock count      573.39     26.61
    Total                     16,717.32  3,322.67

    Extra payment due from Harbor: 573.39
    Extra payment due from Keystone: 26.61

If a revision lowers a payment, the statement shows an overpayment by that insurer, which isn't set
against what another owes. To withdraw an item, revise its cost and its depreciation to 0.

## The claim file

One file holds one event. Amounts are numbers with at most two decimal places. A field in italics may be
left out.

| In | Field | Meaning |
|-|-|-|
| the file | `event` | a title |
| | `policies`, `items`, *`revisions`* | lists, as below |
| | *`uninsured`* | the categories that no policy covers. Any other unknown category is refused as a misspelling |
| a policy | `name` | |
| | `order` | 1 pays first, then 2, and so on. Policies with the same order share |
| | `covers` | a list of categories |
| | *`category_limits`* | the most that it pays for a category, as in `{"stock": 5000}` |
| | *`limit`* | the most that it pays for the event, with any clean-up allowance |
| | `deductible` | |
| | `absorbs_deductible` | `true` if loss that's over a limit counts toward the deductible |
| | *`pays_replacement_cost`* | `true` if it pays depreciation once an item is replaced. Otherwise it pays only depreciated value |
| | *`cleanup_percent`* | its clean-up allowance, from 0 to 100, with at most four decimal places. With 0, it has none |
| an item | `name`, `category`, `replacement_cost` | |
| | *`depreciation`* or *`depreciation_percent`* | an amount, or a percentage that follows a revised cost |
| | *`replaced_for`* | what was spent on replacing it, or 0 if it won't be replaced. Some policy has to pay replacement cost |
| a revision | `note` | why it was made |
| | *`changes`* | for each item, its `name` and any of a new cost, a new depreciation and `replaced_for` |
| | *`new_items`* | items that were found later |

## Depreciation that's held back

A policy with `"pays_replacement_cost": true` pays an item's depreciated value now, and the rest once
it's replaced. Enter what was spent in a revision. It stands until another change corrects it.

    {"note": "Oven replaced", "changes": [{"name": "Oven", "replaced_for": 11600}]}

The item then *releases* what was spent above its depreciated value, up to its depreciation, and that
follows any later change to its cost or depreciation. In
[examples/replacement/shared.json](examples/replacement/shared.json), Harbor pays replacement cost and
Keystone doesn't, so [the statement](examples/replacement/shared.txt) has:

    DEPRECIATION HELD BACK  Depreciation  Replaced for  Released
    Oven                        3,600.00     11,600.00  3,600.00
    Mixer                         500.00       not yet      0.00

    PAYMENTS                       Harbor  Keystone
    First settlement             5,400.00  3,600.00
    Revision 1: Oven replaced    3,600.00      0.00
    Total                        9,000.00  3,600.00
    Due if the rest is replaced    500.00      0.00

The last row is each insurer's extra payment if every item without `replaced_for` were now replaced for
its replacement cost. It can be negative. [examples/replacement](examples/replacement) has more claims.

## The clean-up allowance

A policy with `"cleanup_percent": 7.5` adds 7.5% of all that it pays for the items, rounded up to a cent.
For [examples/cleanup/revised.json](examples/cleanup/revised.json),
[the statement](examples/cleanup/revised.txt) ends with:

    Pays                          4,300.13
    Clean-up rate                     7.5%
    Clean-up allowance              322.51

    PAYMENTS                   Harbor
    First settlement         4,300.11
    Revision 1: Stock count    430.11
    Revision 2: Invoice       -107.58
    Total                    4,622.64

    Overpaid by Harbor: 107.58

"Pays" counts only the items, and every amount from PAYMENTS on includes the allowance. It belongs to no
item or category, bears no deductible, and isn't shared or passed on. **It counts toward the policy
limit,** so it's never more than the items leave of that, and an insurer at its limit has none.

## How a loss is settled

1. An item's loss is its replacement cost. The customer bears the depreciation that isn't released. A
   replacement-cost policy settles the depreciated value and what's released, and any other policy only
   the depreciated value.
2. Each policy works out what it would pay alone: the loss that it covers, held to its limits, less
   its deductible. With a limit of 5,000 and a deductible of 1,000, a loss of 5,400 pays 4,000. If
   the deductible may be absorbed, the 400 over the limit counts toward it, and it pays 4,400.
3. Policies of the same order share, and none pays more than it would alone. The customer still bears
   at least the smallest of their deductibles, and in a tie bears it once, in equal parts, one under
   each policy. A part is spread over its policy's categories, in proportion to what that policy would
   have paid for them without a deductible.
4. What's then paid for a shared category is divided in proportion to what each policy would pay for
   that category alone. An insurer that's held by its policy limit spreads its payment as it would
   alone. [examples/sharing](examples/sharing) has some claims with their statements. But a policy that
   pays only depreciated value pays what it would with nothing released, and more only if the customer
   would otherwise get less.
5. The next order gets what's over those limits or outside that cover, and takes its own deductible. It
   never pays an earlier deductible, even an absorbed one. All that an earlier order pays or takes as
   deductible comes out of the depreciated value first.
6. Each category's amounts are spread over its items. What's under a depreciated-value policy goes by
   their depreciated values. Everything else goes by what's then left of each item, with what it has
   released.
7. Each insurer adds the clean-up allowance on its own share, as far as its policy limit allows.
8. A revision settles the whole event again, allowances included, and the difference is what's due.

[NOTES.md](NOTES.md) says when sharing departs from those proportions, and has the other rules.

How policies and items are listed moves only odd cents. Sharing policies take each step together, with
one exception: where three or more share and have paid each other's deductibles, those are taken back
one policy at a time. An odd cent can also decide something larger, such as whether policies overlap.
**In those cases a fixed order decides.** It takes the categories from the smallest loss up, and the
policies of each order from the smallest deductible up, and then by their other terms. Names only break
ties.

## What to watch for

- Replacing an item, adding a policy or lowering a deductible can each lower what the customer is paid, or
  raise the deductible that the customer bears.
- If you edit an entry that's been paid, the program doesn't notice, and the extra payment is then wrong.
- Trailing zeros aren't counted as decimal places, so `12.500` means 12.50.
- What's over a limit is worked out for each category, and not for each item. So an item can show a part
  of what's over a limit in its category, even though a policy with no limits covers its whole loss. In
  [this statement](examples/replacement/over-limit-on-each-item.txt), only as much is over a limit as the
  oven released, but 166.67 of it is shown on the mixer. No insurer's total depends on that.

### A known limit

Where both kinds of policy share, depreciated-value policies are in rare cases billed for a release that
a sharer had room to take over. The customer gets the same.

In [examples/replacement/known-limit.json](examples/replacement/known-limit.json), only B pays replacement
cost. When the signs are replaced, [the statement](examples/replacement/known-limit.txt) asks for 113.68
from A, 500.00 from B and 246.32 from C. All 860.00 should come from B, which has room to take over that
much of A's stock and C's tools.

## What's proved, and what's only tested

*Proved* means that the compiler has shown it for every claim that the program settles. *Tested* means
that it held on the examples, and on many random claims.

### The three promises are proved

1. **Every cent is accounted for.** Each item appears once. The insurers' payments and the customer's part
   add up exactly to its loss, and nobody's part is negative.
2. **No limit is exceeded, not even by a rounded cent.** An insurer keeps within each category limit, and
   pays nothing for a category that it doesn't cover. It keeps within its policy limit, even with its
   clean-up allowance.
3. **A deductible is taken only once, however many revisions follow.** No policy charges more than its one
   deductible. After each revision, an insurer's payments add up to just what it would owe had those costs
   been known from the start. The customer can still bear the deductibles of several policies.

The proofs start from the policies and the items as they stand after each revision, and stop at the
figures to be printed. Reading the file, applying a revision's changes, turning a percentage of
depreciation into an amount, and printing are only tested.

**Where policies share an order, their shares aren't proved to be right.** They're proved to keep the
promises above and the bounds below. But the exact amount that each insurer pays, that's deductible, or
that's left for a later order is only tested.

### What else is proved

- **A policy that has its order to itself** pays just what its terms make of the loss that reaches it. If
  it pays anything, the customer bears exactly one deductible under it.
- **A policy that shares** never pays more than it would alone. Two with the same order and terms pay
  totals within 4 cents of each other.
- **Sharing policies together** pay at least what any one of them would alone. If one of them would pay
  something, the customer bears at least its deductible, less what those with smaller deductibles would
  pay alone. That's a loose bound, since it counts all the policies of the order, even unrelated ones.
  These two bounds are proved before the totals are divided among the insurers, and are checked on every
  run afterward.
- **A deductible is only absorbed** if the policy allows that.
- **An item releases just what's described above,** and only if a replacement-cost policy covers it.
  Insurers never pay more for it than its depreciated value plus what's released. Depreciated-value
  policies together never pay more than that value.
- **A clean-up allowance** is just the policy's percentage, rounded up to a cent, or what's left of the
  policy limit if that's less.
- **What's due if the rest is replaced** takes each insurer to just what it would then owe. Which items
  that replaces, and for how much, is only tested.

### What's checked on every run

The program checks its own work as it shares a loss. If a check failed, it would stop before it printed
anything. It isn't proved that none can fail, or that sharing always comes to an end. It checks that:

- Dividing a loss in proportion changes neither the total that's paid nor the deductible. Where both kinds
  of policy share a release, those can change, so it checks the two bounds above on the final amounts.
- Each round of moving a shared deductible finds enough to move, and leaves less unpaid than the last.
- Where two policies with the same terms split a difference, the one that pays more is within its cover
  and its category limits.
- No sum overflows, and no index is out of range.

### What's only tested

- A policy that has its order to itself pays, withholds and absorbs in each category what a plain model
  says, to the cent.
- Sharing policies divide their payments and deductibles as this page and NOTES.md say. A category's
  amounts are spread over its items by their values. Sharing is tested with up to 10 policies, and with
  tiny and huge amounts.
- Nothing in a category is called over a limit while a policy that covers it could still pay, or called
  not covered if one covers it.
- Listing the policies or items differently moves only odd cents, which is tested with up to 7 policies.
  So does renaming them, with up to two in each order.
- A limit that can't be reached changes nothing, and nor does letting a policy with no limits absorb.
  Unrelated policies change each other's payments by no more than odd cents.
- Where both kinds share, no depreciated-value policy pays less than it would with nothing released. With
  no deductibles, the customer gets the most that the policies can pay.
- With nothing released, a policy's kind changes no figure. If every policy pays replacement cost, a
  release is the same as lower depreciation. A clean-up allowance changes nobody's figure for any item.
- The file is read and the statement is printed correctly. The tests run random files through the command,
  and read the figures back. They do the same for a claim of 10,000 items, 8 policies and 50 revisions,
  which takes about a second.

## Working on the code

Start at the top of [src/settlement.stet](src/settlement.stet), which has a map of the steps of a
settlement. Most modules have their tests beside them, and the lemmas for the longer proofs are in
src/proofs. A change has to pass both of these commands:

    stet prove --thorough
    stet test --thorough --scripts
