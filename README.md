# Property Claim Cent Allocator

Applies deductibles, category limits and overlapping policies to a property loss. It prints who bears
every cent of every damaged item, and the extra payment that's due when a cost is revised.

    stet build
    tmp/main examples/bakery.json                # the latest statement
    tmp/main examples/bakery.json --revision 0   # the first settlement, before any revision

The first prints [examples/bakery.txt](examples/bakery.txt), which ends with:

    PAYMENTS                     Harbor  Keystone
    First settlement          15,311.17  3,228.82
    Revision 1: Oven invoice     832.76     67.24
    Revision 2: Stock count      573.39     26.61
    Total                     16,717.32  3,322.67

    Extra payment due from Harbor: 573.39
    Extra payment due from Keystone: 26.61

It exits with 1 for a mistake in the file, 2 for a wrong command line or a file that can't be read,
and 3 if the output couldn't be written.

## The claim file

One JSON file holds one event. Start from [examples/bakery.json](examples/bakery.json). Amounts are
numbers with at most two decimal places. A field in italics may be left out.

| In | Field | Meaning |
|-|-|-|
| the file | `event` | a title |
| | `policies`, `items`, *`revisions`* | lists, as below |
| | *`uninsured`* | the categories that no policy covers. Any other unknown category is refused as a misspelling |
| a policy | `name` | |
| | `order` | 1 pays first, then 2, and so on. Policies with the same order share |
| | `covers` | a list of categories |
| | *`category_limits`* | the most that it pays for a category, as in `{"stock": 5000}` |
| | *`limit`* | the most that it pays for the event |
| | `deductible` | |
| | `absorbs_deductible` | `true` if loss that's over a limit counts toward the deductible |
| an item | `name`, `category`, `replacement_cost` | |
| | *`depreciation`* or *`depreciation_percent`* | an amount, or a percentage that follows a revised cost |
| a revision | `note` | why it was made |
| | *`changes`* | for each item, its `name` and a new cost, a new depreciation or both |
| | *`new_items`* | items that were found later |

The program saves nothing, and takes each earlier payment to have been made as it was printed. So once
something is paid, add a revision to the end, and don't edit what's already in the file. To withdraw
an item, revise its cost and its depreciation to 0.

## How a loss is settled

1. An item's loss is its replacement cost. The customer bears its depreciation.
2. Each policy works out what it would pay alone: the loss that it covers, held to its limits, less
   its deductible. With a limit of 5,000 and a deductible of 1,000, a loss of 5,400 pays 4,000. If
   the deductible may be absorbed, the 400 over the limit counts toward it, and it pays 4,400.
3. Policies of the same order share, and none pays more than it would alone. The customer still bears
   at least the smallest of their deductibles, and in a tie bears it once, in equal parts, one under
   each policy. A part is spread over its policy's categories, in proportion to what that policy would
   have paid for them without a deductible.
4. What's then paid for a shared category is divided in proportion to what each policy would pay for
   that category alone. [examples/sharing](examples/sharing) has some claims with their statements.
5. The next order gets what's over those limits or outside that cover, and takes its own deductible.
6. Each category's amounts are spread over its items, by their depreciated values.
7. A revision settles the whole event again, and the difference is what's due.

[NOTES.md](NOTES.md) says when sharing departs from those proportions, and has the other rules.

## What's proved, and what's only tested

Proved of every settlement that the program works out, from the policies and items as they were read:

- Every item appears once. The insurers' payments and the customer's part add up exactly to its loss,
  and no part is negative.
- An insurer's rounded payments for the items never add up to more than a category limit or its policy
  limit, and it pays nothing for a category that it doesn't cover.
- No policy charges the customer more than its one deductible, and it's only absorbed if the terms
  allow that.
- Earlier revisions have no effect on the latest settlement, and each insurer's first and extra
  payments add up to exactly that settlement. So no revision brings a second deductible or a new limit.

Only tested, on examples and on random claims:

- The amounts themselves: that a single policy pays what a plain model says, that the deductible is
  really taken, and that policies pay in their order.
- The parts of a deductible, their spread and each insurer's share are in the proportions above, where
  nothing forces a departure. Giving them those proportions changes neither the total that's paid nor
  the deductible that the customer bears.
- With two policies, listing or naming things differently changes no total by more than odd cents.
- Sharing never pays the customer less than one of those policies would alone, or costs an insurer
  more. Nothing is called over a limit while a policy that covers it has room.

Reading the file and printing the statement are only tested, on examples and on one claim of 10,000
items, 8 policies and 50 revisions, which takes about a second. Overflow and indexes are checked at run
time, so a bug there would stop the program before it printed anything.
