# Notes

## Rules that must always hold

A replacement-cost policy's loss is the depreciated value plus what's released. Any other policy is a
depreciated-value policy, and its loss is the depreciated value alone.

1. The insurers' payments and the customer's part add up exactly to each item's loss, and nobody's
   part is negative.
2. No insurer pays more than a category limit or its policy limit, not even by a rounded cent, or
   pays for a category that it doesn't cover. Its clean-up allowance counts toward its policy limit.
3. A deductible is taken only once per event, however many revisions follow.
4. The first payment and all the extra payments add up to what the insurer would have paid had the
   final costs been known from the start.
5. Sharing a loss never leaves the customer with less for the items than one of the sharing policies
   would have paid alone, and never makes an insurer pay more than it would have alone.
6. Nothing is left to the customer as over a limit while a policy that covers it could still pay.
7. Where no limit applies, and proportion keeps each insurer within what it would pay alone, each
   shared category is divided in that proportion, to within odd cents. The exception is where released
   depreciation reaches an order in which both kinds of policy share.
8. However many policies there are, listing policies or items differently changes nobody's total by
   more than odd cents. Nor does renaming them, if no order has more than two.
9. A policy limit above all the loss that the policy covers, held to its category limits, changes no
   payment for an item. It only lowers a clean-up allowance where rule 2 needs that.
10. Insurers never pay more for an item than its depreciated value plus what's released.
    Depreciated-value policies, all together, never pay more for it than its depreciated value.
11. If nothing is released, or every policy pays replacement cost, the payments are exactly those for
    the same claim with no replacement-cost policy, and each item's depreciation lowered by what's
    released.
12. A clean-up allowance changes nobody's figure for any item, and a claim with none prints nothing
    about it.
13. Policies that have no category in common, directly or through other policies, never change each
    other's payments by more than odd cents.
14. Two policies with the same order and terms pay the same, to within odd cents, whatever their names
    and however many share.
15. Where a policy has no limits, none of its loss in a category is shown as over a limit or paid by a
    later order, and whether it may absorb changes no payment. This is about each category, and not each
    item.

## Other rules

These are the rules that neither SPEC.md nor README.md gives.

### Deductibles where policies share

- Any overlap makes two deductibles one, even by a cent or through other policies.
- Only a policy with a smaller deductible may pay part of a larger one. Such policies waive no more of it
  than they could pay of the loss that it comes out of, on top of what's paid elsewhere. That's the loss
  that its policy covers, held to its category limits unless it absorbs, and likewise for overlapping
  policies with deductibles as large.
- Where several deductibles could explain the same unpaid loss, the statement puts it down to the
  smallest. If the customer has to bear more than the smallest, each policy has the part that it leaves
  unpaid, but sharing policies with equal deductibles still have equal parts.
- **An absorbed deductible** is spread by what was over the limits in its categories before any was
  absorbed. If those of one order don't all fit, the smaller keeps its proportions, and the larger absorbs
  what's left in its categories. Equal ones are scaled down in proportion where they compete, and move to
  their other categories if that lets more of them fit. Equal deductibles are withheld together in the same
  way. Where something is withheld, but the customer bears no more than the smallest of the sharing
  policies' deductibles, only loss that they couldn't pay even with no deductibles counts as absorbed.
- **A policy that would pay nothing alone,** which the code calls *idle*, shares with nobody and has no
  equal part. It only has what policies with smaller or equal deductibles don't withhold or absorb. Unpaid
  loss in its cover is shown under it before a larger deductible. But it goes after them all if a smaller
  one could absorb that loss, if it overlaps with a group that has its deductible, or if that group bears
  just one smaller deductible. Of several with equal deductibles, those that a policy limit holds back share
  the loss, and then the first listed shows what it can. What the customer bears under it, in the others'
  cover, counts toward their deductible, so it can raise what they pay.

### Departing from the parts and proportions

The parts and proportions in README.md hold even if they change what a later policy pays. Sharing departs
from them only where a limit, or what an insurer would pay alone, forces it, or where the customer would
otherwise get less. So a policy with room takes over part of a shared category, if that frees another to
pay for something that only it covers. These are tried in turn:

1. An insurer that can't pay its proportion hands the difference to those that can. It comes off its
   shared categories in proportion, and the others take it in their own proportions.
2. A part of the deductible moves to those of its policy's categories that the insurers can't pay in
   full. It comes off the policy's other categories in proportion.
3. Deductible moves to the policies that cover those categories. It comes off the other policies'
   parts in proportion.

What's taken over from an insurer that's held by its policy limit goes to its categories that are still
unpaid, in the proportions that it would pay alone. If several could take over, each offers all that it
can, and what isn't needed goes back in proportion. Where several at their limits compete for a category,
they share what their deductibles leave of it, unless that would change what they pay or the deductible
that the customer bears.

Where some of a category's loss is over the limits, an insurer that's at its policy limit doesn't take
over any of it from one that isn't. Sharing never leaves more of a category over the limits than if
each policy paid what it would alone. An insurer that's at its limit, with loss left over that it
covers, stays at that limit whatever the proportions. Its own part of the deductible gives way to the
spread of its payments over those categories. That spread only gives way to another policy's equal
part, which takes three or more that share.

### Where both kinds share released depreciation

The policies first share as any others do, each with its own loss. That sets what the customer gets,
and the deductible. Each depreciated-value policy is then put back to what it would pay if no released
depreciation reached that order. That's about its total, so it may pay more in one category and less in
another before it's billed any more. These are tried in turn until the rest is paid:

1. The replacement-cost policies divide it, in proportion to what each would pay for that category alone.
2. The deductible moves to the categories that they can't pay in full.
3. They take over from a depreciated-value policy in one category, and it pays as much more in another.
4. The depreciated-value policies pay more, in proportion to what they already pay for that category.

Among policies that overlap and would pay something, the depreciated-value ones together pay no more than
all the policies would have paid in their cover with nothing released. Anything beyond that was their
deductible, which the customer still bears, even if that makes two. But rule 6 comes first, so they do
pay loss that's left over a limit if they have room for it.

If their payments leave no room for a part of the deductible, it goes to the other policies, in
proportion to their room. If those have none, the customer doesn't bear it.

Loss that's then unpaid, and that a policy would pay but for its deductible, is withheld under it, the
smallest deductible first. A replacement-cost policy that withholds more in this way has its whole part
spread as usual, over those of its categories that have nothing over a limit.

Released depreciation doesn't make a depreciated-value policy overlap with another. What can't be paid
of it is shown as over a limit, even if only a depreciated-value policy has room.

### The rest

- A deductible is spread over the items in proportion to what would have been paid for them, or if it's
  absorbed, to what's over the limits. So a revision can move the shares of items that it doesn't name.
- A higher cost can lower one insurer's share, and even the total that's paid.
- Sharing can lower the clean-up allowance that the customer gets, so rule 5 is only about the items.
  Where a policy limit cuts an allowance, the statement shows the policy's full rate.
- An odd cent goes to the largest remainder, and in a tie to the item or policy that's listed first.
  Where policies share, that's only if no amount moves by more than 4 cents from what it is in the
  fixed order that README.md describes. Otherwise the whole claim is settled in that order. If odd cents
  take two policies with the same order and terms more than 4 cents apart, they split the difference.
- An item that no replacement-cost policy covers may still have `replaced_for`. It releases nothing.
- A percentage of depreciation is rounded down, in the customer's favor.
- Names of items, and of policies, have to differ by more than case. A category has to be spelled the
  same way everywhere, and a revision has to spell an item's name exactly.
- A mistake anywhere in the file stops the whole statement, even one in a revision that comes after
  the one asked for.
