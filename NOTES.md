# Notes

## Open questions about the spec

1. **In proportion to what is overlapping cover shared?** Here, to what each policy would have paid
   alone (the independent liability method). Some wordings share by the policies' limits instead.
   That would move money between insurers.
2. **Does the customer bear both deductibles when two policies share a loss?** Read literally, "each
   deductible" says yes, but then a second policy with a large deductible would leave the customer
   worse off than with one. So no policy pays more than it would alone after its own deductible, and
   the customer bears at least the smallest of the deductibles, but not always their sum. Only a
   policy with a smaller deductible may pay part of a larger one.
3. **What if strict proportion uses up a limit that's needed elsewhere?** Here the customer comes
   first: a policy with room takes over part of a shared category, if that frees the other to pay
   for something that only it covers.
4. **May a later policy pay an earlier one's deductible?** Here it may not, even if that deductible
   was absorbed. It covers only what's over the earlier limits or outside the earlier cover, and takes
   its own deductible from that.
5. **Is depreciation ever paid back?** Here the customer bears it under every policy. For cover at
   replacement cost, leave it out, or revise it to 0 once the item is replaced.
6. **What if a revision lowers a payment?** Here it's shown as an overpayment by that insurer. It's
   not set against what another insurer owes.

## Rules that must always hold

1. The insurers' payments and the customer's part add up exactly to each item's loss, and nobody's
   part is negative.
2. No insurer pays more than a category limit or its policy limit, not even by a rounded cent, or
   pays for a category that it doesn't cover.
3. A deductible is taken only once per event, however many revisions follow.
4. The first payment and all the extra payments add up to what the insurer would have paid had the
   final costs been known from the start.
5. Sharing a loss never leaves the customer with less than one of the sharing policies would have
   paid alone, and never makes an insurer pay more than it would have alone.
6. Nothing is left to the customer as over a limit while a policy that covers it could still pay.

## Other rules

- The customer's deductible is spread over the items in proportion to what would have been paid for
  them, and an absorbed one in proportion to what's over the limits. So a revision can move the
  shares of items that it doesn't name.
- Where several deductibles could explain the same unpaid loss, the statement puts it down to the
  smallest, and in a tie to the policy that's listed first.
- A higher cost can lower one insurer's share. With several orders, or three policies or more, it can
  even lower the total a little, as limits and deductibles are spread again.
- An odd cent goes to the largest remainder, and in a tie to the item or policy that's listed first.
  A percentage of depreciation is rounded down, in the customer's favor.
- Names of items, and of policies, have to differ by more than case. A category has to be spelled the
  same way everywhere, and a revision has to spell an item's name exactly.
- A mistake anywhere in the file stops the whole statement, even one in a revision that comes after
  the one asked for.
