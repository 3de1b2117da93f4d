# Reviews

Bugs 1 and 3 to 7 below have since been fixed. Bug 2 is a known limit, and the owner has kept all the
points that were put for a decision. README.md warns of them.

## 2027-01-07, of 444db6f

Four bugs, all where policies share an order. Each is rare, and gives a wrong payment with no warning.

**Tried:** about 600,000 random claims through the built program, with 2 to 8 policies of both kinds,
and amounts from cents to millions. Half were only watched for panics and hangs, and there were none.
The others were checked against the rules in NOTES.md, or run again reordered, renamed, with nothing
released, or beside unrelated policies. By hand: clean-up rates and limits at
their edges, nulls, repeated fields, odd names, files that are cut short, doubled or not UTF-8, and a
full disk. The slowest large claim, with 10,000 items and 500 revisions, took 7.5 seconds.

### Bug 1: a loss under unrelated policies makes two insurers pay their own deductible

    {"event": "Flood", "policies": [
      {"name": "A", "order": 1, "covers": ["stock"], "deductible": 1000, "absorbs_deductible": false},
      {"name": "B", "order": 1, "covers": ["stock"], "deductible": 1000, "absorbs_deductible": false},
      {"name": "C", "order": 1, "covers": ["stock"], "deductible": 1000, "absorbs_deductible": false,
       "limit": 2000, "pays_replacement_cost": true},
      {"name": "D", "order": 1, "covers": ["tools"], "deductible": 0, "absorbs_deductible": false},
      {"name": "E", "order": 1, "covers": ["tools"], "deductible": 0, "absorbs_deductible": false,
       "pays_replacement_cost": true}],
     "items": [{"name": "Stock", "category": "stock", "replacement_cost": 13000, "depreciation": 3000,
                "replaced_for": 13000}],
     "revisions": [{"note": "Tools found",
                    "new_items": [{"name": "Tools", "category": "tools", "replacement_cost": 6000}]}]}

**Right:** the revision makes nothing due from A or B, which stay at 4,500.00 each. They don't cover
tools, and D and E don't cover stock. A depreciated-value policy only pays more "by taking over
depreciated value from a sharer", and with nothing released, A, B and C pay just 9,000.00 together.
NOTES.md says that anything beyond that "was their deductible, which the customer still bears". Its
wording could be read as one sum over the whole order, but no insurer would accept that.

**Did:** "Extra payment due from A: 500.00", and the same from B. They pay the stock's whole depreciated
value of 10,000.00, and withhold nothing.

### Bug 2: depreciated-value policies are billed for a release, though the other policy has room

    {"event": "Flood", "policies": [
      {"name": "A", "order": 1, "covers": ["stock", "signs"], "category_limits": {"signs": 1500},
       "deductible": 3500, "absorbs_deductible": false},
      {"name": "B", "order": 1, "covers": ["stock", "tools", "signs"], "category_limits": {"signs": 500},
       "deductible": 1500, "absorbs_deductible": false, "pays_replacement_cost": true},
      {"name": "C", "order": 1, "covers": ["tools", "signs"], "deductible": 3500, "absorbs_deductible": false}],
     "items": [{"name": "Stock", "category": "stock", "replacement_cost": 5000},
               {"name": "Tools", "category": "tools", "replacement_cost": 4000},
               {"name": "Signs", "category": "signs", "replacement_cost": 5500, "depreciation": 2500}],
     "revisions": [{"note": "Signs replaced", "changes": [{"name": "Signs", "replaced_for": 5500}]}]}

**Right:** nothing more is due from A or C, and at least 860.00 is due from B. They pay more "only where
the customer would otherwise get less", and NOTES.md has B take over from them in another category
first. B can take 113.68 of A's stock and 246.32 of C's tools. It then pays 6,163.99 of the 8,000.00
that it would alone, and the customer gets just the same.

**Did:** extra payments of 113.68 from A, 500.00 from B and 246.32 from C.

### Bug 3: a deductible is called over a limit that doesn't exist, and a later policy pays it

    {"event": "Flood", "policies": [
      {"name": "A", "order": 1, "covers": ["stock", "tools"], "limit": 2000, "deductible": 0,
       "absorbs_deductible": false},
      {"name": "B", "order": 1, "covers": ["signs", "tools"], "deductible": 2000,
       "absorbs_deductible": false, "pays_replacement_cost": true},
      {"name": "C", "order": 2, "covers": ["signs", "tools"], "deductible": 0,
       "absorbs_deductible": false, "pays_replacement_cost": true}],
     "items": [{"name": "Stock", "category": "stock", "replacement_cost": 1500},
               {"name": "Signs", "category": "signs", "replacement_cost": 10000},
               {"name": "Tools", "category": "tools", "replacement_cost": 6500, "depreciation": 5500}],
     "revisions": [{"note": "Tools replaced", "changes": [{"name": "Tools", "replaced_for": 6500}]}]}

**Right:** C pays nothing. B covers all that C does, with no limit of any kind, so the 1,500.00 that A
and B leave can only be B's deductible. "A later policy never pays an earlier one's deductible", and
"covers only what's over the earlier limits or outside the earlier cover".

**Did:** "Extra payment due from C: 298.51", and B's deductible falls from 1,500.00 to 1,201.49. Without
C, the 298.51 is printed under "Over limit". Of that, 187.03 is for the signs, which only B covers.

### Bug 4: whether an unrelated policy may absorb its deductible changes what another pays

    {"event": "Flood", "policies": [
      {"name": "A", "order": 1, "covers": ["tools"], "deductible": 1500, "absorbs_deductible": false},
      {"name": "B", "order": 1, "covers": ["stock", "tools"], "limit": 6500, "deductible": 2500,
       "absorbs_deductible": false},
      {"name": "C", "order": 2, "covers": ["stock"], "deductible": 0, "absorbs_deductible": false},
      {"name": "D", "order": 1, "covers": ["signs"], "deductible": 1500, "absorbs_deductible": true}],
     "items": [{"name": "Stock", "category": "stock", "replacement_cost": 8500},
               {"name": "Tools", "category": "tools", "replacement_cost": 1000},
               {"name": "Signs", "category": "signs", "replacement_cost": 4000}]}

**Right:** C pays the same whatever D's terms are, since D overlaps with nobody, and absorbs nothing. By
NOTES.md that's 2,421.05: A would pay nothing and its deductible is smaller than B's, so the unpaid
tools go under A first. The program prints that if D doesn't absorb, or has a deductible of 1,499.

**Did:** "Payment due from C: 2,684.21".

### For the owner to decide

The program does these as README.md or NOTES.md says, but they could hurt someone.

- **A large loss gets no clean-up allowance** (open question 1), and that depends on an unrelated term.
  Take a loss of 20,000, a limit of 8,100, a deductible of 1,000 and a rate of 5%. A policy that absorbs
  pays 8,100.00 and no allowance, beside "Clean-up rate 5%". One that doesn't pays 7,100.00 and 355.00.
- **A second policy can cost the customer money** (open question 2): 9,540.00 in place of 9,900.00.
- **Replacing an item can bring a second deductible,** though SPEC.md says that it's taken once per
  event. In bug 1's first settlement, "Deductible" comes to 2,000.00 for the stock. Before the stock is
  replaced, it's 1,000.00.
- **Replacing an item can lower what the customer is paid.** A pays replacement cost for tools and signs,
  up to 5,500. B comes later, and pays depreciated value for signs. Neither has a deductible. Tools cost
  4,500, and signs 6,000 less 4,500 of depreciation. Replacing the signs brings nothing from A, and the
  customer has to give back B's 125.00.
- **Editing an entry that's been paid gives no warning.** With a cost of 5,000 that's revised to 7,000,
  2,000.00 is due. If the 5,000 is then changed to 6,000, only 1,000.00 is, and the rest is never paid.

## 2027-01-07, of ee8dcd7

Three more bugs, numbered on from those above, which are still open. Each needs a policy that would pay
nothing alone, as when its deductible is above its loss, in an order with others. None needs released
depreciation, and each gives a wrong payment with no warning.

**Tried:** about 370,000 random claims through the built program. Most were run again with one change:
a twin of a policy, one policy fewer, a category split in two, a worthless item, a cent more of cost or
deductible, every amount scaled up, or absorbing switched on a policy with no limits. Those with one
category were checked against exact proportions. None panicked or hung. About 4,400 wide claims, with up
to 40 policies or 200 categories, took at most 0.11 seconds each. By hand, and with no bug found: odd
numbers, look-alike and right-to-left names, UTF-16, deep nesting, links, pipes and `--revision`.

### Bug 5: of two insurers with the same terms, the one whose name comes first pays everything

    {"event": "Flood", "policies": [
      {"name": "A", "order": 1, "covers": ["stock"], "limit": 3000, "deductible": 5000,
       "absorbs_deductible": true},
      {"name": "B", "order": 1, "covers": ["stock"], "limit": 3000, "deductible": 5000,
       "absorbs_deductible": true},
      {"name": "C", "order": 1, "covers": ["stock"], "deductible": 10000, "absorbs_deductible": false}],
     "items": [{"name": "Stock", "category": "stock", "replacement_cost": 8000}]}

**Right:** 1,500.00 each from A and B, as the program prints without C. Each would pay 3,000.00 alone,
and a shared category is divided in that proportion unless a limit forces otherwise. None does, and C
would pay nothing, so it "shares with nobody".

**Did:** 3,000.00 from A and 0.00 from B. If A is renamed Z, B pays it all. It isn't a matter of an odd
cent: a loss of 7,000 gives 2,000.00 and 0.00, and one of 9,000 gives 3,000.00 and 1,000.00.

### Bug 6: a larger deductible is taken before a smaller one, and a later policy pays too little

    {"event": "Flood", "policies": [
      {"name": "A", "order": 1, "covers": ["stock", "tools"], "limit": 5000, "deductible": 2000,
       "absorbs_deductible": true},
      {"name": "B", "order": 1, "covers": ["tools"], "deductible": 2500, "absorbs_deductible": true},
      {"name": "C", "order": 2, "covers": ["stock"], "deductible": 0, "absorbs_deductible": false}],
     "items": [{"name": "Stock", "category": "stock", "replacement_cost": 8000},
               {"name": "Tools", "category": "tools", "replacement_cost": 2000}]}

**Right:** C pays 2,400.00. A leaves 4,000 of stock and 1,000 of tools over its limit, so it absorbs
1,600 and 400. B would pay nothing, and NOTES.md only has it go first "if its deductible is smaller".
Unpaid loss that several deductibles could explain is put "down to the smallest". The program prints
2,400.00 without B, or if B's deductible is 2,000.

**Did:** "Payment due from C: 2,000.00", so the customer is 400.00 short. All 1,000.00 of the unpaid
tools is withheld under B, and A's whole deductible falls on the stock.

### Bug 7: with no limits anywhere, whether a deductible may be absorbed changes who pays

    {"event": "Flood", "policies": [
      {"name": "A", "order": 1, "covers": ["tools", "signs"], "deductible": 5000, "absorbs_deductible": false},
      {"name": "B", "order": 1, "covers": ["signs"], "deductible": 2500, "absorbs_deductible": false},
      {"name": "C", "order": 1, "covers": ["tools"], "deductible": 2500, "absorbs_deductible": false}],
     "items": [{"name": "Tools", "category": "tools", "replacement_cost": 2000},
               {"name": "Signs", "category": "signs", "replacement_cost": 6000}]}

**Right:** A pays 3,000.00 and B 2,500.00, with the whole deductible under B. C would pay nothing and
its deductible equals B's, so it "only has what the policies that would pay something don't withhold
or absorb". The program prints that without C. It also does if B may absorb, which can't matter, since
nothing is over a limit. Unlike bug 4, this has no unrelated policy, no limit and no later order.

**Did:** 2,608.70 from A and 2,891.30 from B, with 1,250.00 withheld under each of B and C.

### For the owner to decide

An owner could fairly want these, but they could hurt someone.

- **One more policy can raise the deductible.** A covers stock and signs, with a deductible of 1,500.
  B and C cover tools and signs, with 2,000 each. Nobody has a limit. Stock lost 7,000, tools 2,000 and
  signs 1,000, and the customer gets 8,500.00. With a third policy just like B and C, it's 8,000.00.
- **A lower deductible can cost the customer money.** A covers stock up to 5,500, and absorbs. B covers
  signs. C covers both, with 3,500 for stock. Each has a deductible of 500. Stock lost 11,000 and signs
  2,000, and the customer gets 11,000.00. If A has no deductible, it's 10,500.00.
- **A point typed for a comma isn't caught.** A cost of `12.500` is read as 12.50 with no warning, though
  README.md allows only two decimal places. Should trailing zeros be refused too?
