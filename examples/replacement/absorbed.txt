Settlement for Flood
Revision 1: Linen replaced

REVISED ITEMS  Old cost  New cost  Old depreciation  New depreciation  Replaced for
Linen          6,500.00  6,500.00          1,500.00          1,500.00      6,500.00

WHO BEARS EACH ITEM      Loss    Harbor  Customer
stock
  Linen              6,500.00  5,000.00  1,500.00
fittings
  Counter            2,000.00  2,000.00      0.00
Total                8,500.00  7,000.00  1,500.00

WHY THE CUSTOMER BEARS IT  Depreciation  Deductible  Absorbed  Over limit  Not covered
stock
  Linen                            0.00        0.00  1,000.00      500.00         0.00
fittings
  Counter                          0.00        0.00      0.00        0.00         0.00
Total                              0.00        0.00  1,000.00      500.00         0.00
Absorbed is loss over a limit that also counts as deductible.

DEPRECIATION HELD BACK  Depreciation  Replaced for  Released
Linen                       1,500.00      6,500.00  1,500.00

TERMS APPLIED                   Harbor
Order                                1
Limit for stock               5,000.00
Limit for fittings            no limit
Policy limit                  no limit
Deductible                    1,000.00
May be absorbed                    yes
Pays replacement cost              yes
Covered loss that reaches it  8,500.00
Would pay without sharing     7,000.00
Deductible withheld               0.00
Deductible absorbed           1,000.00
Pays                          7,000.00

PAYMENTS                       Harbor
First settlement             6,000.00
Revision 1: Linen replaced   1,000.00
Total                        7,000.00
Due if the rest is replaced      0.00

Extra payment due from Harbor: 1,000.00
