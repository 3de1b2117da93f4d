Settlement for Flood
Revision 2: Invoice

REVISED ITEMS  Old cost  New cost  Old depreciation  New depreciation
Flour          5,400.20  5,300.13              0.00              0.00

WHO BEARS EACH ITEM      Loss    Harbor  Customer
stock
  Flour              5,300.13  4,300.13  1,000.00
Total                5,300.13  4,300.13  1,000.00

WHY THE CUSTOMER BEARS IT  Depreciation  Deductible  Absorbed  Over limit  Not covered
stock
  Flour                            0.00    1,000.00      0.00        0.00         0.00
Total                              0.00    1,000.00      0.00        0.00         0.00
Absorbed is loss over a limit that also counts as deductible.

TERMS APPLIED                   Harbor
Order                                1
Limit for stock               no limit
Policy limit                  no limit
Deductible                    1,000.00
May be absorbed                     no
Covered loss that reaches it  5,300.13
Would pay without sharing     4,300.13
Deductible withheld           1,000.00
Deductible absorbed               0.00
Pays                          4,300.13
Clean-up rate                     7.5%
Clean-up allowance              322.51

PAYMENTS                   Harbor
First settlement         4,300.11
Revision 1: Stock count    430.11
Revision 2: Invoice       -107.58
Total                    4,622.64

Overpaid by Harbor: 107.58
