Settlement for Flood
First settlement

WHO BEARS EACH ITEM       Loss    Harbor    Summit  Customer
equipment
  Oven               12,000.00  5,000.00  4,000.00  3,000.00
Total                12,000.00  5,000.00  4,000.00  3,000.00

WHY THE CUSTOMER BEARS IT  Depreciation  Deductible  Absorbed  Over limit  Not covered
equipment
  Oven                             0.00    1,000.00      0.00    2,000.00         0.00
Total                              0.00    1,000.00      0.00    2,000.00         0.00
Absorbed is loss over a limit that also counts as deductible.

DEPRECIATION HELD BACK  Depreciation  Replaced for  Released
Oven                        2,000.00     12,000.00  2,000.00

TERMS APPLIED                    Harbor    Summit
Order                                 1         2
Limit for equipment            no limit  no limit
Policy limit                   6,000.00  no limit
Deductible                     1,000.00      0.00
May be absorbed                      no        no
Pays replacement cost               yes        no
Covered loss that reaches it  12,000.00  4,000.00
Would pay without sharing      5,000.00  4,000.00
Deductible withheld            1,000.00      0.00
Deductible absorbed                0.00      0.00
Pays                           5,000.00  4,000.00

PAYMENTS                       Harbor    Summit
First settlement             5,000.00  4,000.00
Total                        5,000.00  4,000.00
Due if the rest is replaced      0.00      0.00

Payment due from Harbor: 5,000.00
Payment due from Summit: 4,000.00
