Settlement for Flood
First settlement

WHO BEARS EACH ITEM       Loss    Harbor  Customer
equipment
  Oven               12,000.00  8,000.00  4,000.00
Total                12,000.00  8,000.00  4,000.00

WHY THE CUSTOMER BEARS IT  Depreciation  Deductible  Absorbed  Over limit  Not covered
equipment
  Oven                         3,000.00    1,000.00      0.00        0.00         0.00
Total                          3,000.00    1,000.00      0.00        0.00         0.00
Absorbed is loss over a limit that also counts as deductible.

DEPRECIATION HELD BACK  Depreciation  Replaced for  Released
Oven                        3,000.00       not yet      0.00

TERMS APPLIED                   Harbor
Order                                1
Limit for equipment           no limit
Policy limit                  no limit
Deductible                    1,000.00
May be absorbed                     no
Pays replacement cost              yes
Covered loss that reaches it  9,000.00
Would pay without sharing     8,000.00
Deductible withheld           1,000.00
Deductible absorbed               0.00
Pays                          8,000.00
Clean-up rate                       5%
Clean-up allowance              400.00

PAYMENTS                       Harbor
First settlement             8,400.00
Total                        8,400.00
Due if the rest is replaced  3,150.00

Payment due from Harbor: 8,400.00
