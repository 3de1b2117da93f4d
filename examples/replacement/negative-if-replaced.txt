Settlement for Flood
First settlement

WHO BEARS EACH ITEM       Loss    Harbor  Keystone  Customer
stock
  Stock               9,000.00  2,000.00  1,000.00  6,000.00
tools
  Tools               3,000.00  2,000.00      0.00  1,000.00
Total                12,000.00  4,000.00  1,000.00  7,000.00

WHY THE CUSTOMER BEARS IT  Depreciation  Deductible  Absorbed  Over limit  Not covered
stock
  Stock                        6,000.00        0.00      0.00        0.00         0.00
tools
  Tools                            0.00        0.00      0.00    1,000.00         0.00
Total                          6,000.00        0.00      0.00    1,000.00         0.00
Absorbed is loss over a limit that also counts as deductible.

DEPRECIATION HELD BACK  Depreciation  Replaced for  Released
Stock                       6,000.00       not yet      0.00

TERMS APPLIED                   Harbor     Keystone
Order                                1            2
Limit for stock               no limit     no limit
Limit for tools               no limit  not covered
Policy limit                  4,000.00     no limit
Deductible                        0.00         0.00
May be absorbed                     no           no
Pays replacement cost              yes           no
Covered loss that reaches it  6,000.00     1,000.00
Would pay without sharing     4,000.00     1,000.00
Deductible withheld               0.00         0.00
Deductible absorbed               0.00         0.00
Pays                          4,000.00     1,000.00

PAYMENTS                       Harbor   Keystone
First settlement             4,000.00   1,000.00
Total                        4,000.00   1,000.00
Due if the rest is replaced      0.00  -1,000.00

Payment due from Harbor: 4,000.00
Payment due from Keystone: 1,000.00
