Settlement for Flood
First settlement

WHO BEARS EACH ITEM      Loss    Harbor  Keystone  Summit  Customer
tools
  Tools              2,000.00  2,000.00      0.00    0.00      0.00
signs
  Signs              6,000.00  1,000.00  2,500.00    0.00  2,500.00
Total                8,000.00  3,000.00  2,500.00    0.00  2,500.00

WHY THE CUSTOMER BEARS IT  Depreciation  Deductible  Absorbed  Over limit  Not covered
tools
  Tools                            0.00        0.00      0.00        0.00         0.00
signs
  Signs                            0.00    2,500.00      0.00        0.00         0.00
Total                              0.00    2,500.00      0.00        0.00         0.00
Absorbed is loss over a limit that also counts as deductible.

TERMS APPLIED                   Harbor     Keystone       Summit
Order                                1            1            1
Limit for tools               no limit  not covered     no limit
Limit for signs               no limit     no limit  not covered
Policy limit                  no limit     no limit     no limit
Deductible                    5,000.00     2,500.00     2,500.00
May be absorbed                     no           no           no
Covered loss that reaches it  8,000.00     6,000.00     2,000.00
Would pay without sharing     3,000.00     3,500.00         0.00
Deductible withheld               0.00     2,500.00         0.00
Deductible absorbed               0.00         0.00         0.00
Pays                          3,000.00     2,500.00         0.00

PAYMENTS            Harbor  Keystone  Summit
First settlement  3,000.00  2,500.00    0.00
Total             3,000.00  2,500.00    0.00

Payment due from Harbor: 3,000.00
Payment due from Keystone: 2,500.00
Payment due from Summit: 0.00
