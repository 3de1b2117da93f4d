Settlement for Flood
First settlement

WHO BEARS EACH ITEM       Loss    Harbor  Keystone    Summit  Customer
stock
  Stock               6,000.00    800.00      0.00      0.00  5,200.00
tools
  Tools               9,000.00  1,200.00  3,000.00  3,200.00  1,600.00
Total                15,000.00  2,000.00  3,000.00  3,200.00  6,800.00

WHY THE CUSTOMER BEARS IT  Depreciation  Deductible  Absorbed  Over limit  Not covered
stock
  Stock                            0.00      400.00      0.00    4,800.00         0.00
tools
  Tools                            0.00    1,600.00      0.00        0.00         0.00
Total                              0.00    2,000.00      0.00    4,800.00         0.00
Absorbed is loss over a limit that also counts as deductible.

TERMS APPLIED                    Harbor     Keystone       Summit
Order                                 1            1            2
Limit for stock                no limit  not covered  not covered
Limit for tools                no limit     4,000.00     no limit
Policy limit                   3,000.00     no limit     no limit
Deductible                     1,000.00     1,000.00         0.00
May be absorbed                      no           no           no
Covered loss that reaches it  15,000.00     9,000.00     3,200.00
Would pay without sharing      2,000.00     3,000.00     3,200.00
Deductible withheld            1,000.00     1,000.00         0.00
Deductible absorbed                0.00         0.00         0.00
Pays                           2,000.00     3,000.00     3,200.00

PAYMENTS            Harbor  Keystone    Summit
First settlement  2,000.00  3,000.00  3,200.00
Total             2,000.00  3,000.00  3,200.00

Payment due from Harbor: 2,000.00
Payment due from Keystone: 3,000.00
Payment due from Summit: 3,200.00
