Settlement for Flood
First settlement

WHO BEARS EACH ITEM       Loss    Harbor  Keystone    Summit  Customer
stock
  Stock               8,000.00  4,000.00      0.00  2,400.00  1,600.00
tools
  Tools               2,000.00  1,000.00      0.00      0.00  1,000.00
Total                10,000.00  5,000.00      0.00  2,400.00  2,600.00

WHY THE CUSTOMER BEARS IT  Depreciation  Deductible  Absorbed  Over limit  Not covered
stock
  Stock                            0.00        0.00  1,600.00        0.00         0.00
tools
  Tools                            0.00      600.00    400.00        0.00         0.00
Total                              0.00      600.00  2,000.00        0.00         0.00
Absorbed is loss over a limit that also counts as deductible.

TERMS APPLIED                    Harbor     Keystone       Summit
Order                                 1            1            2
Limit for stock                no limit  not covered     no limit
Limit for tools                no limit     no limit  not covered
Policy limit                   5,000.00     no limit     no limit
Deductible                     2,000.00     2,500.00         0.00
May be absorbed                     yes          yes           no
Covered loss that reaches it  10,000.00     2,000.00     2,400.00
Would pay without sharing      5,000.00         0.00     2,400.00
Deductible withheld                0.00       600.00         0.00
Deductible absorbed            2,000.00         0.00         0.00
Pays                           5,000.00         0.00     2,400.00

PAYMENTS            Harbor  Keystone    Summit
First settlement  5,000.00      0.00  2,400.00
Total             5,000.00      0.00  2,400.00

Payment due from Harbor: 5,000.00
Payment due from Keystone: 0.00
Payment due from Summit: 2,400.00
