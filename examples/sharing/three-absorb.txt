Settlement for Flood
First settlement

WHO BEARS EACH ITEM       Loss    Harbor  Keystone    Summit     Tower   Customer
stock
  Stock               9,000.00  1,500.00      0.00  1,500.00      0.00   6,000.00
tools
  Tools               9,000.00  1,500.00  1,500.00      0.00      0.00   6,000.00
signs
  Signs               9,000.00      0.00  1,500.00  1,500.00  5,000.00   1,000.00
Total                27,000.00  3,000.00  3,000.00  3,000.00  5,000.00  13,000.00

WHY THE CUSTOMER BEARS IT  Depreciation  Deductible  Absorbed  Over limit  Not covered
stock
  Stock                            0.00        0.00  1,000.00    5,000.00         0.00
tools
  Tools                            0.00        0.00  1,000.00    5,000.00         0.00
signs
  Signs                            0.00        0.00  1,000.00        0.00         0.00
Total                              0.00        0.00  3,000.00   10,000.00         0.00
Absorbed is loss over a limit that also counts as deductible.

TERMS APPLIED                      Harbor     Keystone       Summit        Tower
Order                                   1            1            1            2
Limit for stock                  no limit  not covered     no limit  not covered
Limit for tools                  no limit     no limit  not covered  not covered
Limit for signs               not covered     no limit     no limit     no limit
Policy limit                     3,000.00     3,000.00     3,000.00     no limit
Deductible                       1,000.00     1,000.00     1,000.00         0.00
May be absorbed                       yes          yes          yes           no
Covered loss that reaches it    18,000.00    18,000.00    18,000.00     5,000.00
Would pay without sharing        3,000.00     3,000.00     3,000.00     5,000.00
Deductible withheld                  0.00         0.00         0.00         0.00
Deductible absorbed              1,000.00     1,000.00     1,000.00         0.00
Pays                             3,000.00     3,000.00     3,000.00     5,000.00

PAYMENTS            Harbor  Keystone    Summit     Tower
First settlement  3,000.00  3,000.00  3,000.00  5,000.00
Total             3,000.00  3,000.00  3,000.00  5,000.00

Payment due from Harbor: 3,000.00
Payment due from Keystone: 3,000.00
Payment due from Summit: 3,000.00
Payment due from Tower: 5,000.00
