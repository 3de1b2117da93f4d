Settlement for Flood
First settlement

WHO BEARS EACH ITEM       Loss    Harbor  Keystone    Summit  Customer
stock
  Stock               6,000.00  6,000.00      0.00      0.00      0.00
tools
  Tools               9,000.00      0.00  4,500.00      0.00  4,500.00
signs
  Signs               3,000.00      0.00  1,500.00  1,500.00      0.00
Total                18,000.00  6,000.00  6,000.00  1,500.00  4,500.00

WHY THE CUSTOMER BEARS IT  Depreciation  Deductible  Absorbed  Over limit  Not covered
stock
  Stock                            0.00        0.00      0.00        0.00         0.00
tools
  Tools                            0.00        0.00      0.00    4,500.00         0.00
signs
  Signs                            0.00        0.00      0.00        0.00         0.00
Total                              0.00        0.00      0.00    4,500.00         0.00
Absorbed is loss over a limit that also counts as deductible.

TERMS APPLIED                      Harbor   Keystone       Summit
Order                                   1          1            2
Limit for stock                  no limit   no limit  not covered
Limit for tools               not covered   no limit  not covered
Limit for signs               not covered   no limit     no limit
Policy limit                     no limit   6,000.00     no limit
Deductible                           0.00       0.00         0.00
May be absorbed                        no         no           no
Covered loss that reaches it     6,000.00  18,000.00     1,500.00
Would pay without sharing        6,000.00   6,000.00     1,500.00
Deductible withheld                  0.00       0.00         0.00
Deductible absorbed                  0.00       0.00         0.00
Pays                             6,000.00   6,000.00     1,500.00

PAYMENTS            Harbor  Keystone    Summit
First settlement  6,000.00  6,000.00  1,500.00
Total             6,000.00  6,000.00  1,500.00

Payment due from Harbor: 6,000.00
Payment due from Keystone: 6,000.00
Payment due from Summit: 1,500.00
