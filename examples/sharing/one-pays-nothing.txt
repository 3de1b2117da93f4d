Settlement for Flood
First settlement

WHO BEARS EACH ITEM      Loss  Summit  Keystone    Harbor  Customer
stock
  Stock              1,500.00    0.00      0.00  1,125.00    375.00
tools
  Tools              4,500.00    0.00    750.00  1,125.00  2,625.00
Total                6,000.00    0.00    750.00  2,250.00  3,000.00

WHY THE CUSTOMER BEARS IT  Depreciation  Deductible  Absorbed  Over limit  Not covered
stock
  Stock                            0.00      375.00      0.00        0.00         0.00
tools
  Tools                            0.00    2,625.00      0.00        0.00         0.00
Total                              0.00    3,000.00      0.00        0.00         0.00
Absorbed is loss over a limit that also counts as deductible.

TERMS APPLIED                      Summit     Keystone    Harbor
Order                                   1            1         1
Limit for stock                  no limit  not covered  no limit
Limit for tools               not covered     no limit  no limit
Policy limit                     no limit     no limit  no limit
Deductible                       3,000.00     3,000.00  3,000.00
May be absorbed                        no           no        no
Covered loss that reaches it     1,500.00     4,500.00  6,000.00
Would pay without sharing            0.00     1,500.00  3,000.00
Deductible withheld                  0.00     1,500.00  1,500.00
Deductible absorbed                  0.00         0.00      0.00
Pays                                 0.00       750.00  2,250.00

PAYMENTS          Summit  Keystone    Harbor
First settlement    0.00    750.00  2,250.00
Total               0.00    750.00  2,250.00

Payment due from Summit: 0.00
Payment due from Keystone: 750.00
Payment due from Harbor: 2,250.00
