Settlement for Flood
First settlement

WHO BEARS EACH ITEM      Loss    Harbor  Keystone  Summit  Customer
stock
  Stock              8,000.00  1,500.00  1,500.00    0.00  5,000.00
Total                8,000.00  1,500.00  1,500.00    0.00  5,000.00

WHY THE CUSTOMER BEARS IT  Depreciation  Deductible  Absorbed  Over limit  Not covered
stock
  Stock                            0.00    3,000.00  2,000.00        0.00         0.00
Total                              0.00    3,000.00  2,000.00        0.00         0.00
Absorbed is loss over a limit that also counts as deductible.

TERMS APPLIED                   Harbor  Keystone     Summit
Order                                1         1          1
Limit for stock               no limit  no limit   no limit
Policy limit                  3,000.00  3,000.00   no limit
Deductible                    5,000.00  5,000.00  10,000.00
May be absorbed                    yes       yes         no
Covered loss that reaches it  8,000.00  8,000.00   8,000.00
Would pay without sharing     3,000.00  3,000.00       0.00
Deductible withheld           1,500.00  1,500.00       0.00
Deductible absorbed           1,000.00  1,000.00       0.00
Pays                          1,500.00  1,500.00       0.00

PAYMENTS            Harbor  Keystone  Summit
First settlement  1,500.00  1,500.00    0.00
Total             1,500.00  1,500.00    0.00

Payment due from Harbor: 1,500.00
Payment due from Keystone: 1,500.00
Payment due from Summit: 0.00
