Settlement for Flood
First settlement

WHO BEARS EACH ITEM       Loss  Keystone    Harbor    Summit  Customer
stock
  Stock               9,000.00      0.00  1,800.00      0.00  7,200.00
tools
  Tools               6,000.00  1,000.00  1,200.00  2,454.55  1,345.45
Total                15,000.00  1,000.00  3,000.00  2,454.55  8,545.45

WHY THE CUSTOMER BEARS IT  Depreciation  Deductible  Absorbed  Over limit  Not covered
stock
  Stock                            0.00        0.00    654.55    6,545.45         0.00
tools
  Tools                            0.00        0.00  1,345.45        0.00         0.00
Total                              0.00        0.00  2,000.00    6,545.45         0.00
Absorbed is loss over a limit that also counts as deductible.

TERMS APPLIED                    Keystone     Harbor       Summit
Order                                   1          1            2
Limit for stock               not covered   no limit  not covered
Limit for tools                  no limit   no limit     no limit
Policy limit                     1,000.00   3,000.00     no limit
Deductible                       1,000.00   1,000.00         0.00
May be absorbed                       yes        yes           no
Covered loss that reaches it     6,000.00  15,000.00     2,454.55
Would pay without sharing        1,000.00   3,000.00     2,454.55
Deductible withheld                  0.00       0.00         0.00
Deductible absorbed              1,000.00   1,000.00         0.00
Pays                             1,000.00   3,000.00     2,454.55

PAYMENTS          Keystone    Harbor    Summit
First settlement  1,000.00  3,000.00  2,454.55
Total             1,000.00  3,000.00  2,454.55

Payment due from Keystone: 1,000.00
Payment due from Harbor: 3,000.00
Payment due from Summit: 2,454.55
