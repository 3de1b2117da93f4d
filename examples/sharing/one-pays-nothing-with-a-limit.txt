Settlement for Flood
First settlement

WHO BEARS EACH ITEM      Loss  Keystone    Harbor    Summit  Customer
stock
  Stock                800.00      0.00    400.00      0.00    400.00
tools
  Tools              7,200.00      0.00  3,600.00  2,700.00    900.00
Total                8,000.00      0.00  4,000.00  2,700.00  1,300.00

WHY THE CUSTOMER BEARS IT  Depreciation  Deductible  Absorbed  Over limit  Not covered
stock
  Stock                            0.00      400.00      0.00        0.00         0.00
tools
  Tools                            0.00      900.00      0.00        0.00         0.00
Total                              0.00    1,300.00      0.00        0.00         0.00
Absorbed is loss over a limit that also counts as deductible.

TERMS APPLIED                    Keystone    Harbor       Summit
Order                                   1         1            2
Limit for stock                  no limit  no limit  not covered
Limit for tools               not covered  no limit     no limit
Policy limit                     no limit  5,000.00     no limit
Deductible                       1,000.00  1,000.00         0.00
May be absorbed                        no        no           no
Covered loss that reaches it       800.00  8,000.00     2,700.00
Would pay without sharing            0.00  4,000.00     2,700.00
Deductible withheld                300.00  1,000.00         0.00
Deductible absorbed                  0.00      0.00         0.00
Pays                                 0.00  4,000.00     2,700.00

PAYMENTS          Keystone    Harbor    Summit
First settlement      0.00  4,000.00  2,700.00
Total                 0.00  4,000.00  2,700.00

Payment due from Keystone: 0.00
Payment due from Harbor: 4,000.00
Payment due from Summit: 2,700.00
