Settlement for Flood
Revision 1: Oven invoice

REVISED ITEMS   Old cost   New cost  Old depreciation  New depreciation
Oven           10,000.00  15,000.00              0.00              0.00

WHO BEARS EACH ITEM       Loss  Keystone     Harbor  Customer
stock
  Flour              10,000.00      0.00   9,800.00    200.00
equipment
  Oven               15,000.00  7,000.00   7,200.00    800.00
Total                25,000.00  7,000.00  17,000.00  1,000.00

WHY THE CUSTOMER BEARS IT  Depreciation  Deductible  Absorbed  Over limit  Not covered
stock
  Flour                            0.00      200.00      0.00        0.00         0.00
equipment
  Oven                             0.00      800.00      0.00        0.00         0.00
Total                              0.00    1,000.00      0.00        0.00         0.00
Absorbed is loss over a limit that also counts as deductible.

TERMS APPLIED                    Keystone     Harbor
Order                                   1          1
Limit for stock               not covered   no limit
Limit for equipment              no limit   no limit
Policy limit                     no limit   no limit
Deductible                       1,000.00   1,000.00
May be absorbed                        no         no
Covered loss that reaches it    15,000.00  25,000.00
Would pay without sharing       14,000.00  24,000.00
Deductible withheld                500.00     500.00
Deductible absorbed                  0.00       0.00
Pays                             7,000.00  17,000.00

PAYMENTS                  Keystone     Harbor
First settlement          4,500.00  14,500.00
Revision 1: Oven invoice  2,500.00   2,500.00
Total                     7,000.00  17,000.00

Extra payment due from Keystone: 2,500.00
Extra payment due from Harbor: 2,500.00
