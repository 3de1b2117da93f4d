Settlement for Flood
First settlement

WHO BEARS EACH ITEM       Loss    Harbor  Keystone   Lantern  Customer
stock
  Flour              10,000.00  4,850.00      0.00  4,850.00    300.00
equipment
  Oven               10,000.00  4,850.00  4,850.00      0.00    300.00
fittings
  Counter            10,000.00      0.00  4,850.00  4,850.00    300.00
Total                30,000.00  9,700.00  9,700.00  9,700.00    900.00

WHY THE CUSTOMER BEARS IT  Depreciation  Deductible  Absorbed  Over limit  Not covered
stock
  Flour                            0.00      300.00      0.00        0.00         0.00
equipment
  Oven                             0.00      300.00      0.00        0.00         0.00
fittings
  Counter                          0.00      300.00      0.00        0.00         0.00
Total                              0.00      900.00      0.00        0.00         0.00
Absorbed is loss over a limit that also counts as deductible.

TERMS APPLIED                      Harbor     Keystone      Lantern
Order                                   1            1            1
Limit for stock                  no limit  not covered     no limit
Limit for equipment              no limit     no limit  not covered
Limit for fittings            not covered     no limit     no limit
Policy limit                     no limit     no limit     no limit
Deductible                         900.00       900.00       900.00
May be absorbed                        no           no           no
Covered loss that reaches it    20,000.00    20,000.00    20,000.00
Would pay without sharing       19,100.00    19,100.00    19,100.00
Deductible withheld                300.00       300.00       300.00
Deductible absorbed                  0.00         0.00         0.00
Pays                             9,700.00     9,700.00     9,700.00

PAYMENTS            Harbor  Keystone   Lantern
First settlement  9,700.00  9,700.00  9,700.00
Total             9,700.00  9,700.00  9,700.00

Payment due from Harbor: 9,700.00
Payment due from Keystone: 9,700.00
Payment due from Lantern: 9,700.00
