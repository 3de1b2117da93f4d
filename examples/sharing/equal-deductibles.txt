Settlement for Flood
First settlement

WHO BEARS EACH ITEM       Loss     Harbor   Keystone  Customer
stock
  Flour              10,000.00   9,750.00       0.00    250.00
equipment
  Oven               10,000.00   4,750.00   4,750.00    500.00
fittings
  Counter            10,000.00       0.00   9,750.00    250.00
Total                30,000.00  14,500.00  14,500.00  1,000.00

WHY THE CUSTOMER BEARS IT  Depreciation  Deductible  Absorbed  Over limit  Not covered
stock
  Flour                            0.00      250.00      0.00        0.00         0.00
equipment
  Oven                             0.00      500.00      0.00        0.00         0.00
fittings
  Counter                          0.00      250.00      0.00        0.00         0.00
Total                              0.00    1,000.00      0.00        0.00         0.00
Absorbed is loss over a limit that also counts as deductible.

TERMS APPLIED                      Harbor     Keystone
Order                                   1            1
Limit for stock                  no limit  not covered
Limit for equipment              no limit     no limit
Limit for fittings            not covered     no limit
Policy limit                     no limit     no limit
Deductible                       1,000.00     1,000.00
May be absorbed                        no           no
Covered loss that reaches it    20,000.00    20,000.00
Would pay without sharing       19,000.00    19,000.00
Deductible withheld                500.00       500.00
Deductible absorbed                  0.00         0.00
Pays                            14,500.00    14,500.00

PAYMENTS             Harbor   Keystone
First settlement  14,500.00  14,500.00
Total             14,500.00  14,500.00

Payment due from Harbor: 14,500.00
Payment due from Keystone: 14,500.00
