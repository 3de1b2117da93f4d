Settlement for Flood
First settlement

WHO BEARS EACH ITEM       Loss     Harbor  Keystone  Customer
stock
  Flour              10,000.00  10,000.00      0.00      0.00
equipment
  Oven                5,000.00       0.00  5,000.00      0.00
Total                15,000.00  10,000.00  5,000.00      0.00

WHY THE CUSTOMER BEARS IT  Depreciation  Deductible  Absorbed  Over limit  Not covered
stock
  Flour                            0.00        0.00      0.00        0.00         0.00
equipment
  Oven                             0.00        0.00      0.00        0.00         0.00
Total                              0.00        0.00      0.00        0.00         0.00
Absorbed is loss over a limit that also counts as deductible.

TERMS APPLIED                    Harbor     Keystone
Order                                 1            1
Limit for stock                no limit  not covered
Limit for equipment            no limit     no limit
Policy limit                  10,000.00     no limit
Deductible                         0.00         0.00
May be absorbed                      no           no
Covered loss that reaches it  15,000.00     5,000.00
Would pay without sharing     10,000.00     5,000.00
Deductible withheld                0.00         0.00
Deductible absorbed                0.00         0.00
Pays                          10,000.00     5,000.00

PAYMENTS             Harbor  Keystone
First settlement  10,000.00  5,000.00
Total             10,000.00  5,000.00

Payment due from Harbor: 10,000.00
Payment due from Keystone: 5,000.00
