Settlement for Flood
First settlement

WHO BEARS EACH ITEM       Loss     Harbor  Keystone  Customer
stock
  Flour              26,000.00  24,000.00      0.00  2,000.00
equipment
  Oven                6,500.00   4,800.00  1,200.00    500.00
Total                32,500.00  28,800.00  1,200.00  2,500.00

WHY THE CUSTOMER BEARS IT  Depreciation  Deductible  Absorbed  Over limit  Not covered
stock
  Flour                            0.00    2,000.00      0.00        0.00         0.00
equipment
  Oven                             0.00      500.00      0.00        0.00         0.00
Total                              0.00    2,500.00      0.00        0.00         0.00
Absorbed is loss over a limit that also counts as deductible.

TERMS APPLIED                    Harbor     Keystone
Order                                 1            1
Limit for stock                no limit  not covered
Limit for equipment            no limit     no limit
Policy limit                   no limit     no limit
Deductible                     2,500.00     5,000.00
May be absorbed                      no           no
Covered loss that reaches it  32,500.00     6,500.00
Would pay without sharing     30,000.00     1,500.00
Deductible withheld            2,500.00         0.00
Deductible absorbed                0.00         0.00
Pays                          28,800.00     1,200.00

PAYMENTS             Harbor  Keystone
First settlement  28,800.00  1,200.00
Total             28,800.00  1,200.00

Payment due from Harbor: 28,800.00
Payment due from Keystone: 1,200.00
