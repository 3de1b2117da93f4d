Settlement for Flood
First settlement

WHO BEARS EACH ITEM       Loss    Harbor  Keystone  Customer
stock
  Flour               8,000.00  7,600.00      0.00    400.00
equipment
  Oven                2,000.00    900.00    500.00    600.00
Total                10,000.00  8,500.00    500.00  1,000.00

WHY THE CUSTOMER BEARS IT  Depreciation  Deductible  Absorbed  Over limit  Not covered
stock
  Flour                            0.00      400.00      0.00        0.00         0.00
equipment
  Oven                             0.00      600.00      0.00        0.00         0.00
Total                              0.00    1,000.00      0.00        0.00         0.00
Absorbed is loss over a limit that also counts as deductible.

TERMS APPLIED                    Harbor     Keystone
Order                                 1            1
Limit for stock                no limit  not covered
Limit for equipment            no limit     no limit
Policy limit                   no limit     no limit
Deductible                     1,000.00     1,000.00
May be absorbed                      no           no
Covered loss that reaches it  10,000.00     2,000.00
Would pay without sharing      9,000.00     1,000.00
Deductible withheld              500.00       500.00
Deductible absorbed                0.00         0.00
Pays                           8,500.00       500.00

PAYMENTS            Harbor  Keystone
First settlement  8,500.00    500.00
Total             8,500.00    500.00

Payment due from Harbor: 8,500.00
Payment due from Keystone: 500.00
