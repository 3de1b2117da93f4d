Settlement for Flood at the corner shop
First settlement

WHO BEARS EACH ITEM      Loss    Harbor  Customer
stock
  Flour              2,400.00  1,800.00    600.00
equipment
  Mixer              4,000.00  2,700.00  1,300.00
Total                6,400.00  4,500.00  1,900.00

WHY THE CUSTOMER BEARS IT  Depreciation  Deductible  Absorbed  Over limit  Not covered
stock
  Flour                            0.00      200.00      0.00      400.00         0.00
equipment
  Mixer                        1,000.00      300.00      0.00        0.00         0.00
Total                          1,000.00      500.00      0.00      400.00         0.00
Absorbed is loss over a limit that also counts as deductible.

TERMS APPLIED                   Harbor
Order                                1
Limit for stock               2,000.00
Limit for equipment           no limit
Policy limit                  no limit
Deductible                      500.00
May be absorbed                     no
Covered loss that reaches it  5,400.00
Would pay without sharing     4,500.00
Deductible withheld             500.00
Deductible absorbed               0.00
Pays                          4,500.00

PAYMENTS            Harbor
First settlement  4,500.00
Total             4,500.00

Payment due from Harbor: 4,500.00
