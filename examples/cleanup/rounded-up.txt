Settlement for Flood
First settlement

WHO BEARS EACH ITEM       Loss     Harbor  Customer
stock
  Flour               3,150.41   3,020.77    129.64
equipment
  Oven               12,000.00   8,629.64  3,370.36
cash
  Till float            180.00       0.00    180.00
Total                15,330.41  11,650.41  3,680.00

WHY THE CUSTOMER BEARS IT  Depreciation  Deductible  Absorbed  Over limit  Not covered
stock
  Flour                            0.00      129.64      0.00        0.00         0.00
equipment
  Oven                         3,000.00      370.36      0.00        0.00         0.00
cash
  Till float                       0.00        0.00      0.00        0.00       180.00
Total                          3,000.00      500.00      0.00        0.00       180.00
Absorbed is loss over a limit that also counts as deductible.

TERMS APPLIED                      Harbor
Order                                   1
Limit for stock                  no limit
Limit for equipment              no limit
Limit for cash                not covered
Policy limit                    50,000.00
Deductible                         500.00
May be absorbed                        no
Covered loss that reaches it    12,150.41
Would pay without sharing       11,650.41
Deductible withheld                500.00
Deductible absorbed                  0.00
Pays                            11,650.41
Clean-up rate                          5%
Clean-up allowance                 582.53

PAYMENTS             Harbor
First settlement  12,232.94
Total             12,232.94

Payment due from Harbor: 12,232.94
