Settlement for Leak
First settlement

WHO BEARS EACH ITEM    Loss  Harbor  Customer
stock
  Flour              800.00  300.00    500.00
Total                800.00  300.00    500.00

WHY THE CUSTOMER BEARS IT  Depreciation  Deductible  Absorbed  Over limit  Not covered
stock
  Flour                            0.00      500.00      0.00        0.00         0.00
Total                              0.00      500.00      0.00        0.00         0.00
Absorbed is loss over a limit that also counts as deductible.

TERMS APPLIED                   Harbor
Order                                1
Limit for stock               no limit
Policy limit                  no limit
Deductible                      500.00
May be absorbed                     no
Covered loss that reaches it    800.00
Would pay without sharing       300.00
Deductible withheld             500.00
Deductible absorbed               0.00
Pays                            300.00

PAYMENTS          Harbor
First settlement  300.00
Total             300.00

Payment due from Harbor: 300.00
