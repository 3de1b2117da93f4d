Settlement for Flood
Revision 1: Recount

This revision leaves every item as it was.

WHO BEARS EACH ITEM      Loss  Harbor  Customer
stock
  Flour              1,000.00  750.00    250.00
Total                1,000.00  750.00    250.00

WHY THE CUSTOMER BEARS IT  Depreciation  Deductible  Absorbed  Over limit  Not covered
stock
  Flour                            0.00      250.00      0.00        0.00         0.00
Total                              0.00      250.00      0.00        0.00         0.00
Absorbed is loss over a limit that also counts as deductible.

TERMS APPLIED                   Harbor
Order                                1
Limit for stock               no limit
Policy limit                  no limit
Deductible                      250.00
May be absorbed                     no
Covered loss that reaches it  1,000.00
Would pay without sharing       750.00
Deductible withheld             250.00
Deductible absorbed               0.00
Pays                            750.00

PAYMENTS             Harbor
First settlement     750.00
Revision 1: Recount    0.00
Total                750.00

Extra payment due from Harbor: 0.00
