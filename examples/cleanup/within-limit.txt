Settlement for Flood
First settlement

WHO BEARS EACH ITEM      Loss    Harbor  Customer
stock
  Stock              8,000.00  8,000.00      0.00
Total                8,000.00  8,000.00      0.00

WHY THE CUSTOMER BEARS IT  Depreciation  Deductible  Absorbed  Over limit  Not covered
stock
  Stock                            0.00        0.00      0.00        0.00         0.00
Total                              0.00        0.00      0.00        0.00         0.00
Absorbed is loss over a limit that also counts as deductible.

TERMS APPLIED                   Harbor
Order                                1
Limit for stock               no limit
Policy limit                  8,100.00
Deductible                        0.00
May be absorbed                     no
Covered loss that reaches it  8,000.00
Would pay without sharing     8,000.00
Deductible withheld               0.00
Deductible absorbed               0.00
Pays                          8,000.00
Clean-up rate                       5%
Clean-up allowance              100.00

PAYMENTS            Harbor
First settlement  8,100.00
Total             8,100.00

Payment due from Harbor: 8,100.00
