Settlement for Flood
Revision 1: Sugar unharmed, mixer quoted

REVISED ITEMS  Old cost  New cost  Old depreciation  New depreciation
Sugar            600.00      0.00            100.00              0.00
Mixer            999.99  1,099.99            149.99            164.99

WHO BEARS EACH ITEM      Loss    Harbor  Customer
stock
  Flour              2,000.00  1,659.28    340.72
  Sugar                  0.00      0.00      0.00
  All stock          2,000.00  1,659.28    340.72
equipment
  Mixer              1,099.99    775.72    324.27
Total                3,099.99  2,435.00    664.99

WHY THE CUSTOMER BEARS IT  Depreciation  Deductible  Absorbed  Over limit  Not covered
stock
  Flour                            0.00      340.72      0.00        0.00         0.00
  Sugar                            0.00        0.00      0.00        0.00         0.00
  All stock                        0.00      340.72      0.00        0.00         0.00
equipment
  Mixer                          164.99      159.28      0.00        0.00         0.00
Total                            164.99      500.00      0.00        0.00         0.00
Absorbed is loss over a limit that also counts as deductible.

TERMS APPLIED                   Harbor
Order                                1
Limit for stock               no limit
Limit for equipment           no limit
Policy limit                  no limit
Deductible                      500.00
May be absorbed                     no
Covered loss that reaches it  2,935.00
Would pay without sharing     2,435.00
Deductible withheld             500.00
Deductible absorbed               0.00
Pays                          2,435.00

PAYMENTS                                    Harbor
First settlement                          2,850.00
Revision 1: Sugar unharmed, mixer quoted   -415.00
Total                                     2,435.00

Overpaid by Harbor: 415.00
