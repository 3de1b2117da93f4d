Settlement for Flood
First settlement

WHO BEARS EACH ITEM       Loss     Harbor  Customer
equipment
  Oven               12,000.00   8,100.00  3,900.00
  Mixer               4,000.00   2,700.00  1,300.00
  Fridge              2,500.00   1,800.00    700.00
  Slicer              4,000.00   3,150.00    850.00
  All equipment      22,500.00  15,750.00  6,750.00
fittings
  Counter             4,000.00   2,250.00  1,750.00
signs
  Sign                  800.00       0.00    800.00
Total                27,300.00  18,000.00  9,300.00

WHY THE CUSTOMER BEARS IT  Depreciation  Deductible  Absorbed  Over limit  Not covered
equipment
  Oven                         3,000.00      900.00      0.00        0.00         0.00
  Mixer                        1,000.00      300.00      0.00        0.00         0.00
  Fridge                         500.00      200.00      0.00        0.00         0.00
  Slicer                         500.00      350.00      0.00        0.00         0.00
  All equipment                5,000.00    1,750.00      0.00        0.00         0.00
fittings
  Counter                      1,500.00      250.00      0.00        0.00         0.00
signs
  Sign                           200.00        0.00      0.00        0.00       600.00
Total                          6,700.00    2,000.00      0.00        0.00       600.00
Absorbed is loss over a limit that also counts as deductible.

DEPRECIATION HELD BACK  Depreciation  Replaced for  Released
Oven                        3,000.00       not yet      0.00
Mixer                       1,000.00       not yet      0.00
Fridge                        500.00       not yet      0.00
Slicer                        500.00       not yet      0.00
Counter                     1,500.00       not yet      0.00

TERMS APPLIED                      Harbor
Order                                   1
Limit for equipment              no limit
Limit for fittings               3,000.00
Limit for signs               not covered
Policy limit                     no limit
Deductible                       2,000.00
May be absorbed                        no
Pays replacement cost                 yes
Covered loss that reaches it    20,000.00
Would pay without sharing       18,000.00
Deductible withheld              2,000.00
Deductible absorbed                  0.00
Pays                            18,000.00

PAYMENTS                        Harbor
First settlement             18,000.00
Total                        18,000.00
Due if the rest is replaced   5,500.00

Payment due from Harbor: 18,000.00
