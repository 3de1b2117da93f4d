Settlement for Flood
First settlement

WHO BEARS EACH ITEM      Loss  Harbor    Summit  Customer
equipment
  Mixer              1,000.00   83.33    750.00    166.67
  Oven               2,000.00  416.67    750.00    833.33
  All equipment      3,000.00  500.00  1,500.00  1,000.00
Total                3,000.00  500.00  1,500.00  1,000.00

WHY THE CUSTOMER BEARS IT  Depreciation  Deductible  Absorbed  Over limit  Not covered
equipment
  Mixer                            0.00        0.00      0.00      166.67         0.00
  Oven                             0.00        0.00      0.00      833.33         0.00
  All equipment                    0.00        0.00      0.00    1,000.00         0.00
Total                              0.00        0.00      0.00    1,000.00         0.00
Absorbed is loss over a limit that also counts as deductible.

DEPRECIATION HELD BACK  Depreciation  Replaced for  Released
Oven                        1,000.00      2,000.00  1,000.00

TERMS APPLIED                   Harbor    Summit
Order                                1         2
Limit for equipment           no limit  no limit
Policy limit                    500.00  no limit
Deductible                        0.00      0.00
May be absorbed                     no        no
Pays replacement cost              yes        no
Covered loss that reaches it  3,000.00  1,500.00
Would pay without sharing       500.00  1,500.00
Deductible withheld               0.00      0.00
Deductible absorbed               0.00      0.00
Pays                            500.00  1,500.00

PAYMENTS                     Harbor    Summit
First settlement             500.00  1,500.00
Total                        500.00  1,500.00
Due if the rest is replaced    0.00      0.00

Payment due from Harbor: 500.00
Payment due from Summit: 1,500.00
