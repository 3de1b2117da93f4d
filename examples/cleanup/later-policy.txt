Settlement for Flood
First settlement

WHO BEARS EACH ITEM       Loss    Harbor  Keystone  Customer
equipment
  Oven                9,000.00  8,000.00      0.00  1,000.00
fittings
  Counter             2,600.00      0.00  2,350.00    250.00
Total                11,600.00  8,000.00  2,350.00  1,250.00

WHY THE CUSTOMER BEARS IT  Depreciation  Deductible  Absorbed  Over limit  Not covered
equipment
  Oven                             0.00    1,000.00      0.00        0.00         0.00
fittings
  Counter                          0.00      250.00      0.00        0.00         0.00
Total                              0.00    1,250.00      0.00        0.00         0.00
Absorbed is loss over a limit that also counts as deductible.

TERMS APPLIED                      Harbor  Keystone
Order                                   1         2
Limit for equipment              no limit  no limit
Limit for fittings            not covered  no limit
Policy limit                     no limit  no limit
Deductible                       1,000.00    250.00
May be absorbed                        no        no
Covered loss that reaches it     9,000.00  2,600.00
Would pay without sharing        8,000.00  2,350.00
Deductible withheld              1,000.00    250.00
Deductible absorbed                  0.00      0.00
Pays                             8,000.00  2,350.00
Clean-up rate                        none    12.25%
Clean-up allowance                   0.00    287.88

PAYMENTS            Harbor  Keystone
First settlement  8,000.00  2,637.88
Total             8,000.00  2,637.88

Payment due from Harbor: 8,000.00
Payment due from Keystone: 2,637.88
