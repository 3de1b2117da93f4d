Settlement for Flood
First settlement

WHO BEARS EACH ITEM       Loss    Harbor  Keystone  Customer
equipment
  Oven               10,000.00  5,400.00  3,600.00  1,000.00
Total                10,000.00  5,400.00  3,600.00  1,000.00

WHY THE CUSTOMER BEARS IT  Depreciation  Deductible  Absorbed  Over limit  Not covered
equipment
  Oven                             0.00    1,000.00      0.00        0.00         0.00
Total                              0.00    1,000.00      0.00        0.00         0.00
Absorbed is loss over a limit that also counts as deductible.

TERMS APPLIED                    Harbor   Keystone
Order                                 1          1
Limit for equipment            no limit   no limit
Policy limit                   no limit   no limit
Deductible                     1,000.00   4,000.00
May be absorbed                      no         no
Covered loss that reaches it  10,000.00  10,000.00
Would pay without sharing      9,000.00   6,000.00
Deductible withheld            1,000.00       0.00
Deductible absorbed                0.00       0.00
Pays                           5,400.00   3,600.00
Clean-up rate                       10%        10%
Clean-up allowance               540.00     360.00

PAYMENTS            Harbor  Keystone
First settlement  5,940.00  3,960.00
Total             5,940.00  3,960.00

Payment due from Harbor: 5,940.00
Payment due from Keystone: 3,960.00
