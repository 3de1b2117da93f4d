Settlement for Flood
Revision 1: Oven replaced

REVISED ITEMS   Old cost   New cost  Old depreciation  New depreciation  Replaced for
Oven           13,000.00  13,000.00          3,000.00          3,000.00     13,000.00

WHO BEARS EACH ITEM       Loss    Harbor  Keystone  Customer
equipment
  Oven               13,000.00  6,000.00  7,000.00      0.00
Total                13,000.00  6,000.00  7,000.00      0.00

WHY THE CUSTOMER BEARS IT  Depreciation  Deductible  Absorbed  Over limit  Not covered
equipment
  Oven                             0.00        0.00      0.00        0.00         0.00
Total                              0.00        0.00      0.00        0.00         0.00
Absorbed is loss over a limit that also counts as deductible.

DEPRECIATION HELD BACK  Depreciation  Replaced for  Released
Oven                        3,000.00     13,000.00  3,000.00

TERMS APPLIED                    Harbor   Keystone
Order                                 1          1
Limit for equipment            no limit   no limit
Policy limit                   6,000.00   no limit
Deductible                         0.00       0.00
May be absorbed                      no         no
Pays replacement cost               yes         no
Covered loss that reaches it  13,000.00  10,000.00
Would pay without sharing      6,000.00  10,000.00
Deductible withheld                0.00       0.00
Deductible absorbed                0.00       0.00
Pays                           6,000.00   7,000.00

PAYMENTS                       Harbor  Keystone
First settlement             3,750.00  6,250.00
Revision 1: Oven replaced    2,250.00    750.00
Total                        6,000.00  7,000.00
Due if the rest is replaced      0.00      0.00

Extra payment due from Harbor: 2,250.00
Extra payment due from Keystone: 750.00
