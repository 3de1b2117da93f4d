Settlement for Flood
Revision 1: Oven replaced

REVISED ITEMS   Old cost   New cost  Old depreciation  New depreciation  Replaced for
Oven           11,600.00  11,600.00          3,600.00          3,600.00     11,600.00

WHO BEARS EACH ITEM       Loss    Harbor  Keystone  Customer
equipment
  Oven               11,600.00  7,848.00  2,880.00    872.00
  Mixer               2,500.00  1,152.00    720.00    628.00
  All equipment      14,100.00  9,000.00  3,600.00  1,500.00
Total                14,100.00  9,000.00  3,600.00  1,500.00

WHY THE CUSTOMER BEARS IT  Depreciation  Deductible  Absorbed  Over limit  Not covered
equipment
  Oven                             0.00      872.00      0.00        0.00         0.00
  Mixer                          500.00      128.00      0.00        0.00         0.00
  All equipment                  500.00    1,000.00      0.00        0.00         0.00
Total                            500.00    1,000.00      0.00        0.00         0.00
Absorbed is loss over a limit that also counts as deductible.

DEPRECIATION HELD BACK  Depreciation  Replaced for  Released
Oven                        3,600.00     11,600.00  3,600.00
Mixer                         500.00       not yet      0.00

TERMS APPLIED                    Harbor   Keystone
Order                                 1          1
Limit for equipment            no limit   no limit
Policy limit                   no limit   no limit
Deductible                     1,000.00   4,000.00
May be absorbed                      no         no
Pays replacement cost               yes         no
Covered loss that reaches it  13,600.00  10,000.00
Would pay without sharing     12,600.00   6,000.00
Deductible withheld            1,000.00       0.00
Deductible absorbed                0.00       0.00
Pays                           9,000.00   3,600.00

PAYMENTS                       Harbor  Keystone
First settlement             5,400.00  3,600.00
Revision 1: Oven replaced    3,600.00      0.00
Total                        9,000.00  3,600.00
Due if the rest is replaced    500.00      0.00

Extra payment due from Harbor: 3,600.00
Extra payment due from Keystone: 0.00
