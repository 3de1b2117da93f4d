Settlement for Flood
Revision 1: Oven replaced

REVISED ITEMS   Old cost   New cost  Old depreciation  New depreciation  Replaced for
Oven           12,000.00  12,000.00          3,000.00          3,000.00     12,000.00

WHO BEARS EACH ITEM       Loss    Harbor    Summit  Customer
equipment
  Oven               12,000.00  8,100.00  2,500.00  1,400.00
  Mixer               1,400.00    900.00      0.00    500.00
  All equipment      13,400.00  9,000.00  2,500.00  1,900.00
Total                13,400.00  9,000.00  2,500.00  1,900.00

WHY THE CUSTOMER BEARS IT  Depreciation  Deductible  Absorbed  Over limit  Not covered
equipment
  Oven                             0.00    1,400.00      0.00        0.00         0.00
  Mixer                          400.00      100.00      0.00        0.00         0.00
  All equipment                  400.00    1,500.00      0.00        0.00         0.00
Total                            400.00    1,500.00      0.00        0.00         0.00
Absorbed is loss over a limit that also counts as deductible.

DEPRECIATION HELD BACK  Depreciation  Replaced for  Released
Oven                        3,000.00     12,000.00  3,000.00
Mixer                         400.00       not yet      0.00

TERMS APPLIED                    Harbor    Summit
Order                                 1         2
Limit for equipment            no limit  no limit
Policy limit                   no limit  no limit
Deductible                     1,000.00    500.00
May be absorbed                      no        no
Pays replacement cost                no       yes
Covered loss that reaches it  10,000.00  3,000.00
Would pay without sharing      9,000.00  2,500.00
Deductible withheld            1,000.00    500.00
Deductible absorbed                0.00      0.00
Pays                           9,000.00  2,500.00

PAYMENTS                       Harbor    Summit
First settlement             9,000.00      0.00
Revision 1: Oven replaced        0.00  2,500.00
Total                        9,000.00  2,500.00
Due if the rest is replaced      0.00    400.00

Extra payment due from Harbor: 0.00
Extra payment due from Summit: 2,500.00
