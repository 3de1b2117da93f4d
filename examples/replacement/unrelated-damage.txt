Settlement for Flood
Revision 1: Tools found

REVISED ITEMS  Old cost  New cost  Old depreciation  New depreciation  Replaced for
Tools          new item  6,000.00                 -              0.00       not yet

WHO BEARS EACH ITEM       Loss    Harbor  Keystone    Summit     Tower     Union  Customer
stock
  Stock              13,000.00  4,500.00  4,500.00  1,000.00      0.00      0.00  3,000.00
tools
  Tools               6,000.00      0.00      0.00      0.00  3,000.00  3,000.00      0.00
Total                19,000.00  4,500.00  4,500.00  1,000.00  3,000.00  3,000.00  3,000.00

WHY THE CUSTOMER BEARS IT  Depreciation  Deductible  Absorbed  Over limit  Not covered
stock
  Stock                            0.00    2,000.00      0.00    1,000.00         0.00
tools
  Tools                            0.00        0.00      0.00        0.00         0.00
Total                              0.00    2,000.00      0.00    1,000.00         0.00
Absorbed is loss over a limit that also counts as deductible.

DEPRECIATION HELD BACK  Depreciation  Replaced for  Released
Stock                       3,000.00     13,000.00  3,000.00

TERMS APPLIED                      Harbor     Keystone       Summit        Tower        Union
Order                                   1            1            1            1            1
Limit for stock                  no limit     no limit     no limit  not covered  not covered
Limit for tools               not covered  not covered  not covered     no limit     no limit
Policy limit                     no limit     no limit     2,000.00     no limit     no limit
Deductible                       1,000.00     1,000.00     1,000.00         0.00         0.00
May be absorbed                        no           no           no           no           no
Pays replacement cost                  no           no          yes           no          yes
Covered loss that reaches it    10,000.00    10,000.00    13,000.00     6,000.00     6,000.00
Would pay without sharing        9,000.00     9,000.00     1,000.00     6,000.00     6,000.00
Deductible withheld                500.00       500.00     1,000.00         0.00         0.00
Deductible absorbed                  0.00         0.00         0.00         0.00         0.00
Pays                             4,500.00     4,500.00     1,000.00     3,000.00     3,000.00

PAYMENTS                       Harbor  Keystone    Summit     Tower     Union
First settlement             4,500.00  4,500.00  1,000.00      0.00      0.00
Revision 1: Tools found          0.00      0.00      0.00  3,000.00  3,000.00
Total                        4,500.00  4,500.00  1,000.00  3,000.00  3,000.00
Due if the rest is replaced      0.00      0.00      0.00      0.00      0.00

Extra payment due from Harbor: 0.00
Extra payment due from Keystone: 0.00
Extra payment due from Summit: 0.00
Extra payment due from Tower: 3,000.00
Extra payment due from Union: 3,000.00
