Settlement for Flood
Revision 1: Tools replaced

REVISED ITEMS  Old cost  New cost  Old depreciation  New depreciation  Replaced for
Tools          6,500.00  6,500.00          5,500.00          5,500.00      6,500.00

WHO BEARS EACH ITEM       Loss    Harbor   Keystone  Summit  Customer
stock
  Stock               1,500.00  1,500.00       0.00    0.00      0.00
signs
  Signs              10,000.00      0.00   9,090.91    0.00    909.09
tools
  Tools               6,500.00    500.00   5,409.09    0.00    590.91
Total                18,000.00  2,000.00  14,500.00    0.00  1,500.00

WHY THE CUSTOMER BEARS IT  Depreciation  Deductible  Absorbed  Over limit  Not covered
stock
  Stock                            0.00        0.00      0.00        0.00         0.00
signs
  Signs                            0.00      909.09      0.00        0.00         0.00
tools
  Tools                            0.00      590.91      0.00        0.00         0.00
Total                              0.00    1,500.00      0.00        0.00         0.00
Absorbed is loss over a limit that also counts as deductible.

DEPRECIATION HELD BACK  Depreciation  Replaced for  Released
Tools                       5,500.00      6,500.00  5,500.00

TERMS APPLIED                      Harbor     Keystone       Summit
Order                                   1            1            2
Limit for stock                  no limit  not covered  not covered
Limit for signs               not covered     no limit     no limit
Limit for tools                  no limit     no limit     no limit
Policy limit                     2,000.00     no limit     no limit
Deductible                           0.00     2,000.00         0.00
May be absorbed                        no           no           no
Pays replacement cost                  no          yes          yes
Covered loss that reaches it     2,500.00    16,500.00         0.00
Would pay without sharing        2,000.00    14,500.00         0.00
Deductible withheld                  0.00     1,500.00         0.00
Deductible absorbed                  0.00         0.00         0.00
Pays                             2,000.00    14,500.00         0.00

PAYMENTS                       Harbor   Keystone  Summit
First settlement             2,000.00   9,000.00    0.00
Revision 1: Tools replaced       0.00   5,500.00    0.00
Total                        2,000.00  14,500.00    0.00
Due if the rest is replaced      0.00       0.00    0.00

Extra payment due from Harbor: 0.00
Extra payment due from Keystone: 5,500.00
Extra payment due from Summit: 0.00
