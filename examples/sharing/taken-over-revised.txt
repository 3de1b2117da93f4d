Settlement for Flood
Revision 1: Tools invoice

REVISED ITEMS  Old cost  New cost  Old depreciation  New depreciation
Tools          3,000.00  9,000.00              0.00              0.00

WHO BEARS EACH ITEM       Loss    Harbor  Keystone  Summit  Customer
signs
  Signs               3,000.00      0.00  1,500.00  750.00    750.00
tools
  Tools               9,000.00      0.00  4,500.00    0.00  4,500.00
stock
  Stock               6,000.00  6,000.00      0.00    0.00      0.00
Total                18,000.00  6,000.00  6,000.00  750.00  5,250.00

WHY THE CUSTOMER BEARS IT  Depreciation  Deductible  Absorbed  Over limit  Not covered
signs
  Signs                            0.00      500.00    250.00        0.00         0.00
tools
  Tools                            0.00        0.00    750.00    3,750.00         0.00
stock
  Stock                            0.00        0.00      0.00        0.00         0.00
Total                              0.00      500.00  1,000.00    3,750.00         0.00
Absorbed is loss over a limit that also counts as deductible.

TERMS APPLIED                      Harbor   Keystone       Summit
Order                                   1          1            2
Limit for signs               not covered   no limit     no limit
Limit for tools               not covered   no limit  not covered
Limit for stock                  no limit   no limit  not covered
Policy limit                     no limit   6,000.00     no limit
Deductible                           0.00   1,000.00       500.00
May be absorbed                        no        yes           no
Covered loss that reaches it     6,000.00  18,000.00     1,250.00
Would pay without sharing        6,000.00   6,000.00       750.00
Deductible withheld                  0.00       0.00       500.00
Deductible absorbed                  0.00   1,000.00         0.00
Pays                             6,000.00   6,000.00       750.00

PAYMENTS                     Harbor  Keystone  Summit
First settlement           6,000.00  6,000.00    0.00
Revision 1: Tools invoice      0.00      0.00  750.00
Total                      6,000.00  6,000.00  750.00

Extra payment due from Harbor: 0.00
Extra payment due from Keystone: 0.00
Extra payment due from Summit: 750.00
