Settlement for Flood
Revision 1: Stock count

REVISED ITEMS  Old cost  New cost  Old depreciation  New depreciation
Stock          7,000.00  9,000.00              0.00              0.00

WHO BEARS EACH ITEM      Loss  Summit  Keystone    Harbor  Customer
stock
  Stock              9,000.00    0.00  2,000.00  2,000.00  5,000.00
Total                9,000.00    0.00  2,000.00  2,000.00  5,000.00

WHY THE CUSTOMER BEARS IT  Depreciation  Deductible  Absorbed  Over limit  Not covered
stock
  Stock                            0.00    2,000.00  3,000.00        0.00         0.00
Total                              0.00    2,000.00  3,000.00        0.00         0.00
Absorbed is loss over a limit that also counts as deductible.

TERMS APPLIED                    Summit  Keystone    Harbor
Order                                 1         1         1
Limit for stock                no limit  no limit  no limit
Policy limit                   no limit  3,000.00  3,000.00
Deductible                    10,000.00  5,000.00  5,000.00
May be absorbed                      no       yes       yes
Covered loss that reaches it   9,000.00  9,000.00  9,000.00
Would pay without sharing          0.00  3,000.00  3,000.00
Deductible withheld                0.00  1,000.00  1,000.00
Deductible absorbed                0.00  1,500.00  1,500.00
Pays                               0.00  2,000.00  2,000.00

PAYMENTS                 Summit  Keystone    Harbor
First settlement           0.00  1,000.00  1,000.00
Revision 1: Stock count    0.00  1,000.00  1,000.00
Total                      0.00  2,000.00  2,000.00

Extra payment due from Summit: 0.00
Extra payment due from Keystone: 1,000.00
Extra payment due from Harbor: 1,000.00
