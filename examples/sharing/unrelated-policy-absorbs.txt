Settlement for Flood
First settlement

WHO BEARS EACH ITEM       Loss  Harbor  Keystone     Tower    Summit  Customer
stock
  Stock               8,500.00    0.00  3,578.95      0.00  2,421.05  2,500.00
tools
  Tools               1,000.00    0.00    421.05      0.00      0.00    578.95
signs
  Signs               4,000.00    0.00      0.00  2,500.00      0.00  1,500.00
Total                13,500.00    0.00  4,000.00  2,500.00  2,421.05  4,578.95

WHY THE CUSTOMER BEARS IT  Depreciation  Deductible  Absorbed  Over limit  Not covered
stock
  Stock                            0.00    2,500.00      0.00        0.00         0.00
tools
  Tools                            0.00      578.95      0.00        0.00         0.00
signs
  Signs                            0.00    1,500.00      0.00        0.00         0.00
Total                              0.00    4,578.95      0.00        0.00         0.00
Absorbed is loss over a limit that also counts as deductible.

TERMS APPLIED                      Harbor     Keystone        Tower       Summit
Order                                   1            1            1            2
Limit for stock               not covered     no limit  not covered     no limit
Limit for tools                  no limit     no limit  not covered  not covered
Limit for signs               not covered  not covered     no limit  not covered
Policy limit                     no limit     6,500.00     no limit     no limit
Deductible                       1,500.00     2,500.00     1,500.00         0.00
May be absorbed                        no           no          yes           no
Covered loss that reaches it     1,000.00     9,500.00     4,000.00     2,421.05
Would pay without sharing            0.00     4,000.00     2,500.00     2,421.05
Deductible withheld                578.95     2,500.00     1,500.00         0.00
Deductible absorbed                  0.00         0.00         0.00         0.00
Pays                                 0.00     4,000.00     2,500.00     2,421.05

PAYMENTS          Harbor  Keystone     Tower    Summit
First settlement    0.00  4,000.00  2,500.00  2,421.05
Total               0.00  4,000.00  2,500.00  2,421.05

Payment due from Harbor: 0.00
Payment due from Keystone: 4,000.00
Payment due from Tower: 2,500.00
Payment due from Summit: 2,421.05
