Settlement for Flood
Revision 1: Signs replaced

REVISED ITEMS  Old cost  New cost  Old depreciation  New depreciation  Replaced for
Signs          5,500.00  5,500.00          2,500.00          2,500.00      5,500.00

WHO BEARS EACH ITEM       Loss         A         B         C  Customer
stock
  Stock               5,000.00  1,430.82  2,969.18      0.00    600.00
tools
  Tools               4,000.00      0.00  2,394.81  1,125.19    480.00
signs
  Signs               5,500.00    947.36    440.00  2,052.64  2,060.00
Total                14,500.00  2,378.18  5,803.99  3,177.83  3,140.00

WHY THE CUSTOMER BEARS IT  Depreciation  Deductible  Absorbed  Over limit  Not covered
stock
  Stock                            0.00      600.00      0.00        0.00         0.00
tools
  Tools                            0.00      480.00      0.00        0.00         0.00
signs
  Signs                            0.00      420.00      0.00    1,640.00         0.00
Total                              0.00    1,500.00      0.00    1,640.00         0.00
Absorbed is loss over a limit that also counts as deductible.

DEPRECIATION HELD BACK  Depreciation  Replaced for  Released
Signs                       2,500.00      5,500.00  2,500.00

TERMS APPLIED                           A          B            C
Order                                   1          1            1
Limit for stock                  no limit   no limit  not covered
Limit for tools               not covered   no limit     no limit
Limit for signs                  1,500.00     500.00     no limit
Policy limit                     no limit   no limit     no limit
Deductible                       3,500.00   1,500.00     3,500.00
May be absorbed                        no         no           no
Pays replacement cost                  no        yes           no
Covered loss that reaches it     8,000.00  14,500.00     7,000.00
Would pay without sharing        3,000.00   8,000.00     3,500.00
Deductible withheld                  0.00   1,500.00         0.00
Deductible absorbed                  0.00       0.00         0.00
Pays                             2,378.18   5,803.99     3,177.83

PAYMENTS                            A         B         C
First settlement             2,264.50  5,303.99  2,931.51
Revision 1: Signs replaced     113.68    500.00    246.32
Total                        2,378.18  5,803.99  3,177.83
Due if the rest is replaced      0.00      0.00      0.00

Extra payment due from A: 113.68
Extra payment due from B: 500.00
Extra payment due from C: 246.32
