Settlement for Flood at the Mill Street Bakery
Revision 2: Stock count

REVISED ITEMS  Old cost  New cost  Old depreciation  New depreciation
Flour          3,150.40  3,410.15              0.00              0.00
Sugar          new item    612.80                 -              0.00

WHO BEARS EACH ITEM       Loss     Harbor  Keystone  Customer
stock
  Flour               3,410.15   2,718.32      0.00    691.83
  Packaging           2,249.60   1,793.21      0.00    456.39
  Sugar                 612.80     488.47      0.00    124.33
  All stock           6,272.55   5,000.00      0.00  1,272.55
equipment
  Deck oven          13,200.00   7,309.89  2,590.11  3,300.00
  Mixer               3,499.99   2,067.43    732.56    700.00
  All equipment      16,699.99   9,377.32  3,322.67  4,000.00
fittings
  Counter             2,600.00   2,340.00      0.00    260.00
cash
  Till float            180.00       0.00      0.00    180.00
Total                25,752.54  16,717.32  3,322.67  5,712.55

WHY THE CUSTOMER BEARS IT  Depreciation  Deductible  Absorbed  Over limit  Not covered
stock
  Flour                            0.00        0.00    543.66      148.17         0.00
  Packaging                        0.00        0.00    358.64       97.75         0.00
  Sugar                            0.00        0.00     97.70       26.63         0.00
  All stock                        0.00        0.00  1,000.00      272.55         0.00
equipment
  Deck oven                    3,300.00        0.00      0.00        0.00         0.00
  Mixer                          700.00        0.00      0.00        0.00         0.00
  All equipment                4,000.00        0.00      0.00        0.00         0.00
fittings
  Counter                        260.00        0.00      0.00        0.00         0.00
cash
  Till float                       0.00        0.00      0.00        0.00       180.00
Total                          4,260.00        0.00  1,000.00      272.55       180.00
Absorbed is loss over a limit that also counts as deductible.

TERMS APPLIED                      Harbor     Keystone
Order                                   1            1
Limit for stock                  5,000.00  not covered
Limit for equipment              no limit     no limit
Limit for fittings               no limit  not covered
Limit for cash                not covered  not covered
Policy limit                    50,000.00     6,000.00
Deductible                       1,000.00     1,500.00
May be absorbed                       yes           no
Covered loss that reaches it    21,312.54    12,699.99
Would pay without sharing       20,039.99     4,500.00
Deductible withheld                  0.00         0.00
Deductible absorbed              1,000.00         0.00
Pays                            16,717.32     3,322.67

PAYMENTS                     Harbor  Keystone
First settlement          15,311.17  3,228.82
Revision 1: Oven invoice     832.76     67.24
Revision 2: Stock count      573.39     26.61
Total                     16,717.32  3,322.67

Extra payment due from Harbor: 573.39
Extra payment due from Keystone: 26.61
