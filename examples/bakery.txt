Settlement for Flood at the Mill Street Bakery

WHO BEARS EACH ITEM       Loss     Harbor  Keystone  Customer
stock
  Flour               3,150.40   2,825.60      0.00    324.80
  Packaging           2,249.60   2,017.66      0.00    231.94
  All stock           5,400.00   4,843.26      0.00    556.74
equipment
  Deck oven          12,000.00   6,255.21  2,462.66  3,282.13
  Mixer               3,499.99   1,946.05    766.16    787.78
  All equipment      15,499.99   8,201.26  3,228.82  4,069.91
fittings
  Counter             2,600.00   2,266.65      0.00    333.35
cash
  Till float            180.00       0.00      0.00    180.00
Total                23,679.99  15,311.17  3,228.82  5,140.00

WHY THE CUSTOMER BEARS IT  Depreciation  Deductible  Absorbed  Over limit  Not covered
stock
  Flour                            0.00       91.44    233.36        0.00         0.00
  Packaging                        0.00       65.30    166.64        0.00         0.00
  All stock                        0.00      156.74    400.00        0.00         0.00
equipment
  Deck oven                    3,000.00      282.13      0.00        0.00         0.00
  Mixer                          700.00       87.78      0.00        0.00         0.00
  All equipment                3,700.00      369.91      0.00        0.00         0.00
fittings
  Counter                        260.00       73.35      0.00        0.00         0.00
cash
  Till float                       0.00        0.00      0.00        0.00       180.00
Total                          3,960.00      600.00    400.00        0.00       180.00
Absorbed is loss over a limit that also counts as deductible.

TERMS APPLIED                      Harbor     Keystone
Order                                   1            1
Limit for stock                  5,000.00  not covered
Limit for equipment              no limit     no limit
Limit for fittings               no limit  not covered
Limit for cash                not covered  not covered
Policy limit                    50,000.00     6,000.00
Deductible                       1,000.00     1,500.00
May be absorbed                       yes           no
Covered loss that reaches it    19,539.99    11,799.99
Would pay without sharing       18,539.99     4,500.00
Deductible withheld                600.00         0.00
Deductible absorbed                400.00         0.00
Pays                            15,311.17     3,228.82
