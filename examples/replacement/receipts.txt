Settlement for Flood
Revision 1: Receipts

REVISED ITEMS   Old cost   New cost  Old depreciation  New depreciation  Replaced for
Oven           12,000.00  12,000.00          3,000.00          3,000.00     11,000.00
Mixer           4,000.00   4,000.00          1,000.00          1,000.00      4,600.00
Fridge          2,500.00   2,500.00            500.00            500.00          0.00
Sign              800.00     800.00            200.00            200.00        800.00

WHO BEARS EACH ITEM       Loss     Harbor  Customer
equipment
  Oven               12,000.00  10,043.48  1,956.52
  Mixer               4,000.00   3,652.17    347.83
  Fridge              2,500.00   1,826.09    673.91
  Slicer              4,000.00   3,195.65    804.35
  All equipment      22,500.00  18,717.39  3,782.61
fittings
  Counter             4,000.00   2,282.61  1,717.39
signs
  Sign                  800.00       0.00    800.00
Total                27,300.00  21,000.00  6,300.00

WHY THE CUSTOMER BEARS IT  Depreciation  Deductible  Absorbed  Over limit  Not covered
equipment
  Oven                         1,000.00      956.52      0.00        0.00         0.00
  Mixer                            0.00      347.83      0.00        0.00         0.00
  Fridge                         500.00      173.91      0.00        0.00         0.00
  Slicer                         500.00      304.35      0.00        0.00         0.00
  All equipment                2,000.00    1,782.61      0.00        0.00         0.00
fittings
  Counter                      1,500.00      217.39      0.00        0.00         0.00
signs
  Sign                           200.00        0.00      0.00        0.00       600.00
Total                          3,700.00    2,000.00      0.00        0.00       600.00
Absorbed is loss over a limit that also counts as deductible.

DEPRECIATION HELD BACK  Depreciation  Replaced for  Released
Oven                        3,000.00     11,000.00  2,000.00
Mixer                       1,000.00      4,600.00  1,000.00
Fridge                        500.00          0.00      0.00
Slicer                        500.00       not yet      0.00
Counter                     1,500.00       not yet      0.00

TERMS APPLIED                      Harbor
Order                                   1
Limit for equipment              no limit
Limit for fittings               3,000.00
Limit for signs               not covered
Policy limit                     no limit
Deductible                       2,000.00
May be absorbed                        no
Pays replacement cost                 yes
Covered loss that reaches it    23,000.00
Would pay without sharing       21,000.00
Deductible withheld              2,000.00
Deductible absorbed                  0.00
Pays                            21,000.00

PAYMENTS                        Harbor
First settlement             18,000.00
Revision 1: Receipts          3,000.00
Total                        21,000.00
Due if the rest is replaced   1,000.00

Extra payment due from Harbor: 3,000.00
