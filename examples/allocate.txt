Contract R-1001, price 113,400.00
software + support usually sells at 20% off, and bears 24,000.00 of the discount.

software x 100 (Platform)
  quoted within its normal range, 95,000.00 to 105,000.00   105,000.00
  it's valued at its standalone price                        -5,000.00
  its part of a bundle's discount                           -20,000.00
  its part of the general discount                           -8,000.00
  other products are raised to their floors                  -1,000.00
  revenue                                                    71,000.00

support x 100 (Care)
  quoted below its normal range, 19,000.00 to 21,000.00       8,400.00
  the discount on its quoted lines is set aside             +11,600.00
  its part of a bundle's discount                            -4,000.00
  its part of the general discount                           -1,600.00
  other products are raised to their floors                    -200.00
  revenue                                                    14,200.00

training x 15 (Education)
  quoted below its estimated range, 27,000.00 to 33,000.00        0.00
  the discount on its quoted lines is set aside             +30,000.00
  its part of the general discount                           -3,000.00
  it's raised to its floor                                   +1,200.00
  revenue                                                    28,200.00

Revenue by team
  Care                                                       14,200.00
  Education                                                  28,200.00
  Platform                                                   71,000.00

Contract R-1002, price 15,000.00 after 9,000.00 off the quote's total: NEEDS REVIEW
It's 2,900.00 short of its floors, which come to 17,900.00.

product   third-party cost      floor
support               0.00   1,900.00
training         16,000.00  16,000.00
