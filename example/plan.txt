Stays on sale: 6 of 8
Booked rooms honored: 14, of which 0 upgraded
Expected revenue from the allotments: 6133.15
No allotments could expect more than: 6133.15

Bid prices
night       day  room_type  rooms  booked  left  allotted  bid_price
2027-03-01  Mon  standard      20       6    14        14       5.39
2027-03-01  Mon  suite          4       0     4         4       5.39
2027-03-02  Tue  standard      20      13     7         7     210.51
2027-03-02  Tue  suite          4       1     3         3     210.51
2027-03-03  Wed  standard      20       6    14        14      68.52
2027-03-03  Wed  suite          4       1     3         3      68.52
2027-03-04  Thu  standard      20       0    20        17       0.00
2027-03-04  Thu  suite          4       0     4         0       0.00

Stays
arrival     nights  room_type  rate   revenue  bid_total  margin  priced_as  status  allotted  upgrades
2027-03-01       1  standard   flex    130.00       5.39  124.61  standard   open          15  4 to suite
2027-03-01       4  standard   long    340.00     284.42   55.58  standard   open           3
2027-03-02       1  standard   flex    240.00     210.51   29.49  standard   open           5  1 to suite
2027-03-02       1  standard   saver   150.00     210.51  -60.51  standard   closed         0
2027-03-02       1  suite      flex    390.00     210.51  179.49  suite      open           2
2027-03-02       2  standard   saver   190.00     279.03  -89.03  standard   closed         0
2027-03-03       1  standard   flex    130.00      68.52   61.48  standard   open          14  3 to suite
2027-03-04       1  standard   flex    110.00       0.00  110.00  standard   open          14
