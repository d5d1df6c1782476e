Stays on sale: 6 of 8
Booked rooms honored: 14, of which 0 upgraded
Expected revenue from the allotments: 6133.15
No allotments could expect more than: 6133.15

Bid prices
night       day  room_type  rooms  booked  left  allotted  bid_price
2027-03-01  Mon  standard      20       6    14        14       4.86
2027-03-01  Mon  suite          4       0     4         4       4.86
2027-03-02  Tue  standard      20      13     7         7     223.72
2027-03-02  Tue  suite          4       1     3         3     223.72
2027-03-03  Wed  standard      20       6    14        14      55.84
2027-03-03  Wed  suite          4       1     3         3      55.84
2027-03-04  Thu  standard      20       0    20        17       0.00
2027-03-04  Thu  suite          4       0     4         0       0.00

Stays
arrival     nights  room_type  rate   revenue  bid_total  margin  priced_as  status  allotted  upgrades
2027-03-01       1  standard   flex    130.00       4.86  125.14  standard   open          15  4 to suite
2027-03-01       4  standard   long    340.00     284.42   55.58  standard   open           3
2027-03-02       1  standard   flex    240.00     223.72   16.28  standard   open           5  1 to suite
2027-03-02       1  standard   saver   150.00     223.72  -73.72  standard   closed         0
2027-03-02       1  suite      flex    390.00     223.72  166.28  suite      open           2
2027-03-02       2  standard   saver   190.00     279.56  -89.56  standard   closed         0
2027-03-03       1  standard   flex    130.00      55.84   74.16  standard   open          14  3 to suite
2027-03-04       1  standard   flex    110.00       0.00  110.00  standard   open          14
