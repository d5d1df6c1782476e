Stays on sale: 3 of 4
Booked rooms honored: 0, of which 0 upgraded
Expected revenue from the allotments: 246.52
Expected revenue if the rooms are shared: 351.81

Bid prices
night       day  room_type  rooms  booked  left  allotted  bid_price
2027-03-02  Tue  standard       2       0     2         2     146.99

Stays
arrival     nights  room_type  rate   revenue  bid_total  margin  priced_as  status  allotted  upgrades
2027-03-02       1  standard   flex    200.00     146.99   53.01  standard   open           1
2027-03-02       1  standard   corp    190.00     146.99   43.01  standard   open           1
2027-03-02       1  standard   web     180.00     146.99   33.01  standard   open           0
2027-03-02       1  standard   saver   125.00     146.99  -21.99  standard   closed         0
