arrival,nights,room_type,rate,price,demand,deviation
2027-03-01,1,standard,saver,100.00,0,
2027-03-01,2,standard,saver,100.00,0,
2027-03-01,3,standard,saver,100.00,0,
2027-03-01,4,standard,saver,100.00,0,
2027-03-02,1,standard,flex,250.00,5,0
2027-03-02,2,standard,flex,250.00,0,
2027-03-02,1,standard,tour,50.00,4,
2027-03-02,2,standard,tour,50.00,2,
