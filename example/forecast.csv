arrival,nights,room_type,rate,price,demand,deviation
2027-03-01,1,standard,flex,130,9,
2027-03-01,4,standard,long,85,4,1.5
2027-03-02,1,standard,flex,240,9,3
2027-03-02,1,standard,saver,150,12,
2027-03-02,1,suite,flex,390,2,
2027-03-02,2,standard,saver,95,5,
2027-03-03,1,standard,flex,130,14,
2027-03-04,1,standard,flex,110,6,2
