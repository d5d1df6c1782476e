arrival,room_type,rate,min_nights,max_nights,status
2027-03-01,standard,saver,3,4,open
2027-03-02,standard,flex,1,2,open
2027-03-02,standard,tour,,,closed
