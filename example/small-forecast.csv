arrival,nights,room_type,rate,price,demand,deviation
2027-03-02,1,standard,flex,200.00,1,
2027-03-02,1,standard,corp,190.00,1,
2027-03-02,1,standard,web,180.00,1,
2027-03-02,1,standard,saver,125.00,2,
