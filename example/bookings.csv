arrival,nights,room_type,rooms
2027-03-01,3,standard,6
2027-03-02,1,standard,7
2027-03-02,2,suite,1
