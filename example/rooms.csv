room_type,rank,rooms
standard,1,20
suite,2,4
