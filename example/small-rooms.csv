room_type,rank,rooms
standard,1,2
