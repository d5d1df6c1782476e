const rooms: RoomGrid = [[2, 1], [2, 1], [2, 1]]

fn hold(arrival: Size, departure: Size, take by_type: List<Rooms>) -> Hold {
  Hold { stay: Stay { arrival, departure, room_type: 0 }, by_type }
}

test "a hold takes its rooms on each night before its departure" {
  expected: RoomGrid = [[1, 0], [0, 0], [1, 1]]
  expect rooms_left(rooms, [hold(0, 2, [1, 1]), hold(1, 3, [1, 0])]) == expected
}

test "one night that's over is enough to refuse them" {
  expect rooms_left(rooms, [hold(0, 2, [0, 1]), hold(1, 3, [0, 1])]) is none
  expect rooms_left(rooms, [hold(2, 3, [3, 0])]) is none
}
