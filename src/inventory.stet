// Counts the rooms that stays take up. Whatever the solver proposes has to pass through here.
import ./demand { Rooms }
import ./hotel { RoomGrid, Stay }

// The rooms that a stay is given, of each room type. Each is held for all of the stay's nights.
pub data Hold { stay: Stay, by_type: List<Rooms> }
  where every room_type in 0..by_type.size {
    room_type >= stay.room_type or by_type[room_type] == 0
  }

pub fn Hold.rooms(self) -> Int { @by_type.sum() }

pub spec fn rooms_held(holds: [Hold], night: Int, room_type: Int) -> Int {
  holds.sum(hold => {
    is_in_house = hold.stay.arrival <= night < hold.stay.departure
    if is_in_house and 0 <= room_type < hold.by_type.size {
      Int(hold.by_type[room_type])
    } else {
      0
    }
  })
}

// `left` is exactly what `holds` leave of `rooms`. Since it's never negative, they fit.
pub spec fn leaves(rooms: [List<Rooms>], holds: [Hold], left: [List<Rooms>]) -> Bool {
  left.size == rooms.size and every night in 0..rooms.size {
    left[night].size == rooms[night].size and every room_type in 0..rooms[night].size {
      left[night][room_type] == rooms[night][room_type] - rooms_held(holds, night, room_type)
    }
  }
}

// The hotel has each of the hold's nights and room types, so `leaves` counts all of its rooms.
pub spec fn is_in_hotel(rooms: [List<Rooms>], hold: Hold) -> Bool {
  every night in hold.stay.arrival..hold.stay.departure {
    night < rooms.size and hold.by_type.size == rooms[night].size
  }
}

// A room of this type is left on each of the stay's nights.
pub spec fn has_room(left: [List<Rooms>], stay: Stay, room_type: Int) -> Bool {
  every night in stay.arrival..stay.departure {
    night < left.size and 0 <= room_type < left[night].size and left[night][room_type] > 0
  }
}

// Returns the rooms that the holds leave, or none if they'd take more than there are.
pub fn rooms_left(rooms: RoomGrid, holds: [Hold]) -> RoomGrid? {
  claim if result is some(left) { leaves(rooms, holds, left) }
  claim if result is not none {
    every hold in holds { is_in_hotel(rooms, hold) }
  }

  var left = copy rooms
  for hold in holds {
    if not deduct(edit left, hold) { return none }
  }

  left
}

fn deduct(edit left: RoomGrid, hold: Hold) -> Bool {
  claim if result {
    leaves(old left, [hold], left) and is_in_hotel(old left, hold)
  }

  for night in hold.stay.arrival..hold.stay.departure {
    if left[night].size != hold.by_type.size { panic("a hold has a count for each room type") }
    for room_type, rooms in hold.by_type {
      if rooms > left[night][room_type] { return false }
      left[night][room_type] -= rooms
    }
  }

  true
}
