// What the command does with existing bookings, and with rooms that are out of service.
import server/scenarios { CommandResult, run_command, write_file }
import ../main { nights_header, stays_header, with_tool, write_bookings, write_hotel }

test "bookings that can't be honored give no plan" with scenarios {
  option = each("", " --together")
  with_tool(() => {
    write_file("repairs", "night,room_type,rooms\n2027-03-02,standard,2\n")
    expect run_command("rooms forecast --bookings booked --out-of-service repairs{option}")
      == CommandResult {
        exit_code: 1,
        stderr: "roomnight: the existing bookings don't fit on the night of 2027-03-02, even with upgrades\n",
      }
  })
}

test "a second file of bookings doesn't take the place of the first" with scenarios {
  with_tool(() => {
    write_file("groups", "arrival,nights,room_type,rooms\n2027-03-01,1,suite,1\n")
    page = run_command("rooms forecast --bookings booked --bookings groups").stdout
    expect page.lines()[1] == "Booked rooms honored: 3, of which 0 upgraded"
  })
}

test "every room in every file that's named is kept off sale" with scenarios {
  (booking_files, repair_files) = (each(0..=3), each(0..=3))
  with_tool(() => {
    write_file("rooms", "room_type,rank,rooms\nstandard,1,100\nsuite,2,1\n")
    var command = "rooms forecast --csv nights", rooms_in_service = 100, rooms_booked = 0
    for n in 1..=booking_files {
      write_file("booked{n}", "arrival,nights,room_type,rooms\n2027-03-01,1,standard,{n}\n")
      command.add(" --bookings booked{n}")
      rooms_booked += n
    }

    for n in 1..=repair_files {
      write_file("repairs{n}", "night,room_type,rooms\n2027-03-01,standard,{10 * n}\n")
      command.add(" --out-of-service repairs{n}")
      rooms_in_service -= 10 * n
    }

    counts = "{rooms_in_service},{rooms_booked},{rooms_in_service - rooms_booked}"
    expect run_command(command).stdout.lines()[1] == "2027-03-01,Mon,standard,{counts},1,0.00"
  })
}

test "a week in February with no demand doesn't change which booking is upgraded in March"
    with scenarios {
  with_tool(() => {
    write_hotel(
      "standard,1,1\nsuite,2,1",
      "2027-03-01,1,suite,flex,1000.00,1,0\n2027-02-15,7,standard,whatif,100.00,0,",
    )
    write_bookings("2027-03-01,2,standard,1\n2027-03-02,2,standard,1")
    expect run_command("rooms forecast --bookings booked --csv stays").stdout == stays_header + """
      2027-03-01,1,suite,flex,1000.00,1000.00,0.00,suite,open,1,
      2027-02-15,7,standard,whatif,700.00,0.00,700.00,standard,open,0,

      """

    expect run_command("rooms forecast --bookings booked --csv upgrades").stdout
      == "arrival,nights,room_type,rooms,upgrades\n2027-03-02,2,standard,1,1 to suite\n"
  })
}

test "a booking is upgraded to two types, and the stays are priced in the one that's left"
    with scenarios {
  with_tool(() => {
    write_hotel(
      "standard,1,1\ndeluxe,2,1\nsuite,3,2",
      """
        2027-03-01,2,standard,flex,100.00,1,
        2027-03-01,1,suite,staff,60.00,1,0
        2027-03-02,1,deluxe,whatif,70.00,0,
        """,
    )
    write_bookings("2027-03-01,2,standard,3")
    expect run_command("rooms forecast --bookings booked").stdout == """
      Stays on sale: 2 of 3
      Booked rooms honored: 3, of which 2 upgraded
      Expected revenue from the allotments: 126.42
      No allotments could expect more than: 126.42

      Bid prices
      night       day  room_type  rooms  booked  left  allotted  bid_price
      2027-03-01  Mon  standard       1       1     0         0       full
      2027-03-01  Mon  deluxe         1       1     0         0       full
      2027-03-01  Mon  suite          2       1     1         1      63.21
      2027-03-02  Tue  standard       1       1     0         0       full
      2027-03-02  Tue  deluxe         1       1     0         0       full
      2027-03-02  Tue  suite          2       1     1         1      63.21

      Stays
      arrival     nights  room_type  rate    revenue  bid_total  margin  priced_as  status  allotted  upgrades
      2027-03-01       2  standard   flex     200.00     126.42   73.58  suite      open           1  1 to suite
      2027-03-01       1  suite      staff     60.00      63.21   -3.21  suite      closed         0
      2027-03-02       1  deluxe     whatif    70.00      63.21    6.79  suite      open           0

      Existing bookings to upgrade
      arrival     nights  room_type  rooms  upgrades
      2027-03-01       2  standard       3  1 to deluxe, 1 to suite

      """
  })
}

test "a file that's named twice counts twice, and a repair on a night with no stay is ignored"
    with scenarios {
  with_tool(() => {
    write_hotel(
      "standard,1,10",
      "2027-03-01,1,standard,flex,100.00,5,0\n2027-03-02,1,standard,flex,150.00,4,0",
    )
    write_bookings("2027-03-01,2,standard,2")
    write_file("groups", "arrival,nights,room_type,rooms\n2027-03-02,1,standard,1\n")
    write_file("paint", "night,room_type,rooms\n2027-04-01,standard,99\n2027-03-01,standard,1\n")
    write_file("leaks", "night,room_type,rooms\n2027-03-01,standard,2\n")
    bookings = "--bookings booked --bookings groups --bookings booked"
    repairs = "--out-of-service paint --out-of-service leaks"
    expect run_command("rooms forecast {bookings} {repairs} --csv nights").stdout
      == nights_header + """
        2027-03-01,Mon,standard,7,4,3,3,100.00
        2027-03-02,Tue,standard,10,5,5,4,0.00

        """
  })
}

test "a stay is full if repairs leave no one type free on all its nights" with scenarios {
  with_tool(() => {
    write_hotel(
      "standard,1,3\nsuite,2,1",
      "2027-03-01,2,standard,flex,500.00,1,0\n2027-03-01,1,standard,crew,100.00,2.5,0",
    )
    write_file("repairs", "night,room_type,rooms\n2027-03-01,suite,1\n2027-03-02,standard,3\n")
    expect run_command("rooms forecast --out-of-service repairs --csv stays").stdout
      == stays_header + """
        2027-03-01,2,standard,flex,1000.00,,,,full,0,
        2027-03-01,1,standard,crew,100.00,50.00,50.00,standard,open,3,

        """
  })
}

test "too many rooms out of service are refused, even on a night that has no demand"
    with scenarios {
  with_tool(() => {
    write_hotel(
      "standard,1,2",
      "2027-03-01,1,standard,flex,100.00,1,\n2027-04-01,1,standard,whatif,100.00,0,",
    )
    write_file("repairs", "night,room_type,rooms\n2027-04-01,standard,3\n")
    expect run_command("rooms forecast --out-of-service repairs") == CommandResult {
      exit_code: 2,
      stderr: "roomnight: repairs, line 2: more rooms are out of service than the hotel has\n",
    }
  })
}
