// What the command does with existing bookings, and with rooms that are out of service.
import server/scenarios { CommandResult, run_command, write_file }
import ../main { stays_header, with_tool, write_bookings, write_hotel }

test "bookings that can't be honored give no plan" with scenarios {
  option = each("", " --together")
  with_tool(() => {
    write_file("repairs", "night,room_type,rooms\n2027-03-02,standard,2\n")
    expect run_command("rooms forecast --bookings booked --out-of-service repairs{option}")
      == CommandResult {
        exit_code: 1,
        stderr: "roomnight: the existing bookings don't fit on the night of 2027-03-02, even with upgrades\n",
      }
  })
}

test "a second file of bookings doesn't take the place of the first" with scenarios {
  with_tool(() => {
    write_file("groups", "arrival,nights,room_type,rooms\n2027-03-01,1,suite,1\n")
    page = run_command("rooms forecast --bookings booked --bookings groups").stdout
    expect page.lines()[1] == "Booked rooms honored: 3, of which 0 upgraded"
  })
}

test "every room in every file that's named is kept off sale" with scenarios {
  (booking_files, repair_files) = (each(0..=3), each(0..=3))
  with_tool(() => {
    write_file("rooms", "room_type,rank,rooms\nstandard,1,100\nsuite,2,1\n")
    var command = "rooms forecast --csv nights", rooms_in_service = 100, rooms_booked = 0
    for n in 1..=booking_files {
      write_file("booked{n}", "arrival,nights,room_type,rooms\n2027-03-01,1,standard,{n}\n")
      command.add(" --bookings booked{n}")
      rooms_booked += n
    }

    for n in 1..=repair_files {
      write_file("repairs{n}", "night,room_type,rooms\n2027-03-01,standard,{10 * n}\n")
      command.add(" --out-of-service repairs{n}")
      rooms_in_service -= 10 * n
    }

    counts = "{rooms_in_service},{rooms_booked},{rooms_in_service - rooms_booked}"
    expect run_command(command).stdout.lines()[1] == "2027-03-01,Mon,standard,{counts},1,0.00"
  })
}

test "a week in February with no demand doesn't change which booking is upgraded in March"
    with scenarios {
  with_tool(() => {
    write_hotel(
      "standard,1,1\nsuite,2,1",
      "2027-03-01,1,suite,flex,1000.00,1,0\n2027-02-15,7,standard,whatif,100.00,0,",
    )
    write_bookings("2027-03-01,2,standard,1\n2027-03-02,2,standard,1")
    expect run_command("rooms forecast --bookings booked --csv stays").stdout == stays_header + """
      2027-03-01,1,suite,flex,1000.00,1000.00,0.00,suite,open,1,
      2027-02-15,7,standard,whatif,700.00,0.00,700.00,standard,open,0,

      """

    expect run_command("rooms forecast --bookings booked --csv upgrades").stdout
      == "arrival,nights,room_type,rooms,upgrades\n2027-03-02,2,standard,1,1 to suite\n"
  })
}
