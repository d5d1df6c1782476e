// These tests run the real main on a simulated machine.
import random
import tasks
import server/scenarios { CommandResult, run_command, start_command, write_file }

const rooms = "room_type,rank,rooms\nstandard,1,2\nsuite,2,1\n"
const booked = "arrival,nights,room_type,rooms\n2027-03-02,1,standard,2\n"

const forecast = """
  arrival,nights,room_type,rate,price,demand,deviation
  2027-03-01,3,standard,saver,80,1,0
  2027-03-02,1,suite,flex,200,2,
  """

const example_rooms: [u8] = embed "../example/rooms.csv"
const example_forecast: [u8] = embed "../example/forecast.csv"
const example_bookings: [u8] = embed "../example/bookings.csv"

fn with_tool(scene: fn()) {
  files = [("rooms", rooms), ("forecast", forecast), ("booked", booked)]
  scenarios.run(main, autostart: false, files: files.map(x => (x.0, x.1.bytes)), scene)
}

test "prices the nights, and weighs a cheap long stay against a dear short one" with scenarios {
  with_tool(() => {
    expect run_command("rooms forecast --bookings booked --csv stays") == CommandResult {
      stdout: """
        arrival,nights,room_type,rate,revenue,bid_total,margin,priced_as,status,allotted,upgrades
        2027-03-01,3,standard,saver,240.00,239.99,0.01,suite,open,1,1 to suite
        2027-03-02,1,suite,flex,200.00,172.93,27.07,suite,open,0,

        """,
    }

    expect run_command("rooms forecast --bookings booked --csv nights").stdout
      .contains("2027-03-02,Tue,standard,2,2,0,0,full\n2027-03-02,Tue,suite,1,0,1,1,172.93\n")
    expect run_command("rooms forecast").stdout.starts_with("Stays on sale: 2 of 2\n")
  })
}

test "bookings that can't be honored give no plan" with scenarios {
  option = each("", " --together")
  with_tool(() => {
    write_file("repairs", "night,room_type,rooms\n2027-03-02,standard,2\n")
    expect run_command("rooms forecast --bookings booked --out-of-service repairs{option}")
      == CommandResult {
        exit_code: 1,
        stderr: "roomnight: the existing bookings don't fit on the night of 2027-03-02, even with upgrades\n",
      }
  })
}

test "a forecast with no rows gives an empty plan" with scenarios {
  option = each("", " --together")
  with_tool(() => {
    write_file("empty", forecast.lines()[0])
    expect run_command("rooms empty --csv nights{option}")
      == CommandResult { stdout: "night,day,room_type,rooms,booked,left,allotted,bid_price\n" }
  })
}

test "a wrong file or option exits with 2" with scenarios {
  with_tool(() => {
    expect run_command("rooms x")
      == CommandResult { exit_code: 2, stderr: "roomnight: x: no such file or folder\n" }
    expect run_command("forecast rooms") == CommandResult {
      exit_code: 2,
      stderr: "roomnight: forecast, line 1: the column rank is missing\n",
    }

    expect run_command("rooms forecast --csv all").exit_code == 2
  })
}

test "a second file of bookings doesn't take the place of the first" with scenarios {
  with_tool(() => {
    write_file("groups", "arrival,nights,room_type,rooms\n2027-03-01,1,suite,1\n")
    page = run_command("rooms forecast --bookings booked --bookings groups").stdout
    expect page.lines()[1] == "Booked rooms honored: 3, of which 0 upgraded"
  })
}

test "every room in every file that's named is kept off sale" with scenarios {
  (booking_files, repair_files) = (each(0..=3), each(0..=3))
  with_tool(() => {
    write_file("rooms", "room_type,rank,rooms\nstandard,1,100\nsuite,2,1\n")
    var command = "rooms forecast --csv nights", rooms_in_service = 100, rooms_booked = 0
    for n in 1..=booking_files {
      write_file("booked{n}", "arrival,nights,room_type,rooms\n2027-03-01,1,standard,{n}\n")
      command.add(" --bookings booked{n}")
      rooms_booked += n
    }

    for n in 1..=repair_files {
      write_file("repairs{n}", "night,room_type,rooms\n2027-03-01,standard,{10 * n}\n")
      command.add(" --out-of-service repairs{n}")
      rooms_in_service -= 10 * n
    }

    counts = "{rooms_in_service},{rooms_booked},{rooms_in_service - rooms_booked}"
    expect run_command(command).stdout.lines()[1] == "2027-03-01,Mon,standard,{counts},1,0.00"
  })
}

const nights_header = "night,day,room_type,rooms,booked,left,allotted,bid_price\n"

const stays_header =
  "arrival,nights,room_type,rate,revenue,bid_total,margin,priced_as,status,allotted,upgrades\n"

// Replaces the rooms and the forecast with these rows.
fn write_hotel(room_rows: Str, forecast_rows: Str) {
  write_file("rooms", "{rooms.lines()[0]}\n{room_rows}")
  write_file("forecast", "{forecast.lines()[0]}\n{forecast_rows}")
}

test "a hundred small forecasts are worth as much as one of the same guests" with scenarios {
  agents = List.filled_by(100, n => "2027-03-02,1,standard,agent{n + 1},200.00,0.2,\n")
  with_tool(() => {
    write_hotel("standard,1,10", agents.join("") + "2027-03-02,1,standard,cheap,50.00,20,")
    expect run_command("rooms forecast --csv nights")
      == CommandResult { stdout: nights_header + "2027-03-02,Tue,standard,10,0,10,10,199.00\n" }
  })
}

test "a pool's rooms are shown among its rows, and a row with no demand joins none" with scenarios {
  with_tool(() => {
    write_hotel(
      "standard,1,10",
      """
        2027-03-02,1,standard,direct,200.00,3,
        2027-03-02,1,standard,web,200.00,7,
        2027-03-02,1,standard,agent,200.00,10,
        2027-03-02,1,standard,ask,200.00,0,4
        2027-03-02,1,standard,saver,190.00,0,
        """,
    )
    expect run_command("rooms forecast --csv stays").stdout == stays_header + """
      2027-03-02,1,standard,direct,200.00,199.00,1.00,standard,open,2,
      2027-03-02,1,standard,web,200.00,199.00,1.00,standard,open,3,
      2027-03-02,1,standard,agent,200.00,199.00,1.00,standard,open,5,
      2027-03-02,1,standard,ask,200.00,199.00,1.00,standard,open,0,
      "2027-03-02","1","standard","saver","190.00","199.00","-9.00","standard","closed","0",""

      """
  })
}

test "a pool with a deviation adds up its variances" with scenarios {
  with_tool(() => {
    write_hotel(
      "standard,1,10",
      """
        2027-03-02,1,standard,direct,200.00,9,
        2027-03-02,1,standard,web,200.00,4,4
        2027-03-02,1,standard,crew,200.00,2,0
        2027-03-02,1,standard,saver,150.00,12,
        """,
    )
    expect run_command("rooms forecast --csv stays").stdout == stays_header + """
      2027-03-02,1,standard,direct,200.00,172.76,27.24,standard,open,6,
      2027-03-02,1,standard,web,200.00,172.76,27.24,standard,open,3,
      2027-03-02,1,standard,crew,200.00,172.76,27.24,standard,open,1,
      "2027-03-02","1","standard","saver","150.00","172.76","-22.76","standard","closed","0",""

      """
  })
}

test "a week's price is spread over its nights, and closes the cheap ones" with scenarios {
  dates = List.filled_by(7, night => "2027-03-{(6 + night).zero_pad(2)}")
  nights = dates.map(date => "{date},1,standard,night,50.00,2,\n")
  with_tool(() => {
    write_hotel("standard,1,10", "2027-03-06,7,standard,week,200.00,20,\n" + nights.join(""))
    closed = `"1","standard","night","50.00","199.00","-149.00","standard","closed","0",""`
    expect run_command("rooms forecast --csv stays").stdout
      == stays_header
        + "2027-03-06,7,standard,week,1400.00,1393.00,7.00,standard,open,10,\n"
        + dates.map(date => "\"{date}\",{closed}\n").join("")
  })
}

test "a dear Tuesday keeps its price, and its neighbors share the rest" with scenarios {
  with_tool(() => {
    write_hotel(
      "standard,1,2",
      "2027-03-01,3,standard,long,200.00,1,0\n2027-03-02,1,standard,flex,400.00,2,0",
    )
    write_file("booked", "{booked.lines()[0]}\n2027-03-01,1,standard,1\n2027-03-03,1,standard,1")
    expect run_command("rooms forecast --bookings booked --csv nights").stdout
      == nights_header + """
        2027-03-01,Mon,standard,2,1,1,1,100.00
        2027-03-02,Tue,standard,2,0,2,2,400.00
        2027-03-03,Wed,standard,2,1,1,1,100.00

        """
  })
}

test "each room type's weekend is spread over its own nights" with scenarios {
  with_tool(() => {
    write_hotel(
      "standard,1,10\nsuite,2,3",
      """
        2027-03-05,2,standard,weekend,200.00,25,
        2027-03-05,2,suite,weekend,350.00,5,
        2027-03-05,1,standard,night,90.00,3,
        2027-03-06,1,standard,night,90.00,3,
        """,
    )
    expect run_command("rooms forecast --csv nights").stdout == nights_header + """
      2027-03-05,Fri,standard,10,0,10,10,199.95
      2027-03-05,Fri,suite,3,0,3,3,306.37
      2027-03-06,Sat,standard,10,0,10,10,199.95
      2027-03-06,Sat,suite,3,0,3,3,306.37

      """
  })
}

test "a pool's price is spread, and then rounded down to a cent" with scenarios {
  with_tool(() => {
    write_hotel(
      "standard,1,2",
      """
        2027-03-01,3,standard,direct,100.00,1.5,
        2027-03-01,3,standard,web,100.00,1.5,
        2027-03-02,1,standard,at,80.08,0,
        2027-03-02,1,standard,under,80.07,0,
        """,
    )
    expect run_command("rooms forecast --csv stays").stdout == stays_header + """
      2027-03-01,3,standard,direct,300.00,240.24,59.76,standard,open,1,
      2027-03-01,3,standard,web,300.00,240.24,59.76,standard,open,1,
      2027-03-02,1,standard,at,80.08,80.08,0.00,standard,open,0,
      "2027-03-02","1","standard","under","80.07","80.08","-0.01","standard","closed","0",""

      """
  })
}

test "the example has the most even prices" with scenarios {
  with_tool(() => {
    write_file("rooms", example_rooms)
    write_file("forecast", example_forecast)
    write_file("booked", example_bookings)
    expect run_command("rooms forecast --bookings booked --csv nights").stdout
      == nights_header + """
        2027-03-01,Mon,standard,20,6,14,14,5.39
        2027-03-01,Mon,suite,4,0,4,4,5.39
        2027-03-02,Tue,standard,20,13,7,7,210.51
        2027-03-02,Tue,suite,4,1,3,3,210.51
        2027-03-03,Wed,standard,20,6,14,14,68.52
        2027-03-03,Wed,suite,4,1,3,3,68.52
        2027-03-04,Thu,standard,20,0,20,17,0.00
        2027-03-04,Thu,suite,4,0,4,0,0.00

        """
  })
}

test "together, a hundred small forecasts at different prices fill the hotel" with scenarios {
  agents = List.filled_by(100, n => "2027-03-02,1,standard,agent{n + 1},200.{n.zero_pad(2)},0.2,\n")
  with_tool(() => {
    write_hotel("standard,1,10", agents.join("") + "2027-03-02,1,standard,tour,50.00,20,")
    expect run_command("rooms forecast --together --csv nights")
      == CommandResult { stdout: nights_header + "2027-03-02,Tue,standard,10,0,10,10,200.12\n" }
  })
}

test "together, a crowd of five closes a rate that its pools would leave open" with scenarios {
  with_tool(() => {
    write_hotel(
      "standard,1,2",
      """
        2027-03-02,1,standard,flex,200.00,1,
        2027-03-02,1,standard,corp,190.00,1,
        2027-03-02,1,standard,web,180.00,1,
        2027-03-02,1,standard,saver,125.00,2,
        """,
    )
    expect run_command("rooms forecast --together").stdout == """
      Stays on sale: 3 of 4
      Booked rooms honored: 0, of which 0 upgraded
      Expected revenue from the allotments: 246.52
      Expected revenue if the rooms are shared: 351.81

      Bid prices
      night       day  room_type  rooms  booked  left  allotted  bid_price
      2027-03-02  Tue  standard       2       0     2         2     146.99

      Stays
      arrival     nights  room_type  rate   revenue  bid_total  margin  priced_as  status  allotted  upgrades
      2027-03-02       1  standard   flex    200.00     146.99   53.01  standard   open           1
      2027-03-02       1  standard   corp    190.00     146.99   43.01  standard   open           1
      2027-03-02       1  standard   web     180.00     146.99   33.01  standard   open           0
      2027-03-02       1  standard   saver   125.00     146.99  -21.99  standard   closed         0

      """
  })
}

test "together, each day is a crowd of its own, and its prices decide a row with no demand"
    with scenarios {
  with_tool(() => {
    write_hotel(
      "standard,1,4",
      """
        2027-03-01,1,standard,flex,180.00,1.2,
        2027-03-01,2,standard,flex,170.00,1.1,
        2027-03-01,3,standard,flex,160.00,0.9,
        2027-03-01,3,standard,long,70.00,1.5,
        2027-03-02,1,standard,flex,190.00,1.4,
        2027-03-02,2,standard,flex,175.00,0.8,
        2027-03-02,2,standard,web,175.00,0.5,
        2027-03-02,1,standard,saver,95.00,2,
        2027-03-03,1,standard,flex,120.00,0.7,
        2027-03-02,1,standard,staff,60.00,0,
        """,
    )
    expect run_command("rooms forecast --together").stdout == """
      Stays on sale: 8 of 10
      Booked rooms honored: 0, of which 0 upgraded
      Expected revenue from the allotments: 1175.06
      Expected revenue if the rooms are shared: 1448.40

      Bid prices
      night       day  room_type  rooms  booked  left  allotted  bid_price
      2027-03-01  Mon  standard       4       0     4         4      28.33
      2027-03-02  Tue  standard       4       0     4         4     161.06
      2027-03-03  Wed  standard       4       0     4         4      18.70

      Stays
      arrival     nights  room_type  rate   revenue  bid_total   margin  priced_as  status  allotted  upgrades
      2027-03-01       1  standard   flex    180.00      28.33   151.67  standard   open           2
      2027-03-01       2  standard   flex    340.00     189.39   150.61  standard   open           1
      2027-03-01       3  standard   flex    480.00     208.09   271.91  standard   open           1
      2027-03-01       3  standard   long    210.00     208.09     1.91  standard   open           0
      2027-03-02       1  standard   flex    190.00     161.06    28.94  standard   open           1
      2027-03-02       2  standard   flex    350.00     179.76   170.24  standard   open           1
      2027-03-02       2  standard   web     350.00     179.76   170.24  standard   open           0
      2027-03-02       1  standard   saver    95.00     161.06   -66.06  standard   closed         0
      2027-03-03       1  standard   flex    120.00      18.70   101.30  standard   open           2
      2027-03-02       1  standard   staff    60.00     161.06  -101.06  standard   closed         0

      """
  })
}

test "together, a certain pool joins no crowd, and one with a deviation makes its crowd normal"
    with scenarios {
  with_tool(() => {
    write_hotel(
      "standard,1,16",
      """
        2027-03-02,1,standard,contract,210.00,3,0
        2027-03-02,1,standard,flex,200.00,4,
        2027-03-02,1,standard,fair,160.00,5,4
        2027-03-02,1,standard,saver,90.00,5,
        """,
    )
    expect run_command("rooms forecast --together").stdout == """
      Stays on sale: 4 of 4
      Booked rooms honored: 0, of which 0 upgraded
      Expected revenue from the allotments: 2157.08
      Expected revenue if the rooms are shared: 2319.66

      Bid prices
      night       day  room_type  rooms  booked  left  allotted  bid_price
      2027-03-02  Tue  standard      16       0    16        16      81.25

      Stays
      arrival     nights  room_type  rate      revenue  bid_total  margin  priced_as  status  allotted  upgrades
      2027-03-02       1  standard   contract   210.00      81.25  128.75  standard   open           3
      2027-03-02       1  standard   flex       200.00      81.25  118.75  standard   open           5
      2027-03-02       1  standard   fair       160.00      81.25   78.75  standard   open           5
      2027-03-02       1  standard   saver       90.00      81.25    8.75  standard   open           3

      """
  })
}

test "together, a stay that's full still counts in its crowd" with scenarios {
  with_tool(() => {
    write_hotel(
      "standard,1,4\ndeluxe,2,2\nsuite,3,1",
      """
        2027-03-02,1,standard,flex,150.00,3.5,
        2027-03-02,1,standard,saver,70.00,2,
        2027-03-02,1,deluxe,flex,220.00,0.9,
        2027-03-02,1,suite,flex,400.00,1.5,
        """,
    )
    write_file("booked", "arrival,nights,room_type,rooms\n2027-03-02,1,suite,1\n")
    write_file("repairs", "night,room_type,rooms\n2027-03-02,standard,1\n")
    expect run_command(
      "rooms forecast --bookings booked --out-of-service repairs --together"
    ).stdout == """
      Stays on sale: 3 of 4
      Booked rooms honored: 1, of which 0 upgraded
      Expected revenue from the allotments: 577.02
      Expected revenue if the rooms are shared: 665.68

      Bid prices
      night       day  room_type  rooms  booked  left  allotted  bid_price
      2027-03-02  Tue  standard       3       0     3         3      69.77
      2027-03-02  Tue  deluxe         2       0     2         2      69.77
      2027-03-02  Tue  suite          1       1     0         0       full

      Stays
      arrival     nights  room_type  rate   revenue  bid_total  margin  priced_as  status  allotted  upgrades
      2027-03-02       1  standard   flex    150.00      69.77   80.23  standard   open           4  1 to deluxe
      2027-03-02       1  standard   saver    70.00      69.77    0.23  standard   open           0
      2027-03-02       1  deluxe     flex    220.00      69.77  150.23  deluxe     open           1
      2027-03-02       1  suite      flex    400.00                                full           0

      """
  })
}

test "together, a pool that's nearly certain has a tiny share" with scenarios {
  with_tool(() => {
    write_hotel(
      "standard,1,6",
      """
        2027-03-02,1,standard,crew,300.00,4,0.001
        2027-03-02,1,standard,flex,200.00,1.5,
        2027-03-02,1,standard,saver,80.00,2,
        """,
    )
    expect run_command("rooms forecast --together").stdout == """
      Stays on sale: 3 of 3
      Booked rooms honored: 0, of which 0 upgraded
      Expected revenue from the allotments: 1443.68
      Expected revenue if the rooms are shared: 1476.90

      Bid prices
      night       day  room_type  rooms  booked  left  allotted  bid_price
      2027-03-02  Tue  standard       6       0     6         6      75.00

      Stays
      arrival     nights  room_type  rate   revenue  bid_total  margin  priced_as  status  allotted  upgrades
      2027-03-02       1  standard   crew    300.00      75.00  225.00  standard   open           4
      2027-03-02       1  standard   flex    200.00      75.00  125.00  standard   open           2
      2027-03-02       1  standard   saver    80.00      75.00    5.00  standard   open           0

      """
  })
}

test "together, with room for everyone, the shared revenue is the whole forecast's" with scenarios {
  with_tool(() => {
    write_hotel(
      "standard,1,60",
      """
        2027-03-01,1,standard,flex,180.00,2.5,
        2027-03-01,2,standard,saver,90.00,1.5,2
        2027-03-02,1,standard,flex,200.00,0.3,
        2027-03-02,1,standard,corp,150.00,0.4,
        """,
    )
    expect run_command("rooms forecast --together").stdout == """
      Stays on sale: 4 of 4
      Booked rooms honored: 0, of which 0 upgraded
      Expected revenue from the allotments: 839.99
      Expected revenue if the rooms are shared: 839.99

      Bid prices
      night       day  room_type  rooms  booked  left  allotted  bid_price
      2027-03-01  Mon  standard      60       0    60        21       0.00
      2027-03-02  Tue  standard      60       0    60        19       0.00

      Stays
      arrival     nights  room_type  rate   revenue  bid_total  margin  priced_as  status  allotted  upgrades
      2027-03-01       1  standard   flex    180.00       0.00  180.00  standard   open          11
      2027-03-01       2  standard   saver   180.00       0.00  180.00  standard   open          10
      2027-03-02       1  standard   flex    200.00       0.00  200.00  standard   open           4
      2027-03-02       1  standard   corp    150.00       0.00  150.00  standard   open           5

      """
  })
}

test "together, the example's Tuesday is dearer" with scenarios {
  with_tool(() => {
    write_file("rooms", example_rooms)
    write_file("forecast", example_forecast)
    write_file("booked", example_bookings)
    expect run_command("rooms forecast --bookings booked --together --csv nights").stdout
      == nights_header + """
        2027-03-01,Mon,standard,20,6,14,14,2.03
        2027-03-01,Mon,suite,4,0,4,4,2.03
        2027-03-02,Tue,standard,20,13,7,7,237.80
        2027-03-02,Tue,suite,4,1,3,3,237.80
        2027-03-03,Wed,standard,20,6,14,14,69.62
        2027-03-03,Wed,suite,4,1,3,3,69.62
        2027-03-04,Thu,standard,20,0,20,17,0.00
        2027-03-04,Thu,suite,4,0,4,0,0.00

        """
  })
}

test "a guest goes up two types, so that the allotments earn all that whole rooms can"
    with scenarios {
  with_tool(() => {
    write_hotel(
      "standard,1,1\ndeluxe,2,1\nsuite,3,1",
      """
        2027-03-01,3,deluxe,flex,150.00,1,0
        2027-03-02,5,standard,flex,100.00,1,0
        2027-03-03,6,deluxe,flex,150.00,1,0
        2027-03-06,3,standard,flex,200.00,1,0
        2027-03-08,3,suite,flex,300.00,1,0
        """,
    )
    expect run_command("rooms forecast --csv stays").stdout == stays_header + """
      2027-03-01,3,deluxe,flex,450.00,450.00,0.00,deluxe,open,0,
      2027-03-02,5,standard,flex,500.00,450.00,50.00,standard,open,1,1 to suite
      2027-03-03,6,deluxe,flex,900.00,900.00,0.00,deluxe,open,1,
      2027-03-06,3,standard,flex,600.00,450.00,150.00,standard,open,1,
      2027-03-08,3,suite,flex,900.00,900.00,0.00,suite,open,1,

      """
  })
}

test "the allotments earn the most where rounding up the first half room would not" with scenarios {
  with_tool(() => {
    write_hotel(
      "standard,1,1\nsuite,2,1",
      """
        2027-03-01,5,standard,flex,150.00,1,0
        2027-03-01,2,standard,flex,250.00,1,0
        2027-03-02,2,suite,flex,250.00,1,0
        2027-03-03,4,suite,flex,300.00,1,0
        2027-03-04,4,standard,flex,300.00,1,0
        """,
    )
    expect run_command("rooms forecast --csv stays").stdout == stays_header + """
      2027-03-01,5,standard,flex,750.00,750.00,0.00,standard,open,0,
      2027-03-01,2,standard,flex,500.00,25.00,475.00,standard,open,1,
      2027-03-02,2,suite,flex,500.00,500.00,0.00,suite,open,0,
      2027-03-03,4,suite,flex,1200.00,1199.98,0.02,suite,open,1,
      2027-03-04,4,standard,flex,1200.00,724.98,475.02,suite,open,1,

      """
  })
}

const limits_header = "arrival,room_type,rate,min_nights,max_nights,status\n"

test "a dear night gives a cheap rate a shortest stay, and closes a cheaper one" with scenarios {
  with_tool(() => {
    write_hotel(
      "standard,1,10",
      """
        2027-03-02,1,standard,flex,220.00,14,
        2027-03-02,2,standard,flex,220.00,1,
        2027-03-02,3,standard,flex,220.00,0.5,
        2027-03-02,4,standard,flex,220.00,0.5,
        2027-03-02,1,standard,saver,90.00,3,
        2027-03-02,2,standard,saver,90.00,1,
        2027-03-02,3,standard,saver,90.00,1,
        2027-03-02,4,standard,saver,90.00,0.5,
        2027-03-02,1,standard,tour,50.00,4,
        2027-03-02,2,standard,tour,50.00,2,
        """,
    )
    expect run_command("rooms forecast --csv limits").stdout == limits_header + """
      2027-03-02,standard,flex,1,4,open
      2027-03-02,standard,saver,3,4,open
      2027-03-02,standard,tour,,,closed

      """
  })
}

test "a dear night gives the day before's cheap rate a longest stay" with scenarios {
  with_tool(() => {
    write_hotel(
      "standard,1,6",
      """
        2027-03-01,1,standard,flex,150.00,1,
        2027-03-01,2,standard,flex,150.00,0.5,
        2027-03-01,3,standard,flex,150.00,0.5,
        2027-03-01,1,standard,saver,70.00,1,
        2027-03-01,2,standard,saver,70.00,1,
        2027-03-01,3,standard,saver,70.00,1,
        2027-03-02,1,standard,flex,260.00,10,
        2027-03-02,2,standard,flex,260.00,1,
        """,
    )
    expect run_command("rooms forecast --csv limits").stdout == limits_header + """
      2027-03-01,standard,flex,1,3,open
      2027-03-01,standard,saver,1,1,open
      2027-03-02,standard,flex,1,2,open

      """
  })
}

test "limits stop at a full stay, and go under the room type that was asked for" with scenarios {
  with_tool(() => {
    write_hotel(
      "standard,1,4\nsuite,2,2",
      """
        2027-03-01,1,standard,flex,150.00,0.2,
        2027-03-01,2,standard,flex,150.00,0.2,
        2027-03-01,3,standard,flex,150.00,0.2,
        2027-03-01,4,standard,flex,150.00,0.2,
        2027-03-01,1,suite,flex,300.00,0.1,
        2027-03-01,2,suite,flex,300.00,0.1,
        2027-03-01,3,suite,flex,300.00,0.1,
        2027-03-02,1,standard,flex,150.00,0.2,
        2027-03-02,2,standard,flex,150.00,0.2,
        2027-03-03,1,standard,flex,150.00,1,
        2027-03-03,2,standard,flex,150.00,1,
        """,
    )
    write_file("booked", "{booked.lines()[0]}\n2027-03-02,2,standard,4\n2027-03-03,1,suite,1")
    write_file("repairs", "night,room_type,rooms\n2027-03-03,suite,1\n")
    expect run_command(
      "rooms forecast --bookings booked --out-of-service repairs --csv limits"
    ).stdout == limits_header + """
      2027-03-01,standard,flex,1,2,open
      2027-03-01,suite,flex,1,2,open
      2027-03-02,standard,flex,1,1,open
      2027-03-03,standard,flex,,,closed

      """
  })
}

test "limits follow the forecast's order, and count stays with no demand" with scenarios {
  with_tool(() => {
    write_hotel(
      "standard,1,2",
      """
        2027-03-02,3,standard,web,100.00,0,
        2027-03-01,1,standard,flex,120.00,1,0
        2027-03-02,1,standard,flex,200.00,5,0
        2027-03-02,1,standard,web,100.00,2,0
        2027-03-01,2,standard,flex,120.00,0,
        2027-03-02,2,standard,staff,99.99,0,
        2027-03-02,2,standard,web,100.00,0,
        2027-03-02,3,standard,staff,99.99,0,
        """,
    )
    expect run_command("rooms forecast --csv limits").stdout == limits_header + """
      2027-03-02,standard,web,2,3,open
      2027-03-01,standard,flex,1,2,open
      2027-03-02,standard,flex,1,1,open
      2027-03-02,standard,staff,3,3,open

      """
  })
}

test "limits follow the statuses with --together too" with scenarios {
  with_tool(() => {
    write_hotel(
      "standard,1,2",
      """
        2027-03-02,1,standard,flex,200.00,1,
        2027-03-02,1,standard,corp,190.00,1,
        2027-03-02,1,standard,"B&B, web",180.00,1,
        2027-03-02,1,standard,saver,125.00,2,
        2027-03-02,2,standard,saver,125.00,0,
        """,
    )
    expect run_command("rooms forecast --csv limits").stdout == limits_header + """
      2027-03-02,standard,flex,1,1,open
      2027-03-02,standard,corp,1,1,open
      2027-03-02,standard,"B&B, web",1,1,open
      2027-03-02,standard,saver,1,2,open

      """

    expect run_command("rooms forecast --together --csv limits").stdout == limits_header + """
      2027-03-02,standard,flex,1,1,open
      2027-03-02,standard,corp,1,1,open
      2027-03-02,standard,"B&B, web",1,1,open
      2027-03-02,standard,saver,2,2,open

      """
  })
}

test "limits never sell a stay that loses a dear night, whether or not it's forecast"
    with scenarios {
  two_nights = each("2027-03-01,2,standard,saver,100.00,0,", "")
  with_tool(() => {
    write_hotel(
      "standard,1,2",
      """
        2027-03-02,1,standard,flex,250.00,5,0
        2027-03-01,1,standard,saver,100.00,0,
        2027-03-01,3,standard,saver,100.00,0,
        2027-03-01,7,standard,saver,100.00,0,
        {two_nights}
        """,
    )
    expect run_command("rooms forecast --csv limits").stdout == limits_header + """
      2027-03-02,standard,flex,1,1,open
      2027-03-01,standard,saver,3,7,open

      """
  })
}

test "a week in February with no demand doesn't change which booking is upgraded in March"
    with scenarios {
  with_tool(() => {
    write_hotel(
      "standard,1,1\nsuite,2,1",
      "2027-03-01,1,suite,flex,1000.00,1,0\n2027-02-15,7,standard,whatif,100.00,0,",
    )
    write_file("booked", "{booked.lines()[0]}\n2027-03-01,2,standard,1\n2027-03-02,2,standard,1")
    expect run_command("rooms forecast --bookings booked --csv stays").stdout == stays_header + """
      2027-03-01,1,suite,flex,1000.00,1000.00,0.00,suite,open,1,
      2027-02-15,7,standard,whatif,700.00,0.00,700.00,standard,open,0,

      """

    expect run_command("rooms forecast --bookings booked --csv upgrades").stdout
      == "arrival,nights,room_type,rooms,upgrades\n2027-03-02,2,standard,1,1 to suite\n"
  })
}

const dear_tuesday = "2027-03-02,1,standard,flex,250.00,20,0\n"

test "limits keep the stay that would fill the hotel, and not the one that nobody wants"
    with scenarios {
  with_tool(() => {
    write_hotel(
      "standard,1,10",
      dear_tuesday + """
        2027-03-01,1,standard,saver,100.00,0,
        2027-03-01,2,standard,saver,100.00,0,
        2027-03-01,3,standard,saver,100.00,10,0
        """,
    )
    expect run_command("rooms forecast --csv limits").stdout
      == limits_header + "2027-03-02,standard,flex,1,1,open\n2027-03-01,standard,saver,3,3,open\n"
  })
}

test "limits keep a busy week, where a skipped length parts it from one night" with scenarios {
  with_tool(() => {
    write_hotel(
      "standard,1,10",
      dear_tuesday + """
        2027-03-01,1,standard,saver,100.00,1,0
        2027-03-01,7,standard,saver,100.00,9,0
        """,
    )
    expect run_command("rooms forecast --csv limits").stdout
      == limits_header + "2027-03-02,standard,flex,1,1,open\n2027-03-01,standard,saver,7,7,open\n"
  })
}

// Monday's rates are closed for two nights, and open for the rest.
const broken_rates = """
  2027-03-02,1,standard,flex,250.00,200,0
  2027-03-01,1,standard,short,100.00,8,
  2027-03-01,2,standard,short,100.00,9,
  2027-03-01,3,standard,short,100.00,1,
  2027-03-01,4,standard,short,100.00,1,
  2027-03-01,1,standard,long,100.00,5,
  2027-03-01,2,standard,long,100.00,9,
  2027-03-01,3,standard,long,100.00,1,
  2027-03-01,4,standard,long,100.00,1,
  2027-03-01,1,standard,even,100.00,0.4,
  2027-03-01,2,standard,even,100.00,1,
  2027-03-01,3,standard,even,100.00,0,
  2027-03-01,4,standard,even,100.00,0.1,
  2027-03-01,1,standard,tied,100.00,0.3,
  2027-03-01,2,standard,tied,100.00,1,
  2027-03-01,3,standard,tied,100.00,0.1,
  """

test "limits keep the range that's worth most, then the most stays, then the shorter ones"
    with scenarios {
  with_tool(() => {
    write_hotel("standard,1,100", broken_rates)
    expect run_command("rooms forecast --together --csv limits").stdout == limits_header + """
      2027-03-02,standard,flex,1,1,open
      2027-03-01,standard,short,1,1,open
      2027-03-01,standard,long,3,4,open
      2027-03-01,standard,even,3,4,open
      2027-03-01,standard,tied,1,1,open

      """
  })
}

test "each line of the limits that leaves out open stays names them, in the table's order"
    with scenarios {
  with_tool(() => {
    write_hotel("standard,1,100", broken_rates)
    result = run_command("rooms forecast --together --csv limits")
    expect result.exit_code == 0 and result.stderr == """
      roomnight: open stays left out of 2027-03-01 standard short: nights 3, 4
      roomnight: open stays left out of 2027-03-01 standard long: nights 1
      roomnight: open stays left out of 2027-03-01 standard even: nights 1
      roomnight: open stays left out of 2027-03-01 standard tied: nights 3

      """

    for option in ["", " --csv nights", " --csv stays", " --csv upgrades"] {
      expect run_command("rooms forecast --together{option}").stderr == ""
    }
  })
}

test "a name like a formula has its ' in the limits, and is written as in other messages"
    with scenarios {
  rows = [4, 1, 3].map(nights => "2027-03-01,{nights},twin room,\"+B\nB\",100.00,0,\n")
  with_tool(() => {
    write_hotel("twin room,1,10", "2027-03-02,1,twin room,flex,250.00,20,0\n" + rows.join(""))
    result = run_command("rooms forecast --csv limits")
    expect result.stdout.contains("\"'+B\nB\"")
    expect result.stderr
      == "roomnight: open stays left out of 2027-03-01 twin room +B\\x0aB: nights 1\n"
  })
}

// The cells of a table whose names have no commas or quotes, without its header.
fn cells_of(output: Str) -> List<List<Text>> {
  output.lines()[1..].map(line => line.split(',').map(cell => cell.replace("\"", "")))
}

test "every open stay is within its limits, or else is named as left out" (seed: u32)
    with scenarios {
  var rng = random.new(seed), rows = List<Text>()
  for day in 1..=2 {
    for rate in 0..2 {
      for nights in 1..=12 {
        if rng.below(3) == 0 { continue }
        rows.push("2027-03-0{day},{nights},standard,{rate},{40 * rng.below(4)},{rng.below(2)},0")
      }
    }
  }

  rng.shuffle(edit rows)
  with_tool(() => {
    write_hotel("standard,1,10", dear_tuesday + rows.join("\n"))
    stays = cells_of(run_command("rooms forecast --csv stays").stdout)
    result = run_command("rooms forecast --csv limits")
    var expected = ""
    for limit in cells_of(result.stdout) {
      (shortest, longest) = (limit[3].to_int() else 0, limit[4].to_int() else 0)
      left_out = stays
        .filter(stay => stay[0] == limit[0] and stay[3] == limit[2] and stay[8] == "open")
        .filter_map(stay => stay[1].to_int())
        .filter(nights => nights < shortest or nights > longest)
      if left_out.is_empty() { continue }

      lengths = left_out.sorted().map(nights => "{nights}").join(", ")
      expected.add("roomnight: open stays left out of {limit[..3].join(" ")}: nights {lengths}\n")
    }

    expect result.exit_code == 0 and result.stderr == expected
  })
}

test "an empty forecast's limits are only the header" with scenarios {
  with_tool(() => {
    write_hotel("standard,1,2", "")
    expect run_command("rooms forecast --csv limits") == CommandResult { stdout: limits_header }
  })
}

test "bookings that can't be honored give no limits" with scenarios {
  with_tool(() => {
    write_hotel(
      "standard,1,2",
      """
        2027-03-01,1,standard,flex,150.00,1,
        2027-03-01,2,standard,flex,150.00,1,
        """,
    )
    write_file("booked", "{booked.lines()[0]}\n2027-03-01,2,standard,2\n2027-03-02,1,standard,1")
    expect run_command("rooms forecast --bookings booked --csv limits") == CommandResult {
      exit_code: 1,
      stderr: "roomnight: the existing bookings don't fit on the night of 2027-03-02, even with upgrades\n",
    }
  })
}

test "the help names the limits table" with scenarios {
  with_tool(() => {
    expect run_command("--help").stdout.contains("(one of nights, stays, upgrades, limits)")
  })
}

test "a reader that goes away ends the tool with 141" with scenarios {
  with_tool(() => {
    process = start_command("rooms forecast")
    process.close_output()
    expect process.wait_for_exit(1m) == 141
  })
}

test "a damaged file is refused or solved, and never crashes or hangs" (
  damaged_file: u8,
  position: u16,
  new_byte: u8?,
  together: Bool,
) {
  var texts = [rooms, forecast, booked].map(text => copy text.bytes)
  edit damaged = texts[Int(damaged_file) % 3]
  index = Int(position) % damaged.size
  if new_byte is some(byte) { damaged[index] = byte } else { damaged.truncate(index) }

  named = texts.map(text => input.File { name: "file", text: text.utf8_lossy() })
  files = Files { rooms: named[0], forecast: named[1], bookings: [named[2]] }
  _ = tasks.isolated(limits: tasks.Limits { cpu: :total(5s), memory: 1 << 28 }, () => {
    hotel = input.read_hotel(files) catch _ { return 0 }
    report.page(hotel, plan.make(hotel, together) catch _ { return 0 }).size
  })
}
