// What the command prints with --together.
import server/scenarios { CommandResult, run_command, write_file }
import ../main { nights_header, with_tool, write_bookings, write_example, write_hotel }

test "together, a hundred small forecasts at different prices fill the hotel" with scenarios {
  agents = List.filled_by(100, n => "2027-03-02,1,standard,agent{n + 1},200.{n.zero_pad(2)},0.2,\n")
  with_tool(() => {
    write_hotel("standard,1,10", agents.join("") + "2027-03-02,1,standard,tour,50.00,20,")
    expect run_command("rooms forecast --together --csv nights")
      == CommandResult { stdout: nights_header + "2027-03-02,Tue,standard,10,0,10,10,200.12\n" }
  })
}

test "together, a crowd of five closes a rate that its pools would leave open" with scenarios {
  with_tool(() => {
    write_hotel(
      "standard,1,2",
      """
        2027-03-02,1,standard,flex,200.00,1,
        2027-03-02,1,standard,corp,190.00,1,
        2027-03-02,1,standard,web,180.00,1,
        2027-03-02,1,standard,saver,125.00,2,
        """,
    )
    expect run_command("rooms forecast --together").stdout == """
      Stays on sale: 3 of 4
      Booked rooms honored: 0, of which 0 upgraded
      Expected revenue from the allotments: 246.52
      Expected revenue if the rooms are shared: 351.81

      Bid prices
      night       day  room_type  rooms  booked  left  allotted  bid_price
      2027-03-02  Tue  standard       2       0     2         2     146.99

      Stays
      arrival     nights  room_type  rate   revenue  bid_total  margin  priced_as  status  allotted  upgrades
      2027-03-02       1  standard   flex    200.00     146.99   53.01  standard   open           1
      2027-03-02       1  standard   corp    190.00     146.99   43.01  standard   open           1
      2027-03-02       1  standard   web     180.00     146.99   33.01  standard   open           0
      2027-03-02       1  standard   saver   125.00     146.99  -21.99  standard   closed         0

      """
  })
}

test "together, each day is a crowd of its own, and its prices decide a row with no demand"
    with scenarios {
  with_tool(() => {
    write_hotel(
      "standard,1,4",
      """
        2027-03-01,1,standard,flex,180.00,1.2,
        2027-03-01,2,standard,flex,170.00,1.1,
        2027-03-01,3,standard,flex,160.00,0.9,
        2027-03-01,3,standard,long,70.00,1.5,
        2027-03-02,1,standard,flex,190.00,1.4,
        2027-03-02,2,standard,flex,175.00,0.8,
        2027-03-02,2,standard,web,175.00,0.5,
        2027-03-02,1,standard,saver,95.00,2,
        2027-03-03,1,standard,flex,120.00,0.7,
        2027-03-02,1,standard,staff,60.00,0,
        """,
    )
    expect run_command("rooms forecast --together").stdout == """
      Stays on sale: 8 of 10
      Booked rooms honored: 0, of which 0 upgraded
      Expected revenue from the allotments: 1175.06
      Expected revenue if the rooms are shared: 1448.40

      Bid prices
      night       day  room_type  rooms  booked  left  allotted  bid_price
      2027-03-01  Mon  standard       4       0     4         4      28.33
      2027-03-02  Tue  standard       4       0     4         4     161.06
      2027-03-03  Wed  standard       4       0     4         4      18.70

      Stays
      arrival     nights  room_type  rate   revenue  bid_total   margin  priced_as  status  allotted  upgrades
      2027-03-01       1  standard   flex    180.00      28.33   151.67  standard   open           2
      2027-03-01       2  standard   flex    340.00     189.39   150.61  standard   open           1
      2027-03-01       3  standard   flex    480.00     208.09   271.91  standard   open           1
      2027-03-01       3  standard   long    210.00     208.09     1.91  standard   open           0
      2027-03-02       1  standard   flex    190.00     161.06    28.94  standard   open           1
      2027-03-02       2  standard   flex    350.00     179.76   170.24  standard   open           1
      2027-03-02       2  standard   web     350.00     179.76   170.24  standard   open           0
      2027-03-02       1  standard   saver    95.00     161.06   -66.06  standard   closed         0
      2027-03-03       1  standard   flex    120.00      18.70   101.30  standard   open           2
      2027-03-02       1  standard   staff    60.00     161.06  -101.06  standard   closed         0

      """
  })
}

test "together, a certain pool joins no crowd, and one with a deviation makes its crowd normal"
    with scenarios {
  with_tool(() => {
    write_hotel(
      "standard,1,16",
      """
        2027-03-02,1,standard,contract,210.00,3,0
        2027-03-02,1,standard,flex,200.00,4,
        2027-03-02,1,standard,fair,160.00,5,4
        2027-03-02,1,standard,saver,90.00,5,
        """,
    )
    expect run_command("rooms forecast --together").stdout == """
      Stays on sale: 4 of 4
      Booked rooms honored: 0, of which 0 upgraded
      Expected revenue from the allotments: 2157.08
      Expected revenue if the rooms are shared: 2319.66

      Bid prices
      night       day  room_type  rooms  booked  left  allotted  bid_price
      2027-03-02  Tue  standard      16       0    16        16      81.25

      Stays
      arrival     nights  room_type  rate      revenue  bid_total  margin  priced_as  status  allotted  upgrades
      2027-03-02       1  standard   contract   210.00      81.25  128.75  standard   open           3
      2027-03-02       1  standard   flex       200.00      81.25  118.75  standard   open           5
      2027-03-02       1  standard   fair       160.00      81.25   78.75  standard   open           5
      2027-03-02       1  standard   saver       90.00      81.25    8.75  standard   open           3

      """
  })
}

test "together, a stay that's full still counts in its crowd" with scenarios {
  with_tool(() => {
    write_hotel(
      "standard,1,4\ndeluxe,2,2\nsuite,3,1",
      """
        2027-03-02,1,standard,flex,150.00,3.5,
        2027-03-02,1,standard,saver,70.00,2,
        2027-03-02,1,deluxe,flex,220.00,0.9,
        2027-03-02,1,suite,flex,400.00,1.5,
        """,
    )
    write_bookings("2027-03-02,1,suite,1\n")
    write_file("repairs", "night,room_type,rooms\n2027-03-02,standard,1\n")
    expect run_command(
      "rooms forecast --bookings booked --out-of-service repairs --together"
    ).stdout == """
      Stays on sale: 3 of 4
      Booked rooms honored: 1, of which 0 upgraded
      Expected revenue from the allotments: 577.02
      Expected revenue if the rooms are shared: 665.68

      Bid prices
      night       day  room_type  rooms  booked  left  allotted  bid_price
      2027-03-02  Tue  standard       3       0     3         3      69.77
      2027-03-02  Tue  deluxe         2       0     2         2      69.77
      2027-03-02  Tue  suite          1       1     0         0       full

      Stays
      arrival     nights  room_type  rate   revenue  bid_total  margin  priced_as  status  allotted  upgrades
      2027-03-02       1  standard   flex    150.00      69.77   80.23  standard   open           4  1 to deluxe
      2027-03-02       1  standard   saver    70.00      69.77    0.23  standard   open           0
      2027-03-02       1  deluxe     flex    220.00      69.77  150.23  deluxe     open           1
      2027-03-02       1  suite      flex    400.00                                full           0

      """
  })
}

test "together, a pool that's nearly certain has a tiny share" with scenarios {
  with_tool(() => {
    write_hotel(
      "standard,1,6",
      """
        2027-03-02,1,standard,crew,300.00,4,0.001
        2027-03-02,1,standard,flex,200.00,1.5,
        2027-03-02,1,standard,saver,80.00,2,
        """,
    )
    expect run_command("rooms forecast --together").stdout == """
      Stays on sale: 3 of 3
      Booked rooms honored: 0, of which 0 upgraded
      Expected revenue from the allotments: 1443.68
      Expected revenue if the rooms are shared: 1476.90

      Bid prices
      night       day  room_type  rooms  booked  left  allotted  bid_price
      2027-03-02  Tue  standard       6       0     6         6      75.00

      Stays
      arrival     nights  room_type  rate   revenue  bid_total  margin  priced_as  status  allotted  upgrades
      2027-03-02       1  standard   crew    300.00      75.00  225.00  standard   open           4
      2027-03-02       1  standard   flex    200.00      75.00  125.00  standard   open           2
      2027-03-02       1  standard   saver    80.00      75.00    5.00  standard   open           0

      """
  })
}

test "together, with room for everyone, the shared revenue is the whole forecast's" with scenarios {
  with_tool(() => {
    write_hotel(
      "standard,1,60",
      """
        2027-03-01,1,standard,flex,180.00,2.5,
        2027-03-01,2,standard,saver,90.00,1.5,2
        2027-03-02,1,standard,flex,200.00,0.3,
        2027-03-02,1,standard,corp,150.00,0.4,
        """,
    )
    expect run_command("rooms forecast --together").stdout == """
      Stays on sale: 4 of 4
      Booked rooms honored: 0, of which 0 upgraded
      Expected revenue from the allotments: 839.99
      Expected revenue if the rooms are shared: 839.99

      Bid prices
      night       day  room_type  rooms  booked  left  allotted  bid_price
      2027-03-01  Mon  standard      60       0    60        21       0.00
      2027-03-02  Tue  standard      60       0    60        19       0.00

      Stays
      arrival     nights  room_type  rate   revenue  bid_total  margin  priced_as  status  allotted  upgrades
      2027-03-01       1  standard   flex    180.00       0.00  180.00  standard   open          11
      2027-03-01       2  standard   saver   180.00       0.00  180.00  standard   open          10
      2027-03-02       1  standard   flex    200.00       0.00  200.00  standard   open           4
      2027-03-02       1  standard   corp    150.00       0.00  150.00  standard   open           5

      """
  })
}

test "together, the example's Tuesday is dearer" with scenarios {
  with_tool(() => {
    write_example()
    expect run_command("rooms forecast --bookings booked --together --csv nights").stdout
      == nights_header + """
        2027-03-01,Mon,standard,20,6,14,14,2.03
        2027-03-01,Mon,suite,4,0,4,4,2.03
        2027-03-02,Tue,standard,20,13,7,7,237.80
        2027-03-02,Tue,suite,4,1,3,3,237.80
        2027-03-03,Wed,standard,20,6,14,14,69.62
        2027-03-03,Wed,suite,4,1,3,3,69.62
        2027-03-04,Thu,standard,20,0,20,17,0.00
        2027-03-04,Thu,suite,4,0,4,0,0.00

        """
  })
}
