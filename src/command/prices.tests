// How the command spreads a stay's worth over its nights.
import server/scenarios { run_command }
import ../main {
  nights_header, stays_header, with_tool, write_bookings, write_example, write_hotel,
}

test "a week's price is spread over its nights, and closes the cheap ones" with scenarios {
  dates = List.filled_by(7, night => "2027-03-{(6 + night).zero_pad(2)}")
  nights = dates.map(date => "{date},1,standard,night,50.00,2,\n")
  with_tool(() => {
    write_hotel("standard,1,10", "2027-03-06,7,standard,week,200.00,20,\n" + nights.join(""))
    closed = `"1","standard","night","50.00","199.00","-149.00","standard","closed","0",""`
    expect run_command("rooms forecast --csv stays").stdout
      == stays_header
        + "2027-03-06,7,standard,week,1400.00,1393.00,7.00,standard,open,10,\n"
        + dates.map(date => "\"{date}\",{closed}\n").join("")
  })
}

test "a dear Tuesday keeps its price, and its neighbors share the rest" with scenarios {
  with_tool(() => {
    write_hotel(
      "standard,1,2",
      "2027-03-01,3,standard,long,200.00,1,0\n2027-03-02,1,standard,flex,400.00,2,0",
    )
    write_bookings("2027-03-01,1,standard,1\n2027-03-03,1,standard,1")
    expect run_command("rooms forecast --bookings booked --csv nights").stdout
      == nights_header + """
        2027-03-01,Mon,standard,2,1,1,1,100.00
        2027-03-02,Tue,standard,2,0,2,2,400.00
        2027-03-03,Wed,standard,2,1,1,1,100.00

        """
  })
}

test "each room type's weekend is spread over its own nights" with scenarios {
  with_tool(() => {
    write_hotel(
      "standard,1,10\nsuite,2,3",
      """
        2027-03-05,2,standard,weekend,200.00,25,
        2027-03-05,2,suite,weekend,350.00,5,
        2027-03-05,1,standard,night,90.00,3,
        2027-03-06,1,standard,night,90.00,3,
        """,
    )
    expect run_command("rooms forecast --csv nights").stdout == nights_header + """
      2027-03-05,Fri,standard,10,0,10,10,199.95
      2027-03-05,Fri,suite,3,0,3,3,306.37
      2027-03-06,Sat,standard,10,0,10,10,199.95
      2027-03-06,Sat,suite,3,0,3,3,306.37

      """
  })
}

test "a pool's price is spread, and then rounded down to a cent" with scenarios {
  with_tool(() => {
    write_hotel(
      "standard,1,2",
      """
        2027-03-01,3,standard,direct,100.00,1.5,
        2027-03-01,3,standard,web,100.00,1.5,
        2027-03-02,1,standard,at,80.08,0,
        2027-03-02,1,standard,under,80.07,0,
        """,
    )
    expect run_command("rooms forecast --csv stays").stdout == stays_header + """
      2027-03-01,3,standard,direct,300.00,240.24,59.76,standard,open,1,
      2027-03-01,3,standard,web,300.00,240.24,59.76,standard,open,1,
      2027-03-02,1,standard,at,80.08,80.08,0.00,standard,open,0,
      "2027-03-02","1","standard","under","80.07","80.08","-0.01","standard","closed","0",""

      """
  })
}

test "the example has the most even prices" with scenarios {
  with_tool(() => {
    write_example()
    expect run_command("rooms forecast --bookings booked --csv nights").stdout
      == nights_header + """
        2027-03-01,Mon,standard,20,6,14,14,5.39
        2027-03-01,Mon,suite,4,0,4,4,5.39
        2027-03-02,Tue,standard,20,13,7,7,210.51
        2027-03-02,Tue,suite,4,1,3,3,210.51
        2027-03-03,Wed,standard,20,6,14,14,68.52
        2027-03-03,Wed,suite,4,1,3,3,68.52
        2027-03-04,Thu,standard,20,0,20,17,0.00
        2027-03-04,Thu,suite,4,0,4,0,0.00

        """
  })
}
