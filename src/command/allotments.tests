// The whole rooms that the command allots.
import server/scenarios { run_command }
import ../main { stays_header, with_tool, write_hotel }

test "a guest goes up two types, so that the allotments earn all that whole rooms can"
    with scenarios {
  with_tool(() => {
    write_hotel(
      "standard,1,1\ndeluxe,2,1\nsuite,3,1",
      """
        2027-03-01,3,deluxe,flex,150.00,1,0
        2027-03-02,5,standard,flex,100.00,1,0
        2027-03-03,6,deluxe,flex,150.00,1,0
        2027-03-06,3,standard,flex,200.00,1,0
        2027-03-08,3,suite,flex,300.00,1,0
        """,
    )
    expect run_command("rooms forecast --csv stays").stdout == stays_header + """
      2027-03-01,3,deluxe,flex,450.00,450.00,0.00,deluxe,open,0,
      2027-03-02,5,standard,flex,500.00,450.00,50.00,standard,open,1,1 to suite
      2027-03-03,6,deluxe,flex,900.00,900.00,0.00,deluxe,open,1,
      2027-03-06,3,standard,flex,600.00,450.00,150.00,standard,open,1,
      2027-03-08,3,suite,flex,900.00,900.00,0.00,suite,open,1,

      """
  })
}

test "the allotments earn the most where rounding up the first half room would not" with scenarios {
  with_tool(() => {
    write_hotel(
      "standard,1,1\nsuite,2,1",
      """
        2027-03-01,5,standard,flex,150.00,1,0
        2027-03-01,2,standard,flex,250.00,1,0
        2027-03-02,2,suite,flex,250.00,1,0
        2027-03-03,4,suite,flex,300.00,1,0
        2027-03-04,4,standard,flex,300.00,1,0
        """,
    )
    expect run_command("rooms forecast --csv stays").stdout == stays_header + """
      2027-03-01,5,standard,flex,750.00,750.00,0.00,standard,open,0,
      2027-03-01,2,standard,flex,500.00,25.00,475.00,standard,open,1,
      2027-03-02,2,suite,flex,500.00,500.00,0.00,suite,open,0,
      2027-03-03,4,suite,flex,1200.00,1199.98,0.02,suite,open,1,
      2027-03-04,4,standard,flex,1200.00,724.98,475.02,suite,open,1,

      """
  })
}
