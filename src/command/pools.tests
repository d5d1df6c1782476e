// What the command prints for rows that have the same stay and price.
import server/scenarios { CommandResult, run_command }
import ../main { nights_header, stays_header, with_tool, write_hotel }

test "a hundred small forecasts are worth as much as one of the same guests" with scenarios {
  agents = List.filled_by(100, n => "2027-03-02,1,standard,agent{n + 1},200.00,0.2,\n")
  with_tool(() => {
    write_hotel("standard,1,10", agents.join("") + "2027-03-02,1,standard,cheap,50.00,20,")
    expect run_command("rooms forecast --csv nights")
      == CommandResult { stdout: nights_header + "2027-03-02,Tue,standard,10,0,10,10,199.00\n" }
  })
}

test "a pool's rooms are shown among its rows, and a row with no demand joins none" with scenarios {
  with_tool(() => {
    write_hotel(
      "standard,1,10",
      """
        2027-03-02,1,standard,direct,200.00,3,
        2027-03-02,1,standard,web,200.00,7,
        2027-03-02,1,standard,agent,200.00,10,
        2027-03-02,1,standard,ask,200.00,0,4
        2027-03-02,1,standard,saver,190.00,0,
        """,
    )
    expect run_command("rooms forecast --csv stays").stdout == stays_header + """
      2027-03-02,1,standard,direct,200.00,199.00,1.00,standard,open,2,
      2027-03-02,1,standard,web,200.00,199.00,1.00,standard,open,3,
      2027-03-02,1,standard,agent,200.00,199.00,1.00,standard,open,5,
      2027-03-02,1,standard,ask,200.00,199.00,1.00,standard,open,0,
      "2027-03-02","1","standard","saver","190.00","199.00","-9.00","standard","closed","0",""

      """
  })
}

test "a pool with a deviation adds up its variances" with scenarios {
  with_tool(() => {
    write_hotel(
      "standard,1,10",
      """
        2027-03-02,1,standard,direct,200.00,9,
        2027-03-02,1,standard,web,200.00,4,4
        2027-03-02,1,standard,crew,200.00,2,0
        2027-03-02,1,standard,saver,150.00,12,
        """,
    )
    expect run_command("rooms forecast --csv stays").stdout == stays_header + """
      2027-03-02,1,standard,direct,200.00,172.76,27.24,standard,open,6,
      2027-03-02,1,standard,web,200.00,172.76,27.24,standard,open,3,
      2027-03-02,1,standard,crew,200.00,172.76,27.24,standard,open,1,
      "2027-03-02","1","standard","saver","150.00","172.76","-22.76","standard","closed","0",""

      """
  })
}

test "0.1 and 0.3 tie for a pool's second room, and the later row shows the upgrade"
    with scenarios {
  with_tool(() => {
    write_hotel(
      "standard,1,1\nsuite,2,1",
      "2027-03-01,1,standard,direct,200.00,0.1,\n2027-03-01,1,standard,web,200.00,0.3,",
    )
    expect run_command("rooms forecast --csv stays").stdout == stays_header + """
      2027-03-01,1,standard,direct,200.00,12.31,187.69,standard,open,1,
      2027-03-01,1,standard,web,200.00,12.31,187.69,standard,open,1,1 to suite

      """
  })
}
