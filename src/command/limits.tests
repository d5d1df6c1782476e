// What the command prints with --csv limits: the table, and the open stays that it leaves out.
import random
import server/scenarios { CommandResult, run_command, write_file }
import ../main { with_tool, write_bookings, write_hotel }

const limits_header = "arrival,room_type,rate,min_nights,max_nights,status\n"

const dear_tuesday = "2027-03-02,1,standard,flex,250.00,20,0\n"

// Monday's rates are closed for two nights, and open for the rest.
const broken_rates = """
  2027-03-02,1,standard,flex,250.00,200,0
  2027-03-01,1,standard,short,100.00,8,
  2027-03-01,2,standard,short,100.00,9,
  2027-03-01,3,standard,short,100.00,1,
  2027-03-01,4,standard,short,100.00,1,
  2027-03-01,1,standard,long,100.00,5,
  2027-03-01,2,standard,long,100.00,9,
  2027-03-01,3,standard,long,100.00,1,
  2027-03-01,4,standard,long,100.00,1,
  2027-03-01,1,standard,even,100.00,0.4,
  2027-03-01,2,standard,even,100.00,1,
  2027-03-01,3,standard,even,100.00,0,
  2027-03-01,4,standard,even,100.00,0.1,
  2027-03-01,1,standard,tied,100.00,0.3,
  2027-03-01,2,standard,tied,100.00,1,
  2027-03-01,3,standard,tied,100.00,0.1,
  """

// The cells of a table whose names have no commas or quotes, without its header.
fn cells_of(output: Str) -> List<List<Text>> {
  output.lines()[1..].map(line => line.split(',').map(cell => cell.replace("\"", "")))
}

test "a dear night gives a cheap rate a shortest stay, and closes a cheaper one" with scenarios {
  with_tool(() => {
    write_hotel(
      "standard,1,10",
      """
        2027-03-02,1,standard,flex,220.00,14,
        2027-03-02,2,standard,flex,220.00,1,
        2027-03-02,3,standard,flex,220.00,0.5,
        2027-03-02,4,standard,flex,220.00,0.5,
        2027-03-02,1,standard,saver,90.00,3,
        2027-03-02,2,standard,saver,90.00,1,
        2027-03-02,3,standard,saver,90.00,1,
        2027-03-02,4,standard,saver,90.00,0.5,
        2027-03-02,1,standard,tour,50.00,4,
        2027-03-02,2,standard,tour,50.00,2,
        """,
    )
    expect run_command("rooms forecast --csv limits").stdout == limits_header + """
      2027-03-02,standard,flex,1,4,open
      2027-03-02,standard,saver,3,4,open
      2027-03-02,standard,tour,,,closed

      """
  })
}

test "a dear night gives the day before's cheap rate a longest stay" with scenarios {
  with_tool(() => {
    write_hotel(
      "standard,1,6",
      """
        2027-03-01,1,standard,flex,150.00,1,
        2027-03-01,2,standard,flex,150.00,0.5,
        2027-03-01,3,standard,flex,150.00,0.5,
        2027-03-01,1,standard,saver,70.00,1,
        2027-03-01,2,standard,saver,70.00,1,
        2027-03-01,3,standard,saver,70.00,1,
        2027-03-02,1,standard,flex,260.00,10,
        2027-03-02,2,standard,flex,260.00,1,
        """,
    )
    expect run_command("rooms forecast --csv limits").stdout == limits_header + """
      2027-03-01,standard,flex,1,3,open
      2027-03-01,standard,saver,1,1,open
      2027-03-02,standard,flex,1,2,open

      """
  })
}

test "limits stop at a full stay, and go under the room type that was asked for" with scenarios {
  with_tool(() => {
    write_hotel(
      "standard,1,4\nsuite,2,2",
      """
        2027-03-01,1,standard,flex,150.00,0.2,
        2027-03-01,2,standard,flex,150.00,0.2,
        2027-03-01,3,standard,flex,150.00,0.2,
        2027-03-01,4,standard,flex,150.00,0.2,
        2027-03-01,1,suite,flex,300.00,0.1,
        2027-03-01,2,suite,flex,300.00,0.1,
        2027-03-01,3,suite,flex,300.00,0.1,
        2027-03-02,1,standard,flex,150.00,0.2,
        2027-03-02,2,standard,flex,150.00,0.2,
        2027-03-03,1,standard,flex,150.00,1,
        2027-03-03,2,standard,flex,150.00,1,
        """,
    )
    write_bookings("2027-03-02,2,standard,4\n2027-03-03,1,suite,1")
    write_file("repairs", "night,room_type,rooms\n2027-03-03,suite,1\n")
    expect run_command(
      "rooms forecast --bookings booked --out-of-service repairs --csv limits"
    ).stdout == limits_header + """
      2027-03-01,standard,flex,1,2,open
      2027-03-01,suite,flex,1,2,open
      2027-03-02,standard,flex,1,1,open
      2027-03-03,standard,flex,,,closed

      """
  })
}

test "limits follow the forecast's order, and count stays with no demand" with scenarios {
  with_tool(() => {
    write_hotel(
      "standard,1,2",
      """
        2027-03-02,3,standard,web,100.00,0,
        2027-03-01,1,standard,flex,120.00,1,0
        2027-03-02,1,standard,flex,200.00,5,0
        2027-03-02,1,standard,web,100.00,2,0
        2027-03-01,2,standard,flex,120.00,0,
        2027-03-02,2,standard,staff,99.99,0,
        2027-03-02,2,standard,web,100.00,0,
        2027-03-02,3,standard,staff,99.99,0,
        """,
    )
    expect run_command("rooms forecast --csv limits").stdout == limits_header + """
      2027-03-02,standard,web,2,3,open
      2027-03-01,standard,flex,1,2,open
      2027-03-02,standard,flex,1,1,open
      2027-03-02,standard,staff,3,3,open

      """
  })
}

test "limits follow the statuses with --together too" with scenarios {
  with_tool(() => {
    write_hotel(
      "standard,1,2",
      """
        2027-03-02,1,standard,flex,200.00,1,
        2027-03-02,1,standard,corp,190.00,1,
        2027-03-02,1,standard,"B&B, web",180.00,1,
        2027-03-02,1,standard,saver,125.00,2,
        2027-03-02,2,standard,saver,125.00,0,
        """,
    )
    expect run_command("rooms forecast --csv limits").stdout == limits_header + """
      2027-03-02,standard,flex,1,1,open
      2027-03-02,standard,corp,1,1,open
      2027-03-02,standard,"B&B, web",1,1,open
      2027-03-02,standard,saver,1,2,open

      """

    expect run_command("rooms forecast --together --csv limits").stdout == limits_header + """
      2027-03-02,standard,flex,1,1,open
      2027-03-02,standard,corp,1,1,open
      2027-03-02,standard,"B&B, web",1,1,open
      2027-03-02,standard,saver,2,2,open

      """
  })
}

test "limits never sell a stay that loses a dear night, whether or not it's forecast"
    with scenarios {
  two_nights = each("2027-03-01,2,standard,saver,100.00,0,", "")
  with_tool(() => {
    write_hotel(
      "standard,1,2",
      """
        2027-03-02,1,standard,flex,250.00,5,0
        2027-03-01,1,standard,saver,100.00,0,
        2027-03-01,3,standard,saver,100.00,0,
        2027-03-01,7,standard,saver,100.00,0,
        {two_nights}
        """,
    )
    expect run_command("rooms forecast --csv limits").stdout == limits_header + """
      2027-03-02,standard,flex,1,1,open
      2027-03-01,standard,saver,3,7,open

      """
  })
}

test "limits keep the stay that would fill the hotel, and not the one that nobody wants"
    with scenarios {
  with_tool(() => {
    write_hotel(
      "standard,1,10",
      dear_tuesday + """
        2027-03-01,1,standard,saver,100.00,0,
        2027-03-01,2,standard,saver,100.00,0,
        2027-03-01,3,standard,saver,100.00,10,0
        """,
    )
    expect run_command("rooms forecast --csv limits").stdout
      == limits_header + "2027-03-02,standard,flex,1,1,open\n2027-03-01,standard,saver,3,3,open\n"
  })
}

test "limits keep a busy week, where a skipped length parts it from one night" with scenarios {
  with_tool(() => {
    write_hotel(
      "standard,1,10",
      dear_tuesday + """
        2027-03-01,1,standard,saver,100.00,1,0
        2027-03-01,7,standard,saver,100.00,9,0
        """,
    )
    expect run_command("rooms forecast --csv limits").stdout
      == limits_header + "2027-03-02,standard,flex,1,1,open\n2027-03-01,standard,saver,7,7,open\n"
  })
}

test "limits keep the range that's worth most, then the most stays, then the shorter ones"
    with scenarios {
  with_tool(() => {
    write_hotel("standard,1,100", broken_rates)
    expect run_command("rooms forecast --together --csv limits").stdout == limits_header + """
      2027-03-02,standard,flex,1,1,open
      2027-03-01,standard,short,1,1,open
      2027-03-01,standard,long,3,4,open
      2027-03-01,standard,even,3,4,open
      2027-03-01,standard,tied,1,1,open

      """
  })
}

test "an empty forecast's limits are only the header" with scenarios {
  with_tool(() => {
    write_hotel("standard,1,2", "")
    expect run_command("rooms forecast --csv limits") == CommandResult { stdout: limits_header }
  })
}

test "bookings that can't be honored give no limits" with scenarios {
  with_tool(() => {
    write_hotel(
      "standard,1,2",
      """
        2027-03-01,1,standard,flex,150.00,1,
        2027-03-01,2,standard,flex,150.00,1,
        """,
    )
    write_bookings("2027-03-01,2,standard,2\n2027-03-02,1,standard,1")
    expect run_command("rooms forecast --bookings booked --csv limits") == CommandResult {
      exit_code: 1,
      stderr: "roomnight: the existing bookings don't fit on the night of 2027-03-02, even with upgrades\n",
    }
  })
}

test "each line of the limits that leaves out open stays names them, in the table's order"
    with scenarios {
  with_tool(() => {
    write_hotel("standard,1,100", broken_rates)
    result = run_command("rooms forecast --together --csv limits")
    expect result.exit_code == 0 and result.stderr == """
      roomnight: open stays left out of 2027-03-01 standard short: nights 3, 4
      roomnight: open stays left out of 2027-03-01 standard long: nights 1
      roomnight: open stays left out of 2027-03-01 standard even: nights 1
      roomnight: open stays left out of 2027-03-01 standard tied: nights 3

      """

    for option in ["", " --csv nights", " --csv stays", " --csv upgrades"] {
      expect run_command("rooms forecast --together{option}").stderr == ""
    }
  })
}

test "a name like a formula has its ' in the limits, and is written as in other messages"
    with scenarios {
  rows = [4, 1, 3].map(nights => "2027-03-01,{nights},twin room,\"+B\nB\",100.00,0,\n")
  with_tool(() => {
    write_hotel("twin room,1,10", "2027-03-02,1,twin room,flex,250.00,20,0\n" + rows.join(""))
    result = run_command("rooms forecast --csv limits")
    expect result.stdout.contains("\"'+B\nB\"")
    expect result.stderr
      == "roomnight: open stays left out of 2027-03-01 twin room +B\\x0aB: nights 1\n"
  })
}

test "every open stay is within its limits, or else is named as left out" (seed: u32)
    with scenarios {
  var rng = random.new(seed), rows = List<Text>()
  for day in 1..=2 {
    for rate in 0..2 {
      for nights in 1..=12 {
        if rng.below(3) == 0 { continue }
        rows.push("2027-03-0{day},{nights},standard,{rate},{40 * rng.below(4)},{rng.below(2)},0")
      }
    }
  }

  rng.shuffle(edit rows)
  with_tool(() => {
    write_hotel("standard,1,10", dear_tuesday + rows.join("\n"))
    stays = cells_of(run_command("rooms forecast --csv stays").stdout)
    result = run_command("rooms forecast --csv limits")
    var expected = ""
    for limit in cells_of(result.stdout) {
      (shortest, longest) = (limit[3].to_int() else 0, limit[4].to_int() else 0)
      left_out = stays
        .filter(stay => stay[0] == limit[0] and stay[3] == limit[2] and stay[8] == "open")
        .filter_map(stay => stay[1].to_int())
        .filter(nights => nights < shortest or nights > longest)
      if left_out.is_empty() { continue }

      lengths = left_out.sorted().map(nights => "{nights}").join(", ")
      expected.add("roomnight: open stays left out of {limit[..3].join(" ")}: nights {lengths}\n")
    }

    expect result.exit_code == 0 and result.stderr == expected
  })
}
