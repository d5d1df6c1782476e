// These helpers run the real main on a simulated machine. The tests here are of its files, options
// and exit codes, and those in command/ are of what it prints.
import tasks
import server/scenarios { CommandResult, run_command, start_command, write_file }

const rooms = "room_type,rank,rooms\nstandard,1,2\nsuite,2,1\n"
const booked = "arrival,nights,room_type,rooms\n2027-03-02,1,standard,2\n"

const forecast = """
  arrival,nights,room_type,rate,price,demand,deviation
  2027-03-01,3,standard,saver,80,1,0
  2027-03-02,1,suite,flex,200,2,
  """

const example_rooms: [u8] = embed "../example/rooms.csv"
const example_forecast: [u8] = embed "../example/forecast.csv"
const example_bookings: [u8] = embed "../example/bookings.csv"

pub const nights_header = "night,day,room_type,rooms,booked,left,allotted,bid_price\n"

pub const stays_header =
  "arrival,nights,room_type,rate,revenue,bid_total,margin,priced_as,status,allotted,upgrades\n"

// Starts with the files "rooms", "forecast" and "booked", as they are above.
pub fn with_tool(scene: fn()) {
  files = [("rooms", rooms), ("forecast", forecast), ("booked", booked)]
  scenarios.run(main, autostart: false, files: files.map(x => (x.0, x.1.bytes)), scene)
}

// Replaces the rooms and the forecast with these rows.
pub fn write_hotel(room_rows: Str, forecast_rows: Str) {
  write_file("rooms", "{rooms.lines()[0]}\n{room_rows}")
  write_file("forecast", "{forecast.lines()[0]}\n{forecast_rows}")
}

// Replaces the bookings with these rows.
pub fn write_bookings(rows: Str) { write_file("booked", "{booked.lines()[0]}\n{rows}") }

// Replaces all three files with README's first example.
pub fn write_example() {
  write_file("rooms", example_rooms)
  write_file("forecast", example_forecast)
  write_file("booked", example_bookings)
}

test "prices the nights, and weighs a cheap long stay against a dear short one" with scenarios {
  with_tool(() => {
    expect run_command("rooms forecast --bookings booked --csv stays") == CommandResult {
      stdout: """
        arrival,nights,room_type,rate,revenue,bid_total,margin,priced_as,status,allotted,upgrades
        2027-03-01,3,standard,saver,240.00,239.99,0.01,suite,open,1,1 to suite
        2027-03-02,1,suite,flex,200.00,172.93,27.07,suite,open,0,

        """,
    }

    expect run_command("rooms forecast --bookings booked --csv nights").stdout
      .contains("2027-03-02,Tue,standard,2,2,0,0,full\n2027-03-02,Tue,suite,1,0,1,1,172.93\n")
    expect run_command("rooms forecast").stdout.starts_with("Stays on sale: 2 of 2\n")
  })
}

test "a forecast with no rows gives an empty plan" with scenarios {
  option = each("", " --together")
  with_tool(() => {
    write_file("empty", forecast.lines()[0])
    expect run_command("rooms empty --csv nights{option}")
      == CommandResult { stdout: "night,day,room_type,rooms,booked,left,allotted,bid_price\n" }
  })
}

test "a wrong file or option exits with 2" with scenarios {
  with_tool(() => {
    expect run_command("rooms x")
      == CommandResult { exit_code: 2, stderr: "roomnight: x: no such file or folder\n" }
    expect run_command("forecast rooms") == CommandResult {
      exit_code: 2,
      stderr: "roomnight: forecast, line 1: the column rank is missing\n",
    }

    expect run_command("rooms forecast --csv all").exit_code == 2
  })
}

test "a spreadsheet's file is read, and its names are written back safely" with scenarios {
  with_tool(() => {
    write_hotel(
      "",
      """
        2027-03-01,1,"twin, sea view",+BB,120.00,2,0
        2027-03-01,1,suite,staff,119.99,1,0
        """,
    )
    write_file(
      "rooms",
      "\u{feff}Rooms, Room_Type ,Rank,Floor\r\n1,suite,10,3\r\n1,\"twin, sea view\",-1,1\r\n,,,\r\n",
    )
    expect run_command("rooms forecast --csv limits").stdout == """
      arrival,room_type,rate,min_nights,max_nights,status
      "2027-03-01","twin, sea view","'+BB","1","1","open"
      2027-03-01,suite,staff,,,closed

      """
  })
}

test "a second forecast for a stay and rate is refused, even with no demand" with scenarios {
  with_tool(() => {
    write_hotel(
      "standard,1,2",
      "2027-03-01,1,standard,flex,100.00,1,\n2027-03-01,1,standard,flex,120.00,0,",
    )
    expect run_command("rooms forecast") == CommandResult {
      exit_code: 2,
      stderr: "roomnight: forecast, line 3: line 2 has the same stay and rate\n",
    }
  })
}

test "a misnamed column is refused, even one whose cells may be blank" with scenarios {
  with_tool(() => {
    write_hotel("standard,1,2", "")
    write_file(
      "forecast",
      "arrival,nights,room_type,rate,price,demand,stdev\n2027-03-01,1,standard,flex,100.00,1,2\n",
    )
    expect run_command("rooms forecast") == CommandResult {
      exit_code: 2,
      stderr: "roomnight: forecast, line 1: the column deviation is missing\n",
    }
  })
}

test "the help names the limits table" with scenarios {
  with_tool(() => {
    expect run_command("--help").stdout.contains("(one of nights, stays, upgrades, limits)")
  })
}

test "a reader that goes away ends the tool with 141" with scenarios {
  with_tool(() => {
    process = start_command("rooms forecast")
    process.close_output()
    expect process.wait_for_exit(1m) == 141
  })
}

test "a damaged file is refused or solved, and never crashes or hangs" (
  damaged_file: u8,
  position: u16,
  new_byte: u8?,
  together: Bool,
) {
  var texts = [rooms, forecast, booked].map(text => copy text.bytes)
  edit damaged = texts[Int(damaged_file) % 3]
  index = Int(position) % damaged.size
  if new_byte is some(byte) { damaged[index] = byte } else { damaged.truncate(index) }

  named = texts.map(text => input.File { name: "file", text: text.utf8_lossy() })
  files = Files { rooms: named[0], forecast: named[1], bookings: [named[2]] }
  _ = tasks.isolated(limits: tasks.Limits { cpu: :total(5s), memory: 1 << 28 }, () => {
    hotel = input.read_hotel(files) catch _ { return 0 }
    report.page(hotel, plan.make(hotel, together) catch _ { return 0 }).text.size
  })
}
