// The command, which reads the files and prints the plan. No other module uses a port.
import cli
import io
import system
import ./bookings { Overbooked }
import ./input { Files, Mistake }
import ./plan
import ./report { Section }

// Prints what each hotel night is worth, and which stays to keep on sale. Each file is CSV, with
// the columns that are listed below.
data Options {
  rooms: cli.File,                 // room_type, rank, rooms (a higher rank is a better room)
  forecast: cli.File,              // arrival, nights, room_type, rate, price, demand, deviation
  bookings: List<cli.File>,        // arrival, nights, room_type, rooms
  out_of_service: List<cli.File>,  // night, room_type, rooms
  together: Bool,                  // price each day's arrivals as one crowd
  section: Section?,               // print just this table, as CSV
}

Options is cli.Cli { rooms as "ROOMS", forecast as "FORECAST", section as "--csv" }

fn read_file(file: cli.File) -> input.File {
  input.File { name: "{file}", text: io.read_text(file.path()) }
}

fn read_files(options: Options) -> Files {
  Files {
    rooms: read_file(options.rooms),
    forecast: read_file(options.forecast),
    bookings: options.bookings.map(read_file),
    out_of_service: options.out_of_service.map(read_file),
  }
}

fn warn(message: Str) { Log.line("roomnight: {system.unquoted_line(message)}") }

fn complain(exit_code: u8, message: Str) -> u8 {
  warn(message)
  exit_code
}

fn main() -> u8 {
  options = cli.read<Options>("roomnight") catch e { return cli.report(e) }
  files = read_files(options) catch e { return complain(2, "{e.unquoted()}") }
  hotel = input.read_hotel(files) catch Mistake { file, line, message } {
    return complain(2, "{file}, line {line}: {message}")
  }

  solved = plan.make(hotel, options.together) catch Overbooked { night } {
    return complain(
      1,
      "the existing bookings don't fit on the night of {hotel.dates[night]}, even with upgrades",
    )
  }

  output = if options.section is some(section) {
    report.spreadsheet(section, hotel, solved)
  } else {
    report.page(hotel, solved)
  }

  io.with_stdout(add => add(output.text)) catch e {
    return complain(3, "the output is incomplete: {e}")
  }

  for warning in output.warnings { warn(warning) }
  0
}
