import ./hotel { Booking, Forecast }
import ./samples { certain, hotel_with, stay }

fn sample() -> Hotel {
  Hotel {
    ..hotel_with([[1, 2], [1, 0]]),
    room_types: ["twin", "suite"],
    bookings: [Booking { stay: stay(0, 1), rooms: 2 }],
    forecasts: [
      Forecast { ..certain(stay(0, 1), 9000, 3), rate: "flex" },
      Forecast { ..certain(stay(0, 1), 8995), rate: "=saver" },
      Forecast { ..certain(stay(0, 2), 50_000), rate: "long" },
    ],
  }
}

test "the page has every table" {
  expect page(sample(), plan.make(sample())).text == """
    Stays on sale: 1 of 3
    Booked rooms honored: 2, of which 1 upgraded
    Expected revenue from the allotments: 90.00
    No allotments could expect more than: 90.00

    Bid prices
    night       day  room_type  rooms  booked  left  allotted  bid_price
    1970-01-01  Thu  twin           1       1     0         0       full
    1970-01-01  Thu  suite          2       1     1         1      90.00
    1970-01-02  Fri  twin           1       0     1         0       0.00
    1970-01-02  Fri  suite          0       0     0         0       full

    Stays
    arrival     nights  room_type  rate    revenue  bid_total  margin  priced_as  status  allotted  upgrades
    1970-01-01       1  twin       flex      90.00      90.00    0.00  suite      open           1  1 to suite
    1970-01-01       1  twin       =saver    89.95      90.00   -0.05  suite      closed         0
    1970-01-01       2  twin       long     500.00                                full           0

    Existing bookings to upgrade
    arrival     nights  room_type  rooms  upgrades
    1970-01-01       1  twin           2  1 to suite

    """
}

test "the page counts every upgraded room, and tells the revenue from its ceiling" {
  hotel = Hotel {
    ..hotel_with([[1, 1, 2]]),
    room_types: ["twin", "deluxe", "suite"],
    bookings: [Booking { stay: stay(0, 1), rooms: 4 }],
  }

  text = page(hotel, Plan { ..plan.make(hotel), expected_revenue: 100, revenue_ceiling: 250 }).text
  expect text.starts_with("""
    Stays on sale: 0 of 0
    Booked rooms honored: 4, of which 3 upgraded
    Expected revenue from the allotments: 1.00
    No allotments could expect more than: 2.50

    """)
  expect text.ends_with("1970-01-01       1  twin           4  1 to deluxe, 2 to suite\n")
}

test "a spreadsheet has one table, and no cell that would run as a formula" {
  expect spreadsheet(:stays, sample(), plan.make(sample())).text == """
    arrival,nights,room_type,rate,revenue,bid_total,margin,priced_as,status,allotted,upgrades
    1970-01-01,1,twin,flex,90.00,90.00,0.00,suite,open,1,1 to suite
    "1970-01-01","1","twin","'=saver","89.95","90.00","-0.05","suite","closed","0",""
    1970-01-01,2,twin,long,500.00,,,,full,0,

    """
}

test "the limits write names as the other tables do, and show a full rate as closed" {
  expect spreadsheet(:limits, sample(), plan.make(sample())).text == """
    arrival,room_type,rate,min_nights,max_nights,status
    1970-01-01,twin,flex,1,1,open
    "1970-01-01","twin","'=saver","","","closed"
    1970-01-01,twin,long,,,closed

    """
}

test money {
  0                                       => "0.00"
  -5                                      => "-0.05"
  123_456                                 => "1234.56"
  i128(1_000_000_000_000) * 1_000_000_000 => "10000000000000000000.00"
}
