const new_year = Moment.from_seconds(1_735_689_600)  // of 2025

fn pace_of(hours: Int, span: Duration) -> Pace? {
  base = Point { at: new_year - span, machine_hours: 500 }
  between(base, Point { at: new_year, machine_hours: 500 + hours })
}

fn day_of(pace: Pace?, hours: Int, start: Moment = new_year) -> Text {
  last_day = Date { year: 9999, month: 12, day: 31 }
  "{pace?.day_reached(start, hours, last_day) else return "never"}"
}

test "a pace takes 30 days, is at most 24 hours a day, and is shown rounded down" {
  expect pace_of(300, each(0s, 24h * 30 - 1us)) is none
  expect pace_of(0, 24h * 30)?.hours_per_day() == 0
  expect pace_of(200, 24h * 30)?.hours_per_day() == 6.66
  expect pace_of(719, 24h * 30)?.hours_per_day() == 23.96
  expect pace_of(each(720, 721, 9_999_999), 24h * 30)?.hours_per_day() == 24
}

test "midnight belongs to the day that it begins" {
  pace = pace_of(200, 24h * 30)
  expect day_of(pace, 19) == "2025-01-03"
  expect day_of(pace, 20) == "2025-01-04"
  expect day_of(pace, 20, start: new_year - 1us) == "2025-01-03"
}

test "a date comes from the unrounded pace" {
  slow = pace_of(1, 24h * 365)
  expect slow?.hours_per_day() == 0 and day_of(slow, 2) == "2027-01-01"
}

test "a machine that stands still, or nearly, reaches no date" {
  expect day_of(pace_of(0, 24h * 30), 1) == "never"
  expect day_of(pace_of(1, 24h * 365), each(8000, 292_471, 9_999_999)) == "never"
  expect day_of(pace_of(30, 24h * 30), 2_912_807) == "9999-12-31"
  expect day_of(pace_of(30, 24h * 30), 2_912_808) == "never"
}
