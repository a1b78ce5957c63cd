// How fast a machine gains hours, which turns running hours into dates.
import sql { Row }
import time { Date }

const micros_per_hour = 3_600_000_000
const micros_per_day = 24 * micros_per_hour

// A pace is measured over at least this long, if the log goes back that far.
pub const look_back = 24h * 365

// A machine's hours at one moment.
pub data Point is Row { at: Moment, machine_hours: Int }

// So many hours in so many microseconds. It stays a fraction, since rounding could move a date.
pub data Pace { hours: Size, micros: Int } where micros > 0 and hours <= micros / micros_per_hour

pub fn between(base: Point, latest: Point) -> Pace? {
  claim (result is none) == (latest.at.micros() - base.at.micros() < 30 * 86_400_000_000)
  claim if result is some(pace) {
    (ran, passed) =
      (latest.machine_hours - base.machine_hours, latest.at.micros() - base.at.micros())
    if ran * 3_600_000_000 <= passed {
      pace.hours == ran and pace.micros == passed
    } else {
      pace.hours * 3_600_000_000 == pace.micros
    }
  }

  micros = latest.at.micros() - base.at.micros()
  if micros < 30 * micros_per_day { return none }

  hours =
    Size.of(latest.machine_hours - base.machine_hours) else panic("a machine's hours never fall")
  if hours > micros / micros_per_hour { return Pace { hours: 24, micros: micros_per_day } }
  Pace { hours, micros }
}

pub type HoursPerDay = Decimal(2)

pub fn Pace.hours_per_day(self) -> HoursPerDay {
  claim result.units * @micros <= @hours * 100 * 86_400_000_000 < (result.units + 1) * @micros
  claim 0 <= result <= 24

  hundredths = (100 * micros_per_day).mul_div(@hours, @micros, :floor) else never
  HoursPerDay.units(hundredths)
}

// Going on from `start`, the machine has run these hours before the midnight that ends `day`.
pub spec fn Pace.has_run_by(self, start: Moment, hours: Int, day: Int) -> Bool {
  @hours > 0 and hours * @micros < ((day + 1) * 86_400_000_000 - start.micros()) * @hours
}

// Returns the day on which the machine has run so many hours since `start`, unless that's after
// `until`, or never.
pub fn Pace.day_reached(self, start: Moment, hours: Int, until: Date) -> Date? {
  require hours > 0
  claim (result is not none) == @has_run_by(start, hours, until.day_number())
  claim if result is some(date) {
    @has_run_by(start, hours, date.day_number())
      and not @has_run_by(start, hours, date.day_number() - 1)
  }

  // A slow machine can take longer than a Moment or a Date holds, and those would clamp it.
  wait = try hours.mul_div(@micros, @hours, :floor)
  day = (try start.micros().checked_add(wait)).floor_div(micros_per_day)
  if day > until.day_number() { return none }
  Date.from_day_number(day)
}
