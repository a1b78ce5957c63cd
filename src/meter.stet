// Turns what a machine's hour meters showed into the hours that the machine has run.
import sql { Row }

pub type Reading = Int where 0 <= it <= 9_999_999

// What the meter showed at one moment. If it was replaced then, `new_reading` is what the new one
// showed, and `uncounted_hours` is what the machine had run after the old one stopped counting.
pub data Entry { at: Moment, reading: Reading, new_reading: Reading?, uncounted_hours: Reading }
  where new_reading is not none or uncounted_hours == 0,
    "only a meter replacement has uncounted_hours"

pub Entry is Row

pub fn Entry.plain(at: Moment, reading: Reading) -> Entry {
  Entry { at, reading, new_reading: none, uncounted_hours: 0 }
}

fn Entry.reading_afterward(self) -> Reading { @new_reading else @reading }

// The machine's hours at this entry, if it's the first in its log.
pub fn Entry.starting_hours(self) -> Int { @reading + @uncounted_hours }

pub type Fault = runs_backward | outruns_the_clock

// Two neighbors in a log that can't both be right.
pub data Conflict { fault: Fault, earlier: Entry, later: Entry }

// Engineers often know only the day of a visit, so a meter may be this far ahead of the clock.
const leeway_hours = 24
const micros_per_hour = 3_600_000_000

spec fn ran_between(earlier: Entry, later: Entry) -> Int {
  later.reading - (earlier.new_reading else earlier.reading) + later.uncounted_hours
}

spec fn can_follow(earlier: Entry, later: Entry) -> Bool {
  later.reading >= (earlier.new_reading else earlier.reading)
    and (ran_between(earlier, later) - 24) * 3_600_000_000
      <= later.at.micros() - earlier.at.micros()
}

pub fn hours_between(earlier: Entry, later: Entry) -> Int {
  claim succeeds == can_follow(earlier, later)
  claim if succeeds { result == ran_between(earlier, later) }

  counted = later.reading - earlier.reading_afterward()
  if counted < 0 { fail Conflict { fault: :runs_backward, earlier, later } }

  hours = counted + later.uncounted_hours
  if (hours - leeway_hours) * micros_per_hour > later.at.micros() - earlier.at.micros() {
    fail Conflict { fault: :outruns_the_clock, earlier, later }
  }

  hours
}

// Returns the machine's hours at each entry of `log`, which is in order of time, given those at the
// first. A part's age is the difference between two of them.
pub fn machine_hours(first_hours: Int, log: [Entry]) -> List<Int> {
  claim succeeds == every i in 1..log.size { can_follow(log[i - 1], log[i]) }
  claim if succeeds {
    result.size == log.size
      and (log.is_empty() or result[0] == first_hours)
      and every i in 1..log.size { result[i] == result[i - 1] + ran_between(log[i - 1], log[i]) }
  }

  // Whatever is logged, no part gets younger.
  claim if succeeds { result.is_sorted() }

  if log.is_empty() { return [] }
  var hours: List<Int> = [first_hours]
  for i in 1..log.size { hours.push(hours[i - 1] + hours_between(log[i - 1], log[i])) }
  hours
}

// A change to a log only needs the hours worked out again from some entry before it.
pub proof fn can_resume_anywhere(first_hours: Int, log: [Entry], from: Size) {
  require from < log.size
  claim if machine_hours(first_hours, log) returns whole
      and machine_hours(whole[from], log[from..]) returns rest {
    every i, hours in rest { hours == whole[from + i] }
  }
}

// `longer` is `log` with a plain reading at `added`, which may be logged late or be withdrawn. It
// makes no difference to the hours between any two other entries.
pub proof fn reading_changes_no_age(log: [Entry], longer: [Entry], added: Size, a: Int, b: Int) {
  require added < longer.size, log == longer.without(added), longer[added].new_reading is none
  claim if machine_hours(a, log) returns before and machine_hours(b, longer) returns after {
    every to in 0..log.size {
      every from in 0..to {
        before[to] - before[from] == after.without(added)[to] - after.without(added)[from]
      }
    }
  }
}

// Nor does a machine gain or lose hours when its log is given an earlier start, by a plain reading.
pub proof fn earlier_start_changes_no_hours(longer: [Entry]) {
  require longer.size >= 2, longer[0].new_reading is none
  claim if machine_hours(longer[1].starting_hours(), longer[1..]) returns before
      and machine_hours(longer[0].starting_hours(), longer) returns after {
    every i, hours in before { hours == after[i + 1] }
  }
}

// A machine has one entry for each moment, which all that's logged for that moment shares. Returns
// the entry that says both `a` and `b`, or none if they disagree.
pub fn merge(a: Entry, b: Entry) -> Entry? {
  claim if a == b { result == some(a) }
  claim if a.new_reading is none and b.new_reading is none and a != b { result is none }

  // A replacement is never lost to a reading that's logged with it.
  claim if result is some(merged) and a.new_reading is not none { merged == a }
  claim if result is some(merged) and b.new_reading is not none { merged == b }

  if a.includes(b) { a } else if b.includes(a) { b } else { none }
}

// At a replacement, a plain reading may be of either meter.
fn Entry.includes(self, other: Entry) -> Bool {
  other == self
    or other == Entry.plain(@at, @reading)
    or other == Entry.plain(@at, @reading_afterward())
}
