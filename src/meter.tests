fn after(hours: Int) -> Moment { Moment.from_seconds(hours * 3600) }
fn read_at(hours: Int, reading: Reading) -> Entry { Entry.plain(after(hours), reading) }

fn replaced_at(
  hours: Int,
  reading: Reading,
  new_reading: Reading,
  uncounted: Reading = 0,
) -> Entry {
  Entry { at: after(hours), reading, new_reading, uncounted_hours: uncounted }
}

test "hours carry on across a new meter, a used one and one that had stopped" {
  log = [
    read_at(0, 1000),
    replaced_at(900, 1500, 0),
    read_at(1500, 200),
    replaced_at(2000, 300, 70_000, uncounted: 40),
    read_at(3000, 70_010),
  ]
  expect machine_hours(1000, log) == [1000, 1500, 1700, 1840, 1850]
}

test "a meter can't run backward, or more than a day ahead of the clock" {
  expect machine_hours(0, [read_at(0, 50), read_at(100, 50)]) == [0, 0]
  expect machine_hours(0, [read_at(0, 50), read_at(100, 174)]) == [0, 124]
  expect machine_hours(0, [read_at(0, 50), read_at(100, 49)]) fails Conflict {
    fault: :runs_backward,
    ..,
  }

  expect machine_hours(0, [
    read_at(0, 50),
    each(read_at(100, 175), replaced_at(100, 50, 0, 125)),
  ]) fails Conflict { fault: :outruns_the_clock, .. }
}

// The machine runs for some hours, and then an engineer visits it.
type Visit = reads(u8) | replaces_meter(u8, u16) | replaces_stopped_meter(u8, u16)

test "a machine's true hours are recovered, however its meters are replaced" (visits: List<Visit>) {
  var log: List<Entry> = [read_at(0, 0)], truth: List<Int> = [0], total = 0, shown = 0
  for visit in visits {
    match visit {
      :reads(ran) => {
        total += ran
        shown += ran
        log.push(read_at(total, shown))
      }
      :replaces_meter(ran, start) => {
        total += ran
        log.push(replaced_at(total, shown + ran, start))
        shown = start
      }
      :replaces_stopped_meter(ran, start) => {
        total += ran
        log.push(replaced_at(total, shown, start, uncounted: ran))
        shown = start
      }
    }

    truth.push(total)
  }

  expect machine_hours(0, log) == truth
}

test "what's logged for one moment has to agree" {
  replacement = replaced_at(5, 900, 3)
  agreeing = each(read_at(5, 900), read_at(5, 3), replacement)
  expect merge(replacement, agreeing) == replacement and merge(agreeing, replacement) == replacement
  expect merge(replacement, each(read_at(5, 4), replaced_at(5, 900, 0))) is none
  expect merge(read_at(5, 900), read_at(5, 901)) is none
}
