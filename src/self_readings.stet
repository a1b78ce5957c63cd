// Meter readings that customers send between visits. They serve plans alone, and never enter a log.
import error
import json { Json }
import sql { Row }
import server/db { Tx }
import server/http { Created }
import server/verbs { Verbs }
import ./access { MeterReader }
import ./logbook
import ./meter { Conflict, Entry, Reading }

pub fn add_routes(edit router: http.Router<Text>) {
  router.change("POST /machines/:id/self-readings", add_self_reading)
}

// ## Judging a self-reading

pub data SelfReading is Json, Row { at: Moment, reading: Reading }

pub data LatestEntry is Row { machine_id: Int, entry: Entry, machine_hours: Int }

data TooEarly {}

pub spec fn LatestEntry.allows(self, sent: SelfReading) -> Bool {
  sent.at > @entry.at
    and @gain_until(sent) >= 0
    and (@gain_until(sent) - 24) * 3_600_000_000 <= sent.at.micros() - @entry.at.micros()
}

pub spec fn LatestEntry.gain_until(self, sent: SelfReading) -> Int {
  sent.reading - (@entry.new_reading else @entry.reading)
}

// Returns the machine's hours at a self-reading, or fails if it can't follow this entry.
pub fn LatestEntry.hours_at(self, sent: SelfReading) -> Int {
  claim succeeds == @allows(sent)
  claim if succeeds { result == @machine_hours + @gain_until(sent) }

  if sent.at <= @entry.at { fail TooEarly {} }
  @machine_hours + meter.hours_between(@entry, Entry.plain(sent.at, sent.reading))
}

// ## Sending one

data Receipt is Json { at: Moment, reading: Int, machine_hours: Int }

fn add_self_reading(
  reader: MeterReader,
  edit tx: Tx,
  id: Int,
  sent: SelfReading,
) -> Created<Receipt> {
  kept = access.editable_self_reading(edit tx, reader, id)
  logbook.check_time(sent.at)

  // Saving comes first, and a refusal undoes it. That makes a machine's self-readings take turns
  // without an access.Turn, which would hold up its log.
  tx.execute("""
    insert into {kept} (machine_id, at, reading) values ({id}, {sent.at}, {sent.reading})
    on conflict (machine_id) do update set at = excluded.at, reading = excluded.reading
    """)

  latest = tx.one<LatestEntry>("""
    select * from {access.latest_entries(reader.viewer)} where machine_id = {id}
    """)
    else fail error.conflict("an engineer has to log the first reading", code: "log_is_empty")

  machine_hours = latest.hours_at(sent) catch e {
    fail match e {
      TooEarly(_) => error.conflict(
        "it has to be later than the log's latest entry, at {latest.entry.at}",
        code: "too_early",
      )
      Conflict(conflict) => logbook.refusal(
        conflict,
        "Please check the reading, and tell an engineer if the meter was replaced or the log is wrong",
      )
    }
  }

  Created(Receipt { at: sent.at, reading: sent.reading, machine_hours })
}
