// Each machine's log of meter readings and meter replacements. Entries may arrive in any order, so
// every change to a log ends with `settle`, which checks it and works its hours out again.
import error
import json { Json }
import sql { Row }
import server/db { Page, Tx }
import server/http { Created }
import server/row
import server/row_ids { Id }
import server/verbs { Verbs }
import ./access { Employee, Engineer, Entries, Turn }
import ./inputs { Paging }
import ./machines { Machine }
import ./meter { Entry, Reading }

pub fn add_routes(edit router: http.Router<Text>) {
  router.query("GET /machines/:id/log", list_entries)
  router.change("POST /machines/:id/readings", add_reading)
  router.change("POST /machines/:id/meter-replacements", add_meter_replacement)
  router.change("PATCH /machines/:id/log", correct)
  router.change("DELETE /machines/:id/log/:entry_id", withdraw)
}

// ## Routes

pub data Logged {
  id: Id<Entries>,
  at: Moment,
  reading: Int,
  new_reading: Int?,
  uncounted_hours: Int,
  machine_hours: Int,
  logged_by: Int,
}

pub Logged is Json { writes_null = true }
pub Logged is Row

fn list_entries(employee: Employee, edit tx: Tx, id: Int, paging: Paging) -> Page<Logged> {
  _ = machines.find(employee.viewer, edit tx, id)
  tx.page<Logged>(access.entries(employee).where("machine_id = {id}"), "at desc", paging.page())
}

data NewReading is Json { at: Moment, reading: Reading }

fn add_reading(engineer: Engineer, edit tx: Tx, id: Int, new: NewReading) -> Created<Logged> {
  turn = access.take_turn(edit tx, engineer, id)
  Created(record(edit tx, turn, Entry.plain(new.at, new.reading)))
}

data NewMeter is Json {
  at: Moment,
  reading: Reading,
  new_reading: Reading,
  uncounted_hours: Reading = 0,
}

fn add_meter_replacement(
  engineer: Engineer,
  edit tx: Tx,
  id: Int,
  new: NewMeter,
) -> Created<Logged> {
  NewMeter { at, reading, new_reading, uncounted_hours } = new
  turn = access.take_turn(edit tx, engineer, id)
  Created(record(edit tx, turn, Entry { at, reading, new_reading, uncounted_hours }))
}

// What's left out stays as it was. A null `new_reading` takes a meter replacement back.
data Correction is Json {
  id: Int,
  at: Moment? = none,
  reading: Reading? = none,
  new_reading: Reading?? = none,
  uncounted_hours: Reading? = none,
}

fn Correction.applied_to(self, entry: Entry) -> Entry {
  new_reading = @new_reading else entry.new_reading
  uncounted_hours = @uncounted_hours else entry.uncounted_hours
  error.check(
    new_reading is not none or uncounted_hours == 0,
    "only a meter replacement has uncounted_hours",
  )

  Entry {
    at: @at else entry.at,
    reading: @reading else entry.reading,
    new_reading,
    uncounted_hours,
  }
}

data Corrections is Json { entries: List<Correction> }

// The entries are checked together, since a slip that was copied into several can't be mended in
// one of them alone.
fn correct(engineer: Engineer, edit tx: Tx, id: Int, corrections: Corrections) -> Machine {
  turn = access.take_turn(edit tx, engineer, id)
  var times = List<Moment>()
  for correction in corrections.entries {
    one = access.editable_entries(turn).where("id = {correction.id}")
    before = error.found(tx.one<Entry>("select * from {one}"))
    after = correction.applied_to(before)
    check_time(after.at)
    if after.at != before.at { check_time_is_free(edit tx, turn, after.at) }
    overwrite(edit tx, engineer, one, after)
    times.push(min(before.at, after.at))
  }

  settle(edit tx, turn, error.check_field("entries", times.min(), "can't be empty"))
  machines.find(engineer.employee.viewer, edit tx, id)
}

fn check_time_is_free(edit tx: Tx, turn: Turn, at: Moment) {
  if tx.one<Int>("select id from {access.editable_entries(turn)} where at = {at}") is not none {
    fail error.conflict("the machine already has an entry at {at}")
  }
}

fn withdraw(engineer: Engineer, edit tx: Tx, id: Int, entry_id: Int) {
  turn = access.take_turn(edit tx, engineer, id)
  log = access.editable_entries(turn)
  at = error.found(tx.find<Stored>(log, entry_id)).entry.at
  part = tx.one<Int>("""
    select id from {access.parts(engineer.employee)}
    where machine_id = {id} and (installed_at = {at} or removed_at = {at}) limit 1
    """)
  if part is some(part_id) {
    fail error.conflict("part {part_id} was installed or removed then", code: "entry_in_use")
  }

  tx.must_change("delete from {log} where id = {entry_id}")
  settle(edit tx, turn, at)
}

// ## Changing a log

// Adds `new` to a machine's log, or to the entry that it has for that moment.
pub fn record(edit tx: Tx, turn: Turn, new: Entry) -> Logged {
  check_time(new.at)
  entries = access.editable_entries(turn)
  this_moment = entries.where("at = {new.at}")
  if tx.one<Entry>("select * from {this_moment}") is some(existing) {
    merged = meter.merge(existing, new)
      else fail error.conflict("the log says something else for {new.at}", code: "log_disagrees")
    if merged != existing { overwrite(edit tx, turn.engineer, this_moment, merged) }
  } else {
    // `settle` puts machine_hours right.
    tx.execute("""
      insert into {entries}
        (machine_id, at, reading, new_reading, uncounted_hours, machine_hours, logged_by)
      values ({turn.machine_id}, {new.at}, {new.reading}, {new.new_reading}, {new.uncounted_hours},
        {new.reading}, {turn.engineer.account_id()})
      """)
  }

  settle(edit tx, turn, new.at)
  row.required(tx.one<Logged>("select * from {this_moment}"))
}

// An entry in the future would hold up every true one until then. The margin is for a fast clock.
pub fn check_time(at: Moment) {
  is_past = Moment.epoch() <= at <= Clock.now() + 10m
  _ = error.check_field("at", if is_past { some(at) } else { none }, "must be from 1970 until now")
}

fn overwrite(
  edit tx: Tx,
  engineer: Engineer,
  one: sql.Writable<Entries, sql.Everyone>,
  new: Entry,
) {
  tx.must_change("""
    update {one} set at = {new.at}, reading = {new.reading}, new_reading = {new.new_reading},
      uncounted_hours = {new.uncounted_hours}, logged_by = {engineer.account_id()}
    where true
    """)
}

data Stored is Row { id: Int, entry: Entry, machine_hours: Int }

// Checks a log that has changed at or after `since`, and saves the hours that follow from it.
fn settle(edit tx: Tx, turn: Turn, since: Moment) {
  log = access.editable_entries(turn)
  unchanged = tx.all<Stored>("select * from {log} where at < {since} order by at desc limit 1")
  stored = unchanged + tx.all<Stored>("select * from {log} where at >= {since} order by at")

  first_hours = unchanged.first()?.machine_hours else stored.first()?.entry.starting_hours() else 0
  hours = meter.machine_hours(first_hours, stored.map(each => each.entry)) catch conflict {
    fail refusal(
      conflict,
      "A wrong entry can be corrected or withdrawn. If the meter was replaced, log that first",
    )
  }

  // A late meter replacement moves all that follows by the same amount, which takes one statement.
  var moved = Map<Int, List<Int>>()
  for index, each in stored {
    shift = hours[index] - each.machine_hours
    if shift != 0 { moved.get_or_insert(shift, []).push(each.id) }
  }

  for shift, ids in moved {
    tx.execute("update {log} set machine_hours = machine_hours + {shift} where id = any({ids})")
  }

  tx.must_change("""
    update {access.editable_machines(turn.engineer)}
    set hours = {hours.last()}, read_at = {stored.last()?.entry.at} where id = {turn.machine_id}
    """)
}

// `remedy` says what this caller can do about a meter that would run backward.
pub fn refusal(conflict: meter.Conflict, remedy: Literal) -> error.Error {
  (from, to) = (conflict.earlier.at, conflict.later.at)
  match conflict.fault {
    :runs_backward => error.conflict(
      "the meter would run backward between {from} and {to}. {remedy}",
      code: "meter_runs_backward",
    )
    :outruns_the_clock => error.conflict(
      "the machine would run for more hours than passed between {from} and {to}",
      code: "meter_outruns_the_clock",
    )
  }
}
