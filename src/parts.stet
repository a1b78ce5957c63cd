// Installing and removing parts. Each of those is also a reading in the machine's log, and the
// database keeps a part's times and hours equal to those entries'.
import error
import json { Json }
import sql { Row }
import server/db { Page, Tx }
import server/http { Created }
import server/row
import server/row_ids { Id }
import server/verbs { Verbs }
import ./access { Employee, Engineer, Parts, Turn }
import ./catalog
import ./inputs { Name, Paging }
import ./life { Outcome, Reason, Span }
import ./logbook
import ./machines { Machine }
import ./meter { Entry, Reading }

pub fn add_routes(edit router: http.Router<Text>) {
  router.query("GET /machines/:id/parts", list_parts)
  router.query("GET /parts/:id", show_part)
  router.change("POST /machines/:id/parts", install)
  router.change("POST /parts/:id/removal", remove)
  router.change("DELETE /parts/:id", withdraw)
}

// ## Reading

data Stored is Row {
  id: Id<Parts>,
  machine_id: Int,
  position: Text,
  variant_id: Int,
  condition: Text,
  installed_at: Moment,
  removed_at: Moment?,
  span: Span,
}

data Part {
  id: Id<Parts>,
  machine_id: Int,
  position: Text,
  variant_id: Int,
  condition: Text,
  installed_at: Moment,
  removed_at: Moment?,
  removal_reason: Reason?,
  outcome: Outcome,
  hours: Int,
}

Part is Json { writes_null = true }

fn Stored.view(self, machine: Machine) -> Part {
  so_far = @span.life(machine.hours else panic("an installation is a reading"))
  Part {
    id: @id,
    machine_id: @machine_id,
    position: @position,
    variant_id: @variant_id,
    condition: @condition,
    installed_at: @installed_at,
    removed_at: @removed_at,
    removal_reason: @span.removal_reason,
    outcome: so_far.outcome,
    hours: so_far.hours,
  }
}

data Filter is http.Query { running: Bool? = none }

fn list_parts(
  employee: Employee,
  edit tx: Tx,
  id: Int,
  filter: Filter,
  paging: Paging,
) -> Page<Part> {
  machine = machines.find(employee.viewer, edit tx, id)
  var rows = access.parts(employee).where("machine_id = {id}")
  if filter.running is some(running) { rows = rows.where("(removed_at is null) = {running}") }
  page = tx.page<Stored>(rows, "id", paging.page())
  Page { items: page.items.map(part => part.view(machine)), next: page.next }
}

fn show_part(employee: Employee, edit tx: Tx, id: Int) -> Part {
  part = error.found(tx.find<Stored>(access.parts(employee), id))
  part.view(machines.find(employee.viewer, edit tx, part.machine_id))
}

// ## Writing

data Removal is Json { at: Moment, reading: Reading, reason: Reason }

data Installation is Json {
  at: Moment,
  reading: Reading,
  position: Name,
  variant_id: Int,
  condition: Name? = none,   // The machine's, unless this part works in another.
  removal: Removal? = none,  // Needed for a past part, if its successor is already logged.
}

fn install(engineer: Engineer, edit tx: Tx, id: Int, new: Installation) -> Created<Part> {
  turn = access.take_turn(edit tx, engineer, id)
  machine = machines.find(engineer.employee.viewer, edit tx, id)
  check_position(edit tx, turn, new.position)
  condition = new.condition else machine.condition
  catalog.check_condition(edit tx, engineer.employee, condition)
  catalog.check_variant(edit tx, engineer.employee, new.variant_id)

  entry = logbook.record(edit tx, turn, Entry.plain(new.at, new.reading))
  part_id = row.required(tx.execute_one<Int>("""
    insert into {access.editable_parts(turn)}
      (machine_id, position, variant_id, condition, installed_at, installed_hours)
    values ({id}, {new.position}, {new.variant_id}, {condition}, {entry.at}, {entry.machine_hours})
    returning id
    """))

  if new.removal is some(removal) { record_removal(edit tx, turn, part_id, removal) }
  Created(show_part(engineer.employee, edit tx, part_id))
}

// A position that the machine already has stays usable, even if it wouldn't do as a new name.
fn check_position(edit tx: Tx, turn: Turn, position: Name) {
  inputs.check_new_name("position", position, is_stored: () => {
    tx.all<Text>("select distinct position from {access.editable_parts(turn)}").has(position)
  })
}

fn take_turn_for_part(edit tx: Tx, engineer: Engineer, id: Int) -> Turn {
  machine_id =
    tx.one<Int>("select machine_id from {access.parts(engineer.employee)} where id = {id}")
  access.take_turn(edit tx, engineer, error.found(machine_id))
}

fn remove(engineer: Engineer, edit tx: Tx, id: Int, removal: Removal) -> Part {
  turn = take_turn_for_part(edit tx, engineer, id)
  record_removal(edit tx, turn, id, removal)
  show_part(engineer.employee, edit tx, id)
}

fn record_removal(edit tx: Tx, turn: Turn, id: Int, removal: Removal) {
  part = error.found(tx.find<Stored>(access.editable_parts(turn), id))
  if part.removed_at is some(at) {
    fail error.conflict("the part was removed at {at}", code: "already_removed")
  }

  if removal.at < part.installed_at {
    fail error.conflict("the part wasn't installed until {part.installed_at}", code: "too_early")
  }

  entry = logbook.record(edit tx, turn, Entry.plain(removal.at, removal.reading))
  tx.must_change("""
    update {access.editable_parts(turn)}
    set removed_at = {entry.at}, removed_hours = {entry.machine_hours},
      removal_reason = {removal.reason}
    where id = {id}
    """)
}

// For a part that was logged wrongly, which can then be logged again. Its readings stay in the log.
fn withdraw(engineer: Engineer, edit tx: Tx, id: Int) {
  turn = take_turn_for_part(edit tx, engineer, id)
  tx.must_change("delete from {access.editable_parts(turn)} where id = {id}")
}
