// The machines in the field, whose they are, and the conditions that they work in.
import error
import json { Json }
import sql { Row }
import server/db { Page, Tx }
import server/http { Created }
import server/row_ids { Id }
import server/verbs { Verbs }
import ./access { Engineer, Machines, Viewer }
import ./catalog
import ./customers
import ./inputs { Name, Paging }

pub fn add_routes(edit router: http.Router<Text>) {
  router.read("GET /machines", list_machines)
  router.query("GET /machines/:id", find)
  router.change("POST /machines", add_machine)
  router.change("PATCH /machines/:id", change_machine)
}

pub data Machine {
  id: Id<Machines>,
  serial: Text,
  customer_id: Int,
  condition: Text,
  hours: Int?,  // This and `read_at` are from the latest entry in its log.
  read_at: Moment?,
}

pub Machine is Json { writes_null = true }
pub Machine is Row

data Filter is http.Query { customer_id: Int? = none, serial: Name? = none }

fn list_machines(viewer: Viewer, filter: Filter, paging: Paging) -> Page<Machine> {
  var rows = access.visible_machines(viewer)
  if filter.customer_id is some(id) { rows = rows.where("customer_id = {id}") }
  if filter.serial is some(serial) {
    rows = rows.where("folded_name(serial) = folded_name({serial})")
  }

  db.page<Machine>(rows, "id", paging.page())
}

pub fn find(viewer: Viewer, edit tx: Tx, id: Int) -> Machine {
  error.found(tx.find<Machine>(access.visible_machines(viewer), id))
}

data Details is Json, Row { serial: Name, customer_id: Int, condition: Name }

fn add_machine(engineer: Engineer, edit tx: Tx, new: Details) -> Created<Machine> {
  inputs.check_new_name("serial", new.serial, is_stored: () => false)
  check_details(edit tx, engineer, new)
  added = tx.execute_one<Machine>("""
    insert into {access.editable_machines(engineer)} (serial, customer_id, condition)
    values ({new.serial}, {new.customer_id}, {new.condition}) on conflict do nothing returning *
    """)
  Created(added else fail error.conflict("a machine has that serial", code: "already_listed"))
}

data Editable is Row { id: Int, details: Details }

fn change_machine(engineer: Engineer, edit tx: Tx, id: Int, patch: http.Patch<Details>) -> Machine {
  machines = access.editable_machines(engineer)
  before = error.found(tx.find_for_update<Editable>(machines, id))
  details = patch.applied_to(before.details)
  inputs.check_new_name(
    "serial",
    details.serial,
    is_stored: () => details.serial == before.details.serial,
  )
  check_details(edit tx, engineer, details)
  tx.save(machines, before, Editable { id, details })
  find(engineer.employee.viewer, edit tx, id)
}

fn check_details(edit tx: Tx, engineer: Engineer, details: Details) {
  customers.check_customer(edit tx, engineer.employee, details.customer_id)
  catalog.check_condition(edit tx, engineer.employee, details.condition)
}
