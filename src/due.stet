// Tells a customer which of their running parts have reached their suggested replacement age.
import error
import json { Json }
import sql { Row }
import server/db { Tx }
import server/http
import server/verbs { Verbs }
import ./access { Viewer }
import ./advice { Basis, Limit, Policy }
import ./fleet { Cohorts }
import ./life { Span }

pub fn add_routes(edit router: http.Router<Text>) {
  router.read("GET /customers/:id/due-parts", list_due_parts)
}

pub data RunningPart is Row {
  id: Int,
  customer_id: Int,
  machine_id: Int,
  serial: Text,
  position: Text,
  part_number: Text,
  part_name: Text,
  variant_id: Int,
  condition: Text,
  policy: Policy,
  span: Span,
  machine_hours: Int?,
  read_at: Moment?,
}

// It leaves out the supplier, which is the maker's business.
data DuePart is Json {
  id: Int,
  machine_id: Int,
  serial: Text,
  position: Text,
  part_number: Text,
  part_name: Text,
  hours: Int,
  read_at: Moment?,
  replace_at_hours: Int,
  hours_left: Int,
  is_due: Bool,
  basis: Basis,
}

// The counts keep an empty list from being taken for an all-clear.
data DueList is Json { parts: List<DuePart>, running: Int, without_suggestion: Int }

data Lookahead is http.Query { within_hours: Size = 0 }

fn list_due_parts(viewer: Viewer, request: http.Request, id: Int, ahead: Lookahead) -> DueList {
  running = db.snapshot(tx => running_parts(edit tx, viewer, id))
  variant_ids = Set.of(running.map(part => part.variant_id)).keys()
  cohorts = fleet.load(viewer, "variant_id = any({variant_ids})")
  request.compute(() => due_list(running, cohorts, ahead.within_hours))
}

fn running_parts(edit tx: Tx, viewer: Viewer, customer_id: Int) -> List<RunningPart> {
  _ = error.found(
    tx.one<Int>("select id from {access.visible_customers(viewer)} where id = {customer_id}")
  )
  tx.all<RunningPart>("""
    select * from {access.visible_running_parts(viewer)} where customer_id = {customer_id}
    """)
}

// Lists the parts that are due within so many running hours, the most overdue first.
fn due_list(running: [RunningPart], cohorts: Cohorts, within_hours: Size) -> DueList {
  limits = limits_of(running, cohorts)
  var parts = List<DuePart>(), without_suggestion = 0
  for part in running {
    if limits.get((part.variant_id, part.condition)) is some(limit) {
      row = due_part(part, limit)
      if row.hours_left <= within_hours { parts.push(row) }
    } else {
      without_suggestion += 1
    }
  }

  parts.sort_by(part => (part.hours_left, part.id))
  DueList { parts, running: running.size, without_suggestion }
}

// Returns the replacement age of each variant and condition that has one.
fn limits_of(running: [RunningPart], cohorts: Cohorts) -> Map<(Int, Text), Limit> {
  var limits = Map<(Int, Text), Limit>()
  for variant_id, policy in Map.of(running, part => (part.variant_id, part.policy)) {
    wider = advice.assess(fleet.pool(cohorts, cohort => cohort.variant_id == variant_id), policy)
    for cohort, lives in cohorts {
      if cohort.variant_id != variant_id { continue }
      if advice.limit(advice.assess(lives, policy).advice, wider.advice) is some(limit) {
        limits[(variant_id, cohort.condition)] = limit
      }
    }
  }

  limits
}

fn due_part(part: RunningPart, limit: Limit) -> DuePart {
  hours = part.span.life(part.machine_hours else panic("an installation is a reading")).hours
  DuePart {
    id: part.id,
    machine_id: part.machine_id,
    serial: part.serial,
    position: part.position,
    part_number: part.part_number,
    part_name: part.part_name,
    hours,
    read_at: part.read_at,
    replace_at_hours: limit.hours,
    hours_left: limit.hours - hours,
    is_due: hours >= limit.hours,
    basis: limit.basis,
  }
}
