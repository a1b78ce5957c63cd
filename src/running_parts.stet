// Reads a customer's running parts and their like in the fleet, for a due list or a plan.
import error
import sql { Row }
import server/db { Tx }
import ./access { Viewer }
import ./advice { Policy }
import ./fleet { Cohorts }
import ./life { Span }

pub data RunningPart is Row {
  id: Int,
  customer_id: Int,
  machine_id: Int,
  serial: Text,
  position: Text,
  part_number: Text,
  part_name: Text,
  variant_id: Int,
  condition: Text,
  policy: Policy,
  span: Span,
  machine_hours: Int?,
  read_at: Moment?,
}

pub fn RunningPart.hours(self) -> Size {
  @span.life(@machine_hours else panic("an installation is a reading")).hours
}

pub spec fn RunningPart.age(self) -> Int {
  (@span.removed_hours else @machine_hours else 0) - @span.installed_hours
}

pub fn load(edit tx: Tx, viewer: Viewer, customer_id: Int) -> List<RunningPart> {
  _ = error.found(
    tx.one<Int>("select id from {access.visible_customers(viewer)} where id = {customer_id}")
  )
  tx.all<RunningPart>("""
    select * from {access.visible_running_parts(viewer)} where customer_id = {customer_id}
    """)
}

pub fn load_cohorts(edit tx: Tx, viewer: Viewer, running: [RunningPart]) -> Cohorts {
  variant_ids = Set.of(running.map(part => part.variant_id)).keys()
  fleet.load(edit tx, viewer, variant_ids)
}
