// Tells a customer which of their running parts fall due by a date, if each machine keeps its pace.
import format { Flat }
import json { Json }
import time { Date }
import server/db
import server/http
import server/verbs { Verbs }
import ./access { Viewer }
import ./due { DuePart, Guidance, RunningPart }
import ./fleet { Cohorts }
import ./inputs
import ./pace { HoursPerDay }
import ./usage { Usage, Usages }

pub fn add_routes(edit router: http.Router<Text>) {
  router.read("GET /customers/:id/service-plan", show_plan)
}

data Planned { part: Flat<DuePart>, due_on: Date, self_read: Bool, hours_per_day: HoursPerDay? }
Planned is Json { writes_null = true }

type Reason = early_failures | no_suggestion | no_pace

data Unplanned {
  id: Int,
  machine_id: Int,
  serial: Text,
  position: Text,
  part_number: Text,
  part_name: Text,
  hours: Int,
  read_at: Moment,
  self_read: Bool,
  reason: Reason,
}

data Total { part_number: Text, part_name: Text, quantity: Int }

data Plan is Json {
  parts: List<Planned>,
  unplanned: List<Unplanned>,
  later: Int,
  totals: List<Total>,
}

data Horizon is http.Query { until: Date }

fn show_plan(viewer: Viewer, request: http.Request, id: Int, query: http.Later<Horizon>) -> Plan {
  until = inputs.exact_query(request, query).until

  // One snapshot, so that a part's hours and its machine's pace come from the same log.
  (running, usages) = db.snapshot(tx => {
    parts = due.running_parts(edit tx, viewer, id)
    machine_ids = Set.of(parts.map(part => part.machine_id)).keys()
    (parts, usage.load(edit tx, viewer, machine_ids))
  })

  cohorts = due.load_cohorts(viewer, running)
  request.compute(() => service_plan(running, usages, cohorts, until))
}

// ## One part

type Placement = planned(Planned) | unplanned(Unplanned) | later

fn at_latest_point(logged: RunningPart, machine: Usage) -> RunningPart {
  RunningPart {
    ..logged,
    machine_hours: logged.machine_hours.map(hours => hours + machine.latest.unlogged_hours),
    read_at: machine.latest.point.at,
  }
}

fn place(logged: RunningPart, guidance: Guidance, machine: Usage, until: Date) -> Placement {
  part = at_latest_point(logged, machine)
  limit = guidance.limit_at(part.hours()) else {
    reason: Reason = if guidance.fails_early { :early_failures } else { :no_suggestion }
    return :unplanned(unplanned_part(part, machine, reason))
  }

  hours_left = limit.hours - part.hours()
  due_on = if hours_left <= 0 {
    time.date(machine.latest.point.at)
  } else {
    steady = machine.pace else return :unplanned(unplanned_part(part, machine, :no_pace))
    steady.day_reached(machine.latest.point.at, hours_left, until) else return :later
  }

  :planned(Planned {
    part: Flat(due.due_part(part, limit)),
    due_on,
    self_read: machine.latest.self_read,
    hours_per_day: machine.pace?.hours_per_day(),
  })
}

fn unplanned_part(part: RunningPart, machine: Usage, reason: Reason) -> Unplanned {
  Unplanned {
    id: part.id,
    machine_id: part.machine_id,
    serial: part.serial,
    position: part.position,
    part_number: part.part_number,
    part_name: part.part_name,
    hours: part.hours(),
    read_at: machine.latest.point.at,
    self_read: machine.latest.self_read,
    reason,
  }
}

// ## The plan

fn service_plan(running: [RunningPart], usages: Usages, cohorts: Cohorts, until: Date) -> Plan {
  guidance = due.guidance_for(running, cohorts)
  var parts = List<Planned>(), unplanned = List<Unplanned>(), later = 0
  for index, part in running {
    machine = usages.get(part.machine_id) else panic("an installation is a reading")
    match place(part, guidance[index], machine, until) {
      :planned(row) => parts.push(row)
      :unplanned(row) => unplanned.push(row)
      :later => later += 1
    }
  }

  parts.sort_by(row => (row.due_on, row.part.value.id))
  unplanned.sort_by_int(row => row.id)
  totals = totals_of(parts)
  Plan { parts, unplanned, later, totals }
}

fn Planned.part_type(self) -> (Text, Text) { (@part.value.part_number, @part.value.part_name) }

fn totals_of(parts: [Planned]) -> List<Total> {
  var quantities = Map<(Text, Text), Int>()
  for row in parts { quantities.increment(row.part_type()) }
  quantities
    .map(((part_number, part_name), quantity) => Total { part_number, part_name, quantity })
    .sorted_by(total => total.part_number)
}
