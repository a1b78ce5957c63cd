// Tells a customer which of their running parts fall due by a date, if each machine keeps its pace.
import format { Flat }
import json { Json }
import time { Date }
import server/db
import server/http
import server/verbs { Verbs }
import ./access { Viewer }
import ./due_ages { Guidance, fails_early, is_due_within, limit_after, peers_of }
import ./due_rows { DuePart }
import ./fleet { Cohorts }
import ./inputs
import ./pace { HoursPerDay }
import ./running_parts { RunningPart }
import ./snapshot
import ./usage { Usage, Usages }

pub fn add_routes(edit router: http.Router<Text>) {
  router.read("GET /customers/:id/service-plan", show_plan)
}

data Planned { part: Flat<DuePart>, due_on: Date, self_read: Bool, hours_per_day: HoursPerDay? }
Planned is Json { writes_null = true }

type Reason = early_failures | no_suggestion | no_pace

data Unplanned {
  id: Int,
  machine_id: Int,
  serial: Text,
  position: Text,
  part_number: Text,
  part_name: Text,
  hours: Int,
  read_at: Moment,
  self_read: Bool,
  reason: Reason,
}

data Total { part_number: Text, part_name: Text, quantity: Int }

data Plan is Json {
  parts: List<Planned>,
  unplanned: List<Unplanned>,
  later: Int,
  totals: List<Total>,
}

data Horizon is http.Query { until: Date }

fn show_plan(viewer: Viewer, request: http.Request, id: Int, query: http.Later<Horizon>) -> Plan {
  // All that it reads is of one moment.
  claim never uses db.Db except [db.long_snapshot, db.Tx.one, db.Tx.all]
  claim db.long_snapshot.calls.size <= 1

  until = inputs.exact_query(request, query).until
  snapshot.run(tx => {
    running = running_parts.load(edit tx, viewer, id)
    usages = usage.load(edit tx, viewer, Set.of(running.map(part => part.machine_id)).keys())
    cohorts = running_parts.load_cohorts(edit tx, viewer, running)
    var plan = request.compute(() => service_plan(running, usages, cohorts, until))
    due_rows.name_failures(edit tx, viewer, visit => {
      for edit row in plan.parts { visit(edit row.part.value) }
    })

    plan
  })
}

// ## One part

type Placement = planned(Planned) | unplanned(Unplanned) | later

fn at_latest_point(logged: RunningPart, machine: Usage) -> RunningPart {
  RunningPart {
    ..logged,
    machine_hours: logged.machine_hours.map(hours => hours + machine.latest.unlogged_hours),
    read_at: machine.latest.point.at,
  }
}

fn place(logged: RunningPart, guidance: Guidance, machine: Usage, until: Date) -> Placement {
  part = at_latest_point(logged, machine)
  limit = guidance.limit_at(part.hours()) else {
    reason: Reason = if guidance.fails_early { :early_failures } else { :no_suggestion }
    return :unplanned(unplanned_part(part, machine, reason))
  }

  hours_left = limit.hours - part.hours()
  due_on = if hours_left <= 0 {
    time.date(machine.latest.point.at)
  } else {
    steady = machine.pace else return :unplanned(unplanned_part(part, machine, :no_pace))
    steady.day_reached(machine.latest.point.at, hours_left, until) else return :later
  }

  :planned(Planned {
    part: Flat(due_rows.due_part(part, limit)),
    due_on,
    self_read: machine.latest.self_read,
    hours_per_day: machine.pace?.hours_per_day(),
  })
}

fn unplanned_part(part: RunningPart, machine: Usage, reason: Reason) -> Unplanned {
  Unplanned {
    id: part.id,
    machine_id: part.machine_id,
    serial: part.serial,
    position: part.position,
    part_number: part.part_number,
    part_name: part.part_name,
    hours: part.hours(),
    read_at: machine.latest.point.at,
    self_read: machine.latest.self_read,
    reason,
  }
}

// ## What a plan has to say

spec fn age_of(part: RunningPart, machine: Usage) -> Int {
  latest_hours = (part.machine_hours else 0) + machine.latest.unlogged_hours
  (part.span.removed_hours else latest_hours) - part.span.installed_hours
}

spec type Section = parts | unplanned(Reason) | later

spec fn section_for(part: RunningPart, usages: Usages, cohorts: Cohorts, until: Date) -> Section? {
  machine = try usages.get(part.machine_id)
  limit = limit_after(part, age_of(part, machine), cohorts) else return :unplanned(
    if fails_early(part, cohorts) { :early_failures } else { :no_suggestion }
  )

  left = limit.hours - age_of(part, machine)
  if left <= 0 { return :parts }
  steady = machine.pace else return :unplanned(:no_pace)
  if steady.has_run_by(machine.latest.point.at, left, until.day_number()) { :parts } else { :later }
}

spec fn Planned.describes(self, part: RunningPart, usages: Usages, cohorts: Cohorts) -> Bool {
  machine = usages.get(part.machine_id) else return false
  (row, age) = (@part.value, age_of(part, machine))
  (row.id, row.machine_id, row.serial) == (part.id, part.machine_id, part.serial)
    and (row.position, row.part_number, row.part_name)
      == (part.position, part.part_number, part.part_name)
    and row.read_at == machine.latest.point.at
    and @self_read == machine.latest.self_read
    and limit_after(part, age, cohorts) is some(limit)
    and (row.hours, row.replace_at_hours, row.basis) == (age, limit.hours, limit.basis)
    and row.hours_left == limit.hours - age
    and row.is_due == (age >= limit.hours)
    and row.has_own_source(part)
    and @is_dated_by(machine)
}

spec fn Planned.is_dated_by(self, machine: Usage) -> Bool {
  (start, left, day) = (machine.latest.point.at, @part.value.hours_left, @due_on.day_number())
  if @hours_per_day != machine.pace?.hours_per_day() { return false }
  if left <= 0 { return @due_on == time.date(start) }
  machine.pace is some(steady)
    and steady.has_run_by(start, left, day)
    and not steady.has_run_by(start, left, day - 1)
}

// No date rests on an age that too few parts have reached, or promises hours that the part's like
// contradict.
spec fn Planned.has_sound_age(self, part: RunningPart, cohorts: Cohorts) -> Bool {
  DuePart { id, basis, replace_at_hours, is_due, .. } = @part.value
  part.id == id
    and peers_of(part, basis).supports(replace_at_hours, cohorts)
    and (is_due or not peers_of(part, :same_condition).contradicts(replace_at_hours, cohorts))
}

spec fn Unplanned.explains(
  self,
  part: RunningPart,
  usages: Usages,
  cohorts: Cohorts,
  until: Date,
) -> Bool {
  machine = usages.get(part.machine_id) else return false
  (@id, @machine_id, @serial, @position) == (part.id, part.machine_id, part.serial, part.position)
    and (@part_number, @part_name, @hours)
      == (part.part_number, part.part_name, age_of(part, machine))
    and (@read_at, @self_read) == (machine.latest.point.at, machine.latest.self_read)
    and section_for(part, usages, cohorts, until) is some(:unplanned(reason))
    and @reason == reason
}

// ## The plan

fn service_plan(running: [RunningPart], usages: Usages, cohorts: Cohorts, until: Date) -> Plan {
  // Each part is in its own section, once, and in no other.
  claim result.parts.size + result.unplanned.size + result.later == running.size
  claim every id: Int {
    result.parts.count(row => row.part.value.id == id) == running.count(
      part => part.id == id and section_for(part, usages, cohorts, until) is some(:parts)
    )
  }

  claim every id: Int {
    result.unplanned.count(row => row.id == id) == running.count(
      part => part.id == id and section_for(part, usages, cohorts, until) is some(:unplanned(_))
    )
  }

  claim result.later
    == running.count(part => section_for(part, usages, cohorts, until) is some(:later))
  claim every row in result.parts {
    any part in running { row.describes(part, usages, cohorts) }
  }

  claim every row in result.unplanned {
    any part in running { row.explains(part, usages, cohorts, until) }
  }

  // No self-reading, pace or date hides a part that's due on the due list.
  claim every part in running {
    if is_due_within(part, cohorts, 0) {
      any row in result.parts { row.part.value.id == part.id }
    }
  }

  claim every row in result.parts {
    any part in running { row.has_sound_age(part, cohorts) }
  }

  claim every i in 1..result.parts.size {
    (a, b) = (result.parts[i - 1], result.parts[i])
    a.due_on < b.due_on or a.due_on == b.due_on and a.part.value.id <= b.part.value.id
  }

  claim every i in 1..result.unplanned.size { result.unplanned[i - 1].id <= result.unplanned[i].id }
  claim result.totals == totals_of(result.parts)

  guidance = due_ages.guidance_for(running, cohorts)
  var parts = List<Planned>(), unplanned = List<Unplanned>(), later = 0
  for index, part in running {
    invariant every id: Int {
      parts.count(row => row.part.value.id == id) == running[..index].count(each => {
        each.id == id and section_for(each, usages, cohorts, until) is some(:parts)
      })
    }

    invariant every id: Int {
      unplanned.count(row => row.id == id) == running[..index].count(each => {
        each.id == id and section_for(each, usages, cohorts, until) is some(:unplanned(_))
      })
    }

    invariant every row in parts {
      any each in running { row.describes(each, usages, cohorts) }
    }

    invariant every row in parts {
      any each in running { row.has_sound_age(each, cohorts) }
    }

    invariant every row in unplanned {
      any each in running { row.explains(each, usages, cohorts, until) }
    }

    machine = usages.get(part.machine_id) else panic("an installation is a reading")
    match place(part, guidance[index], machine, until) {
      :planned(row) => parts.push(row)
      :unplanned(row) => unplanned.push(row)
      :later => later += 1
    }
  }

  parts.sort_by(row => (row.due_on, row.part.value.id))
  unplanned.sort_by_int(row => row.id)
  totals = totals_of(parts)
  Plan { parts, unplanned, later, totals }
}

spec fn Planned.is_a(self, number: Str, name: Str) -> Bool {
  @part.value.part_number == number and @part.value.part_name == name
}

fn totals_of(parts: [Planned]) -> List<Total> {
  claim result.sum(total => total.quantity) == parts.size
  claim every total in result {
    total.quantity == parts.count(row => row.is_a(total.part_number, total.part_name))
  }

  // No part type is left out.
  claim every row in parts {
    any total in result { row.is_a(total.part_number, total.part_name) }
  }

  var quantities = Map<(Text, Text), Int>()
  for done, row in parts {
    invariant quantities.values().sum() == done
    invariant every part_type: (Text, Text) {
      (quantities.get(part_type) else 0)
        == parts[..done].count(each => each.is_a(part_type.0, part_type.1))
    }

    quantities.increment((row.part.value.part_number, row.part.value.part_name))
  }

  quantities
    .map(((part_number, part_name), quantity) => Total { part_number, part_name, quantity })
    .sorted_by(total => total.part_number)
}
