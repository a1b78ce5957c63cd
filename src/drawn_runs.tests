// Sends drawn runs of late entries, corrections and withdrawals to the server and to a plain model,
// and compares all the hours and plans that follow from them.
import json
import keys
import random { Rng }
import tasks
import time
import server/scenarios { Reply, TestClient }
import server/test_db
import ./log_model { Machine, Part, Plan, Removal, Request, Visit }
import ./scenes {
  EntryChange, Field, correct_log, correction, json_rows, on_day, set_policy, start_of_day,
  with_field,
}

with scenarios
with keys.Keys, keys.KeyChecks = scenes.test_keys()

// ## Drawing requests

// So few that requests often name the same day.
const days = 24

// The reading is near a neighbor's, so that it often fits, and sometimes just doesn't.
fn draw_visit(edit rng: Rng, machine: Machine, day: Int) -> Visit {
  ran = [0, 0, 1, 2, 5, 9, 20, 48, 49, -1][rng.below(10)]
  visits = machine.log.map(entry => entry.visit)
  reading = if visits.last_where(visit => visit.day <= day) is some(before) {
    before.shown_afterward() + if before.day == day and ran != 1 { 0 } else { ran }
  } else {
    (visits.first()?.reading else 500) - ran
  }

  Visit { day, reading: max(reading, 0) }
}

fn draw_replacement(edit rng: Rng, visit: Visit) -> Visit {
  new_reading = [0, max(visit.reading - 7, 0), visit.reading + 3][rng.below(3)]
  Visit { ..visit, new_reading, uncounted_hours: [0, 0, 4][rng.below(3)] }
}

fn draw_removal(edit rng: Rng, machine: Machine, installed_on: Int) -> Removal {
  visit = draw_visit(edit rng, machine, max(installed_on + rng.below(8) - 1, 0))
  reason = ["failure", "precaution", "other"][rng.below(3)]
  Removal { day: visit.day, reading: visit.reading, reason }
}

fn draw_correction(edit rng: Rng, machine: Machine) -> (Int, Visit) {
  entry = machine.log[rng.below(machine.log.size)]
  was = entry.visit
  visit = match rng.below(5) {
    0 => Visit { ..was, day: max(was.day + rng.below(5) - 2, 0) }
    1 => draw_visit(edit rng, machine, rng.below(days))
    2 => Visit { ..was, reading: max(was.reading + rng.below(7) - 3, 0) }
    3 => Visit { day: was.day, reading: was.reading }
    else => draw_replacement(edit rng, was)
  }

  (entry.id, visit)
}

// A part that's already logged is sent again, with or without its removal.
fn draw_repeat(edit rng: Rng, machine: Machine, part: Part) -> Request {
  visit = draw_visit(edit rng, machine, part.from)
  if part.to is some(day) and rng.below(4) != 0 {
    reading = draw_visit(edit rng, machine, day).reading
    return :install(visit, part.position, Removal { day, reading, reason: "failure" })
  }

  :install(visit, part.position, none)
}

fn draw_request(edit rng: Rng, machine: Machine, day: Int) -> Request {
  visit = draw_visit(edit rng, machine, day)
  part = rng.choice(machine.parts)
  entry = rng.choice(machine.log)
  match rng.below(18) {
    0..=1 => :log(draw_replacement(edit rng, visit))
    2..=4 => {
      removal = if rng.below(2) == 0 { some(draw_removal(edit rng, machine, day)) } else { none }
      :install(visit, ["jaw", "belt", "knife"][rng.below(3)], removal)
    }
    5..=6 if part is some(one) => :remove(one.id, draw_removal(edit rng, machine, one.from))
    7 if part is some(one) => :withdraw_part(one.id)
    8..=10 if entry is some(one) => :withdraw_entry(one.id)
    11..=13 if entry is not none => {
      :correct(List.filled_by(1 + rng.below(2), _ => draw_correction(edit rng, machine)))
    }
    14..=15 if part is some(one) => draw_repeat(edit rng, machine, one)
    else => :log(visit)
  }
}

// ## Sending them

fn visit_json(visit: Visit) -> json.Writer {
  on_day(visit.day, visit.reading)
    .put("new_reading", visit.new_reading)
    .put("uncounted_hours", visit.uncounted_hours)
}

fn removal_json(removal: Removal) -> json.Writer {
  on_day(removal.day, removal.reading).put("reason", removal.reason)
}

fn send(client: TestClient, machine_id: Int, request: Request) -> Reply {
  path = "/machines/{machine_id}"
  match request {
    :log(visit) if visit.new_reading is none => {
      scenes.log_reading(client, visit.day, visit.reading, machine_id)
    }
    :log(visit) => client.post("{path}/meter-replacements", visit_json(visit).finish())
    :correct(corrections) => {
      entries = corrections.map(((id, visit)) => EntryChange {
        ..correction(id, visit.day, visit.reading),
        new_reading: some(visit.new_reading),
        uncounted_hours: visit.uncounted_hours,
      })

      correct_log(client, entries, machine_id)
    }
    :withdraw_entry(id) => client.delete("{path}/log/{id}")
    :install(visit, position, removal) => {
      var body = on_day(visit.day, visit.reading).put("position", position).put("variant_id", 1)
      if removal is some(given) { body = body.object("removal", removal_json(given)) }
      client.post("{path}/parts", body.finish())
    }
    :remove(id, removal) => client.post("/parts/{id}/removal", removal_json(removal).finish())
    :withdraw_part(id) => client.delete("/parts/{id}")
    :self_read(visit) => scenes.send_self_reading(client, visit.day, visit.reading, machine_id)
  }
}

// ## Comparing

data Shown { latest: Text, log: List<Text>, parts: List<Text>, self_reading: Text? }

fn shown_by_server(client: TestClient, machine_id: Int, log: Reply) -> Shown {
  machine = client.get("/machines/{machine_id}")
  parts = client.get("/machines/{machine_id}/parts")
  kept = test_db.rows("""
    select machine_id, extract(day from at - '2020-01-01Z') || ' ' || reading from self_reading
    """)
  Shown {
    latest: "{machine.json_at("read_at")} {machine.json_at("hours")}",
    log: json_rows(log, "items", "at reading new_reading uncounted_hours machine_hours"),
    parts: json_rows(parts, "items", "id installed_at removed_at outcome hours"),
    self_reading: kept.first_where(row => row[0] == "{machine_id}").map(row => row[1] else "null"),
  }
}

fn time_of(day: Int?) -> Text { json.encode(day.map(each => start_of_day(each))) }

fn shown_by_model(machine: Machine) -> Shown {
  last_day = machine.log.last()?.visit.day
  log = machine.log.reversed().map(entry => {
    Visit { day, reading, new_reading, uncounted_hours } = entry.visit
    "{time_of(day)} {reading} {json.encode(new_reading)} {uncounted_hours} {machine.hours_on(day)}"
  })

  parts = machine.parts.sorted_by(part => part.id).map(part => {
    times = "{time_of(part.from)} {time_of(part.to)}"
    "{part.id} {times} {json.quote(part.outcome())} {machine.age_of(part)}"
  })

  latest = "{time_of(last_day)} {json.encode(last_day.map(day => machine.hours_on(day)))}"
  self_reading = machine.self_reading.map(visit => "{visit.day} {visit.reading}")
  Shown { latest, log, parts, self_reading }
}

fn check_table(analyst: TestClient, machines: [Machine]) {
  lives = machines.flat_map(machine => {
    machine.parts.map(part => (machine.age_of(part), "{part.outcome()}"))
  })

  expected = Set.of(lives.map(life => life.0)).keys().sorted().map(age => {
    ended = ["failed", "removed_working", "running"].map(outcome => {
      "{lives.count(life => life.0 == age and life.1 == outcome)}"
    })

    "{age} {lives.count(life => life.0 >= age)} {ended.join(" ")}"
  })

  fields = "hours at_risk failed removed_working running"
  expect json_rows(analyst.get("/part-types/1/survival"), "rows", fields) == expected
}

// Returns each state that the model can reach by giving these answers, in any order.
fn explanations(machine: Machine, calls: [(Request, Reply)]) -> List<Machine> {
  if calls.is_empty() { return [machine] }
  var reached = List<Machine>()
  for index, (request, reply) in calls {
    var after = copy machine
    new_id = if request is :install(_, _, _) and reply.status() == 201 {
      reply.int_at("id")
    } else {
      0
    }

    if after.answer(request, new_id) == reply.status() {
      reached.append(explanations(after, calls[..index] + calls[index + 1..]))
    }
  }

  reached
}

// Has the model follow the server through these requests, and returns how many were saved.
fn send_at_once(client: TestClient, id: Int, edit machine: Machine, requests: [Request]) -> Int {
  calls = tasks.map_index(requests.size, i => (requests[i], send(client, id, requests[i])))
  log = client.get("/machines/{id}/log")
  shown = shown_by_server(client, id, log)
  possible = explanations(machine, calls)
  expect possible.map(state => shown_by_model(state)).has(shown)

  machine = possible.first_where(state => shown_by_model(state) == shown) else never
  size = machine.log.size
  for i, edit entry in machine.log { entry.id = log.int_at("items.{size - 1 - i}.id") }
  calls.count(call => call.1.status() < 300)
}

fn compare_run(field: Field, seed: Int, rounds: Int, at_once: Int) {
  _ = scenes.add_machine("M-2")
  var saved = 0
  var rng = random.new(u64(seed)), machines = [Machine {}, Machine {}]
  for _ in 0..rounds {
    // The second machine is there to show that a change stays within its own log.
    index = if rng.below(5) == 0 { 1 } else { 0 }
    requests = List.filled_by(at_once, _ => {
      day = rng.below(days)
      draw_request(edit rng, machines[index], day)
    })

    saved += send_at_once(field.engineer, index + 1, edit machines[index], requests)
    check_table(field.analyst, machines)
  }

  // A run that's nearly all refused would show little.
  expect saved * 3 >= rounds * at_once
}

// Each seed takes a few seconds.
type FewSeeds = Int where 0 <= it < 12

test "hours and ages agree with a plain model after each drawn request" (seed: FewSeeds) {
  set_time_limit(5m)
  with_field(field => compare_run(field, seed, rounds: 150, at_once: 1))
}

test "three requests at once end as they would have in some order" (seed: FewSeeds) {
  set_time_limit(5m)
  with_field(field => compare_run(field, seed, rounds: 40, at_once: 3))
}

// ## Plans

// The days are often just under, exactly or just over 30 or 365 apart.
fn draw_for_plan(edit rng: Rng, machine: Machine) -> Request {
  is_self_read = rng.below(3) == 0
  near = if is_self_read { machine.log.last() } else { rng.choice(machine.log) }
  day = (near?.visit.day else 0) + [0, 1, 2, 5, 29, 30, 364, 365][rng.below(8)]
  if is_self_read { return :self_read(draw_visit(edit rng, machine, day)) }
  draw_request(edit rng, machine, day % 1000)
}

// Machine 1's parts are all of one variant and condition, so the table has their age.
fn check_plan(field: Field, machine: Machine, until: Int) {
  report = field.analyst.get("/part-types/1/survival")
  expected = match report.text_at("summary.suggestion.verdict") {
    "replace_at" => machine.plan(report.int_at("summary.suggestion.replace_at_hours"), "", until)
    "fails_when_new" => machine.plan(none, "early_failures", until)
    else => machine.plan(none, "no_suggestion", until)
  }

  reply = field.customer.get("/customers/1/service-plan?until={time.date(start_of_day(until))}")
  var parts = json_rows(reply, "parts", "id hours self_read hours_per_day")
  for i, edit row in parts {
    due_on = time.Date.read(reply.text_at("parts.{i}.due_on")) else panic("due_on isn't a date")
    row.add(" {time.days_between(time.date(start_of_day(0)), due_on)}")
  }

  unplanned = json_rows(reply, "unplanned", "id hours self_read reason")
  expect Plan { parts, unplanned, later: reply.int_at("later") } == expected

  planned = json_rows(reply, "parts", "id")
  due = json_rows(field.customer.get("/customers/1/due-parts"), "parts", "id")
  expect due.all(id => planned.has(id))
}

test "plans agree with the model while self-readings race with changes to the log" (
  seed: FewSeeds,
) {
  set_time_limit(5m)
  with_field(field => {
    _ = set_policy(field.analyst, min_at_risk: 2, target_survival: 0.6)
    _ = scenes.add_machine("M-2", scenes.add_customer("Bakery"))
    var rng = random.new(u64(seed)), own = Machine {}, other = Machine {}, saved = 0
    failure = Removal { day: 10, reading: 60, reason: "failure" }
    failures: List<Request> = ["left", "right"].map(side => {
      Request.install(Visit { day: 0, reading: 0 }, side, failure)
    })

    _ = send_at_once(field.engineer, 2, edit other, failures)
    for _ in 0..50 {
      requests = List.filled_by(3, _ => draw_for_plan(edit rng, own))
      saved += send_at_once(field.engineer, 1, edit own, requests)
      check_table(field.analyst, [own, other])
      check_plan(field, own, until: rng.below(3000))
    }

    expect saved >= 50
  })
}
