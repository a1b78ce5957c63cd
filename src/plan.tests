import keys
import server/scenarios { Reply }
import ./scenes {
  Field, add_customer, add_machine, add_past_part, add_user, admin, install_part, listed,
  log_reading, on, replace_meter, send_self_reading, set_policy, with_field,
}

with scenarios
with keys.Keys, keys.KeyChecks = scenes.test_keys()

// Another customer's jaws of variant 1 fail at this age.
fn log_failures(count: Int, hours: Int, condition: Str) {
  machine = add_machine("{condition} line", add_customer("Bakery"), condition)
  for n in 0..count {
    _ = add_past_part(admin(), (0, 0), (500, hours), position: "{n}", machine: machine)
  }
}

// Runs a scene in which jaws are replaced at 3,000 hours. The next part is 11.
fn with_jaws(scene: fn(Field)) {
  with_field(field => {
    log_failures(10, hours: 3000, condition: "dry")
    scene(field)
  })
}

fn log_ten_hours_a_day(machine: Int = 1) {
  _ = install_part(admin(), on("2025-01-01"), 0, machine: machine)
  _ = log_reading(admin(), on("2025-04-11"), 1000, machine)
}

fn plan_until(field: Field, until: Str) -> Reply {
  field.customer.get("/customers/1/service-plan?until={until}")
}

test "a part is in the plans that reach the day on which it falls due" {
  with_jaws(field => {
    log_ten_hours_a_day()
    expect plan_until(field, "2025-10-28").body
      == `{"parts":[{"id":11,"machine_id":1,"serial":"M-1","position":"jaw","part_number":"SJ-40",`
        + `"part_name":"Sealing jaw","hours":1000,"read_at":"2025-04-11T00:00:00.000Z",`
        + `"replace_at_hours":3000,"hours_left":2000,"is_due":false,"basis":"same_condition",`
        + `"set_by":null,"due_on":"2025-10-28","self_read":false,"hours_per_day":10.00}],`
        + `"unplanned":[],"later":0,`
        + `"totals":[{"part_number":"SJ-40","part_name":"Sealing jaw","quantity":1}]}`
    expect plan_until(field, "2025-10-27").body
      == `{"parts":[],"unplanned":[],"later":1,"totals":[]}`
  })
}

test "a pace is measured from the latest entry that's at least 365 days back" {
  with_jaws(field => {
    for (date, reading) in [("2023-01-01", 0), ("2024-01-01", 100), ("2024-01-02", 110)] {
      _ = log_reading(field.engineer, on(date), reading)
    }

    _ = install_part(field.engineer, on("2024-12-31"), 7400)
    expect listed(plan_until(field, "2025-12-31"), "parts", "hours_per_day due_on")
      == "20.00 2025-05-30"
  })
}

test "each machine has its own pace, which may be capped, 0 or unknown" {
  with_jaws(field => {
    for n, (day, reading) in [(31, 700), (31, 744), (31, 0), (30, 500)] {
      machine = add_machine("L-{n + 1}")
      _ = install_part(field.engineer, on("2025-01-01"), 0, machine: machine)
      _ = log_reading(field.engineer, on("2025-01-{day}"), reading, machine)
    }

    for until in ["2025-12-31", "9999-12-31"] {
      reply = plan_until(field, until)
      expect listed(reply, "parts", "serial hours_per_day due_on")
        == "L-2 24.00 2025-05-05, L-1 23.33 2025-05-09"
      expect reply.json_at("unplanned")
        == `[{"id":14,"machine_id":6,"serial":"L-4","position":"jaw","part_number":"SJ-40",`
          + `"part_name":"Sealing jaw","hours":500,"read_at":"2025-01-30T00:00:00.000Z",`
          + `"self_read":false,"reason":"no_pace"}]`
      expect reply.int_at("later") == 1
      expect listed(reply, "totals", "part_number quantity") == "SJ-40 2"
    }
  })
}

test "a part that's due is in every plan, even with no pace or a pace of 0" {
  with_field(field => {
    log_failures(10, hours: 100, condition: "dry")
    _ = install_part(field.engineer, on("2025-01-01"), 0)
    _ = field.engineer.post(
      "/machines/1/readings",
      `{"at":"2025-01-11T00:30:00+01:00","reading":100}`,
    )
    reply = plan_until(field, "0000-01-01")
    expect listed(reply, "parts", "hours_left is_due due_on") == "0 true 2025-01-10"
    expect reply.json_at("parts.0.hours_per_day") == "null"

    _ = log_reading(field.engineer, on("2026-06-01"), 100)
    expect listed(plan_until(field, "2025-01-01"), "parts", "hours_per_day due_on")
      == "0.00 2026-06-01"
  })
}

test "a part with no age is unplanned, and one with a contradicted age until it reaches it" {
  with_field(field => {
    log_failures(200, hours: 5000, condition: "dry")
    log_failures(8, hours: 100, condition: "wet")
    wet = add_machine("M-2", condition: "wet")
    log_ten_hours_a_day(wet)
    _ = field.analyst.post("/part-types", `{"number":"B-7","name":"Belt"}`)
    _ = field.analyst.post("/part-types/2/variants", `{"supplier":"Adler","revision":"A"}`)
    _ = install_part(field.engineer, on("2025-01-01"), 0, "belt", variant: 4, machine: wet)

    reply = plan_until(field, "2030-01-01")
    expect reply.int_at("parts.size") == 0
    expect listed(reply, "unplanned", "position reason") == "jaw early_failures, belt no_suggestion"

    _ = send_self_reading(field.customer, on("2025-12-31"), 5100, wet)
    after = plan_until(field, "2025-01-01")
    expect listed(after, "parts", "position hours_left is_due basis due_on")
      == "jaw -100 true all_conditions 2025-12-31"
    expect listed(after, "unplanned", "position hours self_read read_at")
      == "belt 5100 true 2025-12-31T00:00:00.000Z"
    expect field.customer.get("/customers/1/due-parts").int_at("parts.size") == 0
  })
}

test "a plan names the parts whose own condition fails when new, before it asks for a pace" {
  with_field(field => {
    log_failures(10, hours: 0, condition: "dry")
    _ = install_part(field.engineer, on("2025-01-01"), 0)
    _ = install_part(field.engineer, on("2025-01-01"), 0, "other", variant: 2)
    expect listed(plan_until(field, "2030-01-01"), "unplanned", "position reason")
      == "jaw early_failures, other no_suggestion"
  })
}

test "totals count each part type over its variants, in order of number" {
  with_jaws(field => {
    _ = field.analyst.post("/part-types", `{"number":"B-7","name":"Toothed belt"}`)
    _ = field.analyst.post("/part-types/2/variants", `{"supplier":"Adler","revision":"A"}`)
    for variant in [3, 4] {
      for n in 0..10 {
        _ = add_past_part(admin(), (0, 0), (500, 3000), "failure", "{variant} {n}", variant, 2)
      }
    }

    log_ten_hours_a_day()
    for variant in [4, 3, 2] {
      _ = install_part(admin(), on("2025-01-01"), 0, "{variant}", variant)
    }

    _ = install_part(admin(), on("2025-04-11"), 1000, "young belt", variant: 4)

    reply = plan_until(field, "2025-10-28")
    expect listed(reply, "parts", "position") == "jaw, 4, 3"
    expect listed(reply, "totals", "part_number part_name quantity")
      == "B-7 Toothed belt 1, SJ-40 Sealing jaw 2"
  })
}

// Gives M-1 two parts of a variant on 1 January. The second fails on 1 March, at 1,000 hours.
fn log_pair(name: Str, variant: Int = 1) {
  start = on("2025-01-01")
  _ = install_part(admin(), start, 0, "left {name}", variant)
  _ = add_past_part(
    admin(),
    (start, 0),
    (on("2025-03-01"), 1000),
    "failure",
    "right {name}",
    variant,
  )
}

test "rows that tie are in order of id, and totals in order of their numbers' characters" {
  with_field(field => {
    _ = field.analyst.post("/part-types", `{"number":"SJ-100","name":"Wide jaw"}`)
    _ = field.analyst.post("/part-types/2/variants", `{"supplier":"Adler","revision":"A"}`)
    for id in [1, 2] { _ = set_policy(field.analyst, min_at_risk: 2, part_type: id) }
    log_pair("jaw")
    log_pair("wide jaw", variant: 4)

    plan = plan_until(field, "2025-12-31")
    for reply in [field.customer.get("/customers/1/due-parts"), plan] {
      expect listed(reply, "parts", "part_number position hours_left set_by.position")
        == "SJ-40 left jaw 0 right jaw, SJ-100 left wide jaw 0 right wide jaw"
    }

    expect listed(plan, "totals", "part_number quantity") == "SJ-100 1, SJ-40 1"
  })
}

test "a plan needs a date, and a customer sees only their own" {
  with_jaws(field => {
    path = "/customers/1/service-plan"
    log_ten_hours_a_day()
    expect field.customer.get(path).status() == 400
    for until in [
      "", "2025-02-30", "2025-10-28&within_hours=5", "2025-1-2", "2025-10-28T00:00:00Z",
      "10000-01-01",
    ] {
      expect plan_until(field, until).status() == 400
    }

    for client in [field.engineer, field.analyst, admin()] {
      // Only employees are told of the failure, which was in another customer's machine.
      reply = client.get("{path}?until=2025-10-28")
      expect reply.text_at("parts.0.set_by.serial") == "dry line"
      expect reply.body.replace(reply.json_at("parts.0.set_by"), "null")
        == plan_until(field, "2025-10-28").body
      expect client.get("/customers/2/service-plan?until=2025-10-28").int_at("parts.size") == 0
      expect client.get("/customers/3/service-plan?until=2025-10-28").status() == 404
    }

    expect add_user("bo", "customer", 2).get("{path}?until=2025-10-28").status() == 404
  })
}

// ## With self-readings

// Runs a scene in which the customer has sent 1,800 for 31 May, 50 days after the latest entry.
fn with_self_reading(scene: fn(Field)) {
  with_jaws(field => {
    log_ten_hours_a_day()
    expect send_self_reading(field.customer, on("2025-05-31"), 1800).status() == 201
    scene(field)
  })
}

fn forecast(field: Field) -> Text {
  listed(plan_until(field, "2025-12-31"), "parts", "hours self_read hours_per_day due_on")
}

const from_may: Str = "1800 true 12.00 2025-09-08"

test "a self-reading moves the plan, and nothing else" {
  with_jaws(field => {
    log_ten_hours_a_day()
    paths = [
      "/machines/1",
      "/machines/1/log",
      "/machines/1/parts",
      "/part-types/1/survival",
      "/part-types/1/comparison?by=condition",
      "/customers/1/due-parts?within_hours=5000",
    ]
    before = paths.map(path => admin().get(path).body)
    reply = send_self_reading(field.customer, on("2025-05-31"), 1800)
    expect reply.status() == 201 and reply.int_at("machine_hours") == 1800
    expect forecast(field) == from_may
    expect paths.map(path => admin().get(path).body) == before
  })
}

test "a refused self-reading leaves the plan alone, and a slip is mended by sending another" {
  with_self_reading(field => {
    cy = field.customer
    for (client, date, reading, status) in [
      (cy, "2025-05-31", 999, 409),
      (cy, "2025-05-31", 2225, 409),
      (cy, "2025-04-11", 1000, 409),
      (add_user("bo", "customer", 2), "2025-05-31", 1500, 404),
      (field.analyst, "2025-05-31", 1500, 403),
    ] {
      expect send_self_reading(client, on(date), reading).status() == status
      expect forecast(field) == from_may
    }

    expect send_self_reading(cy, on("2025-05-21"), 1400).status() == 201
    expect forecast(field) == "1400 true 10.00 2025-10-28"
  })
}

test "a self-reading doesn't stand in the way of a meter replacement, which can rule it out" {
  with_self_reading(field => {
    expect replace_meter(field.engineer, on("2025-05-01"), 1200, new_reading: 0).status() == 201
    expect forecast(field) == "1200 false 10.00 2025-10-28"
    expect send_self_reading(field.customer, on("2025-05-31"), 600).int_at("machine_hours") == 1800
    expect forecast(field) == from_may
  })
}

test "a self-reading is ignored only while the log rules it out" {
  with_self_reading(field => {
    for (date, reading) in [("2025-05-31", 1800), ("2025-06-01", 1500), ("2025-05-30", 1801)] {
      entry = log_reading(field.engineer, on(date), reading).int_at("id")
      expect forecast(field).starts_with("{reading} false")
      expect field.engineer.delete("/machines/1/log/{entry}").status() == 204
      expect forecast(field) == from_may
    }
  })
}

test "a machine's parts, failures and self-reading go with it to a new owner" {
  with_field(field => {
    _ = set_policy(field.analyst, min_at_risk: 2)
    log_pair("jaw")
    expect send_self_reading(field.customer, on("2025-04-11"), 1500).status() == 201
    buyer = add_user("bo", "customer", add_customer("Bakery"))
    expect field.engineer.patch("/machines/1", `{"customer_id":2}`).status() == 200

    plan = buyer.get("/customers/2/service-plan?until=2025-12-31")
    fields = "position hours hours_left self_read hours_per_day due_on set_by.position"
    expect listed(plan, "parts", fields) == "left jaw 1500 -500 true 15.00 2025-04-11 right jaw"
    expect listed(buyer.get("/customers/2/due-parts"), "parts", "position hours hours_left")
      == "left jaw 1000 0"

    expect plan_until(field, "2025-12-31").body
      == `{"parts":[],"unplanned":[],"later":0,"totals":[]}`
    expect field.customer.get("/customers/1/due-parts").int_at("running") == 0
  })
}
