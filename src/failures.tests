import keys
import server/scenarios { Reply, TestClient }
import ./scenes {
  Field, add_customer, add_machine, add_past_part, admin, install_part, log_reading, on, on_day,
  with_field,
}

with scenarios
with keys.Keys, keys.KeyChecks = scenes.test_keys()

const due_list: Str = "/customers/1/due-parts"
const plan: Str = "/customers/1/service-plan?until=2025-12-31"

// Runs a scene in which M-1's jaw has run for 3,500 hours, and two parts are enough for an age.
fn with_running_jaw(scene: fn(Field)) {
  with_field(field => {
    _ = field.analyst.patch("/part-types/1/policy", `{"min_at_risk":2}`)
    _ = install_part(admin(), on("2025-01-01"), 0)
    _ = log_reading(admin(), on("2025-08-01"), 3500)
    scene(field)
  })
}

// Logs a jaw that went in on 1 January and came out on `date`, and returns its id.
fn log_jaw(
  machine: Int,
  date: Str,
  hours: Int = 3000,
  reason: Str = "failure",
  variant: Int = 1,
) -> Int {
  from = (on("2025-01-01"), 0)
  add_past_part(admin(), from, (on(date), hours), reason, "left jaw", variant, machine).int_at("id")
}

// M-2's jaw has also failed, at 3,000 hours on 1 June.
fn with_failure(scene: fn(Field)) {
  with_running_jaw(field => {
    _ = log_jaw(add_machine("M-2"), "2025-06-01")
    scene(field)
  })
}

fn ages_and_serials(reply: Reply) -> Text {
  rows = List.filled_by(reply.int_at("parts.size"), i => {
    is_named = reply.json_at("parts.{i}.set_by") != "null"
    serial = if is_named { reply.text_at("parts.{i}.set_by.serial") } else { "null" }
    "{reply.int_at("parts.{i}.replace_at_hours")} {serial}"
  })

  rows.join(", ")
}

// What the due list and the plan both say.
fn named_for(client: TestClient) -> Text {
  listed = ages_and_serials(client.get("{due_list}?within_hours=2000"))
  expect ages_and_serials(client.get(plan)) == listed
  listed
}

test "the due list and the plan name the failure that set an age" {
  with_failure(field => {
    for path in [due_list, plan] {
      reply = field.customer.get(path)
      expect reply.int_at("parts.0.replace_at_hours") == 3000
      expect reply.json_at("parts.0.set_by")
        == `{"id":2,"machine_id":2,"serial":"M-2","position":"left jaw",`
          + `"failed_at":"2025-06-01T00:00:00.000Z"}`
      expect field.engineer.get(path).body == reply.body
    }
  })
}

test "a part that still worked, or is of another group, isn't named" {
  with_failure(field => {
    _ = log_jaw(add_machine("M-3"), "2025-07-01", reason: "precaution")
    _ = log_jaw(add_machine("M-4"), "2025-07-01", variant: 3)
    _ = log_jaw(add_machine("M-5", condition: "wet"), "2025-07-01")
    expect named_for(field.customer) == "3000 M-2"

    _ = log_jaw(add_machine("M-6"), "2025-07-01", reason: "other")
    _ = log_jaw(add_machine("M-7"), "2025-07-01", variant: 2)
    expect named_for(field.customer) == "3000 M-2"
  })
}

test "of several failures the latest is named, and then the lowest id, until it's withdrawn" {
  with_failure(field => {
    first = log_jaw(add_machine("M-3"), "2025-07-01")
    _ = log_jaw(add_machine("M-4"), "2025-07-01")
    expect named_for(field.customer) == "3000 M-3"
    expect field.engineer.delete("/parts/{first}").status() == 204
    expect named_for(field.customer) == "3000 M-4"
  })
}

test "another policy names the failure at its own age" {
  with_failure(field => {
    _ = log_jaw(add_machine("M-3"), "2025-03-01", hours: 1000)
    _ = log_jaw(add_machine("M-4"), "2025-07-01", hours: 3200)
    expect named_for(field.customer) == "1000 M-3"
    _ = field.analyst.patch("/part-types/1/policy", `{"target_survival":0.6}`)
    expect named_for(field.customer) == "3000 M-2"
  })
}

test "a borrowed age names a failure in any condition" {
  with_running_jaw(field => {
    _ = log_jaw(add_machine("M-2", condition: "wet"), "2025-06-01")
    expect field.customer.get(due_list).text_at("parts.0.basis") == "all_conditions"
    expect named_for(field.customer) == "3000 M-2"
  })
}

test "the failure follows a correction to the log, and a new serial" {
  with_failure(field => {
    ann = field.engineer
    expect named_for(field.customer) == "3000 M-2"
    entry = ann.get("/machines/2/log").int_at("items.0.id")
    correction = on_day(on("2025-06-02"), 2900).put("id", entry).finish()
    expect ann.patch("/machines/2/log", `{"entries":[` + correction + "]}").status() == 200
    expect ann.patch("/machines/2", `{"serial":"M-20"}`).status() == 200
    expect named_for(field.customer) == "2900 M-20"
    for path in [due_list, plan] {
      expect ann.get(path).text_at("parts.0.set_by.failed_at") == "2025-06-02T00:00:00.000Z"
    }
  })
}

test "a part that isn't due yet names the same failure" {
  with_failure(field => {
    machine = add_machine("M-3")
    _ = install_part(admin(), on("2025-01-01"), 0, machine: machine)
    _ = log_reading(admin(), on("2025-04-11"), 1000, machine)
    expect named_for(field.customer) == "3000 M-2, 3000 M-2"
    expect field.customer.get(plan).text_at("parts.1.due_on") == "2025-10-28"
  })
}

test "an unplanned part has no set_by" {
  with_failure(field => {
    _ = field.analyst.post("/part-types", `{"number":"B-7","name":"Belt"}`)
    _ = field.analyst.post("/part-types/2/variants", `{"supplier":"Adler","revision":"A"}`)
    _ = install_part(admin(), on("2025-01-01"), 0, "belt", variant: 4)
    reply = field.customer.get(plan)
    expect reply.text_at("unplanned.0.reason") == "no_suggestion"
    expect not reply.json_at("unplanned").contains("set_by")
  })
}

// ## Other customers' failures

test "a failure is named to employees and to its machine's owner, and to no other customer" {
  with_running_jaw(field => {
    _ = log_jaw(add_machine("M-2", add_customer("Bakery")), "2025-06-01")
    expect named_for(field.customer) == "3000 null"
    for employee in [field.engineer, field.analyst, admin()] {
      expect named_for(employee) == "3000 M-2"
    }

    expect field.engineer.patch("/machines/2", `{"customer_id":1}`).status() == 200
    expect named_for(field.customer) == "3000 M-2"
    expect field.engineer.patch("/machines/2", `{"customer_id":2}`).status() == 200
    expect named_for(field.customer) == "3000 null"
  })
}

test "another customer's later failure doesn't displace a customer's own" {
  with_failure(field => {
    before = [due_list, plan].map(path => field.customer.get(path).body)
    _ = log_jaw(add_machine("M-3", add_customer("Bakery")), "2025-07-01")
    expect [due_list, plan].map(path => field.customer.get(path).body) == before
    expect named_for(field.engineer) == "3000 M-3"
  })
}
