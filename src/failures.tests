import json
import keys
import random { Rng }
import tasks
import server/scenarios { TestClient }
import ./scenes {
  Field, add_customer, add_machine, add_past_part, admin, correct_log, correction, install_part,
  json_rows, listed, log_reading, on, set_policy, with_field,
}

with scenarios
with keys.Keys, keys.KeyChecks = scenes.test_keys()

const due_list: Str = "/customers/1/due-parts"
const plan: Str = "/customers/1/service-plan?until=2025-12-31"

// Runs a scene in which M-1's jaw has run for 3,500 hours, and two parts are enough for an age.
fn with_running_jaw(scene: fn(Field)) {
  with_field(field => {
    _ = set_policy(field.analyst, min_at_risk: 2)
    _ = install_part(admin(), on("2025-01-01"), 0)
    _ = log_reading(admin(), on("2025-08-01"), 3500)
    scene(field)
  })
}

// Logs a jaw that went in on 1 January and came out on `date`, and returns its id.
fn log_jaw(
  machine: Int,
  date: Str,
  hours: Int = 3000,
  reason: Str = "failure",
  variant: Int = 1,
) -> Int {
  from = (on("2025-01-01"), 0)
  add_past_part(admin(), from, (on(date), hours), reason, "left jaw", variant, machine).int_at("id")
}

// M-2's jaw has also failed, at 3,000 hours on 1 June.
fn with_failure(scene: fn(Field)) {
  with_running_jaw(field => {
    _ = log_jaw(add_machine("M-2"), "2025-06-01")
    scene(field)
  })
}

// What the due list and the plan both say.
fn named_for(client: TestClient) -> Text {
  fields = "replace_at_hours set_by.serial"
  named = listed(client.get("{due_list}?within_hours=2000"), "parts", fields)
  expect listed(client.get(plan), "parts", fields) == named
  named
}

test "the due list and the plan name the failure that set an age" {
  with_failure(field => {
    for path in [due_list, plan] {
      reply = field.customer.get(path)
      expect reply.int_at("parts.0.replace_at_hours") == 3000
      expect reply.json_at("parts.0.set_by")
        == `{"id":2,"machine_id":2,"serial":"M-2","position":"left jaw",`
          + `"failed_at":"2025-06-01T00:00:00.000Z"}`
      expect field.engineer.get(path).body == reply.body
    }
  })
}

test "a part that still worked, or is of another group, isn't named" {
  with_failure(field => {
    _ = log_jaw(add_machine("M-3"), "2025-07-01", reason: "precaution")
    _ = log_jaw(add_machine("M-4"), "2025-07-01", variant: 3)
    _ = log_jaw(add_machine("M-5", condition: "wet"), "2025-07-01")
    expect named_for(field.customer) == "3000 M-2"

    _ = log_jaw(add_machine("M-6"), "2025-07-01", reason: "other")
    _ = log_jaw(add_machine("M-7"), "2025-07-01", variant: 2)
    expect named_for(field.customer) == "3000 M-2"
  })
}

test "of several failures the latest is named, and then the lowest id, until it's withdrawn" {
  with_failure(field => {
    first = log_jaw(add_machine("M-3"), "2025-07-01")
    _ = log_jaw(add_machine("M-4"), "2025-07-01")
    expect named_for(field.customer) == "3000 M-3"
    expect field.engineer.delete("/parts/{first}").status() == 204
    expect named_for(field.customer) == "3000 M-4"
  })
}

test "another policy names the failure at its own age" {
  with_failure(field => {
    _ = log_jaw(add_machine("M-3"), "2025-03-01", hours: 1000)
    _ = log_jaw(add_machine("M-4"), "2025-07-01", hours: 3200)
    expect named_for(field.customer) == "1000 M-3"
    _ = set_policy(field.analyst, target_survival: 0.6)
    expect named_for(field.customer) == "3000 M-2"
  })
}

test "a borrowed age names a failure in any condition" {
  with_running_jaw(field => {
    _ = log_jaw(add_machine("M-2", condition: "wet"), "2025-06-01")
    expect field.customer.get(due_list).text_at("parts.0.basis") == "all_conditions"
    expect named_for(field.customer) == "3000 M-2"
  })
}

test "the failure follows a correction to the log, and a new serial" {
  with_failure(field => {
    ann = field.engineer
    expect named_for(field.customer) == "3000 M-2"
    entry = ann.get("/machines/2/log").int_at("items.0.id")
    expect correct_log(ann, [correction(entry, on("2025-06-02"), 2900)], machine: 2).status() == 200
    expect ann.patch("/machines/2", `{"serial":"M-20"}`).status() == 200
    expect named_for(field.customer) == "2900 M-20"
    for path in [due_list, plan] {
      expect ann.get(path).text_at("parts.0.set_by.failed_at") == "2025-06-02T00:00:00.000Z"
    }
  })
}

test "a part that isn't due yet names the same failure" {
  with_failure(field => {
    machine = add_machine("M-3")
    _ = install_part(admin(), on("2025-01-01"), 0, machine: machine)
    _ = log_reading(admin(), on("2025-04-11"), 1000, machine)
    expect named_for(field.customer) == "3000 M-2, 3000 M-2"
    expect field.customer.get(plan).text_at("parts.1.due_on") == "2025-10-28"
  })
}

test "an unplanned part has no set_by" {
  with_failure(field => {
    _ = field.analyst.post("/part-types", `{"number":"B-7","name":"Belt"}`)
    _ = field.analyst.post("/part-types/2/variants", `{"supplier":"Adler","revision":"A"}`)
    _ = install_part(admin(), on("2025-01-01"), 0, "belt", variant: 4)
    reply = field.customer.get(plan)
    expect reply.text_at("unplanned.0.reason") == "no_suggestion"
    expect not reply.json_at("unplanned").contains("set_by")
  })
}

// ## Other customers' failures

test "a failure is named to employees and to its machine's owner, and to no other customer" {
  with_running_jaw(field => {
    _ = log_jaw(add_machine("M-2", add_customer("Bakery")), "2025-06-01")
    expect named_for(field.customer) == "3000 null"
    for employee in [field.engineer, field.analyst, admin()] {
      expect named_for(employee) == "3000 M-2"
    }

    expect field.engineer.patch("/machines/2", `{"customer_id":1}`).status() == 200
    expect named_for(field.customer) == "3000 M-2"
    expect field.engineer.patch("/machines/2", `{"customer_id":2}`).status() == 200
    expect named_for(field.customer) == "3000 null"
  })
}

test "another customer's later failure doesn't displace a customer's own" {
  with_failure(field => {
    before = [due_list, plan].map(path => field.customer.get(path).body)
    _ = log_jaw(add_machine("M-3", add_customer("Bakery")), "2025-07-01")
    expect [due_list, plan].map(path => field.customer.get(path).body) == before
    expect named_for(field.engineer) == "3000 M-3"
  })
}

// ## Races and drawn fleets

test "a reply that races with a correction never names a failure at another age" {
  with_failure(field => {
    ann = field.engineer
    entry = ann.get("/machines/2/log").int_at("items.0.id")
    var seen = Set<Text>()
    for round in 0..60 {
      (date, hours) = if round % 2 == 0 { ("2025-06-02", 2900) } else { ("2025-06-01", 3000) }
      replies = tasks.map_index(3, i => {
        if i == 0 {
          return correct_log(ann, [correction(entry, on(date), hours)], machine: 2)
        }

        scenarios.wait(100us * round)
        ann.get([due_list, plan][i - 1])
      })

      expect replies[0].status() == 200
      for reply in replies[1..] {
        seen.add(listed(reply, "parts", "replace_at_hours set_by.failed_at"))
      }
    }

    expect seen == Set.of<Text>(["3000 2025-06-01T00:00:00.000Z", "2900 2025-06-02T00:00:00.000Z"])
  })
}

data Jaw { id: Int, customer: Int, variant: Int, condition: Text, hours: Int, failed_on: Int? }

// There are few ages and days, so that many parts tie. No part's age is its machine's hours.
fn draw_fleet(edit rng: Rng) -> List<Jaw> {
  var jaws = List<Jaw>()
  for n in 0..40 {
    (customer, variant) = (1 + rng.below(2), 1 + rng.below(3))
    condition = if rng.below(4) == 0 { "wet" } else { "dry" }
    (start, day, hours) = (100 + 100 * rng.below(2), 50 + rng.below(3), 100 + 100 * rng.below(3))
    machine = add_machine("L-{n}", customer, condition)
    id = install_part(admin(), 0, start, "jaw", variant, machine).int_at("id")
    _ = log_reading(admin(), day, start + hours, machine)
    end = ["running", "running", "failure", "failure", "failure", "precaution"][rng.below(6)]
    if end != "running" { _ = scenes.remove_part(admin(), id, day, start + hours, end) }
    failed_on = if end == "failure" { some(day) } else { none }
    jaws.push(Jaw { id, customer, variant, condition, hours, failed_on })
  }

  jaws
}

test "each row of a drawn fleet names the failure that a plain search finds" {
  var rng = random.new(u64(each(0..12)))
  with_field(field => {
    _ = add_customer("Bakery")
    _ = set_policy(field.analyst, min_at_risk: 3, target_survival: 0.8)
    jaws = draw_fleet(edit rng)
    for (client, seen) in [
      (field.engineer, jaws),
      (field.customer, jaws.filter(jaw => jaw.customer == 1)),
    ] {
      for reply in [client.get("{due_list}?within_hours=300"), client.get(plan)] {
        expect reply.int_at("parts.size") > 0
        for i, named in json_rows(reply, "parts", "set_by.id") {
          own = jaws[reply.int_at("parts.{i}.id") - 1]
          age = reply.int_at("parts.{i}.replace_at_hours")
          is_borrowed = reply.text_at("parts.{i}.basis") == "all_conditions"
          ranks = seen
            .filter(jaw => jaw.variant == own.variant and jaw.hours == age)
            .filter(jaw => is_borrowed or jaw.condition == own.condition)
            .filter_map(jaw => jaw.failed_on.map(day => (-day, jaw.id)))
          expect named == json.encode(ranks.min().map(rank => rank.1))
        }
      }
    }
  })
}
