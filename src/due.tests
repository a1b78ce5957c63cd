import keys
import server/scenarios { set_peer }
import ./scenes {
  Field, add_customer, add_machine, add_past_part, add_user, install_part, listed, log_reading,
  remove_part, replace_meter, set_policy, with_field,
}

with scenarios
with keys.Keys, keys.KeyChecks = scenes.test_keys()

// Another customer's wet machine loses two parts of variant 1 at 500 hours, which is then its age.
fn log_failures_elsewhere(field: Field) {
  _ = set_policy(field.analyst, min_at_risk: 2)
  machine = add_machine("M-2", add_customer("Bakery"), "wet")
  for position in ["left", "right"] {
    _ = add_past_part(field.engineer, (0, 0), (100, 500), "failure", position, 1, machine)
  }
}

const urgency: Str = "position hours_left is_due"

test "a part falls due at its suggested age, across a meter replacement, until it's replaced" {
  with_field(field => {
    (ann, cy, path) = (field.engineer, field.customer, "/customers/1/due-parts")
    log_failures_elsewhere(field)
    _ = install_part(ann, day: 0, reading: 7000, position: "young", variant: 2)
    id = install_part(ann, day: 0, reading: 7000).int_at("id")
    _ = replace_meter(ann, day: 50, reading: 7400, new_reading: 0)
    _ = log_reading(ann, day: 60, reading: 99)
    expect cy.get(path).body == `{"parts":[],"running":2,"without_suggestion":1}`
    expect listed(cy.get("{path}?within_hours=1"), "parts", urgency) == "jaw 1 false"
    expect listed(cy.get("{path}?within_hours="), "parts", urgency) == ""

    _ = log_reading(ann, day: 61, reading: 100)
    expect listed(cy.get(path), "parts", urgency) == "jaw 0 true"
    expect cy.get(path).text_at("parts.0.basis") == "all_conditions"
    expect not cy.get(path).contains("Adler")

    _ = remove_part(ann, id, day: 61, reading: 100, reason: "precaution")
    _ = install_part(ann, day: 61, reading: 100)
    expect listed(cy.get(path), "parts", urgency) == ""
    expect listed(cy.get("{path}?within_hours=1000"), "parts", urgency) == "jaw 500 false"
  })
}

test "parts that are known to last in their own condition follow that condition's table" {
  with_field(field => {
    (ann, path) = (field.engineer, "/customers/1/due-parts")
    log_failures_elsewhere(field)
    _ = install_part(ann, day: 10, reading: 50, position: "second")
    _ = install_part(ann, day: 0, reading: 0, position: "first")
    _ = log_reading(ann, day: 100, reading: 900)
    expect field.customer.get(path).int_at("without_suggestion") == 2

    _ = add_past_part(ann, from: (0, 0), to: (90, 800))
    expect listed(field.customer.get(path), "parts", urgency) == "first -100 true, second -50 true"
    expect field.customer.get(path).text_at("parts.0.basis") == "same_condition"
  })
}

test "parts that fail when new in their own condition aren't promised another condition's life" {
  with_field(field => {
    ann = field.engineer
    _ = set_policy(field.analyst, min_at_risk: 3, target_survival: 0.6)
    wet = add_machine("M-2", add_customer("Bakery"), "wet")
    for n in 1..=4 {
      _ = add_past_part(ann, (0, 0), (500, 5000), position: "{n}", machine: wet)
    }

    for day in 0..2 { _ = add_past_part(ann, from: (day, 0), to: (day, 0)) }
    _ = install_part(ann, day: 2, reading: 0)

    own = field.analyst.get("/part-types/1/survival?condition=dry")
    expect own.text_at("summary.suggestion.verdict") == "fails_when_new"
    expect field.customer.get("/customers/1/due-parts?within_hours=9999").body
      == `{"parts":[],"running":1,"without_suggestion":1}`
  })
}

// Runs a scene in which 200 dry parts of variant 1 have failed at 5,000 hours. Customer 1's only
// running part is a wet one, which has run for `hours`.
fn with_wet_part(hours: Int, scene: fn(Field)) {
  with_field(field => {
    for n in 0..200 {
      _ = add_past_part(field.engineer, (0, 0), (500, 5000), position: "{n}")
    }

    wet = add_machine("M-2", condition: "wet")
    _ = install_part(field.engineer, day: 0, reading: 0, machine: wet)
    _ = log_reading(field.engineer, day: 500, reading: hours, machine: wet)
    scene(field)
  })
}

// Logs wet parts of variant 1 that came out of another customer's machine at these ages.
fn log_wet_parts(field: Field, failed: [Int], removed_working: [Int] = []) {
  machine = add_machine("M-3", add_customer("Bakery"), "wet")
  for (reason, ages) in [("failure", failed), ("precaution", removed_working)] {
    for n, age in ages {
      to = (age / 10, age)
      reply = add_past_part(field.engineer, (0, 0), to, reason, "{reason} {n}", 1, machine)
      expect reply.status() == 201
    }
  }
}

const far_ahead: Str = "/customers/1/due-parts?within_hours=10000"
const without_an_age: Str = `{"parts":[],"running":1,"without_suggestion":1}`

test "a part isn't promised hours that the few parts in its own condition contradict" {
  with_wet_part(each(50, 4999), field => {
    log_wet_parts(field, failed: List.filled(8, 100))
    expect field.customer.get(far_ahead).body == without_an_age
    expect field.customer.get("/customers/1/due-parts").body == without_an_age
  })
}

test "a part that has reached a contradicted age is still due" {
  with_wet_part(5000, field => {
    log_wet_parts(field, failed: List.filled(8, 100))
    reply = field.customer.get(far_ahead)
    expect listed(reply, "parts", urgency) == "jaw 0 true"
      and reply.int_at("parts.0.replace_at_hours") == 5000
    expect reply.text_at("parts.0.basis") == "all_conditions"
    expect reply.int_at("without_suggestion") == 0
  })
}

test "it takes two younger failures and a missed target to contradict a borrowed age" {
  cases: List<(List<Int>, List<Int>, Bool)> = [
    ([100], List.filled(7, 100), false),
    ([100, 100], List.filled(6, 100), true),
    ([100, 5000], [], false),
    ([100, 100], List.filled(18, 200), false),  // Exactly the target survives.
    ([100, 100, 300], List.filled(17, 200), true),
  ]
  (failed, removed_working, is_contradicted) = each(cases)
  with_wet_part(50, field => {
    log_wet_parts(field, failed, removed_working)
    reply = field.customer.get(far_ahead)
    if is_contradicted {
      expect reply.body == without_an_age
    } else {
      expect listed(reply, "parts", urgency) == "jaw 4950 false"
        and reply.int_at("parts.0.replace_at_hours") == 5000
    }
  })
}

test "each part on one list takes its age from its own variant, under its own type's policy" {
  with_field(field => {
    (ann, rita, path) = (field.engineer, field.analyst, "/customers/1/due-parts")
    _ = rita.post("/part-types", `{"number":"K-1","name":"Knife"}`)
    _ = rita.post("/part-types/2/variants", `{"supplier":"Adler","revision":"A"}`)
    for (position, variant) in [("jaw", 1), ("other jaw", 2), ("knife", 4)] {
      _ = install_part(ann, day: 0, reading: 0, position: position, variant: variant)
    }

    // Of five parts, one fails in each hundred hours. The knives last ten hours more.
    for n in 1..=4 {
      _ = add_past_part(ann, (0, 0), (n * 10, n * 100), position: "jaw {n}", variant: 1)
      _ = add_past_part(ann, (0, 0), (n * 10 + 1, n * 100 + 10), position: "knife {n}", variant: 4)
    }

    _ = log_reading(ann, day: 50, reading: 450)
    for (jaws, knives, expected) in [
      ((2, 0.9), (2, 0.5), "jaw -350 true, knife -140 true"),
      ((2, 0.5), (2, 0.9), "knife -340 true, jaw -150 true"),
      ((3, 0.5), (4, 0.5), "jaw -150 true"),
      ((4, 0.5), (3, 0.5), "knife -140 true"),
    ] {
      for index, (enough, target) in [jaws, knives] {
        expect set_policy(rita, enough, target, part_type: index + 1).status() == 200
      }

      expect listed(field.customer.get(path), "parts", urgency) == expected
    }

    expect field.customer.get(path).body
      == `{"parts":[{"id":3,"machine_id":1,"serial":"M-1","position":"knife","part_number":"K-1",`
        + `"part_name":"Knife","hours":450,"read_at":"2020-02-20T00:00:00.000Z",`
        + `"replace_at_hours":310,"hours_left":-140,"is_due":true,"basis":"same_condition",`
        + `"set_by":{"id":9,"machine_id":1,"serial":"M-1","position":"knife 3",`
        + `"failed_at":"2020-02-01T00:00:00.000Z"}}],`
        + `"running":3,"without_suggestion":2}`
  })
}

test "a customer sees only their own due parts, and employees see anyone's" {
  with_field(field => {
    log_failures_elsewhere(field)
    _ = install_part(field.engineer, day: 100, reading: 500, machine: 2)
    _ = log_reading(field.engineer, day: 200, reading: 1100, machine: 2)
    for client in [add_user("bo", "customer", 2), field.engineer, field.analyst] {
      expect listed(client.get("/customers/2/due-parts"), "parts", urgency) == "jaw -100 true"
    }

    expect field.customer.get("/customers/2/due-parts").status() == 404
    expect field.customer.get("/customers/1/due-parts").int_at("running") == 0
    expect field.engineer.get("/customers/1/due-parts").int_at("running") == 0
  })
}

test "an outage isn't taken for a bad token, or for a list with nothing due" {
  with_field(field => {
    path = "/customers/1/due-parts"
    set_peer("sql", :down)
    expect field.customer.get(path).status() == 503 and scenes.admin().get(path).status() == 503
    set_peer("sql", :ok)
    expect scenarios.becomes_true(1m, () => field.customer.get(path).status() == 200)
  })
}
