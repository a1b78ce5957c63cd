// Tests of every route at once, including any that's added later.
import keys
import server/access_test { Customer }
import server/request_search
import server/scenarios { TestClient, anonymous }
import server/two_worlds
import ./scenes {
  add_past_part, add_user, admin, correct_log, correction, install_part, log_reading, remove_part,
  set_policy, with_server,
}

with scenarios
with keys.Keys, keys.KeyChecks = scenes.test_keys()

fn with_catalog(scene: fn()) {
  with_server(() => {
    scenes.add_catalog()
    scene()
  })
}

// A customer with two machines, one of which has a part that's due.
fn set_up_customer(name: Str) -> Customer {
  id = scenes.add_customer(name)
  engineer = add_user("{name}'s engineer", "engineer")
  analyst = add_user("{name}'s analyst", "reliability")
  _ = set_policy(analyst, min_at_risk: 2, target_survival: 0.95)
  machine = scenes.add_machine("{name}-1", id)
  other = scenes.add_machine("{name}-2", id)
  _ = add_past_part(engineer, (0, 0), (10, 100), position: "{name} jaw", machine: machine)
  belt = install_part(engineer, 0, 0, position: "{name} belt", variant: 2, machine: machine)
  _ = install_part(engineer, 10, 100, position: "{name} jaw", machine: machine)
  slip = log_reading(engineer, 49, 440, machine).int_at("id")
  _ = correct_log(engineer, [correction(slip, 50, 400)], machine)
  spare = log_reading(engineer, 60, 450, other).int_at("id")

  person = add_user(name, "customer", id)
  expect person.get("/customers/{id}/due-parts").int_at("parts.size") == 1
  expect person.get("/customers/{id}/service-plan?until=2030-01-01").int_at("parts.size") == 1
  expect scenes.send_self_reading(person, 70, 500, machine).status() == 201
  _ = person.get("/machines?after={person.get("/machines?limit=1").text_at("next")}")
  _ = remove_part(engineer, belt.int_at("id"), 50, 400, "precaution")
  _ = engineer.delete("/machines/{other}/log/{spare}")
  Customer {
    people: [person],
    staff: [engineer, analyst, admin()],
    staff_only: [
      "/accounts/*",
      "/suppliers",
      "/conditions",
      "/part-types/*",
      "/parts/*",
      "/machines/:id/log/*",
      "/machines/:id/parts",
      "/machines/:id/readings",
      "/machines/:id/meter-replacements",
      "POST /customers",
      "POST /machines",
      "PATCH /machines/:id",
    ],
    refused: [
      (person, "POST PUT PATCH DELETE /* except /machines/:id/self-readings"),
      (analyst, "POST PUT PATCH DELETE /* except /suppliers /conditions /part-types/*"),
      (engineer, "POST PUT PATCH DELETE /* except /machines/* /parts/*"),
    ],
  }
}

test "each route keeps customers apart, and each role to its own work" {
  set_time_limit(10m)
  access_test.run(with_catalog, set_up_customer, [
    // It would sign the test's own people out. accounts.tests covers it.
    :untested("/accounts/:id/token"),
  ])
}

// Returns a person from each of customers 1 and 2.
fn add_neighbors() -> (TestClient, TestClient) {
  cy = add_user("cy", "customer", scenes.add_customer("Dairy"))
  (cy, add_user("bo", "customer", scenes.add_customer("Bakery")))
}

// Customer 1 gets a part that's due, on the strength of two failures in customer 2's machine.
fn make_part_due(cy: TestClient, variant: Int) {
  _ = set_policy(admin(), min_at_risk: 2)
  _ = scenes.add_machine("M-1", 1)
  _ = scenes.add_machine("M-2", 2)
  _ = install_part(admin(), day: 0, reading: 0, variant: variant)
  _ = log_reading(admin(), day: 100, reading: 900)
  for position in ["left", "right"] {
    _ = add_past_part(admin(), (0, 0), (100, 500), position: position, variant: variant, machine: 2)
  }

  expect cy.get("/customers/1/due-parts").int_at("parts.0.replace_at_hours") == 500
}

const plans: List<Text> = [
  "/customers/1/service-plan?until=2030-01-01",
  "/customers/2/service-plan?until=2030-01-01",
]

test "a customer learns nothing of another's machines and parts, beyond the suggested age" {
  set_time_limit(5m)
  two_worlds.run(with_catalog, worlds => {
    (cy, bo) = add_neighbors()
    make_part_due(cy, variant: 1)
    _ = worlds.secretly(owner: bo, outsiders: [cy, anonymous()], () => {
      machine = scenes.add_machine("Secret-3", 2)
      _ = install_part(admin(), 0, 0, position: "secret belt", variant: 2, machine: machine)
      _ = add_past_part(admin(), (0, 0), (120, 700), position: "secret jaw", machine: machine)
      _ = add_past_part(admin(), (0, 0), (101, 500), position: "secret tie", machine: machine)
      install_part(admin(), 0, 0, position: "secret knife", machine: machine)
    })

    for outsider in [cy, anonymous()] {
      for machine in 1..=3 { _ = scenes.send_self_reading(outsider, 130, 950, machine) }
    }

    worlds.also_get(["/machines?limit=1", "/customers?limit=1", "/machines?serial=Secret-3"])
    worlds.also_get(plans)
  })
}

test "a customer can't tell which supplier their part is from" {
  set_time_limit(5m)
  two_worlds.run(with_catalog, worlds => {
    (cy, bo) = add_neighbors()
    _ = worlds.secretly_either(
      owner: admin(),
      outsiders: [cy, bo],
      () => admin().post("/part-types/1/variants", `{"supplier":"Adler","revision":"C"}`),
      () => admin().post("/part-types/1/variants", `{"supplier":"Brandt","revision":"C"}`),
    )
    make_part_due(cy, variant: 4)
    worlds.also_get(plans)
  })
}

// Each seed takes about half a minute.
type FewSeeds = u8 where it < 8

test "no run of requests makes the server fail" (seed: FewSeeds) {
  set_time_limit(10m)
  request_search.run(with_catalog, seed, set_up_customer, requests: 300)
}
