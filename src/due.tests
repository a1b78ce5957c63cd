import keys
import server/scenarios { Reply }
import ./scenes {
  Field, add_customer, add_machine, add_past_part, add_user, install_part, log_reading, remove_part,
  replace_meter, with_field,
}

with scenarios
with keys.Keys, keys.KeyChecks = scenes.test_keys()

// Another customer's wet machine loses two parts of variant 1 at 500 hours, which is then its age.
fn log_failures_elsewhere(field: Field) {
  _ = field.analyst.patch("/part-types/1/policy", `{"min_at_risk":2}`)
  machine = add_machine("M-2", add_customer("Bakery"), "wet")
  for position in ["left", "right"] {
    _ = add_past_part(field.engineer, (0, 0), (100, 500), "failure", position, 1, machine)
  }
}

fn listed(reply: Reply) -> Text {
  List
    .filled_by(reply.int_at("parts.size"), i => {
      ["position", "hours_left", "is_due"].map(name => reply.text_at("parts.{i}.{name}")).join(" ")
    })
    .join(", ")
}

test "a part falls due at its suggested age, across a meter replacement, until it's replaced" {
  with_field(field => {
    (ann, cy, path) = (field.engineer, field.customer, "/customers/1/due-parts")
    log_failures_elsewhere(field)
    _ = install_part(ann, day: 0, reading: 7000, position: "young", variant: 2)
    id = install_part(ann, day: 0, reading: 7000).int_at("id")
    _ = replace_meter(ann, day: 50, reading: 7400, new_reading: 0)
    _ = log_reading(ann, day: 60, reading: 99)
    expect cy.get(path).body == `{"parts":[],"running":2,"without_suggestion":1}`
    expect listed(cy.get("{path}?within_hours=1")) == "jaw 1 false"

    _ = log_reading(ann, day: 61, reading: 100)
    expect listed(cy.get(path)) == "jaw 0 true"
    expect cy.get(path).text_at("parts.0.basis") == "all_conditions"
    expect not cy.get(path).contains("Adler")

    _ = remove_part(ann, id, day: 61, reading: 100, reason: "precaution")
    _ = install_part(ann, day: 61, reading: 100)
    expect listed(cy.get(path)) == ""
    expect listed(cy.get("{path}?within_hours=1000")) == "jaw 500 false"
  })
}

test "parts that are known to last in their own condition follow that condition's table" {
  with_field(field => {
    (ann, path) = (field.engineer, "/customers/1/due-parts")
    log_failures_elsewhere(field)
    _ = install_part(ann, day: 10, reading: 50, position: "second")
    _ = install_part(ann, day: 0, reading: 0, position: "first")
    _ = log_reading(ann, day: 100, reading: 900)
    expect field.customer.get(path).int_at("without_suggestion") == 2

    _ = add_past_part(ann, from: (0, 0), to: (90, 800))
    expect listed(field.customer.get(path)) == "first -100 true, second -50 true"
    expect field.customer.get(path).text_at("parts.0.basis") == "same_condition"
  })
}

test "a customer sees only their own due parts, and employees see anyone's" {
  with_field(field => {
    log_failures_elsewhere(field)
    _ = install_part(field.engineer, day: 100, reading: 500, machine: 2)
    _ = log_reading(field.engineer, day: 200, reading: 1100, machine: 2)
    for client in [add_user("bo", "customer", 2), field.engineer, field.analyst] {
      expect listed(client.get("/customers/2/due-parts")) == "jaw -100 true"
    }

    expect field.customer.get("/customers/2/due-parts").status() == 404
    expect field.customer.get("/customers/1/due-parts").int_at("running") == 0
    expect field.engineer.get("/customers/1/due-parts").int_at("running") == 0
  })
}
