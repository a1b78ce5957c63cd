import keys
import server/scenarios { anonymous }
import server/test_db
import ./scenes {
  add_customer, add_user, admin, log_reading, replace_meter, send_self_reading, with_field,
}

with scenarios
with keys.Keys, keys.KeyChecks = scenes.test_keys()

fn is_kept(reading: Int) -> Bool {
  with db.Pool = db.new_pool(), db.Db = test_db.of_scene() {
    return db.all<Int>(db.unchecked("select reading from self_reading")) == [reading]
  }
}

test "a self-reading has to come after the log's latest entry, and fit there" {
  with_field(field => {
    cy = field.customer
    expect send_self_reading(cy, day: 20, reading: 100).status() == 409

    _ = log_reading(field.engineer, day: 0, reading: 7000)
    _ = replace_meter(field.engineer, day: 10, reading: 7100, new_reading: 50)
    reply = send_self_reading(cy, day: 20, reading: 50)
    expect reply.status() == 201
    expect reply.body == `{"at":"2020-01-21T00:00:00.000Z","reading":50,"machine_hours":7100}`
    expect send_self_reading(cy, day: 20, reading: 314).int_at("machine_hours") == 7364

    for (day, reading, code) in [
      (20, 49, "meter_runs_backward"),
      (20, 315, "meter_outruns_the_clock"),
      (20, 7100, "meter_outruns_the_clock"),
      (10, 50, "too_early"),
      (5, 7050, "too_early"),
    ] {
      refused = send_self_reading(cy, day, reading)
      expect refused.status() == 409 and refused.text_at("code") == code
      expect is_kept(314)
    }

    // It isn't compared with the self-reading before it, which may have been a slip.
    expect send_self_reading(cy, day: 15, reading: 60).int_at("machine_hours") == 7110
    expect is_kept(60)
  })
}

test "a self-reading has an entry's limits, and can't replace a meter" {
  with_field(field => {
    path = "/machines/1/self-readings"
    _ = log_reading(field.engineer, day: 0, reading: 9_999_990)
    for body in [
      `{"at":"2027-03-01T09:20:00Z","reading":9999999}`,
      `{"at":"1969-12-31T23:59:59Z","reading":9999999}`,
      `{"at":"2025-01-01T00:00:00Z","reading":10000000}`,
      `{"at":"2025-01-01T00:00:00Z","reading":-1}`,
      `{"at":"2025-01-01T00:00:00Z","reading":9999999,"new_reading":0}`,
      `{"reading":9999999}`,
    ] {
      expect field.customer.post(path, body).status() == 400
    }

    expect field.customer.post(path, `{"at":"2027-03-01T09:10:00Z","reading":9999999}`).status()
      == 201
  })
}

test "a self-reading comes from the machine's own customer, an engineer or the admin" {
  with_field(field => {
    bo = add_user("bo", "customer", add_customer("Bakery"))
    _ = log_reading(field.engineer, day: 0, reading: 0)
    for client in [field.customer, field.engineer, admin()] {
      expect send_self_reading(client, day: 10, reading: 100).status() == 201
      expect send_self_reading(client, day: 10, reading: 100, machine: 2).status() == 404
    }

    for (client, status) in [(bo, 404), (field.analyst, 403), (anonymous(), 401)] {
      for reading in [200, 9000] {
        expect send_self_reading(client, 10, reading).status() == status
      }
    }

    expect is_kept(100)
    _ = field.engineer.patch("/machines/1", `{"customer_id":2}`)
    expect send_self_reading(field.customer, day: 10, reading: 200).status() == 404
    expect send_self_reading(bo, day: 10, reading: 200).status() == 201
  })
}
