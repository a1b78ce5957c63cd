// A refusal says what's wrong, and what the caller can do about it.
import keys
import server/scenarios { Reply }
import ./scenes { install_part, log_reading, on, on_day, send_self_reading, with_field }

with scenarios
with keys.Keys, keys.KeyChecks = scenes.test_keys()

fn expect_refusal(reply: Reply, phrases: [Str]) {
  expect reply.status() == 409
  for phrase in phrases { expect reply.text_at("error").contains(phrase) }
}

test "a true reading after a mistaken one is told to mend the log, and a customer to ask for that" {
  with_field(field => {
    ann = field.engineer
    _ = install_part(ann, on("2025-01-01"), 0)
    _ = log_reading(ann, on("2025-04-11"), 1000)
    _ = install_part(ann, on("2025-09-01"), 4000, "belt")
    expect ann.delete("/parts/2").status() == 204

    refused = log_reading(ann, on("2025-10-01"), 2700)
    expect refused.text_at("code") == "meter_runs_backward"
    expect_refusal(refused, ["2025-09-01T00:00:00.000Z", "2025-10-01T00:00:00.000Z"])
    expect_refusal(refused, ["wrong entry can be corrected or withdrawn", "meter was replaced"])

    expect ann.delete("/machines/1/log/3").status() == 204
    expect log_reading(ann, on("2025-10-01"), 2700).status() == 201
    expect ann.get("/parts/1").int_at("hours") == 2700

    too_low = send_self_reading(field.customer, on("2025-11-01"), 50)
    expect too_low.text_at("code") == "meter_runs_backward"
    expect_refusal(too_low, ["check the reading", "tell an engineer"])
  })
}

test "a correction that swaps two entries is told which time is taken, and changes nothing" {
  with_field(field => {
    ann = field.engineer
    for date in ["2025-01-10", "2025-01-20"] { _ = log_reading(ann, on(date), 7) }
    before = ann.get("/machines/1/log").body
    swapped =
      `{"entries":[{"id":1,"at":"2025-01-20T00:00:00Z"},{"id":2,"at":"2025-01-10T00:00:00Z"}]}`
    expect_refusal(ann.patch("/machines/1/log", swapped), [
      "the machine already has an entry at 2025-01-20T00:00:00.000Z",
    ])
    expect ann.get("/machines/1/log").body == before
  })
}
