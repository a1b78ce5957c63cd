// A due list or a plan is true of one moment, whatever is written while it's read.
import keys
import tasks
import server/scenarios { Reply, TestClient }
import ./scenes {
  Field, admin, install_part, log_reading, on, remove_part, replace_meter, with_field,
}

with scenarios
with keys.Keys, keys.KeyChecks = scenes.test_keys()

const lists: [Str] = [
  "/customers/1/due-parts",
  "/customers/1/due-parts?within_hours=1000",
  "/customers/1/service-plan?until=2025-12-31",
]

// Runs a scene in which M-1's left jaw has run for 3,500 hours, and its right one failed at 3,000.
fn with_overdue_jaw(scene: fn(Field)) {
  with_field(field => {
    _ = field.analyst.patch("/part-types/1/policy", `{"min_at_risk":2}`)
    for position in ["left jaw", "right jaw"] {
      _ = install_part(admin(), on("2025-01-01"), 0, position)
    }

    _ = remove_part(admin(), 2, on("2025-09-01"), 3000)
    _ = log_reading(admin(), on("2025-10-01"), 3500)
    scene(field)
  })
}

// Asks for each of `lists` at once, `lag` after the write begins. A negative lag is before it.
fn lists_during(client: TestClient, lag: Duration, write: concurrent fn() -> Reply) -> List<Reply> {
  replies = tasks.map_index(1 + lists.size, i => {
    scenarios.wait(if i == 0 { 1s } else { 1s + lag })
    if i == 0 { write() } else { client.get(lists[i - 1]) }
  })

  expect replies[0].status() is 200 | 201 | 204
  copy replies[1..]
}

test "a jaw stays 500 hours overdue while a forgotten meter replacement is logged and withdrawn" {
  set_time_limit(120s)
  with_overdue_jaw(field => {
    (ann, cy) = (field.engineer, field.customer)
    for round in 0..100 {
      lag = 100us * (round - 30)
      logging = lists_during(cy, lag, () => replace_meter(ann, on("2025-03-01"), 1000, 0))
      entry = ann.get("/machines/1/log").int_at("items.2.id")
      withdrawing = lists_during(cy, lag, () => ann.delete("/machines/1/log/{entry}"))
      for reply in logging + withdrawing {
        expect reply.status() == 200 and reply.int_at("parts.size") == 1
        expect reply.text_at("parts.0.position") == "left jaw"
        expect reply.int_at("parts.0.hours_left") == -500
        expect reply.text_at("parts.0.set_by.position") == "right jaw"
        expect (reply.int_at("parts.0.hours"), reply.int_at("parts.0.replace_at_hours")) is (
          3500,
          3000,
        ) | (4500, 4000)
      }

      for plan in [logging[2], withdrawing[2]] {
        expect plan.text_at("parts.0.due_on") == "2025-10-01"
      }
    }
  })
}
