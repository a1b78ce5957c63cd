// A due list or a plan is true of one moment, whatever is written while it's read.
import keys
import tasks
import server/scenarios { Reply, TestClient }
import ./scenes {
  Field, admin, correct_log, correction, install_part, log_reading, on, remove_part, replace_meter,
  set_policy, with_field,
}

with scenarios
with keys.Keys, keys.KeyChecks = scenes.test_keys()

const lists: [Str] = [
  "/customers/1/due-parts",
  "/customers/1/due-parts?within_hours=1000",
  "/customers/1/service-plan?until=2025-12-31",
]

// Runs a scene in which M-1's left jaw has run for 3,500 hours, and its right one failed at 3,000.
fn with_overdue_jaw(scene: fn(Field)) {
  with_field(field => {
    _ = set_policy(field.analyst, min_at_risk: 2)
    for position in ["left jaw", "right jaw"] {
      _ = install_part(admin(), on("2025-01-01"), 0, position)
    }

    _ = remove_part(admin(), 2, on("2025-09-01"), 3000)
    _ = log_reading(admin(), on("2025-10-01"), 3500)
    scene(field)
  })
}

// Asks for each of `lists` at once, `lag` after the write begins. A negative lag is before it.
fn lists_during(client: TestClient, lag: Duration, write: concurrent fn() -> Reply) -> List<Reply> {
  replies = tasks.map_index(1 + lists.size, i => {
    scenarios.wait(if i == 0 { 1s } else { 1s + lag })
    if i == 0 { write() } else { client.get(lists[i - 1]) }
  })

  expect replies[0].status() is 200 | 201 | 204
  copy replies[1..]
}

test "a jaw stays 500 hours overdue while a forgotten meter replacement is logged and withdrawn" {
  set_time_limit(120s)
  with_overdue_jaw(field => {
    (ann, cy) = (field.engineer, field.customer)
    for round in 0..100 {
      lag = 1ms * (round - 40)
      logging = lists_during(cy, lag, () => replace_meter(ann, on("2025-03-01"), 1000, 0))
      entry = ann.get("/machines/1/log").int_at("items.2.id")
      withdrawing = lists_during(cy, lag, () => ann.delete("/machines/1/log/{entry}"))
      for reply in logging + withdrawing {
        expect reply.status() == 200 and reply.int_at("parts.size") == 1
        expect reply.text_at("parts.0.position") == "left jaw"
        expect reply.int_at("parts.0.hours_left") == -500
        expect reply.text_at("parts.0.set_by.position") == "right jaw"
        expect (reply.int_at("parts.0.hours"), reply.int_at("parts.0.replace_at_hours")) is (
          3500,
          3000,
        ) | (4500, 4000)
      }

      for plan in [logging[2], withdrawing[2]] {
        expect plan.text_at("parts.0.due_on") == "2025-10-01"
      }
    }
  })
}

// Between them, these change each thing that a list is worked out from.
type Change =
  | all_hours
  | failure_age
  | failure_time
  | failure_itself
  | latest_entry
  | self_reading
  | policy
  | serial
  | owner

// Makes a change, or takes it back.
fn Change.send(self, is_made: Bool) -> Reply {
  step = if is_made { 1 } else { 0 }
  (failed_on, read_on) = (on("2025-09-01"), on("2025-10-01"))
  match self {
    :all_hours => correct_log(admin(), [
      correction(2, failed_on, 3000 + 600 * step),
      correction(3, read_on, 3500 + 600 * step),
    ])
    :failure_age => correct_log(admin(), [correction(2, failed_on, 3000 - 100 * step)])
    :failure_time => correct_log(admin(), [
      correction(2, failed_on - step, 3000),
      correction(3, read_on - step, 3500),
    ])
    :latest_entry => correct_log(admin(), [correction(3, read_on + step, 3500 + 20 * step)])
    :failure_itself => if is_made {
      admin().delete("/parts/{admin().get("/machines/1/parts").int_at("items.1.id")}")
    } else {
      scenes.add_past_part(admin(), (on("2025-01-01"), 0), (failed_on, 3000))
    }
    :self_reading => scenes.send_self_reading(admin(), read_on + 10, 3500 + 100 * step)
    :policy => set_policy(admin(), min_at_risk: 2 + step)
    :serial => admin().patch("/machines/1", "\{\"serial\":\"M-{1 + step}\"}")
    :owner => admin().patch("/machines/1", "\{\"customer_id\":{1 + step}}")
  }
}

test "a list that races with any write is just the one from before it, or the one from after" {
  set_time_limit(120s)
  change = each(Change.all)
  with_overdue_jaw(field => {
    _ = scenes.add_customer("Bakery")
    var before = lists.map(path => field.customer.get(path).body), saw_write = Set<Bool>()
    for round in 0..60 {
      for is_made in [true, false] {
        during = lists_during(field.customer, 2ms * (round - 25), () => change.send(is_made))
        after = lists.map(path => field.customer.get(path).body)
        for i, reply in during {
          expect reply.status() == 200 and (reply.body == before[i] or reply.body == after[i])
          if before[i] != after[i] { saw_write.add(reply.body == after[i]) }
        }

        before = after
      }
    }

    // The lags went all the way from too early to see the write, to late enough.
    expect saw_write.size == 2
  })
}
