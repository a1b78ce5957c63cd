import keys
import tasks
import server/scenarios { Reply }
import ./scenes {
  add_past_part, admin, install_part, listed, log_reading, on, on_day, remove_part, replace_meter,
  with_field,
}

with scenarios
with keys.Keys, keys.KeyChecks = scenes.test_keys()

test "a part ages with its machine, through a meter replacement, until it's removed" {
  with_field(field => {
    ann = field.engineer
    expect install_part(ann, day: 0, reading: 5000).int_at("hours") == 0
    _ = replace_meter(ann, day: 100, reading: 6000, new_reading: 0)
    expect ann.get("/parts/1").int_at("hours") == 1000
    _ = log_reading(ann, day: 200, reading: 300)
    expect ann.get("/parts/1").int_at("hours") == 1300
    expect ann.get("/parts/1").text_at("outcome") == "running"

    removed = remove_part(ann, part: 1, day: 300, reading: 450, reason: "precaution")
    expect removed.text_at("outcome") == "removed_working" and removed.int_at("hours") == 1450
    expect install_part(ann, day: 300, reading: 450).status() == 201
    expect remove_part(ann, part: 2, day: 400, reading: 900).text_at("outcome") == "failed"

    parts = field.analyst.get("/machines/1/parts")
    expect parts.int_at("items.0.hours") == 1450 and parts.int_at("items.1.hours") == 450
    expect ann.get("/machines/1/parts?running=true").int_at("items.size") == 0
  })
}

test "a meter replacement that's logged late ages just the parts that ran through it" {
  with_field(field => {
    ann = field.engineer
    _ = add_past_part(ann, from: (0, 100), to: (100, 900))
    _ = add_past_part(ann, from: (100, 900), to: (200, 1000))
    expect replace_meter(ann, day: 10, reading: 250, new_reading: 0).status() == 201
    parts = ann.get("/machines/1/parts")
    expect parts.int_at("items.0.hours") == 1050 and parts.int_at("items.1.hours") == 100
  })
}

test "a position holds one part at a time, in the past too" {
  with_field(field => {
    ann = field.engineer
    _ = install_part(ann, day: 100, reading: 1000)
    expect install_part(ann, day: 200, reading: 2000, position: "JAW").status() == 409
    expect install_part(ann, day: 0, reading: 0).status() == 409
    expect add_past_part(ann, from: (0, 0), to: (101, 1010)).status() == 409
    expect ann.get("/machines/1/log").int_at("items.size") == 1

    expect add_past_part(ann, from: (0, 0), to: (100, 1000)).status() == 201
    expect add_past_part(ann, from: (100, 1000), to: (100, 1000)).int_at("hours") == 0
    expect remove_part(ann, part: 1, day: 99, reading: 990).text_at("code") == "too_early"
  })
}

test "of engineers who act at once, one installs a part and one removes it" {
  with_field(field => {
    ann = field.engineer
    installed = tasks.map_index(3, i => install_part(ann, day: i, reading: 0).status())
    expect installed.sorted() == [201, 409, 409]

    id = ann.get("/machines/1/parts").int_at("items.0.id")
    reasons = ["failure", "precaution"]
    removed = tasks.map_index(2, i => remove_part(ann, id, 10 + i, 50, reasons[i]).status())
    expect removed.sorted() == [200, 409]
    expect removed[reasons.find(ann.get("/parts/{id}").text_at("removal_reason")) else 2] == 200
  })
}

test "a retry doesn't count a failure twice, even if a reply is lost" {
  with_field(field => {
    ann = field.engineer.with_header("idempotency-key", "k")
    _ = simulate(only: [:lost_reply], () => add_past_part(ann, from: (0, 0), to: (0, 0)))
    expect add_past_part(ann, from: (0, 0), to: (0, 0)).status() == 201
    expect ann.get("/machines/1/parts").int_at("items.size") == 1
  })
}

test "a part that's dead on arrival is counted once, even if it's sent again without a key" {
  with_field(field => {
    ann = field.engineer
    expect add_past_part(ann, from: (0, 0), to: (0, 0)).status() == 201
    again = add_past_part(ann, from: (0, 0), to: (0, 0))
    expect again.status() == 409 and again.contains("another time")
    expect field.analyst.get("/part-types/1/survival").int_at("summary.parts") == 1
    expect add_past_part(ann, from: (0, 0), to: (0, 0), position: "belt").status() == 201
  })
}

test "a part may go in after one that's dead on arrival, but not come out at that moment too" {
  with_field(field => {
    ann = field.engineer
    _ = add_past_part(ann, from: (0, 0), to: (0, 0))
    expect install_part(ann, day: 0, reading: 0).status() == 201
    refused = remove_part(ann, part: 2, day: 0, reading: 0)
    expect refused.status() == 409 and refused.contains("another time")
    expect ann.get("/parts/2").text_at("outcome") == "running"

    a_minute_later = `{"at":"2020-01-01T00:01:00Z","reading":0,"reason":"failure"}`
    expect ann.post("/parts/2/removal", a_minute_later).status() == 200
  })
}

test "a part that's logged with its removal is counted once, however often and however it's sent" {
  (days, reason) = (each(0, 1), each("failure", "precaution", "other"))
  has_successor = each(false, true)
  with_field(field => {
    ann = field.engineer
    if has_successor { _ = install_part(ann, day: days, reading: 0, variant: 3) }
    at_once = tasks.map_index(3, _ => add_past_part(ann, (0, 0), (days, 0), reason).status())
    expect at_once.sorted() == [201, 409, 409]
    expect add_past_part(ann, (0, 0), (days, 0), reason).status() == 409
    expect add_past_part(ann, (0, 0), (days, 0), "failure", variant: 2).status() == 409
    expect field.analyst.get("/part-types/1/survival?supplier=Adler").int_at("summary.parts") == 1
  })
}

test "a part keeps the working condition that it was installed in" {
  with_field(field => {
    ann = field.engineer
    _ = install_part(ann, day: 0, reading: 0)
    _ = ann.patch("/machines/1", `{"condition":"wet"}`)
    expect install_part(ann, day: 0, reading: 0, position: "belt").text_at("condition") == "wet"
    expect ann.get("/parts/1").text_at("condition") == "dry"
    expect install_part(ann, 0, 0, position: "knife", variant: 9).text_at("field") == "variant_id"
  })
}

fn install_in(condition: Str, date: Str, reading: Int, position: Str) -> Reply {
  body = on_day(on(date), reading).put("position", position).put("variant_id", 1)
  admin().post("/machines/1/parts", body.put("condition", condition).finish())
}

test "a part may work in another condition than its machine, if that's spelled as it's listed" {
  with_field(field => {
    ann = field.engineer
    _ = install_in("wet", "2025-01-01", 0, "left jaw")
    _ = install_part(ann, on("2025-01-01"), 0, "right jaw")
    _ = remove_part(ann, 1, on("2025-03-01"), 1000)
    comparison = field.analyst.get("/part-types/1/comparison?by=condition")
    expect listed(comparison, "groups", "name summary.running summary.failed") == "dry 1 0, wet 0 1"
    expect ann.get("/machines/1").text_at("condition") == "dry"
    expect listed(ann.get("/machines/1/parts?running=false"), "items", "position") == "left jaw"

    refused = install_in("WET", "2025-04-01", 1500, "third jaw")
    expect refused.status() == 400 and refused.text_at("field") == "condition"
    expect ann.get("/machines/1").int_at("hours") == 1000
  })
}
