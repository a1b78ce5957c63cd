import keys
import tasks
import server/scenarios { Reply, TestClient }
import ./scenes {
  EntryChange, add_past_part, add_user, admin, correct_log, correction, install_part, listed,
  log_reading, on, replace_meter, with_field,
}

with scenarios
with keys.Keys, keys.KeyChecks = scenes.test_keys()

fn hours_in_log(client: TestClient) -> List<Int> {
  log = client.get("/machines/1/log")
  List.filled_by(log.int_at("items.size"), i => log.int_at("items.{i}.machine_hours")).reversed()
}

test "a machine's hours carry on after its meter is replaced" {
  with_field(field => {
    ann = field.engineer
    expect field.customer.get("/machines/1").json_at("hours") == "null"
    expect log_reading(ann, day: 0, reading: 5000).status() == 201
    expect log_reading(ann, day: 200, reading: 300).text_at("code") == "meter_runs_backward"
    expect replace_meter(ann, day: 100, reading: 6000, new_reading: 0).status() == 201
    expect log_reading(ann, day: 200, reading: 300).int_at("machine_hours") == 6300
    expect field.customer.get("/machines/1").int_at("hours") == 6300
  })
}

test "the hours that a stopped meter missed count, even in a machine's first entry" {
  with_field(field => {
    body = scenes.on_day(100, 6000).put("new_reading", 0).put("uncounted_hours", 500).finish()
    _ = field.engineer.post("/machines/1/meter-replacements", body)
    expect field.customer.get("/machines/1").int_at("hours") == 6500
  })
}

test "a late entry has to fit between its neighbors, and moves the hours after it" {
  with_field(field => {
    ann = field.engineer
    for (day, reading) in [(100, 900), (200, 1000), (0, 100)] { _ = log_reading(ann, day, reading) }
    expect log_reading(ann, day: 50, reading: 901).text_at("code") == "meter_runs_backward"
    expect log_reading(ann, day: 99, reading: 800).text_at("code") == "meter_outruns_the_clock"
    expect hours_in_log(ann) == [100, 900, 1000]

    expect replace_meter(ann, day: 10, reading: 250, new_reading: 0).status() == 201
    expect hours_in_log(ann) == [100, 250, 1150, 1250]
    expect ann.get("/machines/1").int_at("hours") == 1250
  })
}

test "a moment has one entry, so a replacement that's logged twice counts once" {
  with_field(field => {
    ann = field.engineer
    _ = log_reading(ann, day: 0, reading: 700)
    expect log_reading(ann, day: 0, reading: 701).text_at("code") == "log_disagrees"
    for _ in 0..2 {
      expect replace_meter(ann, day: 0, reading: 700, new_reading: 0).status() == 201
    }

    expect log_reading(ann, day: 0, reading: 0).int_at("new_reading") == 0
    _ = log_reading(ann, day: 10, reading: 5)
    expect hours_in_log(ann) == [700, 705]
  })
}

test "of readings that arrive at once and contradict each other, one is kept" {
  with_field(field => {
    statuses = tasks.map_index(3, i => log_reading(field.engineer, i * 10, 90 - i).status())
    expect statuses.sorted() == [201, 409, 409]
  })
}

test "only engineers log readings, and only possible ones" {
  with_field(field => {
    expect log_reading(field.analyst, 0, 1).status() == 403
    expect log_reading(field.customer, 0, 1).status() == 403
    expect field.customer.get("/machines/1/log").status() == 403
    expect log_reading(field.engineer, 0, 1, machine: 2).status() == 404
    expect log_reading(field.engineer, 0, -1).status() == 400
    for at in ["2027-03-01T10:00:00Z", "0000-01-01T00:00:00Z", "yesterday"] {
      body = `{"at":"` + at + `","reading":1}`
      expect field.engineer.post("/machines/1/readings", body).text_at("field") == "at"
    }
  })
}

test "a slip that was copied into two entries is mended in both at once, and in the parts' ages" {
  with_field(field => {
    ann = field.engineer
    _ = add_past_part(ann, from: (0, 0), to: (100, 2100))
    _ = install_part(ann, day: 101, reading: 2100)
    (second, third) = (correction(2, reading: 1200), correction(3, reading: 1200))
    expect correct_log(ann, [each(second, third)]).status() == 409
    expect correct_log(ann, [second, third]).int_at("hours") == 1200

    _ = log_reading(ann, day: 200, reading: 1500)
    expect ann.get("/parts/1").int_at("hours") == 1200
      and ann.get("/parts/2").int_at("hours") == 300
  })
}

test "a corrected time can't put two parts in a position, or a removal before its installation" {
  with_field(field => {
    ann = field.engineer
    _ = add_past_part(ann, from: (10, 50), to: (20, 50))
    _ = install_part(ann, day: 25, reading: 50)
    removal_in_february = correction(2, on("2020-02-01"))
    expect correct_log(ann, [removal_in_february]).contains("another part")
    expect correct_log(ann, [correction(2, day: 1)]).status() == 409
    expect correct_log(ann, [correction(2, day: 10)]).status() == 409

    both = [removal_in_february, correction(3, on("2020-02-02"))]
    expect correct_log(ann, both).status() == 200
    expect ann.get("/parts/1").text_at("removed_at") == "2020-02-01T00:00:00.000Z"
  })
}

test "a meter replacement that's moved later no longer adds to the entries that it passed" {
  with_field(field => {
    ann = field.engineer
    _ = install_part(ann, day: 0, reading: 100)
    _ = replace_meter(ann, day: 10, reading: 200, new_reading: 50)
    _ = log_reading(ann, day: 20, reading: 150)
    expect hours_in_log(ann) == [100, 200, 300]
    expect correct_log(ann, [correction(2, day: 31)]).status() == 200
    expect hours_in_log(ann) == [100, 150, 200] and ann.get("/parts/1").int_at("hours") == 100
  })
}

test "a meter replacement can be taken back, unless later readings depend on it" {
  with_field(field => {
    ann = field.engineer
    _ = install_part(ann, day: 0, reading: 100)
    _ = replace_meter(ann, day: 50, reading: 600, new_reading: 0)
    _ = log_reading(ann, day: 100, reading: 80)
    expect correct_log(ann, [EntryChange { id: 2, uncounted_hours: 30 }]).int_at("hours") == 710
    expect correct_log(ann, [EntryChange { id: 2, new_reading: some(none) }]).status() == 400
    expect ann.delete("/machines/1/log/2").text_at("code") == "meter_runs_backward"
    expect ann.get("/parts/1").int_at("hours") == 610

    expect ann.delete("/machines/1/log/3").status() == 204
    undone = correct_log(ann, [EntryChange { id: 2, new_reading: some(none), uncounted_hours: 0 }])
    expect undone.int_at("hours") == 600
  })
}

test "an entry can't be withdrawn before its part, or through another machine" {
  with_field(field => {
    ann = field.engineer
    _ = install_part(ann, day: 0, reading: 100)
    expect ann.delete("/machines/{scenes.add_machine("M-2")}/log/1").status() == 404
    expect ann.delete("/machines/1/log/1").text_at("code") == "entry_in_use"
    expect ann.delete("/parts/1").status() == 204 and ann.get("/parts/1").status() == 404
    expect ann.delete("/machines/1/log/1").status() == 204
    expect ann.get("/machines/1").json_at("hours") == "null"
  })
}

test "an entry is logged by whoever last changed it, and not by one who only repeats it" {
  with_field(field => {
    (ann, ben) = (field.engineer, add_user("ben", "engineer"))
    expect listed(admin().get("/accounts"), "items", "id name")
      == "1 admin, 2 ann, 3 rita, 4 cy, 5 ben"
    first = log_reading(ann, on("2025-01-01"), 100)
    again = log_reading(ben, on("2025-01-01"), 100)
    expect again.status() == 201 and again.body == first.body and again.int_at("logged_by") == 2

    expect correct_log(ben, [correction(1, reading: 110)]).status() == 200
    expect listed(ann.get("/machines/1/log"), "items", "reading logged_by") == "110 5"
    empty = correct_log(ben, [])
    expect empty.status() == 400 and empty.text_at("field") == "entries"
  })
}

test "an idempotency key stands for one request from one account" {
  with_field(field => {
    ann = field.engineer.with_header("idempotency-key", "k")
    first = log_reading(ann, on("2025-01-01"), 100)
    again = log_reading(ann, on("2025-01-01"), 100)
    expect first.status() == 201 and again.status() == 201 and again.body == first.body

    reused = log_reading(ann, on("2025-01-02"), 110)
    expect reused.status() == 409 and reused.text_at("code") == "key_reused"
    expect hours_in_log(field.engineer) == [100]
    ben = add_user("ben", "engineer").with_header("idempotency-key", "k")
    expect log_reading(ben, on("2025-01-02"), 110).status() == 201
  })
}
