// Helpers for the tests that run the real server beside an empty database, on a simulated network
// and clock. The clock starts on 2027-03-01, just after 09:00 UTC.
import json { Json }
import keys { FakeKeys }
import time { Date }
import server/db { Schema }
import server/scenarios { Reply, TestClient, as_user }
import server/test_db
import ./database
import ./main

const admin_token: Str = "the admin's token for tests"

// The test database accepts any client, so its password is empty.
pub fn test_keys() -> FakeKeys {
  FakeKeys.with_keys([("DATABASE_URL", "".bytes), ("ADMIN_TOKEN", admin_token.bytes)])
}

pub fn with_server(scene: fn()) { test_db.run(main.main, database.Migrations.steps, scene) }

pub fn with_token(name: Str, token: Str) -> TestClient {
  as_user(name).with_header("authorization", "Bearer {token}")
}

pub fn admin() -> TestClient { with_token("admin", admin_token) }

pub fn add_customer(name: Str) -> Int {
  admin().post("/customers", json.object().put("name", name).finish()).int_at("id")
}

// Adds an account, and returns a client that has its token.
pub fn add_user(name: Str, role: Str, customer_id: Int? = none) -> TestClient {
  body = json.object().put("name", name).put("role", role).put("customer_id", customer_id).finish()
  id = admin().post("/accounts", body).int_at("id")
  with_token(name, admin().post("/accounts/{id}/token", "").text_at("token"))
}

pub data Field { engineer: TestClient, analyst: TestClient, customer: TestClient }

// Runs a scene with a user in each role. Customer 1 has machine 1, which works dry. Part type 1 has
// the variants 1 (Adler A), 2 (Adler B) and 3 (Brandt A).
pub fn with_field(scene: fn(Field)) {
  with_server(() => {
    add_catalog()
    field = Field {
      engineer: add_user("ann", "engineer"),
      analyst: add_user("rita", "reliability"),
      customer: add_user("cy", "customer", add_customer("Dairy")),
    }

    _ = add_machine("M-1")
    scene(field)
  })
}

pub fn add_catalog() {
  for (path, body) in [
    ("/conditions", `{"name":"dry"}`),
    ("/conditions", `{"name":"wet"}`),
    ("/suppliers", `{"name":"Adler"}`),
    ("/suppliers", `{"name":"Brandt"}`),
    ("/part-types", `{"number":"SJ-40","name":"Sealing jaw"}`),
    ("/part-types/1/variants", `{"supplier":"Adler","revision":"A"}`),
    ("/part-types/1/variants", `{"supplier":"Adler","revision":"B"}`),
    ("/part-types/1/variants", `{"supplier":"Brandt","revision":"A"}`),
  ] {
    expect admin().post(path, body).status() == 201
  }
}

pub fn add_machine(serial: Str, customer_id: Int = 1, condition: Str = "dry") -> Int {
  body = json.object().put("serial", serial).put("customer_id", customer_id)
  admin().post("/machines", body.put("condition", condition).finish()).int_at("id")
}

data PolicyChange is Json { min_at_risk: Int?, target_survival: F64? }

// Sends just the fields that are given.
pub fn set_policy(
  client: TestClient,
  min_at_risk: Int? = none,
  target_survival: F64? = none,
  part_type: Int = 1,
) -> Reply {
  body = json.encode(PolicyChange { min_at_risk, target_survival })
  client.patch("/part-types/{part_type}/policy", body)
}

pub fn start_of_day(day: Int) -> Moment { Moment.from_seconds(1_577_836_800 + day * 86_400) }

// The scenes count days from the start of 2020.
pub fn on(date: Str) -> Int {
  time.days_between(time.date(start_of_day(0)), Date.read(date) else panic("that's a date"))
}

// Begins the body of something that happened `day` days after the start of 2020.
pub fn on_day(day: Int, reading: Int) -> json.Writer {
  json.object().put("at", start_of_day(day)).put("reading", reading)
}

pub fn log_reading(client: TestClient, day: Int, reading: Int, machine: Int = 1) -> Reply {
  client.post("/machines/{machine}/readings", on_day(day, reading).finish())
}

pub fn send_self_reading(client: TestClient, day: Int, reading: Int, machine: Int = 1) -> Reply {
  client.post("/machines/{machine}/self-readings", on_day(day, reading).finish())
}

pub fn replace_meter(client: TestClient, day: Int, reading: Int, new_reading: Int) -> Reply {
  body = on_day(day, reading).put("new_reading", new_reading).finish()
  client.post("/machines/1/meter-replacements", body)
}

// A field that's none is left out of the request, and a `new_reading` of `some(none)` is null.
pub data EntryChange is Json {
  id: Int,
  at: Moment? = none,
  reading: Int? = none,
  new_reading: Int?? = none,
  uncounted_hours: Int? = none,
}

pub fn correction(id: Int, day: Int? = none, reading: Int? = none) -> EntryChange {
  EntryChange { id, at: day.map(each => start_of_day(each)), reading }
}

pub fn correct_log(client: TestClient, entries: [EntryChange], machine: Int = 1) -> Reply {
  client.patch("/machines/{machine}/log", json.object().put("entries", entries).finish())
}

pub fn install_part(
  client: TestClient,
  day: Int,
  reading: Int,
  position: Str = "jaw",
  variant: Int = 1,
  machine: Int = 1,
) -> Reply {
  body = on_day(day, reading).put("position", position).put("variant_id", variant)
  client.post("/machines/{machine}/parts", body.finish())
}

pub fn remove_part(
  client: TestClient,
  part: Int,
  day: Int,
  reading: Int,
  reason: Str = "failure",
) -> Reply {
  client.post("/parts/{part}/removal", on_day(day, reading).put("reason", reason).finish())
}

// Logs an installation with its removal. `from` and `to` are each a day and a reading.
pub fn add_past_part(
  client: TestClient,
  from: (Int, Int),
  to: (Int, Int),
  reason: Str = "failure",
  position: Str = "jaw",
  variant: Int = 1,
  machine: Int = 1,
) -> Reply {
  body = on_day(from.0, from.1)
    .put("position", position)
    .put("variant_id", variant)
    .object("removal", on_day(to.0, to.1).put("reason", reason))
  client.post("/machines/{machine}/parts", body.finish())
}

// Each row of a list in a reply, as the JSON of some fields. `fields` has spaces between its paths.
pub fn json_rows(reply: Reply, list: Str, fields: Str) -> List<Text> {
  List.filled_by(reply.int_at("{list}.size"), i => {
    fields.words().map(path => field_json(reply, "{list}.{i}", path)).join(" ")
  })
}

// A field of a null is null, so "set_by.serial" can be asked of any row.
fn field_json(reply: Reply, row: Str, path: Str) -> Text {
  (outer, inner) = path.cut('.')
  value = reply.json_at("{row}.{outer}")
  if inner is none or value == "null" { value } else { reply.json_at("{row}.{path}") }
}

// The same rows on one line and without quotes, as in "jaw 500, belt 20".
pub fn listed(reply: Reply, list: Str, fields: Str) -> Text {
  json_rows(reply, list, fields).join(", ").replace("\"", "")
}
