import error
import json
import keys
import sql
import server/scenarios
import server/test_db
import ./main
import ./scenes {
  add_machine, add_past_part, correct_log, correction, install_part, log_reading, with_field,
}

with scenarios
with keys.Keys, keys.KeyChecks = scenes.test_keys()

test "the database refuses to make a precaution a failure, or to give a part hours of its own" {
  with_field(field => {
    _ = add_past_part(field.engineer, from: (0, 0), to: (10, 100), reason: "precaution")
    with db.Pool = db.new_pool(), db.Db = test_db.of_scene() {
      expect db.execute(db.unchecked("update part set removal_reason = 'precaution'")) == 1
      expect db.execute(
        db.unchecked("update part set removal_reason = 'failure'")
      ) fails error.Error { .. }
      expect db.execute(db.unchecked("update part set installed_hours = 100")) fails error.Error {
        ..,
      }
    }

    expect field.engineer.get("/parts/1").text_at("outcome") == "removed_working"
  })
}

// Runs a statement as another program might, and returns the server's reason if it's refused.
fn refusal_of(statement: Sql) -> Text? {
  with db.Pool = db.new_pool(), db.Db = test_db.of_scene() {
    _ = db.execute(db.unchecked(statement)) catch e { return "{e}" }
  }

  none
}

test "the database ties a machine's hours, and so a running part's age, to its latest entry" {
  with_field(field => {
    _ = install_part(field.engineer, day: 0, reading: 100)
    _ = log_reading(field.engineer, day: 10, reading: 150)
    _ = add_machine("M-2")
    statements: [Sql] = [
      "update machine set hours = 151 where id = 1",
      "update machine set hours = 100, read_at = '2020-01-01Z' where id = 1",
      "update machine set read_at = '2020-01-12Z' where id = 1",
      "update machine set hours = null, read_at = null where id = 1",
      "update machine set hours = 0 where id = 2",
      "update entry set machine_hours = 151 where id = 2",
      "update entry set at = '2020-01-12Z' where id = 2",
      "delete from entry where id = 2",
      """
        insert into entry (machine_id, at, reading, uncounted_hours, machine_hours, logged_by)
        values (1, '2020-01-12Z', 160, 0, 160, 1)
        """,
    ]
    for statement in statements {
      expect (refusal_of(statement) else "saved").contains("machine_shows_latest_entry")
    }

    expect field.engineer.get("/parts/1").int_at("hours") == 50
    together: Sql = """
      with moved as (update entry set reading = 160, machine_hours = 160 where id = 2)
      update machine set hours = 160 where id = 1
      """
    expect refusal_of(together) is none
    expect field.engineer.get("/parts/1").int_at("hours") == 60
  })
}

test "the database refuses to count a part twice, or to remove one by halves or too early" {
  with_field(field => {
    _ = add_past_part(field.engineer, from: (0, 0), to: (10, 100))
    _ = install_part(field.engineer, day: 10, reading: 100)
    _ = install_part(field.engineer, day: 20, reading: 150, position: "belt")
    _ = install_part(field.engineer, day: 10, reading: 100, machine: add_machine("M-2"))
    cases: [(Sql, Str)] = [
      (
        """
          insert into part (machine_id, position, variant_id, condition, installed_at, installed_hours)
          values (1, 'JAW', 1, 'dry', '2020-01-11Z', 100)
          """,
        "another part",
      ),
      (
        "update part set installed_at = '2020-01-01Z', installed_hours = 0 where id = 2",
        "another part",
      ),
      (
        "update part set removed_at = '2020-01-21Z', removed_hours = 150 where id = 1",
        "another part",
      ),
      ("update part set position = 'jaw' where id = 3", "another part"),
      ("update part set machine_id = 1 where id = 4", "another part"),
      (
        "update part set removed_at = null, removed_hours = null, removal_reason = null",
        "removal_reason_is_final",
      ),
      (
        """
          update part set removed_at = '2020-01-01Z', removed_hours = 0, removal_reason = 'other'
          where id = 2
          """,
        "before it's installed",
      ),
      ("update part set removal_reason = 'failure' where id = 2", "a value is invalid"),
      ("update part set removed_hours = 99 where id = 1", "a link to another record"),
    ]
    for (statement, reason) in cases {
      expect (refusal_of(statement) else "saved").contains(reason)
    }
  })
}

test "an upgrade keeps the names as they were typed, and ends the first admin's second token" {
  earlier = Migrations.steps[..14]  // up to machine_shows_latest_entry
  inserts: [Sql] = [
    "insert into supplier (name) values (U&'Mu\\0308ller')",
    "update account set token_hash = 'second'",
  ]
  test_db.run(main.main, earlier, inserts: inserts, scene: () => {
    expect scenes.admin().get("/suppliers").text_at("items.0.name") == "Mu\u{308}ller"
    expect scenes.admin().post("/suppliers", `{"name":"Müller"}`).status() == 409
    expect test_db.rows("select id from account where token_hash is not null").is_empty()
  })
}

test "the database refuses a second part that goes into and out of a position at one moment" {
  with_field(field => {
    _ = add_past_part(field.engineer, from: (0, 0), to: (0, 0))
    _ = add_past_part(field.engineer, from: (0, 0), to: (0, 0), position: "belt")
    _ = add_past_part(field.engineer, from: (0, 0), to: (0, 0), machine: add_machine("M-2"))
    statements: [Sql] = [
      """
        insert into part (machine_id, position, variant_id, condition, installed_at, installed_hours,
          removed_at, removed_hours, removal_reason)
        values (1, 'JAW', 2, 'wet', '2020-01-01Z', 0, '2020-01-01Z', 0, 'other')
        """,
      "update part set position = 'jaw' where id = 2",
      "update part set machine_id = 1 where id = 3",
    ]
    for statement in statements {
      expect (refusal_of(statement) else "saved").contains("another time")
    }
  })
}

test "an upgrade keeps two parts that share one moment, and their log can still be mended" {
  earlier = Migrations.steps[..27]  // up to drop_part_by_position
  inserts: [Sql] = [
    """
      insert into customer (name) values ('Dairy');
      insert into condition (name) values ('dry');
      insert into supplier (name) values ('Adler');
      insert into part_type (number, name) values ('SJ-40', 'Sealing jaw');
      insert into variant (part_type_id, supplier, revision) values (1, 'Adler', 'A');
      with added as (insert into machine (serial, customer_id, condition, hours, read_at)
        values ('M-1', 1, 'dry', 50, '2020-01-11Z'))
      insert into entry (machine_id, at, reading, uncounted_hours, machine_hours, logged_by)
        values (1, '2020-01-11Z', 50, 0, 50, 1);
      insert into part (machine_id, position, variant_id, condition, installed_at, installed_hours,
          removed_at, removed_hours, removal_reason)
        select 1, 'jaw', 1, 'dry', '2020-01-11Z', 50, '2020-01-11Z', 50, 'failure'
        from generate_series(1, 2)
      """,
  ]
  test_db.run(main.main, earlier, inserts: inserts, scene: () => {
    admin = scenes.admin()
    expect add_past_part(admin, from: (10, 50), to: (10, 50)).status() == 409
    expect install_part(admin, day: 10, reading: 50).status() == 201
    expect scenes.replace_meter(admin, day: 0, reading: 30, new_reading: 0).status() == 201
    expect correct_log(admin, [correction(1, day: 11)]).int_at("hours") == 80
    expect admin.get("/part-types/1/survival").int_at("rows.0.failed") == 2

    // Whichever of the two is withdrawn, the other still keeps a repeat out.
    expect admin.delete("/parts/{each(1, 2)}").status() == 204
    expect add_past_part(admin, from: (11, 50), to: (11, 50)).status() == 409
  })
}

const before_folded_names = 30  // up to create_self_reading

const one_of_each: Sql = """
  insert into customer (name) values ('Dairy');
  insert into condition (name) values ('naß');
  insert into supplier (name) values ('Weiß');
  insert into part_type (number, name) values ('Fuß', 'Foot');
  insert into variant (part_type_id, supplier, revision) values (1, 'Weiß', 'groß');
  with added as (insert into machine (serial, customer_id, condition, hours, read_at)
    values ('Straße 1', 1, 'naß', 0, '2020-01-01Z'))
  insert into entry (machine_id, at, reading, uncounted_hours, machine_hours, logged_by)
    values (1, '2020-01-01Z', 0, 0, 0, 1)
  """

test "an upgrade won't start while two stored names have become one, and names their table" {
  clashes: [(Str, Sql)] = [
    ("supplier", "insert into supplier (name) values ('WEISS')"),
    ("condition", "insert into condition (name) values ('nass')"),
    ("part_type", "insert into part_type (number, name) values ('FUSS', 'Foot')"),
    (
      "variant",
      "insert into variant (part_type_id, supplier, revision) values (1, 'Weiß', 'gross')",
    ),
    (
      "machine",
      "insert into machine (serial, customer_id, condition) values ('Strasse 1', 1, 'naß')",
    ),
  ]
  (table_name, clash) = clashes[each(0..clashes.size)]
  earlier = Migrations.steps[..before_folded_names]
  test_db.run(main.main, earlier, autostart: false, inserts: [one_of_each, clash], scene: () => {
    ended = scenarios.run_command("")
    expect ended.exit_code == 2 and ended.stderr.contains("{table_name}_once")
  })
}

test "of two stored parts that now share a position, one has to go before the other is removed" {
  two_parts: Sql = """
    insert into part (machine_id, position, variant_id, condition, installed_at, installed_hours)
    values (1, 'Stößel', 1, 'naß', '2020-01-01Z', 0), (1, 'STÖSSEL', 1, 'naß', '2020-01-01Z', 0)
    """
  earlier = Migrations.steps[..before_folded_names]
  test_db.run(main.main, earlier, inserts: [one_of_each, two_parts], scene: () => {
    admin = scenes.admin()
    expect scenes.replace_meter(admin, day: -10, reading: 30, new_reading: 0).status() == 201
    expect scenes.remove_part(admin, 1, day: 10, reading: 50).status() == 409
    expect admin.delete("/parts/2").status() == 204
    expect scenes.remove_part(admin, 1, day: 10, reading: 50).text_at("position") == "Stößel"
  })
}

test "a stored name stays usable, even if it wouldn't do as a new one" {
  name = each("left\njaw", "\u{200b}")
  inserts: [Sql] = [
    one_of_each,
    "insert into condition (name) values ({name})",
    "insert into supplier (name) values ({name})",
    "update variant set supplier = {name}, revision = {name}",
    "update machine set serial = {name}, condition = {name}",
    """
      insert into part (machine_id, position, variant_id, condition, installed_at, installed_hours)
      values (1, {name}, 1, {name}, '2020-01-01Z', 0)
      """,
  ]
  test_db.run(main.main, Migrations.steps[..before_folded_names], inserts: inserts, scene: () => {
    (admin, encoded) = (scenes.admin(), name.percent_encode())
    expect admin.get("/machines?serial={encoded}").text_at("items.0.serial") == name
    expect admin.patch("/machines/1", `{"customer_id":1}`).status() == 200
    expect admin.patch("/machines/1", json.object().put("serial", name).finish()).status() == 200
    variant = json.object().put("supplier", name).put("revision", "B").finish()
    expect admin.post("/part-types/1/variants", variant).status() == 201

    expect scenes.remove_part(admin, 1, day: 10, reading: 50).status() == 200
    successor = scenes.on_day(10, 50).put("position", name).put("condition", name)
    expect admin.post("/machines/1/parts", successor.put("variant_id", 1).finish()).status() == 201
    filter = "supplier={encoded}&revision={encoded}&condition={encoded}"
    expect admin.get("/part-types/1/survival?{filter}").int_at("summary.parts") == 2

    // In another machine, it would be a new position.
    other = add_machine("M-2", condition: name)
    expect install_part(admin, 0, 0, name, machine: other).status() == 400
  })
}
