import error
import keys
import server/scenarios
import server/test_db
import ./scenes { add_past_part, with_field }

with scenarios
with keys.Keys, keys.KeyChecks = scenes.test_keys()

test "the database refuses to make a precaution a failure, or to give a part hours of its own" {
  with_field(field => {
    _ = add_past_part(field.engineer, from: (0, 0), to: (10, 100), reason: "precaution")
    with db.Pool = db.new_pool(), db.Db = test_db.of_scene() {
      expect db.execute(db.unchecked("update part set removal_reason = 'precaution'")) == 1
      expect db.execute(
        db.unchecked("update part set removal_reason = 'failure'")
      ) fails error.Error { .. }
      expect db.execute(db.unchecked("update part set installed_hours = 100")) fails error.Error {
        ..,
      }
    }

    expect field.engineer.get("/parts/1").text_at("outcome") == "removed_working"
  })
}
