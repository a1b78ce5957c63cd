// The reports and the due list answer only the question that was asked.
import keys
import server/scenarios
import ./scenes { add_past_part, with_field }

with scenarios
with keys.Keys, keys.KeyChecks = scenes.test_keys()

test "a misspelled parameter is refused by name, and an empty filter is ignored" {
  with_field(field => {
    for (path, word) in [
      ("/part-types/1/survival?suplier=Brandt", "suplier"),
      ("/part-types/1/comparison?by=supplier&conditon=wet", "conditon"),
      ("/customers/1/due-parts?within_hour=500", "within_hour"),
    ] {
      reply = field.analyst.get(path)
      expect reply.status() == 400 and reply.text_at("error").starts_with("{word}: ")
    }

    for variant in [1, 3] {
      _ = add_past_part(field.engineer, (0, 0), (10, 100), position: "{variant}", variant: variant)
    }

    expect field.analyst.get("/part-types/1/survival?supplier=").int_at("summary.parts") == 2
  })
}
