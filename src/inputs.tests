// The reports, the due list and the plan answer only the question that was asked.
import keys
import server/scenarios { anonymous }
import ./scenes { add_past_part, with_field }

with scenarios
with keys.Keys, keys.KeyChecks = scenes.test_keys()

test "a misspelled parameter is refused by name, and an empty filter is ignored" {
  with_field(field => {
    for (path, word) in [
      ("/part-types/1/survival?suplier=Brandt", "suplier"),
      ("/part-types/1/comparison?by=supplier&conditon=wet", "conditon"),
      ("/customers/1/due-parts?within_hour=500", "within_hour"),
    ] {
      reply = field.analyst.get(path)
      expect reply.status() == 400 and reply.text_at("error").starts_with("{word}: ")
    }

    for variant in [1, 3] {
      _ = add_past_part(field.engineer, (0, 0), (10, 100), position: "{variant}", variant: variant)
    }

    expect field.analyst.get("/part-types/1/survival?supplier=").int_at("summary.parts") == 2
  })
}

// Each route, with the parameters that README.md gives it.
const routes: [(Str, [Str])] = [
  ("/part-types/1/survival", ["supplier", "revision", "condition"]),
  ("/part-types/1/comparison", ["by", "supplier", "revision", "condition"]),
  ("/customers/1/due-parts", ["within_hours"]),
  ("/customers/1/service-plan", ["until"]),
]

const parameters: [(Str, Str)] = [
  ("by", "supplier"),
  ("supplier", "Adler"),
  ("revision", "A"),
  ("condition", "dry"),
  ("within_hours", "5"),
  ("until", "2025-10-28"),
  ("id", "1"),
  ("filter", "x"),
  ("limit", "5"),
]

const required: [(Str, Str)] = [("by", "condition"), ("until", "2025-10-28")]

test "each route takes just its own parameters, whether or not they have a value" {
  with_field(field => {
    for (path, known) in routes {
      for (right, value) in parameters {
        // A required parameter that's misspelled is named too, though the right one is missing.
        needed = required
          .filter(((name, _)) => known.has(name) and name != right)
          .map(((name, given)) => "{name}={given}&")
          .join("")
        for name in ["{right}", "{right}s", "{right[1..]}", "{right.upper_ascii()}", "{right}[]"] {
          for ending in ["={value}", "=", ""] {
            reply = field.analyst.get("{path}?{needed}{name.percent_encode()}{ending}")
            if not known.has(name) or required.any(one => one.0 == name) and ending.size <= 1 {
              expect reply.status() == 400 and reply.text_at("field") == name
            } else {
              expect reply.status() == 200
            }
          }
        }
      }
    }
  })
}

test "a parameter's name means the same however it's encoded" {
  with_field(field => {
    _ = add_past_part(field.engineer, from: (0, 0), to: (10, 100))
    path = "/part-types/1/survival"
    expect field.analyst.get("{path}?&%73upplier=Brandt&").int_at("summary.parts") == 0
    for query in ["supplier+=Brandt", "supplier%3DBrandt", "?supplier=Brandt", "=Brandt", "%FF=1"] {
      expect field.analyst.get("{path}?{query}").status() == 400
    }
  })
}

test "a caller who may not ask is told that, and not what's misspelled" {
  with_field(field => {
    for (path, _) in routes {
      expect anonymous().get("{path}?x=1").status() == 401
      for client in [field.customer, field.engineer] {
        expect client.get("{path}?x=1").status()
          == if path.starts_with("/customers") { 400 } else { 403 }
      }
    }
  })
}

test "an unknown parameter is refused before a missing row, and that before an unlisted name" {
  with_field(field => {
    rita = field.analyst
    for path in [
      "/customers/99/due-parts?",
      "/customers/99/service-plan?until=2025-12-31&",
      "/part-types/99/survival?",
    ] {
      refused = rita.get("{path}x=1")
      expect refused.status() == 400 and refused.text_at("field") == "x"
      expect rita.get(path).status() == 404
    }

    expect rita.get("/part-types/99/survival?supplier=Nobody").status() == 404
    negative = rita.get("/customers/1/due-parts?within_hours=-1")
    expect negative.status() == 400 and negative.text_at("field") == "within_hours"
  })
}
