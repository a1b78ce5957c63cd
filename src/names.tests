// Names that people can't tell apart are one name, in each place where a name has to be unique.
import json
import keys
import server/scenarios
import ./scenes { add_past_part, admin, install_part, log_reading, on, with_field }

with scenarios
with keys.Keys, keys.KeyChecks = scenes.test_keys()

const name: Str = "Süd Ölpumpe"

const other_spellings: [Str] = [
  "SÜD ÖLPUMPE",
  "süd ölpumpe",
  "Su\u{308}d O\u{308}lpumpe",  // Each umlaut is a letter and a mark.
  "SU\u{308}D ölpumpe",
  "Süd\u{a0}Ölpumpe",             // a no-break space
  "Süd Öl\u{ad}pumpe",            // a soft hyphen
  "\u{feff}Süd Ölpumpe\u{200b}",  // a byte order mark, and a space with no width
]

const other_names: [Str] = ["Sud Ölpumpe", "Süd Ölpumpe 2", "SüdÖlpumpe"]

// `add` has to accept each name once, however it's spelled.
fn expect_once(add: fn(Str) -> Int) {
  expect add(name) == 201
  for spelling in other_spellings { expect add(spelling) == 409 }
  for other in other_names { expect add(other) == 201 }
}

test "no list takes a name twice" {
  with_field(_ => {
    lists: [(Str, Str, json.Writer)] = [
      ("/suppliers", "name", json.object()),
      ("/conditions", "name", json.object()),
      ("/part-types", "number", json.object().put("name", "Pump")),
      ("/part-types/1/variants", "revision", json.object().put("supplier", "Adler")),
      ("/machines", "serial", json.object().put("customer_id", 1).put("condition", "dry")),
    ]
    for (path, key, rest) in lists {
      expect_once(spelling => admin().post(path, rest.put(key, spelling).finish()).status())
    }

    for spelling in other_spellings {
      expect admin().get("/machines?serial={spelling.percent_encode()}").int_at("items.0.id") == 2
      expect admin().patch("/machines/1", json.object().put("serial", spelling).finish()).status()
        == 409
    }
  })
}

test "no position takes a second part under another spelling" {
  with_field(
    field => expect_once(spelling => install_part(field.engineer, 0, 0, spelling).status())
  )
}

test "nor can a corrected time put one there" {
  with_field(field => {
    _ = add_past_part(field.engineer, from: (0, 0), to: (10, 0), position: name)
    _ = install_part(field.engineer, day: 20, reading: 0, position: each(other_spellings))
    overlap = `{"entries":[{"id":3,"at":"2020-01-05T00:00:00Z"}]}`
    expect field.engineer.patch("/machines/1/log", overlap).status() == 409
  })
}

test "nor does another spelling let a second part in and out at one moment" {
  with_field(field => {
    expect_once(spelling => {
      add_past_part(field.engineer, from: (0, 0), to: (0, 0), position: spelling).status()
    })
  })
}

test "a failure in Schweißbacke isn't counted again in SCHWEISSBACKE" {
  with_field(field => {
    ann = field.engineer
    from = (on("2025-01-01"), 0)
    to = (on("2025-03-01"), 1000)
    for n in 1..=9 { _ = install_part(ann, on("2025-01-01"), 0, "jaw {n}") }
    _ = log_reading(ann, on("2025-10-01"), 3500)
    expect add_past_part(ann, from, to, position: "Schweißbacke").text_at("position")
      == "Schweißbacke"
    expect add_past_part(ann, from, to, position: "SCHWEISSBACKE").status() == 409

    report = field.analyst.get("/part-types/1/survival")
    expect report.int_at("summary.parts") == 10 and report.int_at("summary.failed") == 1
    expect report.json_at("summary.suggestion.replace_at_hours") == "null"
    expect field.customer.get("/customers/1/due-parts").int_at("parts.size") == 0

    expect field.analyst.post("/suppliers", `{"name":"Weiß"}`).status() == 201
    expect field.analyst.post("/suppliers", `{"name":"WEISS"}`).status() == 409
  })
}

test "characters that can't be seen open no second position, and a new one has no line break" {
  with_field(field => {
    cases: [(Str, Int)] = [
      ("left jaw", 201),
      ("Auflage", 201),
      ("ΟΔΟΣ", 201),
      ("Düse", 201),
      ("left jaw \u{200b}", 409),
      ("left jaw\u{a0}\u{200b}", 409),
      ("\u{feff} left jaw", 409),
      ("Auf\u{200c}lage", 409),
      ("οδος", 409),
      ("left\njaw", 400),
      ("left\tjaw", 400),
      ("\u{200b}", 400),
      ("Duese", 201),
    ]
    for (position, status) in cases {
      expect install_part(field.engineer, on("2025-01-01"), 0, position).status() == status
    }
  })
}
