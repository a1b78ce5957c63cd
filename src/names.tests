// Names that people can't tell apart are one name, in each place where a name has to be unique.
import error
import json
import keys
import random { Rng }
import unicode
import server/db
import server/scenarios
import server/test_db
import ./scenes {
  add_past_part, admin, correct_log, correction, install_part, log_reading, on, on_day, with_field,
}

with scenarios
with keys.Keys, keys.KeyChecks = scenes.test_keys()

const name: Str = "Süd Ölpumpe"

const other_spellings: [Str] = [
  "SÜD ÖLPUMPE",
  "süd ölpumpe",
  "Su\u{308}d O\u{308}lpumpe",  // Each umlaut is a letter and a mark.
  "SU\u{308}D ölpumpe",
  "Süd\u{a0}Ölpumpe",             // a no-break space
  "Süd Öl\u{ad}pumpe",            // a soft hyphen
  "\u{feff}Süd Ölpumpe\u{200b}",  // a byte order mark, and a space with no width
]

const other_names: [Str] = ["Sud Ölpumpe", "Süd Ölpumpe 2", "SüdÖlpumpe"]

// `add` has to accept each name once, however it's spelled.
fn expect_once(add: fn(Str) -> Int) {
  expect add(name) == 201
  for spelling in other_spellings { expect add(spelling) == 409 }
  for other in other_names { expect add(other) == 201 }
}

// Each list of unique names: its path, the name's field, and the rest of a body that adds to it.
fn lists() -> List<(Literal, Literal, json.Writer)> {
  [
    ("/suppliers", "name", json.object()),
    ("/conditions", "name", json.object()),
    ("/part-types", "number", json.object().put("name", "Pump")),
    ("/part-types/1/variants", "revision", json.object().put("supplier", "Adler")),
    ("/machines", "serial", json.object().put("customer_id", 1).put("condition", "dry")),
  ]
}

test "no list takes a name twice" {
  with_field(_ => {
    for (path, key, rest) in lists() {
      expect_once(spelling => admin().post(path, rest.put(key, spelling).finish()).status())
    }

    for spelling in other_spellings {
      expect admin().get("/machines?serial={spelling.percent_encode()}").int_at("items.0.id") == 2
      expect admin().patch("/machines/1", json.object().put("serial", spelling).finish()).status()
        == 409
    }
  })
}

test "no position takes a second part under another spelling" {
  with_field(
    field => expect_once(spelling => install_part(field.engineer, 0, 0, spelling).status())
  )
}

test "nor can a corrected time put one there" {
  with_field(field => {
    _ = add_past_part(field.engineer, from: (0, 0), to: (10, 0), position: name)
    _ = install_part(field.engineer, day: 20, reading: 0, position: each(other_spellings))
    expect correct_log(field.engineer, [correction(3, day: 4)]).status() == 409
  })
}

test "nor does another spelling let a second part in and out at one moment" {
  with_field(field => {
    expect_once(spelling => {
      add_past_part(field.engineer, from: (0, 0), to: (0, 0), position: spelling).status()
    })
  })
}

test "a failure in Schweißbacke isn't counted again in SCHWEISSBACKE" {
  with_field(field => {
    ann = field.engineer
    from = (on("2025-01-01"), 0)
    to = (on("2025-03-01"), 1000)
    for n in 1..=9 { _ = install_part(ann, on("2025-01-01"), 0, "jaw {n}") }
    _ = log_reading(ann, on("2025-10-01"), 3500)
    expect add_past_part(ann, from, to, position: "Schweißbacke").text_at("position")
      == "Schweißbacke"
    expect add_past_part(ann, from, to, position: "SCHWEISSBACKE").status() == 409

    report = field.analyst.get("/part-types/1/survival")
    expect report.int_at("summary.parts") == 10 and report.int_at("summary.failed") == 1
    expect report.json_at("summary.suggestion.replace_at_hours") == "null"
    expect field.customer.get("/customers/1/due-parts").int_at("parts.size") == 0

    expect field.analyst.post("/suppliers", `{"name":"Weiß"}`).status() == 201
    expect field.analyst.post("/suppliers", `{"name":"WEISS"}`).status() == 409
  })
}

test "characters that can't be seen open no second position, and a new one has no line break" {
  with_field(field => {
    cases: [(Str, Int)] = [
      ("left jaw", 201),
      ("Auflage", 201),
      ("ΟΔΟΣ", 201),
      ("Düse", 201),
      ("left jaw \u{200b}", 409),
      ("left jaw\u{a0}\u{200b}", 409),
      ("\u{feff} left jaw", 409),
      ("Auf\u{200c}lage", 409),
      ("οδος", 409),
      ("left\njaw", 400),
      ("left\tjaw", 400),
      ("\u{200b}", 400),
      ("Duese", 201),
    ]
    for (position, status) in cases {
      expect install_part(field.engineer, on("2025-01-01"), 0, position).status() == status
    }
  })
}

// ## Drawn names

const letters: Str = "aisSzäÖßẞéśǰıſµσςΣάΐϑжЁ7"
const ignored: Str = "\u{ad}\u{200b}\u{200c}\u{200d}\u{200e}\u{200f}\u{2060}\u{feff}"

fn chars_in(categories: [unicode.Category]) -> List<Char> {
  List
    .filled_by(0x3001, code => Char.of(u32(code)) else panic("surrogates come later"))
    .filter(c => categories.has(unicode.category(c)))
}

fn draw(edit rng: Rng, from: [Char], count: Int) -> Text {
  var drawn = ""
  for _ in 0..count { drawn.push_char(from[rng.below(from.size)]) }
  drawn
}

// Writes the same name in another way.
fn respell(edit rng: Rng, original: Str) -> Text {
  recased = [unicode.upper(original), unicode.lower(original), copy original][rng.below(3)]
  unseen = ignored.char_list()
  padding = unseen + chars_in([:space_separator])
  var spelling = draw(edit rng, unseen, 1) + draw(edit rng, padding, rng.below(4))
  for c in [unicode.nfc(recased), unicode.nfd(recased)][rng.below(2)].chars {
    spelling.push_char(if c == ' ' { [' ', '\u{a0}', '\u{202f}'][rng.below(3)] } else { c })
    spelling.add(draw(edit rng, unseen, rng.below(2)))
  }

  spelling + draw(edit rng, padding, rng.below(4)) + draw(edit rng, unseen, 1)
}

test "any two spellings of a name are one, in each list and to each rule about positions" {
  var rng = random.new(u64(each(0..4)))
  with_field(field => {
    ann = field.engineer
    for n in 10..30 {
      original =
        "{draw(edit rng, letters.char_list(), 3)} {n} {draw(edit rng, letters.char_list(), 3)}"
      (a, b) = (respell(edit rng, original), respell(edit rng, original))
      for (path, key, rest) in lists() {
        expect admin().post(path, rest.put(key, a).finish()).text_at(key) == a
        expect admin().post(path, rest.put(key, b).finish()).status() == 409
      }

      found = ann.get("/machines?serial={b.percent_encode()}")
      expect found.text_at("items.0.serial") == a
      machine = found.int_at("items.0.id")

      // Two parts can't be there at once, whether one is added or a time is corrected.
      expect add_past_part(ann, (10, 0), (20, 0), position: a, machine: machine).status() == 201
      expect install_part(ann, 15, 0, b, machine: machine).status() == 409
      expect install_part(ann, 30, 0, b, machine: machine).text_at("position") == b
      entry = ann.get("/machines/{machine}/log").int_at("items.0.id")
      expect correct_log(ann, [correction(entry, 15, 0)], machine).status() == 409

      // Nor can two go in and out at one moment, even if another program adds the second.
      expect add_past_part(ann, (0, 0), (0, 0), position: a).status() == 201
      expect add_past_part(ann, (0, 0), (0, 0), position: b).status() == 409
      with db.Pool = db.new_pool(), db.Db = test_db.of_scene() {
        expect db.execute(db.unchecked("""
          insert into part (machine_id, position, variant_id, condition, installed_at,
            installed_hours, removed_at, removed_hours, removal_reason)
          values (1, {b}, 1, 'dry', '2020-01-01Z', 0, '2020-01-01Z', 0, 'other')
          """)) fails error.Error { status: 409, .. }
      }
    }
  })
}

test "no route takes a new name that can't be seen, or that has a line break or a control in it" {
  var rng = random.new(1)
  with_field(_ => {
    unseen = ignored.char_list()
    blank = chars_in([:space_separator]).map(space => {
      "{draw(edit rng, unseen, 2)}{space}{draw(edit rng, unseen, 2)}"
    })

    broken = chars_in([:control, :line_separator, :paragraph_separator]).map(c => "left{c}jaw")
    others: List<(Literal, Literal, json.Writer)> = [
      ("/customers", "name", json.object()),
      ("/accounts", "name", json.object().put("role", "engineer")),
      ("/part-types", "name", json.object().put("number", "P-1")),
      ("/machines/1/parts", "position", on_day(0, 0).put("variant_id", 1)),
    ]
    for unfit in unseen.map(c => "{c}") + blank + broken {
      for (path, key, rest) in lists() + others {
        refused = admin().post(path, rest.put(key, unfit).finish())
        expect refused.status() == 400 and refused.text_at("field") == key
      }

      expect admin().patch("/machines/1", json.object().put("serial", unfit).finish()).status()
        == 400
    }
  })
}
