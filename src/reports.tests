import keys
import server/scenarios { TestClient }
import ./scenes {
  add_machine, add_past_part, install_part, json_rows, listed, log_reading, replace_meter,
  set_policy, with_field,
}

with scenarios
with keys.Keys, keys.KeyChecks = scenes.test_keys()

// Adler A fails at 100 hours and at 400, and is taken out working at 200. Adler B has run for 500.
// Brandt A, in a wet machine, fails at 50.
fn log_five_parts(engineer: TestClient) {
  _ = install_part(engineer, day: 0, reading: 1000, position: "right", variant: 2)
  _ = add_past_part(engineer, from: (0, 1000), to: (10, 1100))
  _ = replace_meter(engineer, day: 20, reading: 1200, new_reading: 0)
  _ = add_past_part(engineer, from: (10, 1100), to: (30, 100), reason: "precaution")
  _ = add_past_part(engineer, from: (0, 1000), to: (40, 200), position: "left")
  _ = log_reading(engineer, day: 50, reading: 300)
  wet = add_machine("M-2", condition: "wet")
  _ = add_past_part(engineer, from: (0, 0), to: (10, 50), variant: 3, machine: wet)
}

test "a table counts running parts and precautionary replacements, and not as failures" {
  with_field(field => {
    log_five_parts(field.engineer)
    adler = field.analyst.get("/part-types/1/survival?supplier=Adler")
    expect json_rows(adler, "rows", "hours at_risk failed removed_working running survival") == [
      "100 4 1 0 0 0.750000",
      "200 3 0 1 0 0.750000",
      "400 2 1 0 0 0.375000",
      "500 1 0 0 1 0.375000",
    ]
  })
}

test "a table is of the parts that pass every filter" {
  with_field(field => {
    log_five_parts(field.engineer)
    for (query, count) in [
      ("", 5),
      ("revision=A", 4),
      ("condition=wet", 1),
      ("supplier=Adler&revision=A", 3),
      ("supplier=Brandt&condition=dry", 0),
    ] {
      expect field.analyst.get("/part-types/1/survival?{query}").int_at("summary.parts") == count
    }

    _ = field.analyst.post("/part-types", `{"number":"K-1","name":"Knife"}`)
    expect field.analyst.get("/part-types/2/survival").int_at("summary.parts") == 0
    expect field.analyst.get("/part-types/3/survival").status() == 404
    expect field.analyst.get("/part-types/1/survival?supplier=Alder").status() == 400
    expect field.customer.get("/part-types/1/survival").status() == 403
  })
}

test "a revision that's misspelled is refused, and not reported as having too few parts" {
  with_field(field => {
    log_five_parts(field.engineer)
    expect field.analyst.get("/part-types/1/survival?revision=a").status() == 400
  })
}

test "each report takes a name in a filter just if it's listed for that filter" {
  with_field(field => {
    _ = field.analyst.post("/part-types", `{"number":"K-1","name":"Knife"}`)
    _ = field.analyst.post("/part-types/2/variants", `{"supplier":"Adler","revision":"K"}`)
    filters: [(Str, [Str])] = [
      ("supplier", ["Adler", "Brandt"]),
      ("revision", ["A", "B"]),
      ("condition", ["dry", "wet"]),
    ]
    for report in ["survival?", "comparison?by=supplier&"] {
      for (filter, known) in filters {
        for name in ["Adler", "Brandt", "adler", "A", "B", "b", "K", "dry", "wet", "Wet", "x"] {
          reply = field.analyst.get("/part-types/1/{report}{filter}={name}")
          expect reply.status() == if known.has(name) { 200 } else { 400 }
          if not known.has(name) { expect reply.text_at("field") == filter }
        }
      }
    }
  })
}

test "the suggested age follows the part type's policy" {
  with_field(field => {
    log_five_parts(field.engineer)
    (rita, path) = (field.analyst, "/part-types/1/survival")
    expect rita.get(path).text_at("summary.suggestion.verdict") == "too_few_parts"

    _ = set_policy(rita, min_at_risk: 3, target_survival: 0.5)
    expect rita.get(path).json_at("summary.suggestion")
      == `{"verdict":"lasts_beyond","replace_at_hours":null,"lasts_beyond_hours":200}`
    _ = set_policy(rita, min_at_risk: 2)
    expect rita.get(path).int_at("summary.suggestion.replace_at_hours") == 400

    expect set_policy(rita, min_at_risk: 1).status() == 400
    for bad in [1.0, 0.0] {
      expect set_policy(rita, target_survival: bad).status() == 400
    }

    expect set_policy(field.engineer, min_at_risk: 3).status() == 403
  })
}

test "groups are compared by supplier, revision or working condition" {
  with_field(field => {
    log_five_parts(field.engineer)
    for (query, expected) in [
      ("by=supplier", "Adler 4, Brandt 1"),
      ("by=revision", "A 3, B 1, A 1"),
      ("by=condition", "dry 4, wet 1"),
      ("by=revision&supplier=Adler", "A 3, B 1"),
      ("by=supplier&revision=B&condition=wet", ""),
    ] {
      reply = field.analyst.get("/part-types/1/comparison?{query}")
      expect listed(reply, "groups", "name summary.parts") == expected
    }

    // Brandt's part was one of five at the first failure, so its gap is 0.8, or two deviations.
    brandt = field.analyst.get("/part-types/1/comparison?by=supplier")
    expect brandt.json_at("groups.1.versus_others.expected_failures") == "0.2"
    expect brandt.json_at("groups.1.versus_others.p_value").starts_with("0.0455")

    expect field.analyst.get("/part-types/1/comparison?by=color").status() == 400
    expect field.customer.get("/part-types/1/comparison?by=supplier").status() == 403
  })
}

test "two suppliers' revisions of the same name are compared as two groups" {
  with_field(field => {
    for variant in reverse 1..=3 {
      for n in 0..10 {
        to = (variant * 100, variant * 1000)
        _ = add_past_part(field.engineer, (0, 0), to, position: "{variant} {n}", variant: variant)
      }
    }

    for (filter, groups, expected_failures) in [
      ("", "Adler A 10 1000, Adler B 10 2000, Brandt A 10 3000", "3.33 8.33 18.33"),
      ("&revision=A", "Adler A 10 1000, Brandt A 10 3000", "5.00 15.00"),
    ] {
      reply = field.analyst.get("/part-types/1/comparison?by=revision{filter}")
      fields = "supplier name summary.parts summary.suggestion.replace_at_hours"
      expect listed(reply, "groups", fields) == groups
      exact = json_rows(reply, "groups", "versus_others.expected_failures")
      expect exact.map(n => (n.to_float() else never).to_fixed(2)).join(" ") == expected_failures
    }

    for other in ["supplier", "condition"] {
      expect not field.analyst.get("/part-types/1/comparison?by={other}").body.contains("supplier")
    }
  })
}

test "revisions are ordered by supplier, and then by name" {
  unsorted: [(Str, Str)] = [("Brandt", "A"), ("Adler", "C"), ("Adler Nord", "A"), ("Adler", "B")]
  var variants = Variants()
  for id, (supplier, revision) in unsorted { variants[id] = Variant { id, supplier, revision } }
  cohorts = variants.keys().map(variant_id => Cohort { variant_id, condition: "dry" })
  labels = in_order(split(cohorts, variants, :revision).keys())
  expect labels.map(label => "{label.supplier else "?"} {label.name}")
    == ["Adler B", "Adler C", "Adler Nord A", "Brandt A"]
}

test "each verdict has its own name" {
  given: List<Advice> = [:replace_at(5), :lasts_beyond(5), :fails_when_new, :too_few_parts]
  expect given.map(each => "{suggestion(each).verdict}").join(" ")
    == "replace_at lasts_beyond fails_when_new too_few_parts"
}
