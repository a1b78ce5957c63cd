import keys
import server/scenarios
import ./scenes { add_customer, add_user, with_server }

with scenarios
with keys.Keys, keys.KeyChecks = scenes.test_keys()

test "reliability staff keep the catalog, engineers read it, and customers do neither" {
  with_server(() => {
    (rita, ann) = (add_user("rita", "reliability"), add_user("ann", "engineer"))
    cy = add_user("cy", "customer", add_customer("Dairy"))
    for (path, body) in [
      ("/suppliers", `{"name":"Adler"}`),
      ("/conditions", `{"name":"wet"}`),
      ("/part-types", `{"number":"SJ-40","name":"Sealing jaw"}`),
      ("/part-types/1/variants", `{"supplier":"Adler","revision":"A"}`),
    ] {
      expect ann.post(path, body).status() == 403 and cy.post(path, body).status() == 403
      expect rita.post(path, body).status() == 201
      expect rita.post(path, body).text_at("code") == "already_listed"
      expect ann.get(path).int_at("items.size") == 1 and cy.get(path).status() == 403
    }
  })
}

test "another spelling doesn't start another group" {
  with_server(() => {
    rita = add_user("rita", "reliability")
    expect rita.post("/suppliers", `{"name":"Adler"}`).status() == 201
    expect rita.post("/suppliers", `{"name":"ADLER"}`).status() == 409

    variants = "/part-types/1/variants"
    expect rita.post(variants, `{"supplier":"Adler","revision":"A"}`).status() == 404
    expect rita.post("/part-types", `{"number":"SJ-40","name":"Sealing jaw"}`).status() == 201
    expect rita.post(variants, `{"supplier":"Alder","revision":"A"}`).text_at("field") == "supplier"
    expect rita.post(variants, `{"supplier":"Adler","revision":"A"}`).status() == 201
    expect rita.post(variants, `{"supplier":"Adler","revision":"a"}`).status() == 409
  })
}
