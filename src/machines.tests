import keys
import server/scenarios
import ./scenes { add_customer, add_user, listed, with_field }

with scenarios
with keys.Keys, keys.KeyChecks = scenes.test_keys()

test "only engineers register machines, each once, for a known customer and condition" {
  with_field(field => {
    body = `{"serial":"M-2","customer_id":1,"condition":"wet"}`
    expect field.analyst.post("/machines", body).status() == 403
    expect field.customer.post("/machines", body).status() == 403
    expect field.engineer.post("/machines", body.replace("wet", "damp")).status() == 400
    expect field.engineer.post("/machines", body.replace("1", "9")).status() == 400
    expect field.engineer.post("/machines", body).status() == 201
    expect field.engineer.post("/machines", body.replace("M", "m")).status() == 409
    expect field.engineer.patch("/machines/1", `{"serial":"M-2"}`).status() == 409
    expect field.engineer.get("/machines?serial=m-2").text_at("items.0.condition") == "wet"
  })
}

test "a customer sees a machine only while it's theirs" {
  with_field(field => {
    buyer = add_user("bo", "customer", add_customer("Bakery"))
    expect field.customer.get("/machines/1").text_at("serial") == "M-1"
    expect buyer.get("/machines/1").status() == 404
    expect buyer.get("/machines?customer_id=1").int_at("items.size") == 0
    expect buyer.patch("/machines/1", `{"customer_id":2}`).status() == 403

    expect field.engineer.patch("/machines/1", `{"customer_id":2}`).status() == 200
    expect field.customer.get("/machines/1").status() == 404
    expect buyer.get("/machines").int_at("items.size") == 1
  })
}

test "machines come up to 100 at a time, and an unknown parameter is ignored" {
  with_field(field => {
    ann = field.engineer
    for n in 2..=101 { _ = scenes.add_machine("M-{n}") }
    for query in ["", "?limit=100", "?colour=red"] {
      first = ann.get("/machines{query}")
      expect first.int_at("items.size") == 100
      last = ann.get("/machines?after={first.text_at("next")}")
      expect listed(last, "items", "serial") == "M-101" and not last.body.contains("next")
    }

    two = ann.get("/machines?limit=2")
    expect listed(two, "items", "serial") == "M-1, M-2"
    expect ann.get("/machines?after={two.text_at("next")}").text_at("items.0.serial") == "M-3"
    for limit in [0, 101] {
      refused = ann.get("/machines?limit={limit}")
      expect refused.status() == 400 and refused.text_at("field") == "limit"
    }

    expect ann.get("/machines?after=x").status() == 400
  })
}
