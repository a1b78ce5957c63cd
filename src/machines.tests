import keys
import server/scenarios
import ./scenes { add_customer, add_user, with_field }

with scenarios
with keys.Keys, keys.KeyChecks = scenes.test_keys()

test "only engineers register machines, each once, for a known customer and condition" {
  with_field(field => {
    body = `{"serial":"M-2","customer_id":1,"condition":"wet"}`
    expect field.analyst.post("/machines", body).status() == 403
    expect field.customer.post("/machines", body).status() == 403
    expect field.engineer.post("/machines", body.replace("wet", "damp")).status() == 400
    expect field.engineer.post("/machines", body.replace("1", "9")).status() == 400
    expect field.engineer.post("/machines", body).status() == 201
    expect field.engineer.post("/machines", body.replace("M", "m")).status() == 409
    expect field.engineer.patch("/machines/1", `{"serial":"M-2"}`).status() == 409
    expect field.engineer.get("/machines?serial=m-2").text_at("items.0.condition") == "wet"
  })
}

test "a customer sees a machine only while it's theirs" {
  with_field(field => {
    buyer = add_user("bo", "customer", add_customer("Bakery"))
    expect field.customer.get("/machines/1").text_at("serial") == "M-1"
    expect buyer.get("/machines/1").status() == 404
    expect buyer.get("/machines?customer_id=1").int_at("items.size") == 0
    expect buyer.patch("/machines/1", `{"customer_id":2}`).status() == 403

    expect field.engineer.patch("/machines/1", `{"customer_id":2}`).status() == 200
    expect field.customer.get("/machines/1").status() == 404
    expect buyer.get("/machines").int_at("items.size") == 1
  })
}
