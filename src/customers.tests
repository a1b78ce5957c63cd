import keys
import server/scenarios { anonymous }
import ./scenes { add_user, admin, with_server, with_token }

with scenarios
with Keys, keys.KeyChecks = scenes.test_keys()

test "the admin adds a customer, and a stranger can't" {
  with_server(() => {
    body = `{"name":"Molkerei Süd"}`
    expect anonymous().post("/customers", body).status() == 401
    expect with_token("eve", "a guess").post("/customers", body).status() == 401
    expect admin().post("/customers", body).text_at("name") == "Molkerei Süd"
    for bad in [`{"name":""}`, `{"name":"Molkerei "}`, `{"name":"a\u0000b"}`] {
      expect admin().post("/customers", bad).status() == 400
    }
  })
}

test "employees see every customer, and a customer only itself" {
  with_server(() => {
    _ = scenes.add_customer("Dairy")
    seen = add_user("cy", "customer", scenes.add_customer("Bakery")).get("/customers")
    expect seen.int_at("items.size") == 1 and seen.text_at("items.0.name") == "Bakery"
    expect add_user("ann", "engineer").get("/customers").int_at("items.size") == 2
  })
}
