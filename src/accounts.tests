import keys
import server/scenarios
import ./scenes { add_customer, add_user, admin, with_server }

with scenarios
with keys.Keys, keys.KeyChecks = scenes.test_keys()

test "only the admin hands out tokens, and a replaced or revoked one stops working" {
  with_server(() => {
    (ann, bo) = (add_user("ann", "engineer"), add_user("bo", "reliability"))
    expect ann.get("/customers").status() == 200 and bo.get("/customers").status() == 200
    expect ann.post("/accounts/3/token", "").status() == 403
    expect bo.post("/accounts", `{"name":"eve","role":"admin"}`).status() == 403

    expect admin().post("/accounts/2/token", "").status() == 201
    expect admin().delete("/accounts/3/token").status() == 204
    expect ann.get("/customers").status() == 401 and bo.get("/customers").status() == 401
    expect admin().get("/accounts").text_at("items.2.name") == "bo"
  })
}

test "the admin isn't told that their token is revoked while it still works" {
  with_server(() => {
    expect admin().delete("/accounts/1/token").status() == 409
    expect admin().get("/accounts").status() == 200
  })
}

test "an account's token stops working just when an admin is told that it's replaced or revoked" {
  with_server(() => {
    // They have the accounts 1 to 5.
    people = [
      admin(),
      add_user("al", "admin"),
      add_user("ann", "engineer"),
      add_user("rita", "reliability"),
      add_user("cy", "customer", add_customer("Dairy")),
    ]

    (caller, owner) = (each(0..5), each(0..5))
    path = "/accounts/{owner + 1}/token"
    reply = if each(true, false) {
      people[caller].delete(path)
    } else {
      people[caller].post(path, "")
    }

    is_done = reply.status() < 300
    expect (reply.status() == 403) == (caller > 1)
    if caller <= 1 and owner > 0 { expect is_done }
    for index, person in people {
      expect person.get("/customers").status() == if is_done and index == owner { 401 } else { 200 }
    }
  })
}

test "a customer's account belongs to a customer, and no other does" {
  with_server(() => {
    expect add_customer("Dairy") == 1
    for body in [
      `{"name":"cy","role":"customer"}`,
      `{"name":"cy","role":"customer","customer_id":2}`,
      `{"name":"cy","role":"engineer","customer_id":1}`,
    ] {
      expect admin().post("/accounts", body).status() == 400
    }
  })
}
