// The companies that run the machines.
import error
import json { Json }
import sql { Row }
import server/db { Page, Tx }
import server/http { Created }
import server/row
import server/row_ids { Id }
import server/verbs { Verbs }
import ./access { Admin, Customers, Employee, Viewer }
import ./inputs { NewName, Paging }

pub fn add_routes(edit router: http.Router<Text>) {
  router.read("GET /customers", list_customers)
  router.change("POST /customers", add_customer)
}

data NewCustomer is Json { name: NewName }
data Customer is Json, Row { id: Id<Customers>, name: Text }

fn list_customers(viewer: Viewer, paging: Paging) -> Page<Customer> {
  db.page<Customer>(access.visible_customers(viewer), "id", paging.page())
}

fn add_customer(admin: Admin, edit tx: Tx, new: NewCustomer) -> Created<Customer> {
  Created(
    row.required(
      tx.execute_one<Customer>(
        "insert into {access.editable_customers(admin)} (name) values ({new.name.text}) returning *"
      )
    )
  )
}

pub fn check_customer(edit tx: Tx, employee: Employee, id: Int) {
  found = tx.find<Customer>(access.visible_customers(employee.viewer), id)
  _ = error.check_field("customer_id", found, "isn't a customer")
}
