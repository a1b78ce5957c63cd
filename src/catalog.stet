// What parts are grouped by. Reliability staff keep these lists, so that a name that's misspelled
// in the field is refused, and doesn't start a group of its own.
import error
import json { Json }
import sql { Row }
import server/db { Page, Tx }
import server/http { Created }
import server/row_ids { Id }
import server/verbs { Verbs }
import ./access { Analyst, Conditions, Employee, PartTypes, Suppliers, Variants }
import ./advice { Policy }
import ./inputs { Name, NewName, Paging }

pub fn add_routes(edit router: http.Router<Text>) {
  router.read("GET /suppliers", list_suppliers)
  router.change("POST /suppliers", add_supplier)
  router.read("GET /conditions", list_conditions)
  router.change("POST /conditions", add_condition)
  router.read("GET /part-types", list_part_types)
  router.change("POST /part-types", add_part_type)
  router.change("PATCH /part-types/:id/policy", change_policy)
  router.query("GET /part-types/:id/variants", list_variants)
  router.change("POST /part-types/:id/variants", add_variant)
}

// ## Suppliers and working conditions

data Listing is Json { name: NewName }
data Supplier is Json, Row { id: Id<Suppliers>, name: Text }
data Condition is Json, Row { id: Id<Conditions>, name: Text }

fn list_suppliers(employee: Employee, paging: Paging) -> Page<Supplier> {
  db.page<Supplier>(access.suppliers(employee), "id", paging.page())
}

fn add_supplier(analyst: Analyst, edit tx: Tx, new: Listing) -> Created<Supplier> {
  added = tx.execute_one<Supplier>("""
    insert into {access.editable_suppliers(analyst)} (name) values ({new.name.text})
    on conflict do nothing returning *
    """)
  Created(added else fail already_listed())
}

fn list_conditions(employee: Employee, paging: Paging) -> Page<Condition> {
  db.page<Condition>(access.conditions(employee), "id", paging.page())
}

fn add_condition(analyst: Analyst, edit tx: Tx, new: Listing) -> Created<Condition> {
  added = tx.execute_one<Condition>("""
    insert into {access.editable_conditions(analyst)} (name) values ({new.name.text})
    on conflict do nothing returning *
    """)
  Created(added else fail already_listed())
}

pub fn check_supplier(edit tx: Tx, employee: Employee, name: Str) {
  id = tx.one<Int>("select id from {access.suppliers(employee)} where name = {name}")
  _ = error.check_field("supplier", id, "isn't a listed supplier")
}

pub fn check_condition(edit tx: Tx, employee: Employee, name: Str) {
  id = tx.one<Int>("select id from {access.conditions(employee)} where name = {name}")
  _ = error.check_field("condition", id, "isn't a listed working condition")
}

fn already_listed() -> error.Error {
  error.conflict("it's already listed", code: "already_listed")
}

// ## Part types

data NewPartType is Json { number: NewName, name: NewName }
pub data PartType is Json, Row { id: Id<PartTypes>, number: Text, name: Text, policy: Policy }

fn list_part_types(employee: Employee, paging: Paging) -> Page<PartType> {
  db.page<PartType>(access.part_types(employee), "id", paging.page())
}

fn add_part_type(analyst: Analyst, edit tx: Tx, new: NewPartType) -> Created<PartType> {
  added = tx.execute_one<PartType>("""
    insert into {access.editable_part_types(analyst)} (number, name)
    values ({new.number.text}, {new.name.text}) on conflict do nothing returning *
    """)
  Created(added else fail already_listed())
}

fn change_policy(analyst: Analyst, edit tx: Tx, id: Int, patch: http.Patch<Policy>) -> PartType {
  part_types = access.editable_part_types(analyst)
  before = error.found(tx.find_for_update<PartType>(part_types, id))
  after = PartType { ..copy before, policy: patch.applied_to(before.policy) }
  tx.save(part_types, before, after)
  after
}

pub fn find_part_type(edit tx: Tx, employee: Employee, id: Int) -> PartType {
  error.found(tx.find<PartType>(access.part_types(employee), id))
}

// ## Variants
// A variant is one revision of a part type, from one supplier.

data NewVariant is Json { supplier: Name, revision: NewName }
data Variant is Json, Row { id: Id<Variants>, part_type_id: Int, supplier: Text, revision: Text }

fn list_variants(employee: Employee, edit tx: Tx, id: Int, paging: Paging) -> Page<Variant> {
  _ = find_part_type(edit tx, employee, id)
  tx.page<Variant>(access.variants(employee).where("part_type_id = {id}"), "id", paging.page())
}

fn add_variant(analyst: Analyst, edit tx: Tx, id: Int, new: NewVariant) -> Created<Variant> {
  _ = find_part_type(edit tx, analyst.employee, id)
  check_supplier(edit tx, analyst.employee, new.supplier)
  added = tx.execute_one<Variant>("""
    insert into {access.editable_variants(analyst)} (part_type_id, supplier, revision)
    values ({id}, {new.supplier}, {new.revision.text}) on conflict do nothing returning *
    """)
  Created(added else fail already_listed())
}

pub fn check_revision(edit tx: Tx, employee: Employee, part_type_id: Int, name: Str) {
  id = tx.one<Int>("""
    select id from {access.variants(employee)}
    where part_type_id = {part_type_id} and revision = {name} limit 1
    """)
  _ = error.check_field("revision", id, "isn't a listed revision of this part type")
}

pub fn check_variant(edit tx: Tx, employee: Employee, id: Int) {
  variant = tx.find<Variant>(access.variants(employee), id)
  _ = error.check_field("variant_id", variant, "isn't a listed variant")
}
