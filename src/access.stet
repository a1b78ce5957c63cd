// Who is calling, and which rows they may reach. A statement takes each table from one of these
// functions, so a handler can't forget the rule.

import error
import json { Json }
import keys
import sql { Row }
import server/auth
import server/db { Tx }
import server/http { SignedIn }
import server/row_ids
import server/tables
import server/verbs { NoDatabase }
import ./failures { FailedPart }
import ./fleet { FleetMachine, FleetPart }
import ./running_parts { RunningPart }
import ./self_readings { LatestEntry }
import ./usage { Base }

// ## Callers

// The library knows a role by its position. Every role after `customer` works for the maker.
pub type Role = customer | engineer | reliability | admin
pub Role is Json
pub Role is Row

// A migration adds this account, whose only token is ADMIN_TOKEN.
pub const admin_id = 1

data TokenOwner is Row { id: Int, role: Role }

// The admin's token is a setting. Every other is stored, as its hash.
pub fn sign_in(request: http.SignInRequest, admin_token: keys.Key) -> auth.SignIn<Text> {
  proof = auth.verify_key("ADMIN_TOKEN", request.bearer(), admin_token) catch e {
    return auth.key_unavailable(e)
  }

  if proof is not none {
    return auth.by_proof_lookup(proof, _ => :found("{admin_id}", Int(Role.admin)))
  }

  auth.by_hash(request.bearer(), hash => {
    owner = Accounts.whole().find_by_token<TokenOwner>("token_hash", hash) else return :unknown
    :found("{owner.id}", Int(owner.role))
  })
}

// Anyone with an account, including a customer's people.
pub type Viewer = SignedIn<Text>

// Anyone who works for the maker.
pub check Employee { pub readonly viewer: Viewer }

pub Employee is verbs.Caller<Text> {
  checks = ["customer"]  // Each caller's `checks` lists the roles that it refuses.
  fn admit(take by: Viewer, _given: (), edit _tx: NoDatabase) -> Employee {
    if not is_employee(by) { fail error.forbidden() }
    Employee { viewer: by }
  }
}

// A service engineer, or an admin.
pub check Engineer { pub readonly employee: Employee }

pub Engineer is verbs.Caller<Text> {
  checks = ["customer", "reliability"]
  fn admit(take by: Viewer, _given: (), edit _tx: NoDatabase) -> Engineer {
    Engineer { employee: employee_as(by, :engineer) }
  }
}

// Reliability staff, or an admin.
pub check Analyst { pub readonly employee: Employee }

pub Analyst is verbs.Caller<Text> {
  checks = ["customer", "engineer"]
  fn admit(take by: Viewer, _given: (), edit _tx: NoDatabase) -> Analyst {
    Analyst { employee: employee_as(by, :reliability) }
  }
}

pub check Admin { pub readonly employee: Employee }

pub Admin is verbs.Caller<Text> {
  checks = ["customer", "engineer", "reliability"]
  fn admit(take by: Viewer, _given: (), edit _tx: NoDatabase) -> Admin {
    Admin { employee: employee_as(by, :admin) }
  }
}

// A customer's person, a service engineer or an admin.
pub check MeterReader { pub readonly viewer: Viewer }

pub MeterReader is verbs.Caller<Text> {
  checks = ["reliability"]
  fn admit(take by: Viewer, _given: (), edit _tx: NoDatabase) -> MeterReader {
    MeterReader { viewer: if is_employee(by) { employee_as(by, :engineer).viewer } else { by } }
  }
}

fn employee_as(take viewer: Viewer, role: Role) -> Employee {
  if viewer.role != Int(role) and viewer.role != Int(Role.admin) { fail error.forbidden() }
  Employee { viewer }
}

fn is_employee(viewer: Viewer) -> Bool { viewer.role > Int(Role.customer) }

fn account_id(viewer: Viewer) -> Int { viewer.id.to_int() else panic("sign_in gives a row's id") }

pub fn Engineer.account_id(self) -> Int { account_id(@employee.viewer) }

// ## Accounts

pub type Accounts {}
Accounts is tables.Shared { name = "account" }

pub Accounts is row_ids.Table {
  Key = Int
  fn column() -> row_ids.Column { Accounts.whole().ids_in("id") }
}

pub fn editable_accounts(_: Admin) -> sql.Writable<Accounts, sql.Everyone> { Accounts.rows() }

// ## Customers

pub type Customers {}
Customers is tables.Shared { name = "customer" }

pub Customers is row_ids.Table {
  Key = Int
  fn column() -> row_ids.Column { Customers.whole().ids_in("id") }
}

// Employees see every customer, and a customer's people only their own.
pub fn visible_customers(viewer: Viewer) -> sql.Rows<Customers> {
  all = Customers.rows().read_only()
  if is_employee(viewer) { return all }
  me = Accounts.rows().read_only().where("id = {account_id(viewer)}")
  all.where("id in (select account.customer_id from {me})")
}

pub fn editable_customers(_: Admin) -> sql.Writable<Customers, sql.Everyone> { Customers.rows() }

// ## The catalog
// Employees read it, and reliability staff change it.

pub type Suppliers {}
Suppliers is tables.Shared { name = "supplier" }

pub Suppliers is row_ids.Table {
  Key = Int
  fn column() -> row_ids.Column { Suppliers.whole().ids_in("id") }
}

pub fn suppliers(_: Employee) -> sql.Rows<Suppliers> { Suppliers.rows().read_only() }
pub fn editable_suppliers(_: Analyst) -> sql.Writable<Suppliers, sql.Everyone> { Suppliers.rows() }

pub type Conditions {}
Conditions is tables.Shared { name = "condition" }

pub Conditions is row_ids.Table {
  Key = Int
  fn column() -> row_ids.Column { Conditions.whole().ids_in("id") }
}

pub fn conditions(_: Employee) -> sql.Rows<Conditions> { Conditions.rows().read_only() }

pub fn editable_conditions(_: Analyst) -> sql.Writable<Conditions, sql.Everyone> {
  Conditions.rows()
}

pub type PartTypes {}
PartTypes is tables.Shared { name = "part_type" }

pub PartTypes is row_ids.Table {
  Key = Int
  fn column() -> row_ids.Column { PartTypes.whole().ids_in("id") }
}

pub fn part_types(_: Employee) -> sql.Rows<PartTypes> { PartTypes.rows().read_only() }
pub fn editable_part_types(_: Analyst) -> sql.Writable<PartTypes, sql.Everyone> { PartTypes.rows() }

pub type Variants {}
Variants is tables.Shared { name = "variant" }

pub Variants is row_ids.Table {
  Key = Int
  fn column() -> row_ids.Column { Variants.whole().ids_in("id") }
}

pub fn variants(_: Employee) -> sql.Rows<Variants> { Variants.rows().read_only() }
pub fn editable_variants(_: Analyst) -> sql.Writable<Variants, sql.Everyone> { Variants.rows() }

// ## Machines

pub type Machines {}
Machines is tables.Shared { name = "machine" }

pub Machines is row_ids.Table {
  Key = Int
  fn column() -> row_ids.Column { Machines.whole().ids_in("id") }
}

pub fn visible_machines(viewer: Viewer) -> sql.Rows<Machines> {
  customers = visible_customers(viewer)
  Machines.rows().read_only().where("customer_id in (select customer.id from {customers})")
}

pub fn editable_machines(_: Engineer) -> sql.Writable<Machines, sql.Everyone> { Machines.rows() }

// One machine, which is this engineer's to change until the transaction ends. Its log and its parts
// can't be written without this, so what's read after taking it is still true at the commit.
pub check Turn { pub readonly engineer: Engineer, pub readonly machine_id: Int }

pub fn take_turn(edit tx: Tx, engineer: Engineer, machine_id: Int) -> Turn {
  locked = tx.one<Int>("select id from {Machines.rows()} where id = {machine_id} for no key update")
  Turn { engineer, machine_id: error.found(locked) }
}

// ## Logs

pub type Entries {}

Entries is tables.Shared {
  name = "entry"
  fixed = ["machine_id"]
}

pub Entries is row_ids.Table {
  Key = Int
  fn column() -> row_ids.Column { Entries.whole().ids_in("id") }
}

pub fn entries(_: Employee) -> sql.Rows<Entries> { Entries.rows().read_only() }

// package.stet keeps this for logbook.stet, where each change is checked.
pub fn editable_entries(turn: Turn) -> sql.Writable<Entries, sql.Everyone> {
  Entries.rows().restrict_to("machine_id = {turn.machine_id}")
}

// A self-reading is judged against this. A machine whose log is empty has no row.
pub fn latest_entries(viewer: Viewer) -> sql.Rows<LatestEntry> {
  """
    select entry.machine_id, entry.at, entry.reading, entry.new_reading, entry.uncounted_hours,
      entry.machine_hours
    from {visible_machines(viewer)}
      cross join lateral (
        select * from {Entries.rows()} where entry.machine_id = machine.id
        order by entry.at desc limit 1) entry
    """
}

// For each machine, the latest entry up to its cutoff, or else its first. With a plain join,
// Postgres would read every log from end to end.
pub fn bases(viewer: Viewer, machine_ids: [Int], cutoffs: [Moment]) -> sql.Rows<Base> {
  """
    select entry.machine_id, entry.at, entry.machine_hours
    from unnest({machine_ids}::bigint[], {cutoffs}::timestamptz[]) as wanted (machine_id, cutoff)
      join {visible_machines(viewer)} on machine.id = wanted.machine_id
      cross join lateral (
        select * from {Entries.rows()}
        where entry.machine_id = machine.id and entry.at <= greatest(wanted.cutoff,
          (select min(entry.at) from {Entries.rows()} where entry.machine_id = machine.id))
        order by entry.at desc limit 1) entry
    """
}

// ## Self-readings

pub type SelfReadings {}

SelfReadings is tables.Shared {
  name = "self_reading"
  fixed = ["machine_id"]
}

// package.stet keeps this for plans.
pub fn visible_self_readings(viewer: Viewer) -> sql.Rows<SelfReadings> {
  machines = visible_machines(viewer)
  SelfReadings.rows().read_only().where("machine_id in (select machine.id from {machines})")
}

pub fn editable_self_reading(
  edit tx: Tx,
  reader: MeterReader,
  machine_id: Int,
) -> sql.Writable<SelfReadings, sql.Everyone> {
  seen = tx.one<Int>("select id from {visible_machines(reader.viewer)} where id = {machine_id}")
  SelfReadings.rows().restrict_to("machine_id = {error.found(seen)}")
}

// ## Parts

pub type Parts {}

Parts is tables.Shared {
  name = "part"
  fixed = ["machine_id", "position", "variant_id", "condition"]
}

pub Parts is row_ids.Table {
  Key = Int
  fn column() -> row_ids.Column { Parts.whole().ids_in("id") }
}

pub fn parts(_: Employee) -> sql.Rows<Parts> { Parts.rows().read_only() }

pub fn editable_parts(turn: Turn) -> sql.Writable<Parts, sql.Everyone> {
  Parts.rows().restrict_to("machine_id = {turn.machine_id}")
}

pub fn visible_running_parts(viewer: Viewer) -> sql.Rows<RunningPart> {
  """
    select part.id, machine.customer_id, part.machine_id, machine.serial, part.position,
      part_type.number as part_number, part_type.name as part_name, part.variant_id,
      part.condition, part_type.target_survival, part_type.min_at_risk, part.installed_hours,
      part.removed_hours, part.removal_reason, machine.hours as machine_hours, machine.read_at
    from {visible_machines(viewer)}
      join {Parts.rows()} on part.machine_id = machine.id
      join {Variants.rows()} on variant.id = part.variant_id
      join {PartTypes.rows()} on part_type.id = variant.part_type_id
    where part.removed_at is null
    """
}

pub fn visible_failed_parts(viewer: Viewer) -> sql.Rows<FailedPart> {
  """
    select part.id, part.machine_id, machine.serial, part.position, part.removed_at as failed_at,
      part.variant_id, part.condition, part.removed_hours - part.installed_hours as hours
    from {visible_machines(viewer)} join {Parts.rows()} on part.machine_id = machine.id
    where part.removal_reason = 'failure'
    """
}

// Every customer's parts and machines, without saying whose they are. A customer's due dates rest
// on all of them, so any caller may have these two, and package.stet keeps them for fleet.stet.
pub fn whole_fleet(_: Viewer) -> sql.Rows<FleetPart> {
  """
    select id, machine_id, variant_id, condition, installed_hours, removed_hours, removal_reason
    from {Parts.rows()}
    """
}

pub fn fleet_hours(_: Viewer) -> sql.Rows<FleetMachine> {
  "select id, hours from {Machines.rows()}"
}
