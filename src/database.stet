// The rules that the database keeps whichever route writes, and then its tables. Every rule in this
// file is in force, apart from the first indexes of names, which `first_tables` points out. Steps
// that later ones have replaced are in retired_steps.stet.
//
// Each of these is a step that has run, so none can be edited, and nor can its message.
import server/db { Step }
import server/db_rules
import server/idempotency_sql
import ./retired_steps

// ## Names

const name_rules: List<Step> = [
  // Two names are one if this makes them equal. It makes the two no-break spaces plain ones, drops
  // the unseen characters that come with pasted text, and then drops any kind of space at either
  // end. It ignores case, and whether an accent is a character of its own. Going by way of capitals
  // makes ς a σ, and a change of case can leave an accent to be composed again.
  db.step(
    "create_folded_name",
    """
      create function folded_name(name text) returns text language sql immutable parallel safe
      return normalize(replace(lower(upper(normalize(btrim(translate(name,
        U&'\\00A0\\202F\\00AD\\200B\\200C\\200D\\200E\\200F\\2060\\FEFF', '  '),
        U&' \\1680\\2000\\2001\\2002\\2003\\2004\\2005\\2006\\2007\\2008\\2009\\200A\\205F\\3000'
        )))), 'ß', 'ss'))
      """,
  ),

  // No list has a name twice, since that would split one group or machine into two.
  db.step(
    "supplier_once_by_folded_name",
    """
      drop index supplier_once;
      create unique index supplier_once on supplier (folded_name(name))
      """,
  ),
  db.step(
    "condition_once_by_folded_name",
    """
      drop index condition_once;
      create unique index condition_once on condition (folded_name(name))
      """,
  ),
  db.step(
    "part_type_once_by_folded_name",
    """
      drop index part_type_once;
      create unique index part_type_once on part_type (folded_name(number))
      """,
  ),
  db.step(
    "variant_once_by_folded_name",
    """
      drop index variant_once;
      create unique index variant_once on variant (part_type_id, supplier, folded_name(revision))
      """,
  ),
  db.step(
    "machine_once_by_folded_name",
    """
      drop index machine_once;
      create unique index machine_once on machine (folded_name(serial))
      """,
  ),
]

// ## Positions

pub const position_taken: Literal = "another part is in that position at that time"

pub const moment_taken: Literal =
  "a part already went in and out there at that moment. If this is a second, give it another time"

// These keep a part from being counted twice. A rule can't call folded_name, so each spells it out,
// just as the index has it. Each reads the part again as `this`, since `new` is stale if the part
// changed twice before the commit.
const position_rules: List<Step> = [
  db.step(
    "index_part_by_folded_position",
    """
      create index concurrently if not exists part_by_folded_position
        on part (machine_id, folded_name(position))
      """,
  ),

  // A position holds one part at a time. One may come out at the very moment that the next goes in.
  db_rules.on_insert(
    "first_folded_place_is_free",
    "part",
    """
      not exists (
        select 1 from part this, part other
        where this.id = new.id
          and other.machine_id = new.machine_id
          and normalize(replace(lower(upper(normalize(btrim(translate(other.position,
            U&'\\00A0\\202F\\00AD\\200B\\200C\\200D\\200E\\200F\\2060\\FEFF', '  '),
            U&' \\1680\\2000\\2001\\2002\\2003\\2004\\2005\\2006\\2007\\2008\\2009\\200A\\205F\\3000'
            )))), 'ß', 'ss')) = normalize(replace(lower(upper(normalize(btrim(translate(new.position,
            U&'\\00A0\\202F\\00AD\\200B\\200C\\200D\\200E\\200F\\2060\\FEFF', '  '),
            U&' \\1680\\2000\\2001\\2002\\2003\\2004\\2005\\2006\\2007\\2008\\2009\\200A\\205F\\3000'
            )))), 'ß', 'ss'))
          and other.id <> this.id
          and other.installed_at < coalesce(this.removed_at, 'infinity')
          and this.installed_at < coalesce(other.removed_at, 'infinity'))
      """,
    position_taken,
  ),

  // The same, when a part's place or times change. A late meter replacement changes only the hours
  // of every later part, which can't cause an overlap, so those aren't searched for one.
  db_rules.on_update(
    "new_folded_place_is_free",
    "part",
    """
      (old.machine_id, old.position, old.installed_at, old.removed_at)
        is not distinct from (new.machine_id, new.position, new.installed_at, new.removed_at)
      or not exists (
        select 1 from part this, part other
        where this.id = new.id
          and other.machine_id = new.machine_id
          and normalize(replace(lower(upper(normalize(btrim(translate(other.position,
            U&'\\00A0\\202F\\00AD\\200B\\200C\\200D\\200E\\200F\\2060\\FEFF', '  '),
            U&' \\1680\\2000\\2001\\2002\\2003\\2004\\2005\\2006\\2007\\2008\\2009\\200A\\205F\\3000'
            )))), 'ß', 'ss')) = normalize(replace(lower(upper(normalize(btrim(translate(new.position,
            U&'\\00A0\\202F\\00AD\\200B\\200C\\200D\\200E\\200F\\2060\\FEFF', '  '),
            U&' \\1680\\2000\\2001\\2002\\2003\\2004\\2005\\2006\\2007\\2008\\2009\\200A\\205F\\3000'
            )))), 'ß', 'ss'))
          and other.id <> this.id
          and other.installed_at < coalesce(this.removed_at, 'infinity')
          and this.installed_at < coalesce(other.removed_at, 'infinity'))
      """,
    position_taken,
  ),

  // Only one part may go both into and out of a position at one moment. Such a part doesn't overlap
  // a copy of itself, so the rules above would let it in twice.
  db_rules.on_insert(
    "first_folded_moment_is_free",
    "part",
    """
      not exists (
        select 1 from part this, part other
        where this.id = new.id
          and this.removed_at = this.installed_at
          and other.machine_id = new.machine_id
          and normalize(replace(lower(upper(normalize(btrim(translate(other.position,
            U&'\\00A0\\202F\\00AD\\200B\\200C\\200D\\200E\\200F\\2060\\FEFF', '  '),
            U&' \\1680\\2000\\2001\\2002\\2003\\2004\\2005\\2006\\2007\\2008\\2009\\200A\\205F\\3000'
            )))), 'ß', 'ss')) = normalize(replace(lower(upper(normalize(btrim(translate(new.position,
            U&'\\00A0\\202F\\00AD\\200B\\200C\\200D\\200E\\200F\\2060\\FEFF', '  '),
            U&' \\1680\\2000\\2001\\2002\\2003\\2004\\2005\\2006\\2007\\2008\\2009\\200A\\205F\\3000'
            )))), 'ß', 'ss'))
          and other.id <> this.id
          and other.installed_at = this.installed_at
          and other.removed_at = this.installed_at)
      """,
    moment_taken,
  ),

  // The same, when a part is removed or moved. A change of times alone isn't checked, so a pair
  // from before this rule still follows its entry's corrections. Those can't make a new pair, since
  // an entry can't be moved onto another.
  db_rules.on_update(
    "new_folded_moment_is_free",
    "part",
    """
      (old.machine_id, old.position, old.removal_reason)
        is not distinct from (new.machine_id, new.position, new.removal_reason)
      or not exists (
        select 1 from part this, part other
        where this.id = new.id
          and this.removed_at = this.installed_at
          and other.machine_id = new.machine_id
          and normalize(replace(lower(upper(normalize(btrim(translate(other.position,
            U&'\\00A0\\202F\\00AD\\200B\\200C\\200D\\200E\\200F\\2060\\FEFF', '  '),
            U&' \\1680\\2000\\2001\\2002\\2003\\2004\\2005\\2006\\2007\\2008\\2009\\200A\\205F\\3000'
            )))), 'ß', 'ss')) = normalize(replace(lower(upper(normalize(btrim(translate(new.position,
            U&'\\00A0\\202F\\00AD\\200B\\200C\\200D\\200E\\200F\\2060\\FEFF', '  '),
            U&' \\1680\\2000\\2001\\2002\\2003\\2004\\2005\\2006\\2007\\2008\\2009\\200A\\205F\\3000'
            )))), 'ß', 'ss'))
          and other.id <> this.id
          and other.installed_at = this.installed_at
          and other.removed_at = this.installed_at)
      """,
    moment_taken,
  ),
]

// ## Removals, hours and the first admin

// No part has a negative age, and none that was removed working becomes a failure.
const removal_rules: List<Step> = [
  db_rules.always(
    "removal_follows_installation",
    "part",
    "removed_at is null or removed_at >= installed_at",
    "a part can't be removed before it's installed",
  ),
  db_rules.on_update(
    "removal_reason_is_final",
    "part",
    "old.removal_reason is null or new.removal_reason = old.removal_reason",
  ),
]

// A running part's age is read from its machine's `hours`. That and `read_at` are null while the
// log is empty.
const machine_shows_latest_entry: Step = db_rules.always(
  "machine_shows_latest_entry",
  "machine",
  """
    hours is not distinct from (
      select machine_hours from entry where machine_id = machine.id order by at desc limit 1)
    and read_at is not distinct from (select max(at) from entry where machine_id = machine.id)
    """,
)

// A second token would outlive a change of ADMIN_TOKEN.
const first_admin_has_no_stored_token: Step = db.step(
  "first_admin_has_no_stored_token",
  """
    update account set token_hash = null where id = 1;
    alter table account add check (id <> 1 or token_hash is null)
    """,
)

// ## Tables

// `name_rules` and `position_rules` replace each index on `lower` with one on `folded_name`.
const first_tables: List<Step> = [
  db.step(
    "create_customer",
    "create table customer (id bigserial primary key, name text not null)",
  ),
  db.step(
    "create_account",
    """
      create table account (
        id bigserial primary key,
        name text not null,
        role text not null,
        customer_id bigint references customer,
        token_hash bytea unique,
        check ((role = 'customer') = (customer_id is not null)));
      insert into account (name, role) values ('admin', 'admin')
      """,
  ),
  db.step(
    "create_catalog",
    """
      create table supplier (id bigserial primary key, name text not null unique);
      create unique index supplier_once on supplier (lower(name));
      create table condition (id bigserial primary key, name text not null unique);
      create unique index condition_once on condition (lower(name));
      create table part_type (id bigserial primary key, number text not null, name text not null);
      create unique index part_type_once on part_type (lower(number));
      create table variant (
        id bigserial primary key,
        part_type_id bigint not null references part_type,
        supplier text not null references supplier (name),
        revision text not null);
      create unique index variant_once on variant (part_type_id, supplier, lower(revision))
      """,
  ),
  db.step(
    "create_machine",
    """
      create table machine (
        id bigserial primary key,
        serial text not null,
        customer_id bigint not null references customer,
        condition text not null references condition (name));
      create unique index machine_once on machine (lower(serial));
      create index machine_by_customer on machine (customer_id, id)
      """,
  ),
  db.step(
    "create_entry",
    """
      create table entry (
        id bigserial primary key,
        machine_id bigint not null references machine,
        at timestamptz not null,
        reading bigint not null,
        new_reading bigint,
        uncounted_hours bigint not null,
        machine_hours bigint not null,
        logged_by bigint not null references account,
        constraint one_entry_at_a_time unique (machine_id, at));
      alter table machine add column hours bigint, add column read_at timestamptz
      """,
  ),

  // A part has copies of its entries' hours, so that a survival table needn't read the log. The
  // foreign keys carry each change of an entry over to them.
  db.step(
    "create_part",
    """
      alter table entry add unique (machine_id, at, machine_hours);
      create table part (
        id bigserial primary key,
        machine_id bigint not null references machine,
        position text not null,
        variant_id bigint not null references variant,
        condition text not null references condition (name),
        installed_at timestamptz not null,
        installed_hours bigint not null,
        removed_at timestamptz,
        removed_hours bigint,
        removal_reason text,
        check (num_nulls(removed_at, removed_hours, removal_reason) in (0, 3)),
        foreign key (machine_id, installed_at, installed_hours)
          references entry (machine_id, at, machine_hours) on update cascade,
        foreign key (machine_id, removed_at, removed_hours)
          references entry (machine_id, at, machine_hours) on update cascade);
      create index part_by_installation on part (machine_id, installed_at);
      create index part_by_removal on part (machine_id, removed_at);
      create index part_by_position on part (machine_id, lower(position));
      create index part_by_variant on part (variant_id)
      """,
  ),
]

const add_policy: Step = db.step(
  "add_policy",
  """
    alter table part_type
      add column target_survival numeric(4, 4) not null default 0.9,
      add column min_at_risk bigint not null default 10
    """,
)

// It has no hours and refers to no entry, since the log may change under it.
const create_self_reading: Step = db.step(
  "create_self_reading",
  """
    create table self_reading (
      machine_id bigint primary key references machine,
      at timestamptz not null,
      reading bigint not null)
    """,
)

// ## The order of the steps

pub type Migrations {}

// At startup the server runs any of these that it hasn't run before. To change a table or a rule,
// add a step at the end, and move any that it replaces to retired_steps.stet.
pub Migrations is db.Schema {
  steps = [db.app_id("bd0201ceb4c40c9a"), idempotency_sql.create_table]
    + first_tables
    + retired_steps.positions_by_lower_case
    + removal_rules
    + [add_policy, machine_shows_latest_entry, first_admin_has_no_stored_token]
    + retired_steps.rules_by_name_key
    + [create_self_reading]
    + name_rules
    + position_rules
    + retired_steps.drop_rules_by_name_key
}
