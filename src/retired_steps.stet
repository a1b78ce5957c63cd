// Migrations whose rules and indexes are no longer in force. database.stet has those that are.
// These stay, unchanged and in their places in the order, because existing databases have run them.
import server/db { Step }
import server/db_rules
import ./database { moment_taken, position_taken }

// ## Positions were first compared in lower case

const has_position_to_itself: Literal = """
  not exists (
    select 1 from part this, part other
    where this.id = new.id
      and other.machine_id = new.machine_id
      and lower(other.position) = lower(new.position)
      and other.id <> this.id
      and other.installed_at < coalesce(this.removed_at, 'infinity')
      and this.installed_at < coalesce(other.removed_at, 'infinity'))
  """

pub const positions_by_lower_case: List<Step> = [
  db_rules.on_insert("position_is_free", "part", has_position_to_itself, position_taken),
  db_rules.on_update("position_stays_free", "part", has_position_to_itself, position_taken),
]

// ## All names were then compared by name_key

// folded_name has taken over from name_key, which is still there for an older build that's serving.
pub const rules_by_name_key: List<Step> = [
  db.step(
    "create_name_key",
    """
      create function name_key(name text) returns text language sql immutable parallel safe
      return lower(normalize(translate(name, U&'\\00A0\\202F\\00AD\\200B\\2060\\FEFF', '  ')))
      """,
  ),
  db.step(
    "supplier_once_by_key",
    "drop index supplier_once; create unique index supplier_once on supplier (name_key(name))",
  ),
  db.step(
    "condition_once_by_key",
    "drop index condition_once; create unique index condition_once on condition (name_key(name))",
  ),
  db.step(
    "part_type_once_by_key",
    "drop index part_type_once; create unique index part_type_once on part_type (name_key(number))",
  ),
  db.step(
    "variant_once_by_key",
    """
      drop index variant_once;
      create unique index variant_once on variant (part_type_id, supplier, name_key(revision))
      """,
  ),
  db.step(
    "machine_once_by_key",
    "drop index machine_once; create unique index machine_once on machine (name_key(serial))",
  ),
  db.step(
    "index_part_by_position_key",
    "create index concurrently if not exists part_by_key on part (machine_id, name_key(position))",
  ),
  db_rules.on_insert(
    "first_place_is_free",
    "part",
    """
      not exists (
        select 1 from part this, part other
        where this.id = new.id
          and other.machine_id = new.machine_id
          and lower(normalize(translate(other.position, U&'\\00A0\\202F\\00AD\\200B\\2060\\FEFF', '  ')))
            = lower(normalize(translate(new.position, U&'\\00A0\\202F\\00AD\\200B\\2060\\FEFF', '  ')))
          and other.id <> this.id
          and other.installed_at < coalesce(this.removed_at, 'infinity')
          and this.installed_at < coalesce(other.removed_at, 'infinity'))
      """,
    position_taken,
  ),
  db_rules.on_update(
    "new_place_is_free",
    "part",
    """
      (old.machine_id, old.position, old.installed_at, old.removed_at)
        is not distinct from (new.machine_id, new.position, new.installed_at, new.removed_at)
      or not exists (
        select 1 from part this, part other
        where this.id = new.id
          and other.machine_id = new.machine_id
          and lower(normalize(translate(other.position, U&'\\00A0\\202F\\00AD\\200B\\2060\\FEFF', '  ')))
            = lower(normalize(translate(new.position, U&'\\00A0\\202F\\00AD\\200B\\2060\\FEFF', '  ')))
          and other.id <> this.id
          and other.installed_at < coalesce(this.removed_at, 'infinity')
          and this.installed_at < coalesce(other.removed_at, 'infinity'))
      """,
    position_taken,
  ),
  db_rules.drop("position_is_free"),
  db_rules.drop("position_stays_free"),
  db.step("drop_part_by_position", "drop index concurrently if exists part_by_position"),
  db_rules.on_insert(
    "first_moment_is_free",
    "part",
    """
      not exists (
        select 1 from part this, part other
        where this.id = new.id
          and this.removed_at = this.installed_at
          and other.machine_id = new.machine_id
          and lower(normalize(translate(other.position, U&'\\00A0\\202F\\00AD\\200B\\2060\\FEFF', '  ')))
            = lower(normalize(translate(new.position, U&'\\00A0\\202F\\00AD\\200B\\2060\\FEFF', '  ')))
          and other.id <> this.id
          and other.installed_at = this.installed_at
          and other.removed_at = this.installed_at)
      """,
    moment_taken,
  ),
  db_rules.on_update(
    "new_moment_is_free",
    "part",
    """
      (old.machine_id, old.position, old.removal_reason)
        is not distinct from (new.machine_id, new.position, new.removal_reason)
      or not exists (
        select 1 from part this, part other
        where this.id = new.id
          and this.removed_at = this.installed_at
          and other.machine_id = new.machine_id
          and lower(normalize(translate(other.position, U&'\\00A0\\202F\\00AD\\200B\\2060\\FEFF', '  ')))
            = lower(normalize(translate(new.position, U&'\\00A0\\202F\\00AD\\200B\\2060\\FEFF', '  ')))
          and other.id <> this.id
          and other.installed_at = this.installed_at
          and other.removed_at = this.installed_at)
      """,
    moment_taken,
  ),
]

pub const drop_rules_by_name_key: List<Step> = [
  db_rules.drop("first_place_is_free"),
  db_rules.drop("new_place_is_free"),
  db_rules.drop("first_moment_is_free"),
  db_rules.drop("new_moment_is_free"),
  db.step("drop_part_by_key", "drop index concurrently if exists part_by_key"),
]
