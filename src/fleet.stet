// Reads the lives of the parts in every customer's machines, which the tables are built from.
import sql { Row }
import server/db { Tx }
import ./access { Viewer }
import ./life { Life, Span }

// A cohort is the parts of one variant in one working condition, and every group is made of these.
pub data Cohort { variant_id: Int, condition: Text }

// Each cohort's parts, by variant and then by condition, so that a variant's take no search to
// find. search.
pub type Cohorts = Map<Int, Map<Text, List<Life>>>

pub spec fn lives_in(cohorts: Cohorts, variant_id: Int, condition: Text) -> [Life] {
  by_condition = cohorts.get(variant_id) else return []
  if by_condition.get(condition) is some(lives) { lives } else { [] }
}

// ## Reading the fleet

pub data Observation is Row { machine_id: Int, variant_id: Int, condition: Text, span: Span }
pub data FleetPart is Row { id: Int, observation: Observation }
pub data FleetMachine is Row { id: Int, hours: Int? }

// By machine. One whose log is empty has none.
type Hours = Map<Int, Int?>

// No more of the parts' rows than this are in memory at a time.
pub const batch_size = 100_000

// Reads the parts of some variants, in one working condition or in all of them. Batches keep memory
// bounded, but they go through every part and machine in the fleet, however few are wanted. So
// parts that fit in one batch are read at once, which lets Postgres use its index of variants.
pub fn load(edit tx: Tx, viewer: Viewer, variant_ids: [Int], condition: Str? = none) -> Cohorts {
  var parts = access.whole_fleet(viewer).where("variant_id = any({variant_ids})")
  if condition is some(name) { parts = parts.where("condition = {name}") }

  if fit_in_one_batch(edit tx, parts) {
    load_at_once(edit tx, viewer, parts)
  } else {
    load_in_batches(edit tx, viewer, parts)
  }
}

// It asks whether any row follows a full batch. Unlike a count, that stops as soon as it finds one.
fn fit_in_one_batch(edit tx: Tx, parts: sql.Rows<FleetPart>) -> Bool {
  tx.one<Int>("select variant_id from {parts} limit 1 offset {batch_size}") is none
}

fn load_at_once(edit tx: Tx, viewer: Viewer, parts: sql.Rows<FleetPart>) -> Cohorts {
  observed = tx.all<Observation>("select * from {parts}")
  ids = Set.of(observed.map(part => part.machine_id)).keys()
  hours = load_hours(edit tx, access.fleet_hours(viewer).where("id = any({ids})"))
  var cohorts = Cohorts()
  add_parts(edit cohorts, observed, hours)
  cohorts
}

fn load_in_batches(edit tx: Tx, viewer: Viewer, parts: sql.Rows<FleetPart>) -> Cohorts {
  // A join would read the machines again for each batch.
  hours = load_hours(edit tx, access.fleet_hours(viewer))
  var cohorts = Cohorts()
  for (first, end) in batch_ranges(edit tx, viewer) {
    batch = tx.all<Observation>("select * from {parts} where id >= {first} and id < {end}")
    add_parts(edit cohorts, batch, hours)
  }

  cohorts
}

// Splits the parts' ids into ranges of one batch, each from `first` up to but not including `end`.
// Paging with `order by` and `limit` takes over twice as long as reading these.
pub fn batch_ranges(edit tx: Tx, viewer: Viewer, from: Int = Int.min_value()) -> List<(Int, Int)> {
  all = access.whole_fleet(viewer)
  var ranges = List<(Int, Int)>()
  var next = tx.one<Int>("select id from {all} where id >= {from} order by id limit 1")
  while next is some(first) {
    end = first + batch_size
    ranges.push((first, end))
    next = tx.one<Int>("select id from {all} where id >= {end} order by id limit 1")
  }

  ranges
}

fn load_hours(edit tx: Tx, machines: sql.Rows<FleetMachine>) -> Hours {
  Map.of(tx.all<FleetMachine>("select * from {machines}"), machine => (machine.id, machine.hours))
}

fn Observation.life(self, hours: Hours) -> Life {
  machine_hours = hours.get(@machine_id) else panic("each part's machine was read")
  @span.life(machine_hours else panic("an installation is a reading"))
}

spec fn Observation.has_life(self, life: Life, hours: Hours) -> Bool {
  machine_hours = hours.get(@machine_id) else return false
  (@span.removed_hours else machine_hours) == some(@span.installed_hours + life.hours)
    and (life.outcome is :failed) == (@span.removal_reason is some(:failure))
    and (life.outcome is :running) == (@span.removal_reason is none)
}

fn add_parts(edit cohorts: Cohorts, parts: [Observation], hours: Hours) {
  // Each part goes into its own cohort, once, and those that were there stay.
  claim every variant_id: Int {
    every condition: Text {
      every life: Life {
        lives_in(cohorts, variant_id, condition).count_of(life)
          == lives_in(old cohorts, variant_id, condition).count_of(life) + parts.count(part => {
            part.variant_id == variant_id
              and part.condition == condition
              and part.has_life(life, hours)
          })
      }
    }
  }

  for part in parts {
    edit by_condition = cohorts.get_or_insert(part.variant_id, Map())
    by_condition.get_or_insert(part.condition, []).push(part.life(hours))
  }
}

// ## Making groups of cohorts

spec fn Cohort.is_in(self, cohorts: Cohorts) -> Bool {
  cohorts.get(@variant_id) is some(by_condition) and by_condition.has(@condition)
}

// The parts of each chosen cohort, once, and no others.
pub spec fn lives_among(cohorts: Cohorts, chosen: [Cohort]) -> [Life] {
  chosen.flat_map(cohort => lives_in(cohorts, cohort.variant_id, cohort.condition))
}

// One variant's parts, once each and no others. With no `condition`, that's in all of them.
pub spec fn lives_of(cohorts: Cohorts, variant_id: Int, condition: Text?) -> [Life] {
  if condition is some(name) { return lives_in(cohorts, variant_id, name) }
  by_condition = cohorts.get(variant_id) else return []
  by_condition.entry_list().flat_map(each => each.value)
}

pub fn cohorts_of(cohorts: Cohorts, variant_id: Int) -> List<Cohort> {
  claim every cohort: Cohort {
    result.count_of(cohort)
      == if cohort.variant_id == variant_id and cohort.is_in(cohorts) { 1 } else { 0 }
  }

  claim lives_among(cohorts, result) == lives_of(cohorts, variant_id, none)

  by_condition = cohorts.get(variant_id) else return []
  own = by_condition.keys().map(condition => Cohort { variant_id, condition })
  proof flat_map_same(
    own,
    cohort => lives_in(cohorts, cohort.variant_id, cohort.condition),
    by_condition.entry_list(),
    each => each.value,
  )
  own
}

pub fn all_cohorts(cohorts: Cohorts) -> List<Cohort> {
  claim every cohort: Cohort {
    result.count_of(cohort) == if cohort.is_in(cohorts) { 1 } else { 0 }
  }

  var all = List<Cohort>()
  ids = cohorts.keys()
  for done, id in ids {
    invariant every cohort: Cohort {
      all.count_of(cohort)
        == if cohort.is_in(cohorts) { ids[..done].count_of(cohort.variant_id) } else { 0 }
    }

    all.append(cohorts_of(cohorts, id))
  }

  all
}

pub fn pool(cohorts: Cohorts, chosen: [Cohort]) -> List<Life> {
  claim result == lives_among(cohorts, chosen)

  var pooled = List<Life>()
  for cohort in chosen {
    by_condition = cohorts.get(cohort.variant_id) else continue
    if by_condition.get(cohort.condition) is some(lives) { pooled.extend(lives) }
  }

  pooled
}
