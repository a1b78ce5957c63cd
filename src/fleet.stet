// Reads the lives of the parts in every customer's machines, which the tables are built from.
import sql { Row }
import server/db
import ./access { Viewer }
import ./life { Life, Span }

// The parts of one variant in one working condition. Every group is made of these.
pub data Cohort is Row { variant_id: Int, supplier: Text, revision: Text, condition: Text }

pub data Observation is Row { part_type_id: Int, cohort: Cohort, span: Span, machine_hours: Int? }

pub type Cohorts = Map<Cohort, List<Life>>

// It's one statement, so it sees one moment, and only a batch of its rows is in memory at a time.
pub fn load(viewer: Viewer, which: sql.Fragment<Observation>) -> Cohorts {
  var cohorts = Cohorts()
  db.each_batch<Observation>("select * from {access.whole_fleet(viewer)} where {which}", batch => {
    add_parts(edit cohorts, batch)
  })

  cohorts
}

spec fn lives_in(cohorts: Cohorts, cohort: Cohort) -> [Life] {
  if cohorts.get(cohort) is some(lives) { lives } else { [] }
}

fn Observation.life(self) -> Life {
  @span.life(@machine_hours else panic("an installation is a reading"))
}

spec fn Observation.has_life(self, life: Life) -> Bool {
  (@span.removed_hours else @machine_hours) == some(@span.installed_hours + life.hours)
    and (life.outcome is :failed) == (@span.removal_reason is some(:failure))
    and (life.outcome is :running) == (@span.removal_reason is none)
}

fn add_parts(edit cohorts: Cohorts, parts: [Observation]) {
  // Each part goes into its own cohort, once, and those that were there stay.
  claim every cohort: Cohort {
    every life: Life {
      lives_in(cohorts, cohort).count_of(life)
        == lives_in(old cohorts, cohort).count_of(life)
          + parts.count(part => part.cohort == cohort and part.has_life(life))
    }
  }

  for part in parts { cohorts.get_or_insert(part.cohort, []).push(part.life()) }
}

// The parts of each chosen cohort, once, and no others.
pub spec fn lives_where(cohorts: Cohorts, is_chosen: fn(Cohort) -> Bool) -> [Life] {
  cohorts.entry_list().filter(each => is_chosen(each.key)).flat_map(each => each.value)
}

pub fn pool(cohorts: Cohorts, is_included: fn(Cohort) -> Bool) -> List<Life> {
  claim result == lives_where(cohorts, is_included)

  var pooled = List<Life>()
  for cohort, lives in cohorts {
    if is_included(cohort) { pooled.extend(lives) }
  }

  pooled
}
