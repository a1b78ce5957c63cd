// Reads the lives of the parts in every customer's machines, which the tables are built from.
import sql { Row }
import server/db
import ./access { Viewer }
import ./life { Life, Span }

// The parts of one variant in one working condition. Every group is made of these.
pub data Cohort is Row { variant_id: Int, supplier: Text, revision: Text, condition: Text }

pub data Observation is Row { part_type_id: Int, cohort: Cohort, span: Span, machine_hours: Int? }

pub type Cohorts = Map<Cohort, List<Life>>

// It's one statement, so it sees one moment, and only a batch of its rows is in memory at a time.
pub fn load(viewer: Viewer, which: sql.Fragment<Observation>) -> Cohorts {
  var cohorts = Cohorts()
  db.each_batch<Observation>("select * from {access.whole_fleet(viewer)} where {which}", batch => {
    for part in batch {
      machine_hours = part.machine_hours else panic("an installation is a reading")
      cohorts.get_or_insert(part.cohort, []).push(part.span.life(machine_hours))
    }
  })

  cohorts
}

pub fn pool(cohorts: Cohorts, is_included: fn(Cohort) -> Bool) -> List<Life> {
  var pooled = List<Life>()
  for cohort, lives in cohorts {
    if is_included(cohort) { pooled.extend(lives) }
  }

  pooled
}
