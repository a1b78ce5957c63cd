// Survival tables and suggested replacement ages, for reliability staff.
import json { Json }
import sql
import server/db
import server/http
import server/verbs { Verbs }
import ./access { Analyst }
import ./advice { Advice, Assessment, Policy }
import ./catalog
import ./fleet { Cohort, Cohorts, Observation }
import ./inputs { Name }
import ./life { Life }
import ./statistics { Interval, LogRank }
import ./survival { Share, Step }

pub fn add_routes(edit router: http.Router<Text>) {
  router.read("GET /part-types/:id/survival", show_survival)
  router.read("GET /part-types/:id/comparison", show_comparison)
}

data Filter is http.Query {
  supplier: Name? = none,
  revision: Name? = none,
  condition: Name? = none,
}

// Returns a part type's policy, and those of its parts that pass the filter.
fn load(analyst: Analyst, id: Int, filter: Filter) -> (Policy, Cohorts) {
  employee = analyst.employee
  policy = db.snapshot(tx => {
    part_type = catalog.find_part_type(edit tx, employee, id)
    if filter.supplier is some(name) { catalog.check_supplier(edit tx, employee, name) }
    if filter.condition is some(name) { catalog.check_condition(edit tx, employee, name) }
    part_type.policy
  })

  which: sql.Fragment<Observation> = """
    part_type_id = {id} and supplier = coalesce({filter.supplier}, supplier)
      and revision = coalesce({filter.revision}, revision)
      and condition = coalesce({filter.condition}, condition)
    """
  (policy, fleet.load(employee.viewer, which))
}

// ## A group's summary

data Suggestion { verdict: Literal, replace_at_hours: Int? = none, lasts_beyond_hours: Int? = none }
Suggestion is Json { writes_null = true }

fn suggestion(given: Advice) -> Suggestion {
  claim every hours: Size {
    (result.replace_at_hours == some(hours)) == (given == :replace_at(hours))
  }

  match given {
    :replace_at(hours) => Suggestion { verdict: "replace_at", replace_at_hours: hours }
    :lasts_beyond(hours) => Suggestion { verdict: "lasts_beyond", lasts_beyond_hours: hours }
    :fails_when_new => Suggestion { verdict: "fails_when_new" }
    :too_few_parts => Suggestion { verdict: "too_few_parts" }
  }
}

data Summary is Json {
  parts: Int,
  failed: Int,
  removed_working: Int,
  running: Int,
  suggestion: Suggestion,
}

fn summarize(lives: [Life], assessment: Assessment) -> Summary {
  Summary {
    parts: lives.size,
    failed: lives.count(part => part.outcome is :failed),
    removed_working: lives.count(part => part.outcome is :removed_working),
    running: lives.count(part => part.outcome is :running),
    suggestion: suggestion(assessment.advice),
  }
}

// ## One group's table

type Rounded = Decimal(6)

// It rounds down, so a share that's shown as meeting the target does meet it.
fn rounded(share: Share) -> Rounded { Rounded.units(share / (survival.whole / 1_000_000)) }

data Line {
  hours: Int,
  at_risk: Int,
  failed: Int,
  removed_working: Int,
  running: Int,
  survival: Rounded,
  confidence_95: Interval?,
  has_enough_parts: Bool,
}

Line is Json { writes_null = true }

fn line(step: Step, confidence_95: Interval?, policy: Policy) -> Line {
  survival.Tally { hours, at_risk, failed, removed_working, running } = step.tally
  Line {
    hours,
    at_risk,
    failed,
    removed_working,
    running,
    survival: rounded(step.survival),
    confidence_95,
    has_enough_parts: at_risk >= policy.min_at_risk,
  }
}

data SurvivalTable is Json { policy: Policy, summary: Summary, rows: List<Line> }

fn survival_table(lives: [Life], policy: Policy) -> SurvivalTable {
  assessment = advice.assess(lives, policy)
  intervals = statistics.confidence_intervals(assessment.steps)
  rows = List.filled_by(intervals.size, i => line(assessment.steps[i], intervals[i], policy))
  SurvivalTable { policy, summary: summarize(lives, assessment), rows }
}

fn show_survival(
  analyst: Analyst,
  request: http.Request,
  id: Int,
  filter: Filter,
) -> SurvivalTable {
  (policy, cohorts) = load(analyst, id, filter)
  request.compute(() => survival_table(fleet.pool(cohorts, _ => true), policy))
}

// ## Comparing groups

type Factor = supplier | revision | condition

fn group_name(cohort: Cohort, by: Factor) -> Text {
  match by {
    :supplier => cohort.supplier
    :revision => cohort.revision
    :condition => cohort.condition
  }
}

data Grouping is http.Query { by: Factor }
data Group is Json { name: Text, summary: Summary, versus_others: LogRank }
data Comparison is Json { policy: Policy, groups: List<Group> }

fn compare_groups(cohorts: Cohorts, by: Factor, policy: Policy) -> Comparison {
  pooled = survival.estimate(fleet.pool(cohorts, _ => true))
  names = Set.of(cohorts.map((cohort, _) => group_name(cohort, by))).keys().sorted()
  groups = names.map(name => {
    lives = fleet.pool(cohorts, cohort => group_name(cohort, by) == name)
    assessment = advice.assess(lives, policy)
    versus_others = statistics.log_rank(assessment.steps, pooled)
    Group { name, summary: summarize(lives, assessment), versus_others }
  })

  Comparison { policy, groups }
}

fn show_comparison(
  analyst: Analyst,
  request: http.Request,
  id: Int,
  grouping: Grouping,
  filter: Filter,
) -> Comparison {
  (policy, cohorts) = load(analyst, id, filter)
  request.compute(() => compare_groups(cohorts, grouping.by, policy))
}
