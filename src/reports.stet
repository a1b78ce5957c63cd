// Survival tables and suggested replacement ages, for reliability staff.
import json { Json }
import sql
import server/db
import server/http
import server/verbs { Verbs }
import ./access { Analyst }
import ./advice { Advice, Assessment, Policy }
import ./catalog
import ./fleet { Cohorts, Observation }
import ./inputs { Name }
import ./life { Life }
import ./survival { Share, Step }

pub fn add_routes(edit router: http.Router<Text>) {
  router.read("GET /part-types/:id/survival", show_survival)
}

data Filter is http.Query {
  supplier: Name? = none,
  revision: Name? = none,
  condition: Name? = none,
}

// Returns a part type's policy, and those of its parts that pass the filter.
fn load(analyst: Analyst, id: Int, filter: Filter) -> (Policy, Cohorts) {
  employee = analyst.employee
  policy = db.snapshot(tx => {
    part_type = catalog.find_part_type(edit tx, employee, id)
    if filter.supplier is some(name) { catalog.check_supplier(edit tx, employee, name) }
    if filter.condition is some(name) { catalog.check_condition(edit tx, employee, name) }
    part_type.policy
  })

  which: sql.Fragment<Observation> = """
    part_type_id = {id} and supplier = coalesce({filter.supplier}, supplier)
      and revision = coalesce({filter.revision}, revision)
      and condition = coalesce({filter.condition}, condition)
    """
  (policy, fleet.load(employee.viewer, which))
}

// ## A group's summary

data Suggestion { verdict: Literal, replace_at_hours: Int? = none, lasts_beyond_hours: Int? = none }
Suggestion is Json { writes_null = true }

fn suggestion(given: Advice) -> Suggestion {
  claim every hours: Size {
    (result.replace_at_hours == some(hours)) == (given == :replace_at(hours))
  }

  match given {
    :replace_at(hours) => Suggestion { verdict: "replace_at", replace_at_hours: hours }
    :lasts_beyond(hours) => Suggestion { verdict: "lasts_beyond", lasts_beyond_hours: hours }
    :fails_when_new => Suggestion { verdict: "fails_when_new" }
    :too_few_parts => Suggestion { verdict: "too_few_parts" }
  }
}

data Summary is Json {
  parts: Int,
  failed: Int,
  removed_working: Int,
  running: Int,
  suggestion: Suggestion,
}

fn summarize(lives: [Life], assessment: Assessment) -> Summary {
  Summary {
    parts: lives.size,
    failed: lives.count(part => part.outcome is :failed),
    removed_working: lives.count(part => part.outcome is :removed_working),
    running: lives.count(part => part.outcome is :running),
    suggestion: suggestion(assessment.advice),
  }
}

// ## One group's table

type Rounded = Decimal(6)

// It rounds down, so a share that's shown as meeting the target does meet it.
fn rounded(share: Share) -> Rounded { Rounded.units(share / (survival.whole / 1_000_000)) }

data Line is Json {
  hours: Int,
  at_risk: Int,
  failed: Int,
  removed_working: Int,
  running: Int,
  survival: Rounded,
  has_enough_parts: Bool,
}

fn line(step: Step, policy: Policy) -> Line {
  survival.Tally { hours, at_risk, failed, removed_working, running } = step.tally
  Line {
    hours,
    at_risk,
    failed,
    removed_working,
    running,
    survival: rounded(step.survival),
    has_enough_parts: at_risk >= policy.min_at_risk,
  }
}

data SurvivalTable is Json { policy: Policy, summary: Summary, rows: List<Line> }

fn survival_table(lives: [Life], policy: Policy) -> SurvivalTable {
  assessment = advice.assess(lives, policy)
  rows = assessment.steps.map(step => line(step, policy))
  SurvivalTable { policy, summary: summarize(lives, assessment), rows }
}

fn show_survival(
  analyst: Analyst,
  request: http.Request,
  id: Int,
  filter: Filter,
) -> SurvivalTable {
  (policy, cohorts) = load(analyst, id, filter)
  request.compute(() => survival_table(fleet.pool(cohorts, _ => true), policy))
}
