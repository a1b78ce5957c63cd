// Survival tables and suggested replacement ages, for reliability staff.
import format
import json { Json }
import sql { Row }
import server/db
import server/http
import server/verbs { Verbs }
import ./access { Analyst }
import ./advice { Advice, Assessment, Policy }
import ./catalog
import ./fleet { Cohorts }
import ./inputs { Name }
import ./life { Life }
import ./snapshot
import ./statistics { Interval, LogRank }
import ./survival { Share, Step, observed_at }

pub fn add_routes(edit router: http.Router<Text>) {
  router.read("GET /part-types/:id/survival", show_survival)
  router.read("GET /part-types/:id/comparison", show_comparison)
}

// ## Reading a part type's parts

data Filter is http.Query {
  supplier: Name? = none,
  revision: Name? = none,
  condition: Name? = none,
}

data Variant is Row { id: Int, supplier: Text, revision: Text }

data Cohort { variant_id: Int, supplier: Text, revision: Text, condition: Text }
type NamedCohorts = Map<Cohort, List<Life>>

// Returns a part type's policy, and those of its parts that pass the filter.
fn load(analyst: Analyst, id: Int, filter: Filter) -> (Policy, NamedCohorts) {
  // All that it reads is of one moment.
  claim never uses db.Db except [db.long_snapshot, db.Tx.one, db.Tx.all, db.Tx.find]
  claim db.long_snapshot.calls.size <= 1

  employee = analyst.employee
  snapshot.run(tx => {
    part_type = catalog.find_part_type(edit tx, employee, id)
    if filter.supplier is some(name) { catalog.check_supplier(edit tx, employee, name) }
    if filter.revision is some(name) { catalog.check_revision(edit tx, employee, id, name) }
    if filter.condition is some(name) { catalog.check_condition(edit tx, employee, name) }
    chosen = tx.all<Variant>("""
      select * from {access.variants(employee)}
      where part_type_id = {id} and supplier = coalesce({filter.supplier}, supplier)
        and revision = coalesce({filter.revision}, revision)
      """)
    variants = Map.of(chosen, variant => (variant.id, variant))
    cohorts = fleet.load(edit tx, employee.viewer, variants.keys(), filter.condition)
    (part_type.policy, name_cohorts(cohorts, variants))
  })
}

spec fn Cohort.is_named_by(self, variants: Map<Int, Variant>) -> Bool {
  variants.get(@variant_id) is some(variant)
    and (@supplier, @revision) == (variant.supplier, variant.revision)
}

spec fn Cohort.lives_in(self, cohorts: Cohorts) -> [Life] {
  fleet.lives_in(cohorts, @variant_id, @condition)
}

fn name_cohorts(cohorts: Cohorts, variants: Map<Int, Variant>) -> NamedCohorts {
  // Each cohort keeps its parts, under its own variant's supplier and revision, and no other's.
  claim every cohort, lives in result {
    cohort.is_named_by(variants) and lives == cohort.lives_in(cohorts)
  }

  claim every cohort: Cohort {
    if cohort.is_named_by(variants) and cohort.lives_in(cohorts).size > 0 { result.has(cohort) }
  }

  var named = NamedCohorts()
  for variant_id, by_condition in cohorts {
    invariant every cohort: Cohort {
      if cohort.is_named_by(variants) and cohort.lives_in(cohorts).size > 0 {
        named.has(cohort) or _rest.has(cohort.variant_id)
      }
    }

    Variant { supplier, revision, .. } =
      variants.get(variant_id) else panic("only these variants were asked for")
    spec before = named
    for condition, lives in by_condition {
      invariant every cohort: Cohort {
        if before.has(cohort) { named.has(cohort) }
      }

      invariant every name: Text {
        if by_condition.has(name) and not _rest.has(name) {
          named.has(Cohort { variant_id, supplier, revision, condition: name })
        }
      }

      named[Cohort { variant_id, supplier, revision, condition }] = lives
    }
  }

  named
}

// The parts of each chosen cohort, once, and no others.
spec fn lives_where(cohorts: NamedCohorts, is_chosen: fn(Cohort) -> Bool) -> [Life] {
  cohorts.entry_list().filter(each => is_chosen(each.key)).flat_map(each => each.value)
}

fn pool(cohorts: NamedCohorts, is_included: fn(Cohort) -> Bool) -> List<Life> {
  claim result == lives_where(cohorts, is_included)

  var pooled = List<Life>()
  for cohort, lives in cohorts {
    if is_included(cohort) { pooled.extend(lives) }
  }

  pooled
}

// ## A group's summary

data Suggestion { verdict: Literal, replace_at_hours: Int? = none, lasts_beyond_hours: Int? = none }
Suggestion is Json { writes_null = true }

fn suggestion(given: Advice) -> Suggestion {
  claim result.replace_at_hours == if given is :replace_at(hours) { some(hours) } else { none }
  claim result.lasts_beyond_hours == if given is :lasts_beyond(hours) { some(hours) } else { none }

  match given {
    :replace_at(hours) => Suggestion { verdict: "replace_at", replace_at_hours: hours }
    :lasts_beyond(hours) => Suggestion { verdict: "lasts_beyond", lasts_beyond_hours: hours }
    :fails_when_new => Suggestion { verdict: "fails_when_new" }
    :too_few_parts => Suggestion { verdict: "too_few_parts" }
  }
}

data Summary is Json {
  parts: Int,
  failed: Int,
  removed_working: Int,
  running: Int,
  suggestion: Suggestion,
}

spec fn Summary.counts(self, lives: [Life]) -> Bool {
  @parts == lives.size
    and @failed == lives.count(part => part.outcome == :failed)
    and @removed_working == lives.count(part => part.outcome == :removed_working)
    and @running == lives.count(part => part.outcome == :running)
}

// No age is named that too few of these parts have reached.
spec fn Suggestion.is_supported(self, lives: [Life], policy: Policy) -> Bool {
  (if @replace_at_hours is some(hours) { observed_at(lives, hours) >= policy.min_at_risk })
    and (if @lasts_beyond_hours is some(hours) { observed_at(lives, hours) >= policy.min_at_risk })
}

fn summarize(lives: [Life], assessment: Assessment) -> Summary {
  claim result.counts(lives) and result.suggestion == suggestion(assessment.advice)

  // No part is left out, or counted under two outcomes.
  claim result.failed + result.removed_working + result.running == result.parts

  Summary {
    parts: lives.size,
    failed: lives.count(part => part.outcome is :failed),
    removed_working: lives.count(part => part.outcome is :removed_working),
    running: lives.count(part => part.outcome is :running),
    suggestion: suggestion(assessment.advice),
  }
}

// ## One group's table

type Rounded = Decimal(6)

// It rounds down, so a share that's shown as meeting the target does meet it.
fn rounded(share: Share) -> Rounded {
  claim result.units * survival.whole <= share * 1_000_000 < (result.units + 1) * survival.whole

  Rounded.units(share / (survival.whole / 1_000_000))
}

data Line {
  hours: Int,
  at_risk: Int,
  failed: Int,
  removed_working: Int,
  running: Int,
  survival: Rounded,
  confidence_95: Interval?,
  has_enough_parts: Bool,
}

Line is Json { writes_null = true }

spec fn Line.shows(self, step: Step, policy: Policy) -> Bool {
  tally = step.tally
  (@hours, @at_risk, @failed, @removed_working, @running)
      == (tally.hours, tally.at_risk, tally.failed, tally.removed_working, tally.running)
    and @survival == rounded(step.survival)
    and @has_enough_parts == (tally.at_risk >= policy.min_at_risk)
}

fn line(step: Step, confidence_95: Interval?, policy: Policy) -> Line {
  survival.Tally { hours, at_risk, failed, removed_working, running } = step.tally
  Line {
    hours,
    at_risk,
    failed,
    removed_working,
    running,
    survival: rounded(step.survival),
    confidence_95,
    has_enough_parts: at_risk >= policy.min_at_risk,
  }
}

data SurvivalTable is Json { policy: Policy, summary: Summary, rows: List<Line> }

fn survival_table(lives: [Life], policy: Policy) -> SurvivalTable {
  claim result.policy == policy and result.summary.counts(lives)
  claim result.summary.suggestion == suggestion(advice.assess(lives, policy).advice)
  claim result.summary.suggestion.is_supported(lives, policy)
  claim result.rows.size == survival.estimate(lives).size
  claim every i, step in survival.estimate(lives) { result.rows[i].shows(step, policy) }

  assessment = advice.assess(lives, policy)
  intervals = statistics.confidence_intervals(assessment.steps)
  rows = List.filled_by(intervals.size, i => line(assessment.steps[i], intervals[i], policy))
  SurvivalTable { policy, summary: summarize(lives, assessment), rows }
}

fn show_survival(
  analyst: Analyst,
  request: http.Request,
  id: Int,
  query: http.Later<Filter>,
) -> SurvivalTable {
  (policy, cohorts) = load(analyst, id, inputs.exact_query(request, query))
  request.compute(() => survival_table(pool(cohorts, _ => true), policy))
}

// ## Comparing groups

type Factor = supplier | revision | condition

// What sets a group apart. Each supplier numbers its own revisions, so a revision has both.
data Label { name: Text, supplier: Text? = none }

fn label_of(cohort: Cohort, by: Factor) -> Label {
  match by {
    :supplier => Label { name: cohort.supplier }
    :revision => Label { name: cohort.revision, supplier: cohort.supplier }
    :condition => Label { name: cohort.condition }
  }
}

data Grouping is http.Query { by: Factor, filter: format.Flat<Filter> }
data Group is Json { label: format.Flat<Label>, summary: Summary, versus_others: LogRank }
data Comparison is Json { policy: Policy, groups: List<Group> }

spec fn is_in_group(cohort: Cohort, by: Factor, label: Label) -> Bool {
  (by is :supplier and label.name == cohort.supplier and label.supplier is none)
    or (by is :revision and label.name == cohort.revision and label.supplier == cohort.supplier)
    or (by is :condition and label.name == cohort.condition and label.supplier is none)
}

fn group_labels(cohorts: NamedCohorts, by: Factor) -> List<Label> {
  claim every cohort, _ in cohorts { result.count(label => is_in_group(cohort, by, label)) == 1 }

  labels = Set.of(cohorts.map((cohort, _) => label_of(cohort, by))).keys()
  prove every cohort, _ in cohorts { labels.count_of(label_of(cohort, by)) == 1 }
  prove every cohort, _ in cohorts { labels.count(label => is_in_group(cohort, by, label)) == 1 }
  labels.sorted_by(label => (label.supplier else "", label.name))
}

fn compare_groups(cohorts: NamedCohorts, by: Factor, policy: Policy) -> Comparison {
  claim result.policy == policy
  claim every cohort, _ in cohorts {
    result.groups.count(group => is_in_group(cohort, by, group.label.value)) == 1
  }

  claim every group in result.groups {
    lives = lives_where(cohorts, cohort => is_in_group(cohort, by, group.label.value))
    group.summary.counts(lives) and group.summary.suggestion.is_supported(lives, policy)
  }

  claim every group in result.groups {
    lives = pool(cohorts, cohort => label_of(cohort, by) == group.label.value)
    group.summary.suggestion == suggestion(advice.assess(lives, policy).advice)
  }

  // Each supplier numbers its own revisions, so no group of those has two suppliers' parts.
  claim every group in result.groups {
    Label { name, supplier } = group.label.value
    lives = lives_where(cohorts, cohort => supplier == cohort.supplier and name == cohort.revision)
    if by is :revision { group.summary.counts(lives) }
  }

  // No part is lost between the groups, or counted in two.
  claim result.groups.sum(group => group.summary.parts) == cohorts.values().sum(lives => lives.size)

  pooled = survival.estimate(pool(cohorts, _ => true))
  labels = group_labels(cohorts, by)
  groups = labels.map(label => {
    lives = pool(cohorts, cohort => label_of(cohort, by) == label)
    assessment = advice.assess(lives, policy)
    versus_others = statistics.log_rank(assessment.steps, pooled)
    Group { label: format.Flat(label), summary: summarize(lives, assessment), versus_others }
  })

  prove groups.map(group => group.label.value) == labels
  prove every i, label in labels {
    groups[i].summary.parts == group_size(cohorts.entry_list(), by, label)
  }

  prove groups.map(group => group.summary.parts)
    == labels.map(label => group_size(cohorts.entry_list(), by, label))
  proof group_sizes_add_up(cohorts.entry_list(), by, labels)
  prove groups.sum(group => group.summary.parts)
    == labels.sum(label => group_size(cohorts.entry_list(), by, label))
  Comparison { policy, groups }
}

spec fn group_size(cohorts: [MapEntry<Cohort, List<Life>>], by: Factor, label: Label) -> Int {
  cohorts.filter(each => is_in_group(each.key, by, label)).flat_map(each => each.value).size
}

proof fn group_sizes_add_up(cohorts: [MapEntry<Cohort, List<Life>>], by: Factor, labels: [Label]) {
  require every each in cohorts { labels.count(label => is_in_group(each.key, by, label)) == 1 }
  claim labels.sum(label => group_size(cohorts, by, label)) == cohorts.sum(each => each.value.size)

  last = cohorts.last() else return
  earlier = cohorts[..cohorts.size - 1]
  group_sizes_add_up(earlier, by, labels)

  prove labels.sum(label => group_size(cohorts, by, label))
    == labels.sum(label => group_size(earlier, by, label))
      + labels.sum(label => if is_in_group(last.key, by, label) { last.value.size } else { 0 })
}

fn show_comparison(
  analyst: Analyst,
  request: http.Request,
  id: Int,
  query: http.Later<Grouping>,
) -> Comparison {
  grouping = inputs.exact_query(request, query)
  (policy, cohorts) = load(analyst, id, grouping.filter.value)
  request.compute(() => compare_groups(cohorts, grouping.by, policy))
}
