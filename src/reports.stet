// Survival tables and suggested replacement ages, for reliability staff.
import format
import json { Json }
import sql { Row }
import server/db
import server/http
import server/verbs { Verbs }
import ./access { Analyst }
import ./advice { Advice, Assessment, Policy }
import ./catalog
import ./fleet { Cohort, Cohorts, all_cohorts, lives_among, pool }
import ./inputs { Name }
import ./life { Life }
import ./snapshot
import ./statistics { Interval, LogRank }
import ./survival { Share, Step, observed_at }

pub fn add_routes(edit router: http.Router<Text>) {
  router.read("GET /part-types/:id/survival", show_survival)
  router.read("GET /part-types/:id/comparison", show_comparison)
}

// ## Reading a part type's parts

data Filter is http.Query {
  supplier: Name? = none,
  revision: Name? = none,
  condition: Name? = none,
}

data Variant is Row { id: Int, supplier: Text, revision: Text }
type Variants = Map<Int, Variant>

// Returns a part type's policy, and those of its variants and parts that pass the filter.
fn load(analyst: Analyst, id: Int, filter: Filter) -> (Policy, Variants, Cohorts) {
  // All that it reads is of one moment.
  claim never uses db.Db except [db.long_snapshot, db.Tx.one, db.Tx.all, db.Tx.find]
  claim db.long_snapshot.calls.size <= 1

  employee = analyst.employee
  snapshot.run(tx => {
    part_type = catalog.find_part_type(edit tx, employee, id)
    if filter.supplier is some(name) { catalog.check_supplier(edit tx, employee, name) }
    if filter.revision is some(name) { catalog.check_revision(edit tx, employee, id, name) }
    if filter.condition is some(name) { catalog.check_condition(edit tx, employee, name) }
    chosen = tx.all<Variant>("""
      select * from {access.variants(employee)}
      where part_type_id = {id} and supplier = coalesce({filter.supplier}, supplier)
        and revision = coalesce({filter.revision}, revision)
      """)
    variants = Map.of(chosen, variant => (variant.id, variant))
    cohorts = fleet.load(edit tx, employee.viewer, variants.keys(), filter.condition)
    (part_type.policy, variants, cohorts)
  })
}

// ## A group's summary

data Suggestion { verdict: Literal, replace_at_hours: Int? = none, lasts_beyond_hours: Int? = none }
Suggestion is Json { writes_null = true }

fn suggestion(given: Advice) -> Suggestion {
  claim result.replace_at_hours == if given is :replace_at(hours) { some(hours) } else { none }
  claim result.lasts_beyond_hours == if given is :lasts_beyond(hours) { some(hours) } else { none }

  match given {
    :replace_at(hours) => Suggestion { verdict: "replace_at", replace_at_hours: hours }
    :lasts_beyond(hours) => Suggestion { verdict: "lasts_beyond", lasts_beyond_hours: hours }
    :fails_when_new => Suggestion { verdict: "fails_when_new" }
    :too_few_parts => Suggestion { verdict: "too_few_parts" }
  }
}

data Summary is Json {
  parts: Int,
  failed: Int,
  removed_working: Int,
  running: Int,
  suggestion: Suggestion,
}

spec fn Summary.counts(self, lives: [Life]) -> Bool {
  @parts == lives.size
    and @failed == lives.count(part => part.outcome == :failed)
    and @removed_working == lives.count(part => part.outcome == :removed_working)
    and @running == lives.count(part => part.outcome == :running)
}

// No age is named that too few of these parts have reached.
spec fn Suggestion.is_supported(self, lives: [Life], policy: Policy) -> Bool {
  (if @replace_at_hours is some(hours) { observed_at(lives, hours) >= policy.min_at_risk })
    and (if @lasts_beyond_hours is some(hours) { observed_at(lives, hours) >= policy.min_at_risk })
}

fn summarize(lives: [Life], assessment: Assessment) -> Summary {
  claim result.counts(lives) and result.suggestion == suggestion(assessment.advice)

  // No part is left out, or counted under two outcomes.
  claim result.failed + result.removed_working + result.running == result.parts

  Summary {
    parts: lives.size,
    failed: lives.count(part => part.outcome is :failed),
    removed_working: lives.count(part => part.outcome is :removed_working),
    running: lives.count(part => part.outcome is :running),
    suggestion: suggestion(assessment.advice),
  }
}

// ## One group's table

type Rounded = Decimal(6)

// It rounds down, so a share that's shown as meeting the target does meet it.
fn rounded(share: Share) -> Rounded {
  claim result.units * survival.whole <= share * 1_000_000 < (result.units + 1) * survival.whole

  Rounded.units(share / (survival.whole / 1_000_000))
}

data Line {
  hours: Int,
  at_risk: Int,
  failed: Int,
  removed_working: Int,
  running: Int,
  survival: Rounded,
  confidence_95: Interval?,
  has_enough_parts: Bool,
}

Line is Json { writes_null = true }

spec fn Line.shows(self, step: Step, policy: Policy) -> Bool {
  tally = step.tally
  (@hours, @at_risk, @failed, @removed_working, @running)
      == (tally.hours, tally.at_risk, tally.failed, tally.removed_working, tally.running)
    and @survival == rounded(step.survival)
    and @has_enough_parts == (tally.at_risk >= policy.min_at_risk)
}

fn line(step: Step, confidence_95: Interval?, policy: Policy) -> Line {
  survival.Tally { hours, at_risk, failed, removed_working, running } = step.tally
  Line {
    hours,
    at_risk,
    failed,
    removed_working,
    running,
    survival: rounded(step.survival),
    confidence_95,
    has_enough_parts: at_risk >= policy.min_at_risk,
  }
}

data SurvivalTable is Json { policy: Policy, summary: Summary, rows: List<Line> }

fn survival_table(lives: [Life], policy: Policy) -> SurvivalTable {
  claim result.policy == policy and result.summary.counts(lives)
  claim result.summary.suggestion == suggestion(advice.assess(lives, policy).advice)
  claim result.summary.suggestion.is_supported(lives, policy)
  claim result.rows.size == survival.estimate(lives).size
  claim every i, step in survival.estimate(lives) { result.rows[i].shows(step, policy) }

  assessment = advice.assess(lives, policy)
  intervals = statistics.confidence_intervals(assessment.steps)
  rows = List.filled_by(intervals.size, i => line(assessment.steps[i], intervals[i], policy))
  SurvivalTable { policy, summary: summarize(lives, assessment), rows }
}

fn show_survival(
  analyst: Analyst,
  request: http.Request,
  id: Int,
  query: http.Later<Filter>,
) -> SurvivalTable {
  (policy, _, cohorts) = load(analyst, id, inputs.exact_query(request, query))
  request.compute(() => survival_table(pool(cohorts, all_cohorts(cohorts)), policy))
}

// ## Comparing groups

type Factor = supplier | revision | condition

// What sets a group apart. Each supplier numbers its own revisions, so a revision has both.
data Label { name: Text, supplier: Text? = none }

fn label_of(cohort: Cohort, variants: Variants, by: Factor) -> Label {
  variant = variants.get(cohort.variant_id) else panic("only these variants were asked for")
  match by {
    :supplier => Label { name: variant.supplier }
    :revision => Label { name: variant.revision, supplier: variant.supplier }
    :condition => Label { name: cohort.condition }
  }
}

data Grouping is http.Query { by: Factor, filter: format.Flat<Filter> }
data Group is Json { label: format.Flat<Label>, summary: Summary, versus_others: LogRank }
data Comparison is Json { policy: Policy, groups: List<Group> }

spec fn Label.has(self, cohort: Cohort, variants: Variants, by: Factor) -> Bool {
  variant = variants.get(cohort.variant_id) else return false
  (by is :supplier and @name == variant.supplier and @supplier is none)
    or (by is :revision and @name == variant.revision and @supplier == variant.supplier)
    or (by is :condition and @name == cohort.condition and @supplier is none)
}

// Returns each group's cohorts.
fn split(all: [Cohort], variants: Variants, by: Factor) -> Map<Label, List<Cohort>> {
  claim every cohort in all {
    result.keys().count(label => label.has(cohort, variants, by)) == 1
  }

  claim every label, own in result { own == all.filter(cohort => label.has(cohort, variants, by)) }

  by_label = all.group_by(cohort => label_of(cohort, variants, by))
  prove every cohort in all {
    variants.has(cohort.variant_id)
      and by_label.keys().count_of(label_of(cohort, variants, by)) == 1
  }

  by_label
}

fn in_order(labels: [Label]) -> List<Label> {
  labels.sorted_by(label => (label.supplier else "", label.name))
}

fn compare_groups(cohorts: Cohorts, variants: Variants, by: Factor, policy: Policy) -> Comparison {
  claim result.policy == policy
  claim every cohort in all_cohorts(cohorts) {
    result.groups.count(group => group.label.value.has(cohort, variants, by)) == 1
  }

  claim every group in result.groups {
    own = all_cohorts(cohorts).filter(cohort => group.label.value.has(cohort, variants, by))
    lives = lives_among(cohorts, own)
    group.summary.counts(lives) and group.summary.suggestion.is_supported(lives, policy)
  }

  claim every group in result.groups {
    own = all_cohorts(cohorts).filter(cohort => group.label.value.has(cohort, variants, by))
    group.summary.suggestion == suggestion(advice.assess(pool(cohorts, own), policy).advice)
  }

  // Each supplier numbers its own revisions, so no group of those has two suppliers' parts.
  claim every group in result.groups {
    Label { name, supplier } = group.label.value
    own = all_cohorts(cohorts).filter(cohort => {
      variants.get(cohort.variant_id) is some(its)
        and supplier == its.supplier
        and name == its.revision
    })

    if by is :revision { group.summary.counts(lives_among(cohorts, own)) }
  }

  // No part is lost between the groups, or counted in two.
  claim result.groups.sum(group => group.summary.parts)
    == lives_among(cohorts, all_cohorts(cohorts)).size

  all = all_cohorts(cohorts)
  pooled = survival.estimate(pool(cohorts, all))
  by_label = split(all, variants, by)
  labels = in_order(by_label.keys())
  groups = labels.map(label => {
    lives = pool(cohorts, by_label[label])
    assessment = advice.assess(lives, policy)
    versus_others = statistics.log_rank(assessment.steps, pooled)
    Group { label: format.Flat(label), summary: summarize(lives, assessment), versus_others }
  })

  prove groups.map(group => group.label.value) == labels
  prove every i, label in labels {
    groups[i].summary.parts == group_size(cohorts, all, variants, by, label)
  }

  proof group_sizes_add_up(cohorts, all, variants, by, labels)
  Comparison { policy, groups }
}

spec fn group_size(
  cohorts: Cohorts,
  among: [Cohort],
  variants: Variants,
  by: Factor,
  label: Label,
) -> Int {
  lives_among(cohorts, among.filter(cohort => label.has(cohort, variants, by))).size
}

proof fn group_sizes_add_up(
  cohorts: Cohorts,
  among: [Cohort],
  variants: Variants,
  by: Factor,
  labels: [Label],
) {
  require every cohort in among { labels.count(label => label.has(cohort, variants, by)) == 1 }
  claim labels.sum(label => group_size(cohorts, among, variants, by, label))
    == lives_among(cohorts, among).size

  last = among.last() else return
  earlier = among[..among.size - 1]
  group_sizes_add_up(cohorts, earlier, variants, by, labels)

  size = fleet.lives_in(cohorts, last.variant_id, last.condition).size
  prove lives_among(cohorts, among).size == lives_among(cohorts, earlier).size + size
  prove labels.sum(label => group_size(cohorts, among, variants, by, label))
    == labels.sum(label => group_size(cohorts, earlier, variants, by, label))
      + labels.sum(label => if label.has(last, variants, by) { size } else { 0 })
}

fn show_comparison(
  analyst: Analyst,
  request: http.Request,
  id: Int,
  query: http.Later<Grouping>,
) -> Comparison {
  grouping = inputs.exact_query(request, query)
  (policy, variants, cohorts) = load(analyst, id, grouping.filter.value)
  request.compute(() => compare_groups(cohorts, variants, grouping.by, policy))
}
