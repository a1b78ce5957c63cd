// Suggested replacement ages.
import json { Json }
import sql { Row }
import ./life { Life }
import ./survival { Share, Step, observed_at }

pub type Fraction = Decimal(4)
pub type Target = Fraction where 0.0001 <= it <= 0.9999
pub type PartCount = Int where it >= 2

// Parts should be replaced once less than `target_survival` of them survive. A table is trusted
// only while at least `min_at_risk` of them remain under observation.
pub data Policy is Json, Row { target_survival: Target, min_at_risk: PartCount }

pub fn Policy.target(self) -> Share {
  claim result * 10_000 == @target_survival.units * survival.whole

  @target_survival.units * (survival.whole / 10_000)
}

pub type Advice =
  | replace_at(Size)
  | lasts_beyond(Size)  // The target is met up to this age, and after it too few parts remain.
  | fails_when_new      // The target is missed at age 0, where a replacement wouldn't help.
  | too_few_parts

// Up to `end`, enough parts are observed and enough of them survive.
spec fn is_on_target(steps: [Step], end: Int, policy: Policy) -> Bool {
  every i, step in steps {
    if i < end {
      step.tally.at_risk >= policy.min_at_risk and step.survival >= policy.target()
    }
  }
}

spec fn first_misses_target(steps: [Step], index: Int, step: Step, policy: Policy) -> Bool {
  is_on_target(steps, index, policy)
    and step.tally.at_risk >= policy.min_at_risk
    and step.survival < policy.target()
}

// At `index`, the table has ended or too few parts are observed.
spec fn runs_short_at(steps: [Step], index: Int, policy: Policy) -> Bool {
  if steps.get(index) is some(step) { step.tally.at_risk < policy.min_at_risk } else { true }
}

fn advise(steps: [Step], policy: Policy) -> Advice {
  claim every i, step in steps {
    if step.tally.hours > 0 and first_misses_target(steps, i, step, policy) {
      result == :replace_at(step.tally.hours)
    }
  }

  claim if result is :replace_at(hours) {
    hours > 0 and any i, step in steps {
      step.tally.hours == hours and first_misses_target(steps, i, step, policy)
    }
  }

  claim (result is :too_few_parts) == runs_short_at(steps, 0, policy)
  claim (result is :fails_when_new) == any i, step in steps {
    step.tally.hours == 0 and first_misses_target(steps, i, step, policy)
  }

  // It's the last age with enough parts, and not just one of them.
  claim if result is :lasts_beyond(hours) {
    any i, step in steps {
      step.tally.hours == hours
        and is_on_target(steps, i + 1, policy)
        and runs_short_at(steps, i + 1, policy)
    }
  }

  end = steps.find_where(step => {
    step.tally.at_risk < policy.min_at_risk or step.survival < policy.target()
  }) else steps.size

  if steps.get(end) is some(step) and step.tally.at_risk >= policy.min_at_risk {
    return if step.tally.hours == 0 { :fails_when_new } else { :replace_at(step.tally.hours) }
  }

  if end == 0 { :too_few_parts } else { :lasts_beyond(steps[end - 1].tally.hours) }
}

// While enough of these parts were still observed, their survival fell below the target.
pub spec fn are_known_to_fail_before(lives: [Life], hours: Int, policy: Policy) -> Bool {
  lives.size <= Size.max_items() and any step in survival.estimate(lives) {
    step.tally.hours < hours
      and step.tally.at_risk >= policy.min_at_risk
      and step.survival < policy.target()
  }
}

// However few these parts are, two of them failed younger, and so did their table miss the target.
pub spec fn contradict(lives: [Life], hours: Int, policy: Policy) -> Bool {
  lives.size <= Size.max_items()
    and lives.count(part => part.outcome is :failed and part.hours < hours) >= 2
    and any step in survival.estimate(lives) {
      step.tally.hours < hours and step.survival < policy.target()
    }
}

pub spec fn Advice.warns_before(self, hours: Int) -> Bool {
  self is :fails_when_new or self is :replace_at(age) and age < hours
}

pub data Assessment { steps: List<Step>, advice: Advice }

pub fn assess(lives: [Life], policy: Policy) -> Assessment {
  claim result.steps == survival.estimate(lives) and result.advice == advise(result.steps, policy)

  // No age is named that too few parts have reached.
  claim if result.advice is :replace_at(hours) | :lasts_beyond(hours) {
    observed_at(lives, hours) >= policy.min_at_risk
  }

  // Nobody is told to replace a new part, or on the strength of parts that still worked.
  claim if result.advice is :replace_at(hours) {
    hours > 0 and any part in lives { part.hours == hours and part.outcome is :failed }
  }

  // Too few parts are never an excuse while there are enough.
  claim (result.advice is :too_few_parts) == (lives.size < policy.min_at_risk)
  claim if result.advice is :lasts_beyond(hours) {
    observed_at(lives, hours + 1) < policy.min_at_risk
  }

  claim if result.advice is :fails_when_new {
    any part in lives { part.hours == 0 and part.outcome is :failed }
  }

  // If the parts are known to miss the target, the advice says so, and no later than they do.
  claim every hours: Int {
    if are_known_to_fail_before(lives, hours, policy) { result.advice.warns_before(hours) }
  }

  steps = survival.estimate(lives)
  advice = advise(steps, policy)
  Assessment { steps, advice }
}

// ## The age for one running part

// These parts contradict just the ages that are later than the result. `steps` is their table.
pub fn contradiction_age(lives: [Life], steps: [Step], policy: Policy) -> Size? {
  proved require steps == survival.estimate(lives)
  claim every hours: Int {
    contradict(lives, hours, policy) == (result is some(age) and age < hours)
  }

  first_miss = try steps.first_where(step => step.survival < policy.target())
  var failures = lives.filter(part => part.outcome is :failed)
  failures.sort_by_int(part => part.hours)
  second_failure = try failures.get(1)
  prove every hours: Int {
    (failures.count(part => part.hours < hours) >= 2) == (second_failure.hours < hours)
  }

  max(first_miss.tally.hours, second_failure.hours)
}

// Which parts of the same variant an age was worked out from.
pub type Basis = same_condition | all_conditions
pub Basis is Json

pub data Limit { hours: Size, basis: Basis }

// Parts that have an age of their own never borrow one.
pub fn Advice.may_borrow(self) -> Bool { self is not :replace_at(_) }

// `own` is the advice for the part's variant in its working condition. `wider` is for that variant
// in all conditions, and is only needed if `own` may borrow.
pub fn limit(own: Advice, wider: Advice?) -> Limit? {
  claim if result is some(found) {
    source = if found.basis is :same_condition { some(own) } else { wider }
    source == some(Advice.replace_at(found.hours))
  }

  claim if own is :replace_at(hours) { result == some(Limit { hours, basis: :same_condition }) }
  claim if wider is some(:replace_at(hours)) and result is none {
    own is :fails_when_new or own is :lasts_beyond(known) and hours <= known
  }

  // Harsher conditions elsewhere never make a part due at an age that its like are known to
  // outlast.
  claim if own is :lasts_beyond(known) and result is some(found) { found.hours > known }

  if own is :replace_at(hours) { return Limit { hours, basis: :same_condition } }
  if own is :fails_when_new { return none }
  some(:replace_at(hours)) = wider else return none
  if own is :lasts_beyond(known) and hours <= known { return none }
  Limit { hours, basis: :all_conditions }
}
