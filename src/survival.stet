// Kaplan-Meier tables: the share of parts that survive each age, estimated from those that were
// still observed at that age.
import ./life { Life, Outcome }

// A share is counted in whole units, so that a survival of exactly 90% compares as exactly that.
pub const whole = 1_000_000_000_000_000_000
pub type Share = Int where 0 <= it <= whole

// What happened at one age. A part that was last seen working at this age is still at risk at it.
pub data Tally { hours: Size, at_risk: Size, failed: Size, removed_working: Size, running: Size }
  where failed <= at_risk and at_risk > 0

pub data Step { tally: Tally, survival: Share }

pub spec fn observed_at(lives: [Life], hours: Int) -> Int {
  lives.count(part => part.hours >= hours)
}

spec fn ended_at(lives: [Life], hours: Int, outcome: Outcome) -> Int {
  lives.count(part => part.hours == hours and part.outcome == outcome)
}

pub spec fn is_true_of(tally: Tally, lives: [Life]) -> Bool {
  tally.at_risk == observed_at(lives, tally.hours)
    and tally.failed == ended_at(lives, tally.hours, :failed)
    and tally.removed_working == ended_at(lives, tally.hours, :removed_working)
    and tally.running == ended_at(lives, tally.hours, :running)
}

// Returns a tally for each age at which some part's observation ends, youngest first.
fn tallies(lives: [Life]) -> List<Tally> {
  claim every tally in result { is_true_of(tally, lives) }
  claim every part in lives {
    any tally in result { tally.hours == part.hours }
  }

  claim every i in 0..result.size {
    every j in 0..i { result[j].hours < result[i].hours }
  }

  var by_age = copy lives
  by_age.sort_by_int(part => part.hours)

  var found = List<Tally>(), start = 0
  while start < by_age.size {
    // The parts before `start` have been tallied, and all that remain are older.
    invariant every tally in found {
      every j in start..by_age.size { tally.hours < by_age[j].hours }
    }

    invariant every i in 0..start {
      any tally in found { tally.hours == by_age[i].hours }
    }

    hours = by_age[start].hours
    end = by_age.partition_point(part => part.hours <= hours)
    found.push(tally_of(by_age, start, end))
    start = end
  }

  found
}

// The parts from `start` up to `end` are all those of one age.
fn tally_of(by_age: [Life], start: Size, end: Size) -> Tally {
  proved require start < end <= by_age.size
  proved require every i, part in by_age {
    (part.hours >= by_age[start].hours) == (i >= start)
      and (part.hours > by_age[start].hours) == (i >= end)
  }

  claim result.hours == by_age[start].hours and is_true_of(result, by_age)

  same_age = by_age[start..end]
  Tally {
    hours: by_age[start].hours,
    at_risk: by_age.size - start,
    failed: same_age.count(part => part.outcome == :failed),
    removed_working: same_age.count(part => part.outcome == :removed_working),
    running: same_age.count(part => part.outcome == :running),
  }
}

// `after` is `before` times the share of those at risk that didn't fail, rounded up to a unit.
pub spec fn follows(before: Int, tally: Tally, after: Int) -> Bool {
  (after - 1) * tally.at_risk < before * (tally.at_risk - tally.failed) <= after * tally.at_risk
}

fn survival_after(before: Share, tally: Tally) -> Share {
  claim follows(before, tally, result)
  claim result <= before and (tally.failed > 0 or result == before)

  before.mul_div(tally.at_risk - tally.failed, tally.at_risk, :ceiling) else never
}

pub spec fn survival_before(steps: [Step], index: Int) -> Int {
  if 0 < index <= steps.size { steps[index - 1].survival } else { whole }
}

pub fn estimate(lives: [Life]) -> List<Step> {
  // Every part is counted, at each age that it reached, and as what it was.
  claim every step in result { is_true_of(step.tally, lives) }
  claim every part in lives {
    any step in result { step.tally.hours == part.hours }
  }

  claim every i in 0..result.size {
    every j in 0..i { result[j].tally.hours < result[i].tally.hours }
  }

  claim every i, step in result {
    follows(survival_before(result, i), step.tally, step.survival)
  }

  // Survival never rises, and only a part that really failed can lower it.
  claim every i, step in result { step.survival <= survival_before(result, i) }
  claim every i, step in result {
    if step.survival < survival_before(result, i) {
      any part in lives { part.hours == step.tally.hours and part.outcome is :failed }
    }
  }

  var steps = List<Step>(), survival: Share = whole
  counted = tallies(lives)
  for done, tally in counted {
    invariant steps.size == done and survival == survival_before(steps, done)
    invariant every i, step in steps { step.tally == counted[i] }

    survival = survival_after(survival, tally)
    steps.push(Step { tally, survival })
  }

  steps
}
