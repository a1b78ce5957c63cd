// The age at which each running part falls due, on a due list and in a plan.
import ./advice { Advice, Basis, Limit, Policy }
import ./fleet { Cohort, Cohorts }
import ./life { Life }
import ./running_parts { RunningPart }
import ./survival { observed_at }

// ## A part's peers

// The parts that an age is worked out from, and the policy that they're judged by. With no
// `condition`, it's the variant in all of them.
pub data Peers { variant_id: Int, condition: Text?, policy: Policy }

pub fn Peers.new(part: RunningPart, basis: Basis) -> Peers {
  condition = if basis is :same_condition { some(part.condition) } else { none }
  Peers { variant_id: part.variant_id, condition, policy: part.policy }
}

spec fn Peers.lives(self, cohorts: Cohorts) -> [Life] {
  fleet.lives_of(cohorts, @variant_id, @condition)
}

fn Peers.cohorts_in(self, cohorts: Cohorts) -> List<Cohort> {
  claim fleet.lives_among(cohorts, result) == @lives(cohorts)

  condition = @condition else return fleet.cohorts_of(cohorts, @variant_id)
  [Cohort { variant_id: @variant_id, condition }]
}

// Enough of the group's parts have reached the age, and one of them really failed at it.
pub spec fn Peers.supports(self, hours: Int, cohorts: Cohorts) -> Bool {
  hours > 0
    and observed_at(@lives(cohorts), hours) >= @policy.min_at_risk
    and any part in @lives(cohorts) { part.hours == hours and part.outcome is :failed }
}

pub spec fn Peers.fails_before(self, hours: Int, cohorts: Cohorts) -> Bool {
  advice.are_known_to_fail_before(@lives(cohorts), hours, @policy)
}

pub spec fn Peers.contradicts(self, hours: Int, cohorts: Cohorts) -> Bool {
  advice.contradict(@lives(cohorts), hours, @policy)
}

// What some peers say about replacement ages.
data Finding { advice: Advice, contradicts_after: Size? }

fn Finding.contradicts(self, hours: Int) -> Bool { @contradicts_after is some(age) and age < hours }

fn Peers.finding(self, cohorts: Cohorts) -> Finding {
  claim result.advice == advice.assess(@lives(cohorts), @policy).advice
  claim if result.advice is :replace_at(hours) { @supports(hours, cohorts) }
  claim every hours: Int {
    if @fails_before(hours, cohorts) { result.advice.warns_before(hours) }
  }

  claim every hours: Int { result.contradicts(hours) == @contradicts(hours, cohorts) }

  lives = fleet.pool(cohorts, @cohorts_in(cohorts))
  assessment = advice.assess(lives, @policy)
  Finding {
    advice: assessment.advice,
    contradicts_after: advice.contradiction_age(lives, assessment.steps, @policy),
  }
}

// ## What a part's age has to be

pub spec fn peers_of(part: RunningPart, basis: Basis) -> Peers {
  condition = if basis is :same_condition { some(part.condition) } else { none }
  Peers { variant_id: part.variant_id, condition, policy: part.policy }
}

pub spec fn suggested_for(part: RunningPart, cohorts: Cohorts) -> Limit? {
  advice.limit(
    peers_of(part, :same_condition).finding(cohorts).advice,
    peers_of(part, :all_conditions).finding(cohorts).advice,
  )
}

// A borrowed age that the part's own condition contradicts is withheld until the part reaches it.
pub spec fn limit_after(part: RunningPart, hours: Int, cohorts: Cohorts) -> Limit? {
  limit = try suggested_for(part, cohorts)
  is_withheld = limit.basis is :all_conditions
    and hours < limit.hours
    and peers_of(part, :same_condition).contradicts(limit.hours, cohorts)
  if is_withheld { none } else { some(limit) }
}

pub spec fn limit_for(part: RunningPart, cohorts: Cohorts) -> Limit? {
  limit_after(part, part.age(), cohorts)
}

pub spec fn is_due_within(part: RunningPart, cohorts: Cohorts, hours: Int) -> Bool {
  limit_for(part, cohorts) is some(limit) and part.age() + hours >= limit.hours
}

// The part's own condition fails when new, or contradicts its borrowed age.
pub spec fn fails_early(part: RunningPart, cohorts: Cohorts) -> Bool {
  own = peers_of(part, :same_condition)
  own.finding(cohorts).advice is :fails_when_new
    or suggested_for(part, cohorts) is some(limit)
      and limit.basis is :all_conditions
      and own.contradicts(limit.hours, cohorts)
}

// ## Working it out

// What the fleet says about one part, however long it has run.
pub data Guidance { suggested: Limit?, fails_early: Bool }

fn Guidance.new(own: Finding, wider: Advice?) -> Guidance {
  suggested = advice.limit(own.advice, wider)
  is_contradicted =
    suggested is some(limit) and limit.basis is :all_conditions and own.contradicts(limit.hours)
  Guidance { suggested, fails_early: own.advice is :fails_when_new or is_contradicted }
}

// The part's replacement age once it has run these hours, if it has one then.
pub fn Guidance.limit_at(self, hours: Int) -> Limit? {
  limit = try @suggested
  if @fails_early and hours < limit.hours { none } else { limit }
}

// Many parts have the same peers, which are assessed only once.
fn Peers.cached_finding(self, edit known: Map<Peers, Finding>, cohorts: Cohorts) -> Finding {
  known.get_or_insert_by(self, () => @finding(cohorts))
}

pub fn guidance_for(running: [RunningPart], cohorts: Cohorts) -> List<Guidance> {
  claim result.size == running.size
  claim every i, part in running {
    result[i].suggested == suggested_for(part, cohorts)
      and result[i].fails_early == fails_early(part, cohorts)
  }

  claim every i, part in running {
    if result[i].suggested is some(limit) {
      peers_of(part, limit.basis).supports(limit.hours, cohorts)
    }
  }

  claim every i, part in running {
    if result[i].suggested is some(limit) {
      not peers_of(part, :same_condition).fails_before(limit.hours, cohorts)
    }
  }

  var known = Map<Peers, Finding>(), guidance = List<Guidance>()
  for done, part in running {
    invariant every peers, found in known { found == peers.finding(cohorts) }
    invariant every peers, found in known {
      if found.advice is :replace_at(hours) { peers.supports(hours, cohorts) }
    }

    invariant every peers, found in known {
      every hours: Int {
        if peers.fails_before(hours, cohorts) { found.advice.warns_before(hours) }
      }
    }

    invariant every peers, found in known {
      every hours: Int {
        found.contradicts(hours) == peers.contradicts(hours, cohorts)
      }
    }

    invariant guidance.size == done
    invariant every i in 0..done {
      guidance[i].suggested == suggested_for(running[i], cohorts)
        and guidance[i].fails_early == fails_early(running[i], cohorts)
    }

    invariant every i in 0..done {
      if guidance[i].suggested is some(limit) {
        peers_of(running[i], limit.basis).supports(limit.hours, cohorts)
      }
    }

    invariant every i in 0..done {
      if guidance[i].suggested is some(limit) {
        not peers_of(running[i], :same_condition).fails_before(limit.hours, cohorts)
      }
    }

    // Assessing all conditions sorts the variant's parts again, so it's done only if needed.
    own = Peers(part, :same_condition).cached_finding(edit known, cohorts)
    wider = if own.advice.may_borrow() {
      some(Peers(part, :all_conditions).cached_finding(edit known, cohorts).advice)
    } else {
      none
    }

    guidance.push(Guidance(own, wider))
  }

  guidance
}
