// Tells a customer which of their running parts have reached their suggested replacement age.
import error
import json { Json }
import sql { Row }
import server/db { Tx }
import server/http
import server/verbs { Verbs }
import ./access { Viewer }
import ./advice { Advice, Basis, Limit, Policy }
import ./failures { Failure, Failures, GroupAge }
import ./fleet { Cohorts }
import ./inputs
import ./life { Life, Span }
import ./snapshot
import ./survival { observed_at }

pub fn add_routes(edit router: http.Router<Text>) {
  router.read("GET /customers/:id/due-parts", list_due_parts)
}

pub data RunningPart is Row {
  id: Int,
  customer_id: Int,
  machine_id: Int,
  serial: Text,
  position: Text,
  part_number: Text,
  part_name: Text,
  variant_id: Int,
  condition: Text,
  policy: Policy,
  span: Span,
  machine_hours: Int?,
  read_at: Moment?,
}

// It leaves out the supplier, which is the maker's business.
pub data DuePart {
  id: Int,
  machine_id: Int,
  serial: Text,
  position: Text,
  part_number: Text,
  part_name: Text,
  hours: Int,
  read_at: Moment?,
  replace_at_hours: Int,
  hours_left: Int,
  is_due: Bool,
  basis: Basis,
  source: GroupAge?,  // Every row has one, but a field that JSON skips must be optional.
  set_by: Frozen<Failure>? = none,  // It's looked up by `source`, once the rows are known.
}

pub DuePart is Json {
  writes_null = true
  skip source
}

pub fn DuePart.group_age(self) -> read GroupAge {
  @source else panic("due_part gives every row one")
}

pub fn DuePart.name_failure(edit self, named: Failures) {
  claim @source is some(age) and @set_by == named.get(age)
  claim identical(self, DuePart { ..old self, set_by: @set_by })

  @set_by = named.get(@group_age())
}

// The counts keep an empty list from being taken for an all-clear.
data DueList is Json { parts: List<DuePart>, running: Int, without_suggestion: Int }

data Lookahead is http.Query { within_hours: Size? = none }

fn list_due_parts(
  viewer: Viewer,
  request: http.Request,
  id: Int,
  query: http.Later<Lookahead>,
) -> DueList {
  // All that it reads is of one moment.
  claim never uses db.Db except [db.long_snapshot, db.Tx.one, db.Tx.all]
  claim db.long_snapshot.calls.size <= 1

  within_hours = inputs.exact_query(request, query).within_hours else 0
  snapshot.run(tx => {
    running = running_parts(edit tx, viewer, id)
    cohorts = load_cohorts(edit tx, viewer, running)
    var list = request.compute(() => due_list(running, cohorts, within_hours))
    named = failures.load(edit tx, viewer, Set.of(list.parts.map(row => row.group_age())))
    for edit row in list.parts { row.name_failure(named) }
    list
  })
}

pub fn running_parts(edit tx: Tx, viewer: Viewer, customer_id: Int) -> List<RunningPart> {
  _ = error.found(
    tx.one<Int>("select id from {access.visible_customers(viewer)} where id = {customer_id}")
  )
  tx.all<RunningPart>("""
    select * from {access.visible_running_parts(viewer)} where customer_id = {customer_id}
    """)
}

pub fn load_cohorts(edit tx: Tx, viewer: Viewer, running: [RunningPart]) -> Cohorts {
  variant_ids = Set.of(running.map(part => part.variant_id)).keys()
  fleet.load(edit tx, viewer, variant_ids)
}

// ## Each part's replacement age

// All that a group's advice depends on. With no `condition`, it's the variant in all of them.
pub data Group { variant_id: Int, condition: Text?, policy: Policy }

spec fn Group.lives(self, cohorts: Cohorts) -> [Life] {
  fleet.lives_of(cohorts, @variant_id, @condition)
}

// Enough of the group's parts have reached the age, and one of them really failed at it.
pub spec fn Group.supports(self, hours: Int, cohorts: Cohorts) -> Bool {
  hours > 0
    and observed_at(@lives(cohorts), hours) >= @policy.min_at_risk
    and any part in @lives(cohorts) { part.hours == hours and part.outcome is :failed }
}

spec fn Group.fails_before(self, hours: Int, cohorts: Cohorts) -> Bool {
  advice.are_known_to_fail_before(@lives(cohorts), hours, @policy)
}

pub spec fn Group.contradicts(self, hours: Int, cohorts: Cohorts) -> Bool {
  advice.contradict(@lives(cohorts), hours, @policy)
}

// What one group's parts say about replacement ages.
data Finding { advice: Advice, contradicts_after: Size? }

fn Finding.contradicts(self, hours: Int) -> Bool { @contradicts_after is some(age) and age < hours }

fn Group.finding(self, cohorts: Cohorts) -> Finding {
  claim result.advice == advice.assess(@lives(cohorts), @policy).advice
  claim if result.advice is :replace_at(hours) { @supports(hours, cohorts) }
  claim every hours: Int {
    if @fails_before(hours, cohorts) { result.advice.warns_before(hours) }
  }

  claim every hours: Int { result.contradicts(hours) == @contradicts(hours, cohorts) }

  lives = fleet.gather(cohorts, @variant_id, @condition)
  assessment = advice.assess(lives, @policy)
  Finding {
    advice: assessment.advice,
    contradicts_after: advice.contradiction_age(lives, assessment.steps, @policy),
  }
}

pub spec fn group_of(part: RunningPart, basis: Basis) -> Group {
  condition = if basis is :same_condition { some(part.condition) } else { none }
  Group { variant_id: part.variant_id, condition, policy: part.policy }
}

spec fn suggested_for(part: RunningPart, cohorts: Cohorts) -> Limit? {
  advice.limit(
    group_of(part, :same_condition).finding(cohorts).advice,
    group_of(part, :all_conditions).finding(cohorts).advice,
  )
}

// A borrowed age that the part's own condition contradicts is withheld until the part reaches it.
pub spec fn limit_after(part: RunningPart, hours: Int, cohorts: Cohorts) -> Limit? {
  limit = try suggested_for(part, cohorts)
  is_withheld = limit.basis is :all_conditions
    and hours < limit.hours
    and group_of(part, :same_condition).contradicts(limit.hours, cohorts)
  if is_withheld { none } else { some(limit) }
}

spec fn limit_for(part: RunningPart, cohorts: Cohorts) -> Limit? {
  limit_after(part, part.age(), cohorts)
}

// The part's own condition fails when new, or contradicts its borrowed age.
pub spec fn fails_early(part: RunningPart, cohorts: Cohorts) -> Bool {
  own = group_of(part, :same_condition)
  own.finding(cohorts).advice is :fails_when_new
    or suggested_for(part, cohorts) is some(limit)
      and limit.basis is :all_conditions
      and own.contradicts(limit.hours, cohorts)
}

// What the fleet says about one part, however long it has run.
pub data Guidance { suggested: Limit?, fails_early: Bool }

fn Guidance.new(own: Finding, wider: Finding) -> Guidance {
  suggested = advice.limit(own.advice, wider.advice)
  is_contradicted =
    suggested is some(limit) and limit.basis is :all_conditions and own.contradicts(limit.hours)
  Guidance { suggested, fails_early: own.advice is :fails_when_new or is_contradicted }
}

// The part's replacement age once it has run these hours, if it has one then.
pub fn Guidance.limit_at(self, hours: Int) -> Limit? {
  limit = try @suggested
  if @fails_early and hours < limit.hours { none } else { limit }
}

// A group is assessed only once, and all conditions together only if a part may have to borrow.
pub fn guidance_for(running: [RunningPart], cohorts: Cohorts) -> List<Guidance> {
  claim result.size == running.size
  claim every i, part in running {
    result[i].suggested == suggested_for(part, cohorts)
      and result[i].fails_early == fails_early(part, cohorts)
  }

  claim every i, part in running {
    if result[i].suggested is some(limit) {
      group_of(part, limit.basis).supports(limit.hours, cohorts)
    }
  }

  claim every i, part in running {
    if result[i].suggested is some(limit) {
      not group_of(part, :same_condition).fails_before(limit.hours, cohorts)
    }
  }

  var known = Map<Group, Finding>(), guidance = List<Guidance>()
  for done, part in running {
    invariant every group, found in known { found == group.finding(cohorts) }
    invariant every group, found in known {
      if found.advice is :replace_at(hours) { group.supports(hours, cohorts) }
    }

    invariant every group, found in known {
      every hours: Int {
        if group.fails_before(hours, cohorts) { found.advice.warns_before(hours) }
      }
    }

    invariant every group, found in known {
      every hours: Int {
        found.contradicts(hours) == group.contradicts(hours, cohorts)
      }
    }

    invariant guidance.size == done
    invariant every i in 0..done {
      guidance[i].suggested == suggested_for(running[i], cohorts)
        and guidance[i].fails_early == fails_early(running[i], cohorts)
    }

    invariant every i in 0..done {
      if guidance[i].suggested is some(limit) {
        group_of(running[i], limit.basis).supports(limit.hours, cohorts)
      }
    }

    invariant every i in 0..done {
      if guidance[i].suggested is some(limit) {
        not group_of(running[i], :same_condition).fails_before(limit.hours, cohorts)
      }
    }

    own = Group { variant_id: part.variant_id, condition: part.condition, policy: part.policy }
    finding = known.get_or_insert_by(own, () => own.finding(cohorts))
    if finding.advice is :replace_at(hours) {
      suggested = Limit { hours, basis: :same_condition }
      guidance.push(Guidance { suggested, fails_early: false })
    } else {
      wider = Group { variant_id: part.variant_id, condition: none, policy: part.policy }
      guidance.push(Guidance(finding, known.get_or_insert_by(wider, () => wider.finding(cohorts))))
    }
  }

  guidance
}

pub fn RunningPart.hours(self) -> Size {
  @span.life(@machine_hours else panic("an installation is a reading")).hours
}

// ## The list

spec fn RunningPart.age(self) -> Int {
  (@span.removed_hours else @machine_hours else 0) - @span.installed_hours
}

pub spec fn is_due_within(part: RunningPart, cohorts: Cohorts, hours: Int) -> Bool {
  limit_for(part, cohorts) is some(limit) and part.age() + hours >= limit.hours
}

spec fn DuePart.describes(self, part: RunningPart, limit: Limit) -> Bool {
  (@id, @machine_id, @serial, @position) == (part.id, part.machine_id, part.serial, part.position)
    and (@part_number, @part_name, @read_at) == (part.part_number, part.part_name, part.read_at)
    and (@hours, @replace_at_hours, @basis) == (part.age(), limit.hours, limit.basis)
    and @hours_left == limit.hours - part.age()
    and @is_due == (part.age() >= limit.hours)
    and @has_own_source(part)
}

// Its failure will be sought at the row's own age, in the group that the age came from.
pub spec fn DuePart.has_own_source(self, part: RunningPart) -> Bool {
  group = group_of(part, @basis)
  @source is some(age)
    and (age.variant_id, age.condition, age.hours)
      == (group.variant_id, group.condition, @replace_at_hours)
}

// Lists the parts that are due within so many running hours, the most overdue first.
fn due_list(running: [RunningPart], cohorts: Cohorts, within_hours: Size) -> DueList {
  claim every row in result.parts {
    any part in running {
      limit_for(part, cohorts) is some(limit) and row.describes(part, limit)
    }
  }

  // No customer is given an age that too few parts of the same variant have reached.
  claim every row in result.parts {
    any part in running {
      part.id == row.id and group_of(part, row.basis).supports(row.replace_at_hours, cohorts)
    }
  }

  // Whichever group an age is from, no customer is told to run a part past the age at which its
  // like are known to miss the target.
  claim every row in result.parts {
    any part in running {
      part.id == row.id
        and not group_of(part, :same_condition).fails_before(row.replace_at_hours, cohorts)
    }
  }

  // Nor is a part promised hours up to an age that its like contradict, however few they are.
  claim every row in result.parts {
    row.hours_left <= 0 or any part in running {
      part.id == row.id
        and not group_of(part, :same_condition).contradicts(row.replace_at_hours, cohorts)
    }
  }

  // A part that has reached its suggested age is listed as due, whatever speaks against that age.
  claim every part in running {
    if suggested_for(part, cohorts) is some(limit) and part.age() >= limit.hours {
      any row in result.parts { row.id == part.id and row.is_due }
    }
  }

  // Each part that's due is listed once, and no other is.
  claim every id: Int {
    result.parts.count(row => row.id == id)
      == running.count(part => part.id == id and is_due_within(part, cohorts, within_hours))
  }

  claim every i in 1..result.parts.size {
    result.parts[i - 1].hours_left <= result.parts[i].hours_left
  }

  claim result.running == running.size
  claim result.without_suggestion == running.count(part => limit_for(part, cohorts) is none)

  guidance = guidance_for(running, cohorts)
  var parts = List<DuePart>(), without_suggestion = 0
  for index, part in running {
    if guidance[index].limit_at(part.hours()) is some(limit) {
      row = due_part(part, limit)
      if row.hours_left <= within_hours { parts.push(row) }
    } else {
      without_suggestion += 1
    }
  }

  parts.sort_by(part => (part.hours_left, part.id))
  DueList { parts, running: running.size, without_suggestion }
}

pub fn due_part(part: RunningPart, limit: Limit) -> DuePart {
  hours = part.hours()
  condition = if limit.basis is :same_condition { some(part.condition) } else { none }
  DuePart {
    id: part.id,
    machine_id: part.machine_id,
    serial: part.serial,
    position: part.position,
    part_number: part.part_number,
    part_name: part.part_name,
    hours,
    read_at: part.read_at,
    replace_at_hours: limit.hours,
    hours_left: limit.hours - hours,
    is_due: hours >= limit.hours,
    basis: limit.basis,
    source: GroupAge { variant_id: part.variant_id, condition, hours: limit.hours },
  }
}
