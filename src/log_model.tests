// A plain model of the machines' logs, parts and plans, written from NOTES.md. It saves no hours,
// checks everything after each request, and uses none of the server's code.

pub data Visit { day: Int, reading: Int, new_reading: Int? = none, uncounted_hours: Int = 0 }
pub data Removal { day: Int, reading: Int, reason: Text }

pub type Request =
  | log(Visit)
  | correct(List<(Int, Visit)>)
  | withdraw_entry(Int)
  | install(visit: Visit, position: Text, removal: Removal?)
  | remove(part_id: Int, removal: Removal)
  | withdraw_part(Int)
  | self_read(Visit)

// An entry's id is 0 until it has been read from the server.
pub data Entry { id: Int, visit: Visit }
pub data Part { id: Int, position: Text, from: Int, to: Int? = none, reason: Text? = none }
pub data Machine { log: List<Entry> = [], parts: List<Part> = [], self_reading: Visit? = none }

data Refused { status: Int }

fn check(is_fine: Bool) {
  if not is_fine { fail Refused { status: 409 } }
}

fn found(index: Int?) -> Int { index else fail Refused { status: 404 } }

pub fn Visit.shown_afterward(self) -> Int { @new_reading else @reading }

// ## Hours

// The hours that the machine ran between two days that are in its log.
fn Machine.ran(self, from: Int, to: Int) -> Int {
  var hours = 0
  for i in 1..@log.size {
    (earlier, later) = (@log[i - 1].visit, @log[i].visit)
    if from <= earlier.day and later.day <= to {
      hours += later.reading - earlier.shown_afterward() + later.uncounted_hours
    }
  }

  hours
}

pub fn Machine.hours_on(self, day: Int) -> Int {
  first = @log[0].visit
  first.reading + first.uncounted_hours + @ran(first.day, day)
}

pub fn Machine.age_of(self, part: Part) -> Int { @ran(part.from, part.to else Int.max_value()) }

pub fn Part.outcome(self) -> Str {
  if (@reason else return "running") == "failure" { "failed" } else { "removed_working" }
}

// ## Requests

// Returns the status that the server should answer with. `new_id` is for a part that's installed.
pub fn Machine.answer(edit self, request: Request, new_id: Int) -> Int {
  var changed = copy self
  status = changed.apply(request, new_id) catch refused { return refused.status }
  if not changed.are_parts_possible() { return 409 }
  self = changed
  status
}

fn Machine.apply(edit self, request: Request, new_id: Int) -> Int {
  match request {
    :log(visit) => {
      @add(visit)
      201
    }
    :correct(corrections) => {
      for (id, visit) in corrections { @correct(id, visit) }
      @check_log()
      200
    }
    :withdraw_entry(id) => {
      day = @log.remove(found(@log.find_where(entry => entry.id == id))).visit.day
      check(@parts.all(part => part.from != day and part.to != day))
      @check_log()
      204
    }
    :install(visit, position, removal) => {
      @add(visit)
      @parts.push(Part { id: new_id, position, from: visit.day })
      if removal is some(given) { @remove(@parts.size - 1, given) }
      201
    }
    :remove(id, removal) => {
      @remove(found(@parts.find_where(part => part.id == id)), removal)
      200
    }
    :withdraw_part(id) => {
      @parts.remove(found(@parts.find_where(part => part.id == id)))
      204
    }
    :self_read(visit) => {
      check(@ending_with(visit) is not none)
      @self_reading = visit
      201
    }
  }
}

fn Machine.add(edit self, new: Visit) {
  if @log.find_where(entry => entry.visit.day == new.day) is some(index) {
    logged = @log[index].visit
    if new.new_reading is none {
      check(new.reading == logged.reading or new.reading == logged.new_reading)
    } else if logged.new_reading is none {
      check(logged.reading == new.reading or logged.reading == new.new_reading)
      @log[index].visit = new
    } else {
      check(new == logged)
    }
  } else {
    @log.push(Entry { id: 0, visit: new })
  }

  @check_log()
}

fn Machine.correct(edit self, id: Int, visit: Visit) {
  index = found(@log.find_where(entry => entry.id == id))
  check(@log.all(entry => entry.id == id or entry.visit.day != visit.day))
  was = replace(edit @log[index].visit, visit)
  for edit part in @parts {
    if part.from == was.day { part.from = visit.day }
    if part.to == was.day { part.to = visit.day }
  }
}

fn Machine.remove(edit self, index: Int, removal: Removal) {
  check(@parts[index].to is none)
  @add(Visit { day: removal.day, reading: removal.reading })
  @parts[index].to = removal.day
  @parts[index].reason = removal.reason
}

fn Machine.check_log(edit self) {
  @log.sort_by(entry => entry.visit.day)
  for i in 1..@log.size {
    (earlier, later) = (@log[i - 1].visit, @log[i].visit)
    check(later.reading >= earlier.shown_afterward())
    check(@ran(earlier.day, later.day) <= (later.day - earlier.day) * 24 + 24)
  }
}

fn Part.is_out_by(self, day: Int) -> Bool { @to is some(to) and to <= day }

fn Machine.are_parts_possible(self) -> Bool {
  for i, a in @parts {
    if a.is_out_by(a.from - 1) { return false }
    for b in @parts[..i] {
      do_overlap = not a.is_out_by(b.from) and not b.is_out_by(a.from)
      share_one_moment = a.from == b.from and a.to == a.from and b.to == b.from
      if a.position == b.position and (do_overlap or share_one_moment) { return false }
    }
  }

  true
}

// ## Plans

// The machine as it would be if a self-reading were its latest entry, or none if it can't be.
fn Machine.ending_with(self, visit: Visit?) -> Machine? {
  new = try visit
  if (try @log.last()).visit.day >= new.day { return none }
  var longer = copy self
  longer.add(new) catch _ { return none }
  longer
}

pub data Plan { parts: List<Text>, unplanned: List<Text>, later: Int }

// `age` is every part's replacement age. If they have none, `why_none` is the reason.
pub fn Machine.plan(self, age: Int?, why_none: Str, until: Int) -> Plan {
  self_read = @ending_with(@self_reading) is not none
  seen = @ending_with(@self_reading) else self
  var dated = List<(Int, Int, Text)>(), unplanned = List<Text>(), later = 0
  for part in @parts.filter(part => part.to is none).sorted_by(part => part.id) {
    days = seen.log.map(entry => entry.visit.day)
    latest = days[days.size - 1]
    base = days.last_where(day => day <= latest - 365) else days[0]
    span = latest - base
    ran = min(seen.ran(base, latest), 24 * span)
    pace = if span < 30 { "null" } else { "{ran / span}.{(ran * 100 / span % 100).zero_pad(2)}" }

    row = "{part.id} {seen.age_of(part)} {self_read}"
    match age.map(hours => hours - seen.age_of(part)) {
      none => unplanned.push("{row} \"{why_none}\"")
      some(left) if left <= 0 => dated.push((latest, part.id, "{row} {pace}"))
      some(_) if span < 30 => unplanned.push("{row} \"no_pace\"")
      some(left) if ran > 0 and latest + left * span / ran <= until => {
        dated.push((latest + left * span / ran, part.id, "{row} {pace}"))
      }
      some(_) => later += 1
    }
  }

  Plan { parts: dated.sorted().map(((day, _, row)) => "{row} {day}"), unplanned, later }
}
