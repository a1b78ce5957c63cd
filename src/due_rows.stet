// The row that a due list or a plan has for a part with a replacement age.
import json { Json }
import server/db { Tx }
import ./access { Viewer }
import ./advice { Basis, Limit }
import ./due_ages { Peers, peers_of }
import ./failures { Failure, Failures, GroupAge }
import ./running_parts { RunningPart }

// It leaves out the supplier, which is the maker's business.
pub data DuePart {
  id: Int,
  machine_id: Int,
  serial: Text,
  position: Text,
  part_number: Text,
  part_name: Text,
  hours: Int,
  read_at: Moment?,
  replace_at_hours: Int,
  hours_left: Int,
  is_due: Bool,
  basis: Basis,
  set_by: SetBy,
}

pub DuePart is Json { writes_null = true }

// A row is made with the age to look for, and `name_failures` finds the failure once all of a
// reply's rows are known.
pub data SetBy { source: GroupAge, failure: Frozen<Failure>? = none }

// A reply shows just the failure, or null, and is never read back.
pub SetBy is StandIn {
  fn stand_in(self) -> Frozen<Failure>? { @failure }
  fn from_stand_in(take _failure: Frozen<Failure>?) -> SetBy? { none }
}

pub spec fn DuePart.describes(self, part: RunningPart, limit: Limit) -> Bool {
  (@id, @machine_id, @serial, @position) == (part.id, part.machine_id, part.serial, part.position)
    and (@part_number, @part_name, @read_at) == (part.part_number, part.part_name, part.read_at)
    and (@hours, @replace_at_hours, @basis) == (part.age(), limit.hours, limit.basis)
    and @hours_left == limit.hours - part.age()
    and @is_due == (part.age() >= limit.hours)
    and @has_own_source(part)
}

// Its failure will be sought at the row's own age, in the group that the age came from.
pub spec fn DuePart.has_own_source(self, part: RunningPart) -> Bool {
  peers = peers_of(part, @basis)
  GroupAge { variant_id, condition, hours } = @set_by.source
  (variant_id, condition, hours) == (peers.variant_id, peers.condition, @replace_at_hours)
}

pub fn due_part(part: RunningPart, limit: Limit) -> DuePart {
  hours = part.hours()
  Peers { variant_id, condition, .. } = Peers(part, limit.basis)
  DuePart {
    id: part.id,
    machine_id: part.machine_id,
    serial: part.serial,
    position: part.position,
    part_number: part.part_number,
    part_name: part.part_name,
    hours,
    read_at: part.read_at,
    replace_at_hours: limit.hours,
    hours_left: limit.hours - hours,
    is_due: hours >= limit.hours,
    basis: limit.basis,
    set_by: SetBy { source: GroupAge { variant_id, condition, hours: limit.hours } },
  }
}

// ## Filling in `set_by`

// `each_row` calls its argument on each of a reply's rows, which are too many to copy.
pub fn name_failures(edit tx: Tx, viewer: Viewer, each_row: fn(fn(edit DuePart))) {
  var wanted = Set<GroupAge>()
  each_row(row => wanted.add(row.set_by.source))
  named = failures.load(edit tx, viewer, wanted)
  each_row(row => row.name_failure(named))
}

fn DuePart.name_failure(edit self, named: Failures) {
  claim @set_by.source == (old @set_by).source and @set_by.failure == named.get(@set_by.source)
  claim identical(self, DuePart { ..old self, set_by: @set_by })

  @set_by.failure = named.get(@set_by.source)
}
