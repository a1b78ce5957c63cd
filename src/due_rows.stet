// The row that a due list or a plan has for a part with a replacement age.
import json { Json }
import ./advice { Basis, Limit }
import ./due_ages { Peers, peers_of }
import ./failures { Failure, Failures, GroupAge }
import ./running_parts { RunningPart }

// It leaves out the supplier, which is the maker's business.
pub data DuePart {
  id: Int,
  machine_id: Int,
  serial: Text,
  position: Text,
  part_number: Text,
  part_name: Text,
  hours: Int,
  read_at: Moment?,
  replace_at_hours: Int,
  hours_left: Int,
  is_due: Bool,
  basis: Basis,
  source: GroupAge?,  // Every row has one, but a field that JSON skips must be optional.
  set_by: Frozen<Failure>? = none,  // It's looked up by `source`, once the rows are known.
}

pub DuePart is Json {
  writes_null = true
  skip source
}

pub fn DuePart.group_age(self) -> read GroupAge {
  @source else panic("due_part gives every row one")
}

pub fn DuePart.name_failure(edit self, named: Failures) {
  claim @source is some(age) and @set_by == named.get(age)
  claim identical(self, DuePart { ..old self, set_by: @set_by })

  @set_by = named.get(@group_age())
}

pub spec fn DuePart.describes(self, part: RunningPart, limit: Limit) -> Bool {
  (@id, @machine_id, @serial, @position) == (part.id, part.machine_id, part.serial, part.position)
    and (@part_number, @part_name, @read_at) == (part.part_number, part.part_name, part.read_at)
    and (@hours, @replace_at_hours, @basis) == (part.age(), limit.hours, limit.basis)
    and @hours_left == limit.hours - part.age()
    and @is_due == (part.age() >= limit.hours)
    and @has_own_source(part)
}

// Its failure will be sought at the row's own age, in the group that the age came from.
pub spec fn DuePart.has_own_source(self, part: RunningPart) -> Bool {
  peers = peers_of(part, @basis)
  @source is some(age)
    and (age.variant_id, age.condition, age.hours)
      == (peers.variant_id, peers.condition, @replace_at_hours)
}

pub fn due_part(part: RunningPart, limit: Limit) -> DuePart {
  hours = part.hours()
  Peers { variant_id, condition, .. } = Peers(part, limit.basis)
  DuePart {
    id: part.id,
    machine_id: part.machine_id,
    serial: part.serial,
    position: part.position,
    part_number: part.part_number,
    part_name: part.part_name,
    hours,
    read_at: part.read_at,
    replace_at_hours: limit.hours,
    hours_left: limit.hours - hours,
    is_due: hours >= limit.hours,
    basis: limit.basis,
    source: GroupAge { variant_id, condition, hours: limit.hours },
  }
}
