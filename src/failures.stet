// Names the failure that set a replacement age.
import sql { Row }
import server/db { Tx }
import ./access { Viewer }

pub data Failure is Row {
  id: Int,
  machine_id: Int,
  serial: Text,
  position: Text,
  failed_at: Moment,
}

pub data FailedPart is Row { failure: Failure, variant_id: Int, condition: Text, hours: Int }

// An age in one group. With no `condition`, that's the variant in all of them.
pub data GroupAge { variant_id: Int, condition: Text?, hours: Int }

// Each is shared by all the rows that name it.
pub type Failures = Map<GroupAge, Frozen<Failure>>

// The choice is among the failures that the viewer may see, so it says nothing about the others.
pub fn load(edit tx: Tx, viewer: Viewer, wanted: Set<GroupAge>) -> Failures {
  (variant_ids, ages) = (wanted.map(age => age.variant_id), wanted.map(age => age.hours))

  // Without the first condition, Postgres would read every part to find a rare variant's. Any
  // number of parts can tie at an age, so it sends only the foremost in each working condition.
  parts = tx.all<FailedPart>("""
    select distinct on (variant_id, hours, condition) * from {access.visible_failed_parts(viewer)}
    where variant_id = any({variant_ids})
      and (variant_id, hours) in (select * from unnest({variant_ids}::bigint[], {ages}::bigint[]))
    order by variant_id, hours, condition, failed_at desc, id
    """)

  var named = Failures()
  add_parts(edit named, parts)
  named
}

spec fn FailedPart.is_at(self, age: GroupAge) -> Bool {
  (@variant_id, @hours) == (age.variant_id, age.hours)
    and if age.condition is some(name) { @condition == name }
}

// It's the later failure, or as late with no higher an id.
spec fn Failure.prevails_over(self, other: Failure) -> Bool {
  @failed_at >= other.failed_at and if @failed_at == other.failed_at { @id <= other.id }
}

fn add_parts(edit named: Failures, parts: [FailedPart]) {
  // No part is named for an age that it didn't fail at, or for a group that it isn't in.
  claim every age: GroupAge {
    named.get(age) == (old named).get(age)
      or named.get(age) is some(kept)
        and any part in parts { part.is_at(age) and part.failure == kept.value }
  }

  // None is passed over for an earlier failure or a higher id, whatever order they come in.
  claim every age: GroupAge {
    every part in parts {
      if part.is_at(age) {
        named.get(age) is some(kept) and kept.value.prevails_over(part.failure)
      }
    }
  }

  claim every age: GroupAge {
    if (old named).get(age) is some(before) {
      named.get(age) is some(kept) and kept.value.prevails_over(before.value)
    }
  }

  for part in parts {
    own = GroupAge { variant_id: part.variant_id, condition: part.condition, hours: part.hours }
    offer(edit named, own, part.failure)
    offer(edit named, GroupAge { ..own, condition: none }, part.failure)
  }
}

fn offer(edit named: Failures, age: GroupAge, new: Failure) {
  if named.get(age) is some(kept) {
    if kept.failed_at > new.failed_at or kept.failed_at == new.failed_at and kept.id <= new.id {
      return
    }
  }

  named[age] = Frozen.of(new)
}
