// Names the failure that set a replacement age.
import sql { Row }
import server/db { Tx }
import ./access { Viewer }
import ./fleet { batch_size }

pub data Failure is Row {
  id: Int,
  machine_id: Int,
  serial: Text,
  position: Text,
  failed_at: Moment,
}

pub data FailedPart is Row { failure: Failure, variant_id: Int, condition: Text, hours: Int }

// An age in one group. With no `condition`, that's the variant in all of them.
pub data GroupAge { variant_id: Int, condition: Text?, hours: Int }

// Each is shared by all the rows that name it.
pub type Failures = Map<GroupAge, Frozen<Failure>>

// The queries only find the failures at the wanted ages, and `choose_among` settles every tie. They
// find just those that the viewer may see, so the choice says nothing about the others.
pub fn load(edit tx: Tx, viewer: Viewer, wanted: Set<GroupAge>) -> Failures {
  (variant_ids, ages) = (wanted.map(age => age.variant_id), wanted.map(age => age.hours))

  // Without the first condition, Postgres would read every part to find a rare variant's.
  failed = access.visible_failed_parts(viewer).where("""
    variant_id = any({variant_ids})
      and (variant_id, hours) in (select * from unnest({variant_ids}::bigint[], {ages}::bigint[]))
    """)

  var named = Failures()
  last_id = choose_in_first_batch(edit tx, edit named, failed) else return named

  // One batch nearly always has them all, but any number of parts can tie at an age.
  for (first, end) in fleet.batch_ranges(edit tx, viewer, from: last_id + 1) {
    batch = tx.all<FailedPart>("select * from {failed} where id >= {first} and id < {end}")
    choose_among(edit named, batch)
  }

  named
}

// Returns the batch's last id, if it's full and so more may follow.
fn choose_in_first_batch(edit tx: Tx, edit named: Failures, failed: sql.Rows<FailedPart>) -> Int? {
  batch = tx.all<FailedPart>("select * from {failed} order by id limit {batch_size}")
  choose_among(edit named, batch)
  batch.get(batch_size - 1)?.failure.id
}

spec fn FailedPart.is_at(self, age: GroupAge) -> Bool {
  (@variant_id, @hours) == (age.variant_id, age.hours)
    and if age.condition is some(name) { @condition == name }
}

// It's the later failure, or as late with no higher an id.
spec fn Failure.prevails_over(self, other: Failure) -> Bool {
  @failed_at >= other.failed_at and if @failed_at == other.failed_at { @id <= other.id }
}

// Keeps the latest failure at each age, and of those the one with the lowest id.
fn choose_among(edit named: Failures, parts: [FailedPart]) {
  // No part is named for an age that it didn't fail at, or for a group that it isn't in.
  claim every age: GroupAge {
    named.get(age) == (old named).get(age)
      or named.get(age) is some(kept)
        and any part in parts { part.is_at(age) and part.failure == kept.value }
  }

  // None is passed over for an earlier failure or a higher id, whatever order they come in.
  claim every age: GroupAge {
    every part in parts {
      if part.is_at(age) {
        named.get(age) is some(kept) and kept.value.prevails_over(part.failure)
      }
    }
  }

  claim every age: GroupAge {
    if (old named).get(age) is some(before) {
      named.get(age) is some(kept) and kept.value.prevails_over(before.value)
    }
  }

  for part in parts {
    own = GroupAge { variant_id: part.variant_id, condition: part.condition, hours: part.hours }
    offer(edit named, own, part.failure)
    offer(edit named, GroupAge { ..own, condition: none }, part.failure)
  }
}

fn offer(edit named: Failures, age: GroupAge, new: Failure) {
  if named.get(age) is some(kept) {
    if kept.failed_at > new.failed_at or kept.failed_at == new.failed_at and kept.id <= new.id {
      return
    }
  }

  named[age] = Frozen.of(new)
}
